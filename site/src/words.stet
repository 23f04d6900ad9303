// How the page puts figures and verdicts into words.
import ./rules/mast { max_sections, section_length }
import ./rules/network { Link, Relay }
import ./rules/notebook { Flip }
import ./rules/obstacle { Obstacle }
import ./rules/prospect { Prospect }
import ./rules/roof { radio_range }

// A line never breaks between a figure and its unit.
const unit = "\u{a0}m"

pub const arrow_keys =
  "The arrow keys move it 10{unit}, or 100{unit} with Shift and 1{unit} with Alt."

pub const gateway_off =
  "The gateway at the town hall is switched off, so no roof can join until it’s back on."

// A height in centimeters, shown in meters with no more digits than it has.
pub fn meters(centimeters: Int) -> Text { "{F64(centimeters) / 100.0}{unit}" }

pub fn distance(length: Int) -> Text { "{length.with_commas()}{unit}" }

pub fn path(relays: [Relay]) -> Text { relays.map(it => "{it.label}").join(" → ") }

pub fn link_name(link: Link) -> Text { "{link.one.label} – {link.other.label}" }

pub fn flip(it: Flip) -> Text {
  match it {
    :relay(relay, is_on) => "{relay.label} {on_or_off(is_on)}"
    :link(link, is_on) => "{link_name(link)} {on_or_off(is_on)}"
  }
}

fn on_or_off(is_on: Bool) -> Str {
  if is_on { "on" } else { "off" }
}

pub fn verdict(prospect: Prospect) -> Text {
  match prospect.status {
    :switched_off => "Switched off"
    :cut_off => "No path to the gateway"
    :too_far => "Out of range"
    :behind_ground => "Behind the hill"
    :blocked => "Blocked"
    :open(_) => "Worth a look"
    :works => "Works with {mast(prospect.sections)}"
  }
}

pub fn mast(sections: Int) -> Text {
  if sections == 0 { return "no mast" }
  "a {meters(sections * section_length)} mast"
}

pub fn obstacle_name(it: Obstacle) -> Text { "{it.kind.label} {position(it)}" }

pub fn position(it: Obstacle) -> Text {
  if it.depth == 0 { return "at {distance(it.distance)}" }
  "from {it.distance.with_commas()} to {distance(it.far_edge())}"
}

pub fn estimates(it: Obstacle) -> Text {
  if it.shortest == it.tallest { "{it.tallest} m" } else { "{it.shortest}–{it.tallest} m" }
}

// Beside a stretch's two edges, this often comes at the end of a line.
pub fn how_tall(it: Obstacle) -> Text { "{estimates(it).replace(" m", unit)} tall" }

// It's rounded to a tenth of a meter, and never in the link's favor.
pub fn room(centimeters: Int) -> Text {
  rounded = centimeters.round_down(10)
  if rounded < 0 {
    return "{meters(-rounded)} too tall, even with {mast(max_sections)}"
  }

  if rounded == 0 { "Only just clear" } else { "Clear by {meters(rounded)}" }
}

pub fn tilt(degrees: F64) -> Text {
  amount = degrees.abs().to_fixed(1)
  if amount == "0.0" { return "Keep it level" }
  "Tilt {amount}° {if degrees > 0.0 { "up" } else { "down" }}"
}

pub fn whereabouts(prospect: Prospect) -> Text {
  "The relay is {distance(prospect.line.length())} away, on {prospect.relay.site}."
}

// Why a relay isn't offered.
pub fn reason(prospect: Prospect, obstacles: [Obstacle]) -> Text {
  match prospect.status {
    :switched_off => "It’s switched off."
    :cut_off => "It’s on, but has no working path to the gateway."
    :too_far => "It’s beyond the {distance(radio_range)} that a dish reaches."
    :behind_ground => "The ground itself is in the way."
    :blocked => {
      worst = prospect.line.worst_of(obstacles) else panic("only an obstacle blocks a link")
      "Clearing the {obstacle_name(worst).lower_ascii()} would take {prospect.sections.with_commas()} pole sections, "
        + "and the most is {max_sections}."
    }
    :open(_) | :works => ""
  }
}

// What the side view shows.
pub fn caption(prospect: Prospect) -> Text {
  match prospect.status {
    :works => "Clear with {mast(prospect.sections)}"
    :open(_) => "So far, clear with {mast(prospect.sections)}"
    :blocked | :behind_ground => "Not clear, even with {mast(max_sections)}"
    else => "{prospect.relay.label}: {verdict(prospect).lower_ascii()}"
  }
}

expect [meters(700), meters(450), meters(29)] == ["7{unit}", "4.5{unit}", "0.29{unit}"]
expect [room(19), room(9), room(0)] == ["Clear by 0.1{unit}", "Only just clear", "Only just clear"]
expect room(-1) == "0.1{unit} too tall, even with a 9{unit} mast"
expect [tilt(-0.04), tilt(-1.26)] == ["Keep it level", "Tilt 1.3° down"]

test "a clearance is shown to a tenth of a meter, and never in the link's favor" (
  centimeters: i16,
) {
  text = room(centimeters)
  figure = text.strip_prefix("Clear by ") else text
  size = (figure.cut_text(unit).0.to_float() else 0.0) * 100.0
  shown = if text.contains("too tall") { -size.round() } else { size.round() }
  expect shown <= F64(centimeters) < shown + 10.0
}
