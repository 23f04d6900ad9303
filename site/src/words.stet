// How the page puts figures and verdicts into words.
import ./rules/mast { max_sections, section_length }
import ./rules/network { Link, Relay }
import ./rules/notebook { Flip }
import ./rules/obstacle { Obstacle }
import ./rules/prospect { Prospect }
import ./rules/roof { radio_range }

// A line never breaks between a figure and its unit.
const unit = "\u{a0}m"

pub const arrow_keys =
  "The arrow keys move it 10{unit}, or 100{unit} with Shift and 1{unit} with Alt."

pub const gateway_off =
  "The gateway at the town hall is switched off, so no roof can join until it’s back on."

// A distance or a height.
pub fn meters(figure: Int) -> Text { "{figure.with_commas()}{unit}" }

// It's shown in meters, with no more digits than it has.
pub fn from_centimeters(figure: Int) -> Text { "{F64(figure) / 100.0}{unit}" }

pub fn path(relays: [Relay]) -> Text { relays.map(it => "{it.label}").join(" → ") }

pub fn link_name(link: Link) -> Text { "{link.one.label} – {link.other.label}" }

pub fn flip(it: Flip) -> Text {
  match it {
    :relay(relay, is_on) => "{relay.label} {on_or_off(is_on)}"
    :link(link, is_on) => "{link_name(link)} {on_or_off(is_on)}"
  }
}

fn on_or_off(is_on: Bool) -> Str {
  if is_on { "on" } else { "off" }
}

pub fn verdict(prospect: Prospect) -> Text {
  match prospect.status {
    :switched_off => "Switched off"
    :cut_off => "No path to the gateway"
    :too_far => "Out of range"
    :behind_ground => "Behind the hill"
    :blocked => "Blocked"
    :open(_) => "Worth a look"
    :works => "Works with {mast(prospect.sections)}"
  }
}

pub fn mast(sections: Int) -> Text {
  if sections == 0 { return "no mast" }
  "a {from_centimeters(sections * section_length)} mast"
}

pub fn obstacle_name(it: Obstacle) -> Text { "{it.kind.label} {position(it)}" }

// The same, for a button's label. That's heard and never laid out, so it does without the commas
// and the unbreakable space, which are for the eye.
pub fn spoken_name(it: Obstacle) -> Text { "{it.kind.label} {edges(it, edge => "{edge}")} m" }

pub fn position(it: Obstacle) -> Text { "{edges(it, edge => edge.with_commas())}{unit}" }

fn edges(it: Obstacle, write: fn(Int) -> Text) -> Text {
  if it.depth == 0 { return "at {write(it.distance)}" }
  "from {write(it.distance)} to {write(it.far_edge())}"
}

// A label in the side view, where no line breaks.
pub fn height_label(it: Obstacle) -> Text { "{estimates(it)} m" }

pub fn how_tall(it: Obstacle) -> Text { "{estimates(it)}{unit} tall" }

fn estimates(it: Obstacle) -> Text {
  if it.shortest == it.tallest { "{it.tallest}" } else { "{it.shortest}–{it.tallest}" }
}

// It's rounded to a tenth of a meter, and never in the link's favor.
pub fn room(centimeters: Int) -> Text {
  rounded = centimeters.round_down(10)
  if rounded < 0 {
    return "{from_centimeters(-rounded)} too tall, even with {mast(max_sections)}"
  }

  if rounded == 0 { "Only just clear" } else { "Clear by {from_centimeters(rounded)}" }
}

pub fn tilt(degrees: F64) -> Text {
  amount = degrees.abs().to_fixed(1)
  if amount == "0.0" { return "Keep it level" }
  "Tilt {amount}° {if degrees > 0.0 { "up" } else { "down" }}"
}

pub fn whereabouts(prospect: Prospect) -> Text {
  "The relay is {meters(prospect.line.length())} away, on {prospect.relay.site}."
}

// Why a relay isn't offered.
pub fn reason(prospect: Prospect, obstacles: [Obstacle]) -> Text {
  match prospect.status {
    :switched_off => "It’s switched off."
    :cut_off => "It’s on, but has no working path to the gateway."
    :too_far => "It’s beyond the {meters(radio_range)} that a dish reaches."
    :behind_ground => "The ground itself is in the way."
    :blocked => {
      worst = prospect.line.worst_of(obstacles) else panic("only an obstacle blocks a link")
      "Clearing the {obstacle_name(worst).lower_ascii()} would take {prospect.sections.with_commas()} pole sections, "
        + "and the most is {max_sections}."
    }
    :open(_) | :works => ""
  }
}

// What the side view shows.
pub fn caption(prospect: Prospect) -> Text {
  match prospect.status {
    :works => "Clear with {mast(prospect.sections)}"
    :open(_) => "So far, clear with {mast(prospect.sections)}"
    :blocked | :behind_ground => "Not clear, even with {mast(max_sections)}"
    else => "{prospect.relay.label}: {verdict(prospect).lower_ascii()}"
  }
}

expect [from_centimeters(700), from_centimeters(450), from_centimeters(29)]
  == ["7{unit}", "4.5{unit}", "0.29{unit}"]

expect [room(19), room(9), room(0)] == ["Clear by 0.1{unit}", "Only just clear", "Only just clear"]
expect room(-1) == "0.1{unit} too tall, even with a 9{unit} mast"
expect [tilt(-0.04), tilt(-1.26)] == ["Keep it level", "Tilt 1.3° down"]

test "a clearance is shown to a tenth of a meter, and never in the link's favor" (
  centimeters: i16,
) {
  text = room(centimeters)
  figure = text.strip_prefix("Clear by ") else text
  size = (figure.cut_text(unit).0.to_float() else 0.0) * 100.0
  shown = if text.contains("too tall") { -size.round() } else { size.round() }
  expect shown <= F64(centimeters) < shown + 10.0
}
