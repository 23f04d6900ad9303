// Long sessions of random steps. Most are compared with a plain list of what she has said.
import random
import test_tabs { BrowserTab, css }
import ./helpers { fill_in, heading, saved_notebook, start_at, text_of }
import ./rules/houses { House }
import ./rules/mast { Line }
import ./rules/network { Relay }
import ./rules/notebook { Notebook }
import ./rules/obstacle { Kind }
import ./rules/suggesting { suggestions_toward }

with test_tabs

data Stated { toward: Relay, kind: Kind, near: Int, far: Int, low: Int, high: Int }
data Said { house: House, answers: Set<Stated> = Set(), finished: Set<(Relay, Kind)> = Set() }

type Step = look | add | change | remove | answer | back | outage | undo | reload

// Answers come most often, since a sheet takes three.
const steps: List<Step> = Step.all + [:look, :add, :add, :change] + List.filled(6, Step.answer)

// There are few relays and few figures, so that the same obstacle turns up toward two relays. Most
// of the heights call for a mast, and only the last is likely to block a relay.
const distances = [12, 40]
const heights = [3, 8, 8, 8, 9, 9, 11, 11, 16]

fn relays_from(house: House) -> List<Relay> {
  if house == :forner { [:mill, :town_hall] } else { [:water_tower, :town_hall] }
}

// From Cal Forner, Molí is straight behind Ajuntament. At these distances, no other two lines are
// within 2 m of each other.
fn are_in_line(house: House, one: Relay, other: Relay) -> Bool {
  one == other or (house == :forner and [one, other].all(it => it is :mill | :town_hall))
}

test "nothing that's clicked or typed at random makes it panic" {
  set_time_limit(120s)
  tab = start_at(each("Can Pujol", "Mas Nou"))
  tab.run_random_steps(60)
}

test "whatever she does, the page keeps just what she said, and each sheet clears it" {
  set_time_limit(120s)
  seed = each(0..11)
  house = if seed < 8 { House.pujol } else { House.forner }
  tab = start_at(house.label)
  if house == :forner {
    tab.click("Power at Molí")
    tab.reload()
  }

  var rng = random.new(seed)
  var said = Said { house }, earlier = List<(Said, Notebook)>(), sheets = 0
  for _ in 0..60 {
    (before, saved_before) = (copy said, saved_notebook(tab))
    step = steps[rng.below(steps.size)]
    match step {
      :undo => if earlier.pop() is some((was, notebook)) {
        tab.click("Undo")
        said = was
        expect saved_notebook(tab) == notebook
      }
      :reload => {
        tab.reload()
        earlier.clear()
      }
      else => {
        take_step(tab, step, edit said, edit rng)
        if saved_notebook(tab) != saved_before { earlier.push((before, saved_before)) }
      }
    }

    expect_saved(tab, said)
    if relay_shown(tab) is some(relay) {
      expect_listed(tab, said, relay)
      if tab.count(css("#mast")) > 0 {
        expect_sheet(tab, said, relay)
        expect_standby(tab, said, relay)
        sheets += 1
      }
    }
  }

  expect sheets >= 5
}

// A step that the page doesn't offer just now is skipped.
fn take_step(tab: BrowserTab, step: Step, edit said: Said, edit rng: random.Rng) {
  other = relays_from(said.house)[rng.below(2)]
  if step == :look { return tab.click("Look at {other.label}") }
  if step == :outage {
    return tab.click("Power at {[Relay.water_tower, Relay.mill][rng.below(2)].label}")
  }

  toward = relay_shown(tab) else return
  asked = Kind.all.first_where(it => heading(tab).starts_with("Any {it.plural}"))
  match step {
    :add => {
      kind = asked else Kind.all[rng.below(3)]
      if not tab.is_visible("Add {kind.one}") { return }
      tab.click("Add {kind.one}")
      said.answers.add(describe(tab, toward, kind, edit rng))
    }
    :change | :remove => {
      rows = tab.texts(css("#obstacles span"))
      if rows.is_empty() { return }
      row = rng.below(rows.size)
      is_own = tab.count(css("#obstacles li:nth-child({row + 1}) .origin")) == 0
      if step == :change and not is_own { return }
      chosen = answers_toward(said, toward)
          .first_where(it => name(it) == rows[row] and (it.toward == toward) == is_own)
        else panic("she never said that")
      said.answers.swap_remove(chosen)
      button = if step == :change { "first" } else { "last" }
      tab.click(css("#obstacles li:nth-child({row + 1}) button:{button}-of-type"))
      if step == :change {
        said.answers.add(describe(tab, toward, chosen.kind, edit rng))
      }
    }
    :answer => if asked is some(kind) {
      has_some = answers_toward(said, toward).any(it => it.kind == kind)
      tab.click(if has_some { "No more {kind.plural}" } else { "No {kind.plural}" })
      said.finished.add((toward, kind))
    }
    :back => if asked is some(kind) and kind != :trees {
      tab.click("Back")
      said.finished.swap_remove((toward, if kind == :ridge { Kind.trees } else { Kind.ridge }))
    }
    else => {}
  }
}

// Fills in the open form, with the edges and the heights in either order, and saves it.
fn describe(tab: BrowserTab, toward: Relay, kind: Kind, edit rng: random.Rng) -> Stated {
  edge = distances[rng.below(distances.size)]
  (first, second) = (heights[rng.below(heights.size)], heights[rng.below(heights.size)])
  expect heading(tab) == "{kind.label} toward {toward.label}"

  // The other edge is left empty, or is either distance. The heights are random enough to choose.
  typed = distances.get((first + second) % 3)
  other_edge = typed else edge
  tab.type("Other edge", if typed is none { "" } else { "{other_edge}" })
  fill_in(tab, edge, first, second)
  tab.click("Save")
  Stated {
    toward,
    kind,
    near: min(edge, other_edge),
    far: max(edge, other_edge),
    low: min(first, second),
    high: max(first, second),
  }
}

fn relay_shown(tab: BrowserTab) -> Relay? {
  title = heading(tab)
  Relay.all.first_where(it => title.contains(it.label))
}

fn answers_toward(said: Said, relay: Relay) -> List<Stated> {
  var found = List<Stated>()
  for it in said.answers {
    if are_in_line(said.house, it.toward, relay) { found.push(it) }
  }

  found
}

fn position(near: Int, far: Int) -> Text {
  if near == far { return "at {near.with_commas()} m" }
  "from {near.with_commas()} to {far.with_commas()} m"
}

fn name(it: Stated) -> Text {
  range = if it.low == it.high { "{it.low}" } else { "{it.low}–{it.high}" }
  "{it.kind.label} {position(it.near, it.far)}, {range} m tall"
}

fn expect_saved(tab: BrowserTab, said: Said) {
  survey = saved_notebook(tab).survey
  answers = survey.answers.map(it => Stated {
    toward: it.toward,
    kind: it.obstacle.kind,
    near: it.obstacle.distance,
    far: it.obstacle.distance + it.obstacle.depth,
    low: it.obstacle.shortest,
    high: it.obstacle.tallest,
  })

  expect answers.size == said.answers.size and Set.of(answers) == said.answers
  expect Set.of(survey.finished.map(it => (it.toward, it.kind))) == said.finished
}

// The questions and the sheet list her obstacles on that line, and the suggestions for it.
fn expect_listed(tab: BrowserTab, said: Said, relay: Relay) {
  if heading(tab).ends_with("won’t do") { return }
  expect tab.texts(css("#obstacles span")).sorted()
    == answers_toward(said, relay).map(name).sorted()
  expect tab.texts(css("#obstacles .origin")).sorted()
    == answers_toward(said, relay)
      .filter(it => it.toward != relay)
      .map(it => "Stated toward {it.toward.label}, {position(it.near, it.far)}")
      .sorted()

  asked = Kind.all.first_where(kind => not said.finished.has((relay, kind)))
  if asked is some(kind) {
    expect heading(tab) == "Any {kind.plural} toward {relay.label}?"
  }

  survey = saved_notebook(tab).survey
  likely = suggestions_toward(relay, survey, survey.roof.line_to(relay))
    .filter(it => asked is none or it.obstacle.kind == asked)
  shown = tab.texts(css("#suggestions small"))
  expect shown.size == likely.size
  for i, suggestion in likely {
    expect shown[i].contains(
      ": {position(suggestion.obstacle.distance, suggestion.obstacle.far_edge())},"
    )
  }
}

// The textbook's formula in floats, which shares nothing with the rules but the line's altitudes.
fn expect_sheet(tab: BrowserTab, said: Said, relay: Relay) {
  expect Kind.all.all(kind => said.finished.has((relay, kind)))
  line = saved_notebook(tab).survey.roof.line_to(relay)
  answers = answers_toward(said, relay)
  sections = fewest_sections(line, answers) else panic("no mast will do")

  mast = if sections == 0 { "No mast" } else { "{1.5 * F64(sections)} m mast" }
  expect text_of(tab, "#mast > strong") == mast
  (rows, rooms) = (tab.texts(css("#obstacles span")), tab.texts(css("#obstacles small")))
  for it in answers {
    tenths = (least_room(line, sections, it) * 10.0).floor()
    expected = if tenths == 0.0 { "Only just clear" } else { "Clear by {tenths / 10.0} m" }
    expect rooms[rows.find(name(it)) else panic("it isn't listed")] == expected
  }
}

// No relay here has its path through another, but for the gateway and Molí's through Dipòsit.
fn expect_standby(tab: BrowserTab, said: Said, down: Relay) {
  notebook = saved_notebook(tab)
  off = notebook.outages.relays + [down]
  best = Relay.all
    .filter(it => Kind.all.all(kind => said.finished.has((it, kind))))
    .filter(
      it => not (off.has(it) or down == :town_hall or (it == :mill and off.has(:water_tower)))
    )
    .filter_map(it => {
      line = notebook.survey.roof.line_to(it)
      (try fewest_sections(line, answers_toward(said, it)), line.length(), it)
    })
    .min_by(it => (it.0, it.1))

  shown = text_of(tab, "#standby")
  if best is some((sections, _, relay)) {
    mast: Text = if sections == 0 { "no mast" } else { "a {1.5 * F64(sections)} m mast" }
    expect shown.starts_with("If {down.label} goes down: join through {relay.label}, with {mast},")
  } else {
    expect shown == "No standby if {down.label} goes down."
  }
}

fn fewest_sections(line: Line, answers: [Stated]) -> Int? {
  [0, 1, 2, 3, 4, 5, 6].first_where(count => {
    answers.all(it => least_room(line, count, it) >= 0.0)
      and every meter in 1..line.length() { room(line, count, meter, 0) >= 0.0 }
  })
}

fn least_room(line: Line, sections: Int, it: Stated) -> F64 {
  var least = F64.infinity()
  for meter in it.near..=it.far { least = min(least, room(line, sections, meter, it.high)) }
  least
}

// In meters.
fn room(line: Line, sections: Int, distance: Int, height: Int) -> F64 {
  (at, length) = (F64(distance), F64(line.length()))
  antenna = F64(line.roof) / 100.0 + 1.5 * F64(sections)
  sight = antenna + (F64(line.relay) / 100.0 - antenna) * at / length
  sight
    - (0.06 * at * (length - at) / length).sqrt()
    - F64(line.ground[distance]) / 100.0
    - F64(height)
}
