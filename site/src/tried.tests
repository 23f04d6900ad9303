// No sheet depends on a switch that she flipped without saying so.
import random
import test_tabs { css }
import ./helpers { finish_questions, heading, start_at, text_of }
import ./rules/network { Link, Relay }

with test_tabs

test "a sheet names the repair that it depends on, after a reload and on paper" {
  sentence = "Worked out with changes that you tried: Ermita – Castell on."
  tab = start_at("L’Obaga")
  tab.click("Ermita – Castell")
  finish_questions(tab)
  tab.reload()
  expect heading(tab) == "Yes! Join through Mas Roig"
    and text_of(tab, "#mast > strong") == "No mast"
  expect tab.is_visible(sentence)
  expect text_of(tab, ".network h2") == "The network as you have set it"
  tab.set_printing(true)
  expect tab.is_visible(sentence)
  tab.set_printing(false)
  tab.click("Ermita – Castell")
  expect heading(tab) == "Not from this roof, for now" and tab.count(css("#tried")) == 0
  expect text_of(tab, ".network h2") == "The network today"
}

test "the page that says a roof can't join names the switch too" {
  tab = start_at("Can Pujol")
  tab.click("Power at Ajuntament")
  tab.set_printing(each(false, true))
  expect heading(tab) == "Not from this roof, for now"
  expect tab.has_text(css(".guide"), "The gateway at the town hall is switched off")
  expect tab.is_visible("Worked out with changes that you tried: Ajuntament off.")
}

// Each switch's label, and its name in the sentence, in the order that they're named.
fn switches() -> List<(Text, Text)> {
  relays: List<(Text, Text)> = Relay.all.map(it => ("Power at {it.label}", "{it.label}"))
  relays + Link.all.map(it => "{it.one.label} – {it.other.label}").map(name => (name, name))
}

test "whichever switches she flips, each sheet names just those that differ from a fresh page" {
  set_time_limit(120s)
  var rng = random.new(each(0..4))
  tab = start_at("Can Pujol")
  finish_questions(tab)
  tab.click("Look at Ajuntament")
  finish_questions(tab)
  all = switches()
  fresh = all.map(it => tab.is_checked(it.0))

  // She flips some, and then flips them back in another order.
  var flips = List.filled_by(7, _ => all[rng.below(all.size)].0), pages = Set<Text>()
  for _ in 0..2 {
    rng.shuffle(edit flips)
    for label in flips {
      tab.click(label)
      var changes = List<Text>()
      for i, (switch, name) in all {
        if tab.is_checked(switch) != fresh[i] {
          changes.push("{name} {if fresh[i] { "off" } else { "on" }}")
        }
      }

      sentence: Text = if changes.is_empty() {
        ""
      } else {
        "Worked out with changes that you tried: {changes.join(", ")}."
      }

      expect text_of(tab, ".network h2")
        == if changes.is_empty() { "The network today" } else { "The network as you have set it" }
      expect text_of(tab, "#tried") == sentence
      pages.add(heading(tab))
      tab.click("Look at Ajuntament")
      if heading(tab) == "Ajuntament would work too" { expect text_of(tab, "#tried") == sentence }
      pages.add(heading(tab))
    }
  }

  expect pages.has("Yes! Join through Dipòsit") and pages.has("Ajuntament would work too")
}
