// No sheet depends on a switch that she flipped without saying so.
import test_tabs { css }
import ./helpers { click_each, heading, start_at, text_of }

with test_tabs

const finish = ["No trees", "No ridges", "No buildings"]

test "a sheet names the repair that it depends on, after a reload and on paper" {
  sentence = "Worked out with changes that you tried: Ermita – Castell on."
  tab = start_at("L’Obaga")
  tab.click("Ermita – Castell")
  click_each(tab, finish)
  tab.reload()
  expect heading(tab) == "Yes! Join through Mas Roig"
    and text_of(tab, "#mast > strong") == "No mast"
  expect tab.is_visible(sentence)
  expect text_of(tab, ".network h2") == "The network as you have set it"
  tab.set_printing(true)
  expect tab.is_visible(sentence)
  tab.set_printing(false)
  tab.click("Ermita – Castell")
  expect heading(tab) == "Not from this roof, for now" and tab.count(css("#tried")) == 0
  expect text_of(tab, ".network h2") == "The network today"
}

test "the page that says a roof can't join names the switch too" {
  tab = start_at("Can Pujol")
  tab.click("Power at Ajuntament")
  tab.set_printing(each(false, true))
  expect heading(tab) == "Not from this roof, for now"
  expect tab.has_text(css(".guide"), "The gateway at the town hall is switched off")
  expect tab.is_visible("Worked out with changes that you tried: Ajuntament off.")
}
