// The table of relays, and what its switches do to the advice.
import test_tabs { css, open_tab }
import ./helpers { click_each, finish_questions, heading, start_at, text_of }
import ./rules/network { Relay }

with test_tabs

test "the table lists every relay, nearest first" {
  tab = open_tab("/")
  cells = tab.texts(css("#relays tbody td")).filter(it => not it.is_blank())
  expect cells.chunks(4).map(row => row.join("; ")) == [
    "Dipòsit; 364 m; Ajuntament; Worth a look",
    "Ajuntament; 500 m; It’s the gateway; Worth a look",
    "Molí; 954 m; None; Switched off",
    "Escola; 1,065 m; Ajuntament; Worth a look",
    "Castell; 1,160 m; None; No path to the gateway",
    "Ermita; 1,194 m; Ajuntament; Worth a look",
    "Mas Roig; 1,401 m; None; No path to the gateway",
    "Celler; 1,569 m; Escola → Ajuntament; Worth a look",
  ]
  expect tab.is_checked("Power at Castell") and not tab.is_checked("Power at Molí")
}

test "an outage takes a recommendation away, and a detour brings it back" {
  tab = start_at("Can Pujol")
  finish_questions(tab)
  tab.click("Ajuntament – Dipòsit")
  expect heading(tab) == "Any trees toward Ajuntament?"
  click_each(tab, ["Power at Molí", "Ermita – Castell"])
  expect heading(tab) == "Yes! Join through Dipòsit"
  expect text_of(tab, "#path")
    .ends_with("Dipòsit → Molí → Mas Roig → Castell → Ermita → Ajuntament, the gateway")
  expect tab.count(css(".on-path")) == 5 and tab.count(css(".link-town_hall_water_tower.dead")) == 1
}

test "one repair lets in the house behind the hill" {
  tab = start_at("L’Obaga")
  tab.click("Ermita – Castell")
  expect heading(tab) == "Any trees toward Mas Roig?" and tab.is_focused("Ermita – Castell")
}

test "with the gateway off, nothing is offered" {
  tab = start_at("Can Pujol")
  click_each(tab, ["Look at Escola", "Power at Ajuntament"])
  expect heading(tab) == "Not from this roof, for now" and tab.count(css(".relay.offline")) == 8
}

test "with the gateway off, she isn't sent to try a higher roof" {
  tab = start_at("Can Pujol")
  tab.click("Power at Ajuntament")
  expect text_of(tab, ".guide > p")
    == "The gateway at the town hall is switched off, so no roof can join until it’s back on."
}

// From L’Obaga the ground hides every relay that's online, and no outage changes that.
test "the roof is blamed just when some relay is online, before it's placed and after" {
  set_time_limit(120s)
  tab = open_tab("/")
  click_each(tab, ["L’Obaga", "Power at {each(Relay.all.filter(it => it != :mill)).label}"])
  is_any_online = tab.count(css(".relay.offline")) < Relay.all.size
  expect tab.has_text(css("#outlook"), "from here") == is_any_online
  expect tab.has_text(css("#outlook"), "no roof can join") != is_any_online
  tab.click("This is my roof")
  expect tab.has_text(css(".guide"), "A higher roof") == is_any_online
  expect tab.has_text(css(".guide"), "no roof can join") != is_any_online
}
