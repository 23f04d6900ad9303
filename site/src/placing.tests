// Putting the roof on the plan, and saying how high it is.
import test_tabs { css, open_blank_tab, open_tab }
import ./helpers { click_each, heading, is_roof_near, point_on_plan, start_at, text_of }

with test_tabs

test "the first roof looks to the nearest relay" {
  tab = open_tab("/")
  expect text_of(tab, "#outlook") == "The most promising relay is Dipòsit, 364 m away."
  expect tab.attribute(css(".sight"), "x2") == "2020"
    and tab.attribute(css(".sight"), "y2") == "1230"
  expect tab.count(css(".on-path")) == 1
    and tab.count(css(".on-path.link-town_hall_water_tower")) == 1
}

test "three nearer relays with no path to the gateway aren't offered" {
  tab = open_tab("/")
  tab.click("Mas Nou")
  expect text_of(tab, "#outlook") == "The most promising relay is Dipòsit, 959 m away."
  expect text_of(tab, ".relay.offline text") == "Molí | Mas Roig | Castell"
  expect tab.count(css("line.dead")) == 4 and tab.count(css(".break")) == 1
}

test "a higher roof sees over the hill" {
  tab = open_tab("/")
  tab.click("L’Obaga")
  expect text_of(tab, "#outlook") == "No relay can be reached from here."
  tab.type("Roof height", "2050")
  tab.press("tab")
  tab.reload()
  expect text_of(tab, "#roof-height") == "20.5 m"
  expect text_of(tab, "#outlook") == "The most promising relay is Dipòsit, 882 m away."
}

test "a click on the plan moves the roof, unless it's on a relay" {
  tab = open_tab("/")
  for (x, y) in [(400.0, 1000.0), (640.0, 1130.0)] {
    point_on_plan(tab, x, y)
    tab.pointer_down()
    tab.pointer_up()
    expect is_roof_near(tab, 400, 1000)
  }
}

test "the roof follows a drag, and Escape puts it back" {
  tab = open_tab("/")
  point_on_plan(tab, 1680.0, 1360.0)
  tab.pointer_down()
  point_on_plan(tab, 900.0, 500.0)
  expect is_roof_near(tab, 900, 500) and text_of(tab, ".relay.chosen text") == "Ermita"
  tab.press("escape")
  point_on_plan(tab, 800.0, 500.0)
  tab.pointer_up()
  expect is_roof_near(tab, 1680, 1360)
}

test "a roof that's dropped stays there" {
  tab = open_tab("/")
  point_on_plan(tab, 1680.0, 1360.0)
  tab.pointer_down()
  point_on_plan(tab, 900.0, 500.0)
  tab.pointer_up()
  point_on_plan(tab, 200.0, 200.0)
  expect is_roof_near(tab, 900, 500)
}

test "zoomed in, a drag pans the plan and a click still lands where it points" {
  tab = open_tab("/")
  tab.click("Zoom in")
  point_on_plan(tab, 1500.0, 700.0)
  tab.pointer_down()
  point_on_plan(tab, 1300.0, 600.0)
  tab.pointer_up()
  expect is_roof_near(tab, 1680, 1360)
  point_on_plan(tab, 1700.0, 800.0)
  tab.pointer_down()
  tab.pointer_up()
  expect is_roof_near(tab, 1700, 800)
}

test "the arrow keys move the roof, as far as the plan's edge" {
  tab = open_tab("/")
  for key in ["left", "shift+down", "shift+down", "shift+down"] { tab.press_in(css("#pin"), key) }
  expect tab.attribute(css("#pin"), "transform") == "translate(1670 1600)"
}

test "a finger drags the roof, and a drag that's interrupted moves nothing" {
  tab = open_blank_tab()
  tab.add_touch_screen()
  tab.visit("/")
  tab.finger_down(css("#plan"), 1680.0, 1360.0)
  tab.finger_move(css("#plan"), 900.0, 500.0)
  expect is_roof_near(tab, 900, 500)
  if each(true, false) {
    tab.finger_up()
    expect is_roof_near(tab, 900, 500)
  } else {
    tab.cancel_touch()
    expect is_roof_near(tab, 1680, 1360) and tab.is_disabled("Undo")
  }
}

test "the roof can't be knocked out of place during the questions" {
  tab = start_at("Can Pujol")
  tab.press_in(css("#pin"), "left")
  point_on_plan(tab, 1680.0, 1360.0)
  tab.pointer_down()
  point_on_plan(tab, 900.0, 500.0)
  tab.pointer_up()
  expect tab.attribute(css("#pin"), "transform") == "translate(1680 1360)"
}

test "the answers outlast a change of height, but not a move" {
  tab = start_at("Can Pujol")
  click_each(tab, ["No trees", "Change roof"])
  tab.type("Roof height", "900")
  tab.click("This is my roof")
  expect heading(tab) == "Any ridges toward Dipòsit?"
  tab.click("Change roof")
  tab.press_in(css("#pin"), "left")
  tab.click("This is my roof")
  expect heading(tab) == "Any trees toward Dipòsit?"
}
