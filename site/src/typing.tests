// A figure is saved as the number that she typed, or refused.
import test_tabs
import ./helpers { finish, sheet, start_at, text_of }

with test_tabs

test "a decimal comma is refused in Other edge" {
  tab = start_at("Can Pujol")
  tab.click("Add trees")
  tab.type("Distance", "250")
  tab.type("Other estimate", "10")
  tab.type("Other edge", "30,5")
  expect tab.is_disabled("Save")
  expect text_of(tab, "#effect")
    == "Give the other edge in whole meters, from 1 to 363 m, or leave it empty."
  tab.type("Other edge", "31")
  finish(tab)
  expect sheet(tab) == "Trees from 31 to 250 m, 5–10 m tall | 4.5 m mast"
}

test "a comma may still mark the thousands of either edge" {
  (field, other) = each(("Distance", "Other edge"), ("Other edge", "Distance"))
  tab = start_at("Can Pujol")
  tab.click("Look at Ermita")
  tab.click("Add trees")
  tab.type(field, "1,100")
  tab.type(other, "900")
  tab.click("Save")
  tab.click("Look at Ermita")
  expect text_of(tab, "#obstacles span") == "Trees from 900 to 1,100 m, 5–8 m tall"
}
