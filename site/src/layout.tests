// How the page fits a small phone, and paper.
import test_tabs { css }
import ./helpers { finish_questions, start_at }

with test_tabs

test "every step fits a small phone" {
  tab = start_at("Can Pujol")
  tab.resize(340, 700)
  for label in [
    "Count The Pujol pines",
    "Save",
    "No trees",
    "No ridges",
    "No buildings",
    "Change roof",
  ] {
    tab.click(label)
    expect not tab.overflows_horizontally(css("html"))
      and not tab.overflows_horizontally(css(".guide"))
  }
}

test "the printout has the figures and any warning, but no switches" {
  tab = start_at("Cal Forner")
  finish_questions(tab)
  expect tab.is_visible("The network today") and tab.is_visible("Print")
  tab.set_printing(true)
  expect tab.is_visible("Aim at 84°") and tab.is_visible("The old town")
  expect not tab.is_visible("The network today") and not tab.is_visible("Print")
}
