// The height labels in the side view, as the browser lays them out.
import json
import random
import test_tabs { BrowserTab, css, open_tab }
import ./helpers { add, skip_to_buildings, start_at }
import ./rules/houses { House }
import ./rules/network { Relay }
import ./rules/notebook { Notebook }
import ./rules/obstacle { Kind, Obstacle }
import ./rules/plan { Spot }
import ./rules/roof { Roof }
import ./rules/survey { Answer, Survey }
import ./words

with test_tabs

// No height label touches any other writing in the picture, hides behind the house, or runs off its
// edge.
fn expect_readable(tab: BrowserTab) {
  picture = tab.bounding_box(css("#side-view"))
  writing = tab.bounding_boxes(css("#side-view text"))
  wall = tab.bounding_box(css(".wall"))
  for label in tab.bounding_boxes(css(".obstacle text")) {
    expect writing.count(it => it.overlaps(label)) == 1 and not wall.overlaps(label)
    expect picture.x <= label.x and label.x + label.width <= picture.x + picture.width
    expect picture.y <= label.y and label.y + label.height <= picture.y + picture.height
  }
}

test "two obstacles that stand close together both have a label that can be read" {
  tab = start_at("Can Pujol")
  tab.resize(each(1280, 390), 800)
  add(tab, "trees", 40, 8, 11)
  skip_to_buildings(tab, has_trees: true)
  add(tab, "a building", 48, 6, 9)
  expect_readable(tab)
  expect tab.texts(css(".obstacle text")) == ["8–11 m", "6–9 m"]
}

test "on a steep hillside, a label keeps clear of the house" {
  tab = open_tab("/")
  tab.resize(390, 800)
  var survey = Survey(Roof { spot: Spot { x: 2900, y: 1300 }, height: 200 })
  obstacle = Obstacle { kind: :trees, distance: each(20, 110), shortest: 10, tallest: 12 }
  survey.add(Answer { toward: :town_hall, obstacle })
  look_along(tab, survey, :town_hall)
  expect_readable(tab)
}

fn look_along(tab: BrowserTab, survey: Survey, relay: Relay) {
  tab.store(:local, "notebook", json.encode(Notebook { survey, is_placed: true }))
  tab.click("Look at {relay.label}")
}

// They stand at either end of the line or anywhere along it, and no two have the same label.
fn crowd(seed: Int, size: Int, length: Int, has_depth: Bool) -> List<Obstacle> {
  var rng = random.new(seed)
  spread = [1, 20, length / 4][rng.below(3)]
  start = [1, length - spread, 1 + rng.below(length - spread)][rng.below(3)]
  lowest = [1, 1, 10, 100][rng.below(4)]
  points = List.filled_by(size, i => Obstacle {
    kind: Kind.all[rng.below(3)],
    distance: start + rng.below(spread),
    shortest: lowest + i,
    tallest: lowest + i + rng.below(20),
  })

  points.map(it => Obstacle {
    ..it,
    depth: if has_depth { rng.below(length - it.distance) } else { 0 },
  })
}

test "in any crowd the labels can be read, and the worst obstacle keeps its own" {
  set_time_limit(120s)
  tab = open_tab("/")
  tab.resize(each(1280, 390), 800)
  has_depth = each(false, true)
  for seed in 0..32 {
    (house, relay) = (House.all[seed % 4], Relay.all[seed / 4])
    var survey = Survey(house.roof())
    line = survey.roof.line_to(relay)
    obstacles = crowd(seed, [2, 5, 12][seed % 3], line.length(), has_depth)
    for obstacle in obstacles { survey.add(Answer { toward: relay, obstacle }) }
    look_along(tab, survey, relay)

    expect_readable(tab)
    labels = tab.texts(css(".obstacle text"))
    most = obstacles.map(it => line.sections_for(it)).max()
    expect obstacles.any(it => {
      line.sections_for(it) == most and labels.has(words.height_label(it))
    })

    expect tab.count(css(".obstacle")) == obstacles.size and labels.size >= 2
  }
}
