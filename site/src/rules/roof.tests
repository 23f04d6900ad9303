import ./network { Link }

test "a line runs from the ground under the roof to the ground under the relay" {
  line = Roof { spot: Spot { x: 1680, y: 1360 }, height: 650 }.line_to(:town_hall)
  expect line.length() == 500
  expect F64(line.roof).is_near(terrain.altitude(1680.0, 1360.0) * 100.0 + 650.0, 0.5)
  expect F64(line.ground[100]).is_near(terrain.altitude(1620.0, 1280.0) * 100.0, 0.5)
  expect F64(line.relay).is_near(terrain.altitude(1380.0, 960.0) * 100.0 + 2000.0, 0.5)
}

test "a relay's own site can't be a roof" {
  expect not is_free(Spot { x: 1380, y: 960 }) and not is_free(Spot { x: 1404, y: 960 })
  expect is_free(Spot { x: 1405, y: 960 })
}

test "the network's own links are in range, and clear the ground" {
  link = each(Link.all)
  ground = ground_along(Course(link.one.spot(), link.other.spot()))
  length = ground.size - 1
  roof = ground[0] + link.one.height * 100
  line = Line { roof, relay: ground[length] + link.other.height * 100, ground }
  expect length <= radio_range and line.sections_needed([]) == 0
}

// In centimeters, worked out from the valley's formula apart from this code.
table antenna_altitude(relay: Relay) -> Int {
  :town_hall   => 43_986
  :school      => 43_600
  :winery      => 44_316
  :hermitage   => 46_795
  :water_tower => 46_383
  :mill        => 42_751
  :farm        => 43_539
  :castle      => 46_784
}

test "from any roof, a line follows the plan's ground to the relay's antenna" (
  spot: Spot,
  height: RoofHeight,
) {
  if not is_free(spot) { return }
  for relay in Relay.all {
    line = Roof { spot, height }.line_to(relay)
    expect line.relay == antenna_altitude(relay)
    for meter in [0, line.length() / 3, line.length()] {
      part = F64(meter) / F64(line.length())
      x = F64(spot.x) * (1.0 - part) + F64(relay.x) * part
      y = F64(spot.y) * (1.0 - part) + F64(relay.y) * part
      expect F64(line.ground[meter]).is_near(terrain.altitude(x, y) * 100.0, 0.501)
    }
  }
}
