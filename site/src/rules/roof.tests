import ./network { Link }

test "a line runs from the ground under the roof to the ground under the relay" {
  line = Roof { spot: Spot { x: 1680, y: 1360 }, height: 650 }.line_to(:town_hall)
  expect line.length() == 500
  expect F64(line.roof).is_near(terrain.altitude(1680.0, 1360.0) * 100.0 + 650.0, 0.5)
  expect F64(line.ground[100]).is_near(terrain.altitude(1620.0, 1280.0) * 100.0, 0.5)
  expect F64(line.relay).is_near(terrain.altitude(1380.0, 960.0) * 100.0 + 2000.0, 0.5)
}

test "a relay's own site can't be a roof" {
  expect not is_free(Spot { x: 1380, y: 960 }) and not is_free(Spot { x: 1404, y: 960 })
  expect is_free(Spot { x: 1405, y: 960 })
}

test "the network's own links are in range, and clear the ground" {
  link = each(Link.all)
  ground = ground_along(Course(link.one.spot(), link.other.spot()))
  length = ground.size - 1
  roof = ground[0] + link.one.height * 100
  line = Line { roof, relay: ground[length] + link.other.height * 100, ground }
  expect length <= radio_range and line.sections_needed([]) == 0
}
