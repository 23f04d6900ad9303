fn hops(relay: Relay, outages: Outages) -> Text {
  path = path_to_gateway(relay, outages) else return "none"
  path.map(it => "{it.label}").join(" ")
}

test "a path takes the fewest hops" {
  expect hops(:town_hall, Outages {}) == "Ajuntament"
  expect hops(:castle, Outages {}) == "Castell Ermita Ajuntament"
  expect hops(:mill, Outages {}) == "Molí Dipòsit Ajuntament"
}

test "a path goes round a broken link or a dead relay" {
  expect hops(:school, Outages { links: [:town_hall_school] }) == "Escola Celler Ermita Ajuntament"
  expect hops(:castle, Outages { relays: [:hermitage] })
    == "Castell Mas Roig Molí Dipòsit Ajuntament"
}

test "two relays that only reach each other have no path" {
  outages = Outages { relays: [:mill], links: [:hermitage_castle] }
  expect hops(:farm, outages) == "none" and hops(:castle, outages) == "none"
}

test "a relay that's off has no path, though its links are whole" {
  expect hops(:school, Outages { relays: [:school] }) == "none"
}

test "nothing has a path while the gateway is off" {
  expect hops(each(Relay.all), Outages { relays: [gateway] }) == "none"
}
