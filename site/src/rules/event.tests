const relay = Event { runners: 4, leg: 100 }

test "a relay has a start, and then a zone between each two runners" {
  expect relay.name() == "4 × 100 m"
  expect relay.lines().map(line => line.name()).join(", ")
    == "Start, Zone 1 opens, Zone 1 closes, Zone 2 opens, Zone 2 closes, Zone 3 opens, Zone 3 closes"

  left = relay.lines().map(line => relay.left_at(line, :thirty) / 1_000_000)
  expect left == [400, 320, 290, 220, 190, 120, 90]
}

test "a program has each event once, and lists races before relays" {
  var program = Program([relay, Event { leg: 800 }, Event { leg: 60 }, relay])
  expect in_order(program.events).map(event => event.name()) == ["60 m", "800 m", "4 × 100 m"]
  program.remove(relay)
  expect program.events == [Event { leg: 800 }, Event { leg: 60 }]
}
