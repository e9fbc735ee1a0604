const relay = Event { runners: 4, leg: 100 }

test "a relay has a start, and then a zone between each two runners" {
  expect relay.name() == "4 × 100 m"
  expect relay.lines().map(line => line.name()).join(", ")
    == "Start, Zone 1 opens, Zone 1 closes, Zone 2 opens, Zone 2 closes, Zone 3 opens, Zone 3 closes"

  left = relay.lines().map(line => relay.left_at(line, :thirty) / 1_000_000)
  expect left == [400, 320, 290, 220, 190, 120, 90]
}

test "a program has each event once, and lists races before relays" {
  var program = Program([relay, Event { leg: 800 }, Event { leg: 60 }, relay])
  expect in_order(program.events).map(event => event.name()) == ["60 m", "800 m", "4 × 100 m"]
  program.remove(relay)
  expect program.events == [Event { leg: 800 }, Event { leg: 60 }]
}

test "an event keeps its way when it is added again, and loses it when it is removed" {
  var program = Program([relay])
  program.choose_way(relay, :break_after_two)
  program.add(relay)
  expect program.events == [relay] and program.way_of(relay) == :break_after_two
  program.remove(relay)
  program.add(relay)
  expect program == Program([relay])
}

test "going back to lanes leaves no trace of the other choice" {
  var program = Program([relay])
  program.choose_way(relay, :curved_start)
  program.choose_way(relay, :in_lanes)
  expect program == Program([relay])
}
