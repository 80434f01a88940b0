import ./helpers { at, pipe }

// Sends a load by the cheapest open route, and says whether there was one.
fn Flow.try_to_send(edit self, from: Str, to: Str) -> Bool {
  route = routes.cheapest_routes(:you, at(from), @open_hops())[at(to)] else return false
  @send(route)
  true
}

test "a route takes as many loads as its narrowest pipe" {
  var flow = Flow.idle([pipe("A1-B1", :you, :wide), pipe("B1-C1", :ember, :narrow)], :mild)
  for _ in 0..5 { expect flow.try_to_send("A1", "C1") }
  expect not flow.try_to_send("A1", "C1")
  for _ in 0..7 { expect flow.try_to_send("A1", "B1") }
  expect not flow.try_to_send("A1", "B1")
  expect flow.lines.map(line => line.steam) == [12, 5]
}

test "the first load decides which way a pipe runs" {
  var flow = Flow.idle([pipe("A1-B1", :you)], :mild)
  expect flow.try_to_send("B1", "A1")
  expect not flow.try_to_send("A1", "B1")
  expect flow.lines[0].from == at("B1") and flow.lines[0].to == at("A1")
}
