import ./dispatch { route_steam }
import ./firms { Firm }
import ./helpers { lagged, pipe, street, town_with }
import ./pipes { Pipe }

// A street at the end of the pipe from D3 to C3, one further on, and one beyond that.
fn frost_beyond_c3(ground: Ground) -> List<Frost> {
  ["B3-C3", "A3-B3", "A3-A4"].map(name => ground.frost_at(street(name)))
}

test "at the start, only the four streets from the yard are thawed" {
  ground = Ground.at_start()
  expect grid.streets.filter(place => ground.is_thawed(place))
    == ["D2-D3", "C3-D3", "D3-E3", "D3-D4"].map(street)
}

test "a working pipe thaws its surroundings, whoever owns it, and they freeze when it stops" {
  working =
    route_steam(town_with([("C3", 1)]), [pipe("C3-D3", each(Firm.all))], firms.order_in(1), :mild)
  var ground = Ground.at_start()
  expect frost_beyond_c3(ground) == [2, 4, 4]

  for expected in [[0, 3, 4], [0, 2, 4], [0, 1, 4], [0, 0, 4], [0, 0, 4]] {
    ground = ground.after(working)
    expect frost_beyond_c3(ground) == expected
  }

  for expected in [[0, 1, 4], [0, 2, 4], [0, 3, 4], [0, 4, 4], [0, 4, 4]] {
    ground = ground.after(Flow.idle([], :mild))
    expect frost_beyond_c3(ground) == expected
  }
}

test "a pipe with no customer thaws nothing" {
  unused = route_steam(town_with([]), [pipe("C3-D3", :you)], firms.order_in(1), :mild)
  ground = Ground.at_start()
  expect ground.after(unused) == ground.after(Flow.idle([], :mild))
}

// The frost in these streets after one round. D4 and D5 have houses, so pipes to them work.
fn frost_after(laid: [Pipe], weather: Weather, before: [(Str, Frost)]) -> List<Frost> {
  var ground = Ground.at_start()
  for (name, frost) in before {
    for edit patch in ground.patches {
      if patch.street == street(name) { patch.frost = frost }
    }
  }

  flow = route_steam(town_with([("D4", 2), ("D5", 3)]), laid, firms.order_in(1), weather)
  before.map(((name, _)) => ground.after(flow).frost_at(street(name)))
}

test "lagging or a snap weakens the heat to one layer, in the streets that meet it" {
  before: List<(Str, Frost)> = [("D5-E5", 3), ("E5-F5", 3), ("D2-E2", 0)]
  bare = [pipe("D3-D4", :you), pipe("D4-D5", :ember)]
  wrapped = [lagged("D3-D4", :you), lagged("D4-D5", :ember)]
  expect frost_after(bare, :mild, before) == [1, 2, 0]
  expect frost_after(wrapped, :mild, before) == [2, 4, 0]
  expect frost_after(each(bare, wrapped), :snap, before) == [2, 4, 1]
}

test "a street takes the strongest heat that reaches it, and not the sum" {
  laid = [pipe("D3-D4", :you), lagged("D4-D5", :ember)]
  before: List<(Str, Frost)> = [("D4-E4", 4), ("D5-E5", 4), ("D3-E3", 4)]
  expect frost_after(laid, :mild, before) == [2, 3, 2]
  expect frost_after(laid, :snap, before) == [3, 3, 3]
}
