import ./dispatch { route_steam }
import ./firms { Firm }
import ./helpers { pipe, street, town_with }

// A street at the end of the pipe from D3 to C3, one further on, and one beyond that.
fn frost_beyond_c3(ground: Ground) -> List<Frost> {
  ["B3-C3", "A3-B3", "A3-A4"].map(name => ground.frost_at(street(name)))
}

test "at the start, only the four streets from the yard are thawed" {
  ground = Ground.at_start()
  expect grid.streets.filter(place => ground.is_thawed(place))
    == ["D2-D3", "C3-D3", "D3-E3", "D3-D4"].map(street)
}

test "a working pipe thaws its surroundings, whoever owns it, and they freeze when it stops" {
  working =
    route_steam(town_with([("C3", 1)]), [pipe("C3-D3", each(Firm.all))], firms.order_in(1), :mild)
  var ground = Ground.at_start()
  expect frost_beyond_c3(ground) == [2, 4, 4]

  for expected in [[0, 3, 4], [0, 2, 4], [0, 1, 4], [0, 0, 4], [0, 0, 4]] {
    ground = ground.after(working)
    expect frost_beyond_c3(ground) == expected
  }

  for expected in [[0, 1, 4], [0, 2, 4], [0, 3, 4], [0, 4, 4], [0, 4, 4]] {
    ground = ground.after(Flow.idle([], :mild))
    expect frost_beyond_c3(ground) == expected
  }
}

test "a pipe with no customer thaws nothing" {
  unused = route_steam(town_with([]), [pipe("C3-D3", :you)], firms.order_in(1), :mild)
  ground = Ground.at_start()
  expect ground.after(unused) == ground.after(Flow.idle([], :mild))
}
