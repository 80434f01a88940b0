import ./dispatch { route_steam }
import ./firms { Firm }
import ./helpers { pipe, street, town_with }

// A street at the end of the pipe from B2 to B3, one further on, and one beyond that.
fn frost_beyond_b3(ground: Ground) -> List<Frost> {
  ["A3-B3", "A3-A4", "A4-A5"].map(name => ground.frost_at(street(name)))
}

test "at the start, only the streets at a boiler's door are thawed" {
  town = town_with([])
  ground = Ground.at_start(town)
  for place in grid.streets {
    expect ground.is_thawed(place) == town.boilers.any(boiler => place.distance_to(boiler) == 0)
  }
}

test "a working pipe thaws its surroundings, whoever owns it, and they freeze when it stops" {
  town = town_with([("B3", 1)])
  working = route_steam(town, [pipe("B2-B3", each(Firm.all))], firms.order_in(1))
  var ground = Ground.at_start(town)
  expect frost_beyond_b3(ground) == [1, 3, 3]

  for expected in [[0, 2, 3], [0, 1, 3], [0, 0, 3], [0, 0, 3]] {
    ground = ground.after(town, working)
    expect frost_beyond_b3(ground) == expected
  }

  for expected in [[0, 1, 3], [0, 2, 3], [0, 3, 3], [0, 3, 3]] {
    ground = ground.after(town, Flow.idle([]))
    expect frost_beyond_b3(ground) == expected
  }
}

test "a pipe with no customer thaws nothing" {
  town = town_with([])
  unused = route_steam(town, [pipe("B2-B3", :you)], firms.order_in(1))
  ground = Ground.at_start(town)
  expect ground.after(town, unused) == ground.after(town, Flow.idle([]))
}
