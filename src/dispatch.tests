import ./helpers { at, pipe, random_pipes, town_with }

const you_first: Order = [:you, :ember, :flint]
const ember_first: Order = [:ember, :flint, :you]

fn sellers(flow: Flow) -> List<Firm> { flow.loads.map(load => load.firm) }

test "the firms take turns, starting with the one that has precedence" {
  town = town_with([("D2", 2)])
  laid = [pipe("D2-D3", :flint)]
  expect sellers(route_steam(town, laid, you_first, :mild)) == [:you, :ember]
  expect sellers(route_steam(town, laid, ember_first, :mild)) == [:ember, :flint]
}

test "a firm borrows pipes once the houses on its own are warm" {
  town = town_with([("C3", 1), ("E3", 3)])
  flow = route_steam(town, [pipe("C3-D3", :ember), pipe("D3-E3", :you)], ember_first, :mild)
  expect sellers(flow) == [:ember, :flint, :you, :ember]
  expect flow.loads.map(load => load.cost) == [1, 4, 1, 4]
}

test "of houses that cost the same, a firm takes the first in reading order" {
  town = town_with([("D2", 1), ("C3", 1), ("E3", 1), ("D4", 1)])
  laid = ["D3-E3", "D3-D4", "D2-D3", "C3-D3"].map(name => pipe(name, :you))
  expect route_steam(town, laid, you_first, :mild).loads.map(load => load.end)
    == ["D2", "C3", "E3", "D4"].map(at)
}

test "steam goes round a full pipe" {
  town = town_with([("D2", 3), ("D1", 3)])
  direct = [pipe("D2-D3", :you), pipe("D1-D2", :you, :wide)]
  expect route_steam(town, direct, you_first, :mild).loads.size == 5

  bypass = ["C3-D3", "C2-C3", "C2-D2"].map(name => pipe(name, :flint))
  expect route_steam(town, direct[..] + bypass, you_first, :mild).loads.size == 6
}

test "the boilers run out of steam" {
  laid = grid.streets.map(street => Pipe { street, gauge: :wide, owner: :you })
  flow = route_steam(Town { houses: [3; grid.junction_count] }, laid, you_first, :mild)
  expect Firm.all.map(firm => flow.sent_by(firm)) == [12, 12, 12]
}

test "no steam is sent where tolls would eat the whole fare" {
  town = town_with([("A3", 2), ("A4", 2)])
  laid = ["C3-D3", "B3-C3", "A3-B3", "A3-A4"].map(name => pipe(name, :flint))
  flow = route_steam(town, laid, you_first, :mild)
  expect sellers(flow) == [:you, :ember, :flint, :flint]
  expect flow.loads.map(load => load.end) == ["A3", "A3", "A4", "A4"].map(at)
}

table fare_in(weather: Weather) -> Int {
  :mild => 14
  :snap => 20
}

table cost_of(weather: Weather, is_lagged: Bool, is_borrowed: Bool) -> Int {
  :mild | _     | false => 1
  :mild | _     | true  => 4
  :snap | false | false => 3
  :snap | false | true  => 6
  :snap | true  | false => 1
  :snap | true  | true  => 5
}

// Tries every way to go on from the junctions `passed`, by the README's rules. `steam` has the
// loads in each pipe, as a negative number if they go north or west.
fn cheapest_by_trial(
  laid: [Pipe],
  steam: [Int],
  cold: [Int],
  firm: Firm,
  weather: Weather,
  passed: [Int],
  spent: Int,
) -> Int {
  here = passed[passed.size - 1]
  var least = fare_in(weather)
  if spent >= least or cold[here] > 0 { return min(spent, least) }
  for line, tried in laid {
    if here != tried.street.first and here != tried.street.second { continue }
    carried = if here == tried.street.first { steam[line] } else { -steam[line] }
    if carried < 0 or carried == (if tried.gauge is :wide { 12 } else { 5 }) { continue }
    there = tried.street.first + tried.street.second - here
    if passed.has(there) { continue }
    cost = cost_of(weather, tried.is_lagged, tried.owner != firm)
    least = min(
      least,
      cheapest_by_trial(laid, steam, cold, firm, weather, passed + [there], spent + cost),
    )
  }

  least
}

test "each load is as cheap as trying every path would make it" {
  seed = each(0..40)
  weather = each(Weather.all)
  town = Town.generate(seed)
  laid = random_pipes(seed, tenths: 3 + seed % 8)
  order = firms.order_in(Size(seed))
  loads = route_steam(town, laid, order, weather).loads

  var steam = List.filled(laid.size, 0), cold = town.houses.map(houses => Int(houses))
  var sent = 0
  for _ in 0..12 {
    for firm in order {
      cost = cheapest_by_trial(laid, steam, cold, firm, weather, [Int(at("D3"))], 0)
      if cost >= fare_in(weather) { continue }
      load = loads[sent]
      expect load.firm == firm and load.cost == cost

      sent += 1
      cold[load.end] -= 1
      for hop in load.hops {
        steam[hop.line] += if hop.from < hop.to { 1 } else { -1 }
      }
    }
  }

  expect sent == loads.size
}
