import ./helpers { at, pipe, random_pipes, town_with }

const you_first: Order = [:you, :ember, :flint]
const ember_first: Order = [:ember, :flint, :you]

fn sellers(flow: Flow) -> List<Firm> { flow.loads.map(load => load.firm) }

const between_boilers = [
  pipe("B2-C2", :you),
  pipe("C2-D2", :you),
  pipe("D2-E2", :ember),
  pipe("E2-F2", :ember),
]

test "the firms take turns, starting with the one that has precedence" {
  town = town_with([("D2", 3)])
  expect sellers(route_steam(town, between_boilers, you_first)) == [:you, :ember, :you]
  expect sellers(route_steam(town, between_boilers, ember_first)) == [:ember, :you, :ember]
}

test "a firm borrows pipes once its own customers are warm" {
  town = town_with([("C2", 1), ("E2", 3)])
  flow = route_steam(town, between_boilers, you_first)
  expect sellers(flow) == [:you, :ember, :you, :ember]
  expect flow.loads.map(load => load.cost) == [1, 1, 4, 1]
}

test "a boiler runs out of steam" {
  town = town_with([("A2", 3), ("C2", 3), ("B1", 3), ("B3", 3), ("A1", 3)])
  laid = ["A2-B2", "B2-C2", "B1-B2", "B2-B3", "A1-B1"].map(name => pipe(name, :you, :wide))
  flow = route_steam(town, laid, you_first)
  expect flow.loads.size == 14 and flow.warm_at(at("A1")) == 2
}

test "no steam is sent where tolls would eat the whole fare" {
  town = town_with([("A4", 1), ("A5", 1)])
  laid = ["A2-B2", "A2-A3", "A3-A4", "A4-A5"].map(name => pipe(name, :flint))
  expect route_steam(town, laid, you_first).loads.map(load => load.end) == [at("A4")]
}

// Tries every path from `here`, by the README's rules. `steam` has the loads in each pipe, as a
// negative number if they go north or west.
fn cheapest_by_trial(
  laid: [Pipe],
  steam: [Int],
  cold: [Int],
  firm: Firm,
  here: Int,
  spent: Int,
) -> Int {
  if spent >= 8 or cold[here] > 0 { return min(spent, 8) }
  var least = 8
  for line, tried in laid {
    if here != tried.street.first and here != tried.street.second { continue }
    carried = if here == tried.street.first { steam[line] } else { -steam[line] }
    if carried < 0 or carried == (if tried.gauge is :wide { 7 } else { 3 }) { continue }
    there = tried.street.first + tried.street.second - here
    cost = if tried.owner == firm { 1 } else { 2 }
    least = min(least, cheapest_by_trial(laid, steam, cold, firm, there, spent + cost))
  }

  least
}

test "each load is as cheap as trying every path would make it" {
  seed = each(0..40)
  town = Town.generate(seed)
  laid = random_pipes(seed, tenths: 3 + seed % 8)
  order = firms.order_in(Size(seed))
  loads = route_steam(town, laid, order).loads

  var steam = List.filled(laid.size, 0), cold = town.houses.map(houses => Int(houses))
  var sent = 0
  for _ in 0..14 {
    for firm in order {
      cost = cheapest_by_trial(laid, steam, cold, firm, town.boiler(firm), 0)
      if cost >= 8 { continue }
      load = loads[sent]
      expect load.firm == firm and load.cost == cost

      sent += 1
      cold[load.end] -= 1
      for hop in load.hops {
        steam[hop.line] += if hop.from < hop.to { 1 } else { -1 }
      }
    }
  }

  expect sent == loads.size
}
