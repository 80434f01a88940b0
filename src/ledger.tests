import ./dispatch
import ./pipes { Pipe }
import ./helpers { at, lagged, pipe, random_pipes, town_with }
import ./town { Town }

test "each borrowed pipe earns its own owner a toll" {
  laid = [pipe("C3-D3", :ember), pipe("B3-C3", :flint), pipe("A3-B3", :flint)]
  ledger = Ledger.of(dispatch.route_steam(town_with([("A3", 2)]), laid, firms.order_in(1), :mild))

  expect ledger.account(:you) == Account { warm_houses: 1, sales: 14, pumping: 3, tolls_paid: 9 }
  expect ledger.account(:ember)
    == Account { warm_houses: 1, sales: 14, pumping: 3, tolls_paid: 6, tolls_received: 3 }
  expect ledger.account(:flint) == Account { tolls_received: 12 }
  expect Firm.all.map(firm => ledger.account(firm).earnings()) == [2, 8, 12]
}

test "the firms together earn what the houses pay, less the pumping" {
  seed = each(0..20)
  flow = dispatch.route_steam(Town.generate(seed), random_pipes(seed, 7), firms.order_in(1), :mild)
  ledger = Ledger.of(flow)
  expect Firm.all.sum(firm => ledger.account(firm).earnings())
    == 14 * flow.loads.size - flow.lines.sum(line => line.steam)
}

test "in a snap too, the firms together earn what the houses pay, less the pumping" {
  seed = each(0..20)
  flow = steam_in(Town.generate(seed), random_pipes(seed, 7), :snap)
  pumping = flow.lines.sum(line => line.steam * if line.pipe.is_lagged { 1 } else { 3 })
  expect earnings(flow).sum() == 20 * flow.loads.size - pumping
}

// The order is You, Ember, Flint.
fn steam_in(town: Town, laid: [Pipe], weather: Weather) -> Flow {
  dispatch.route_steam(town, laid, firms.order_in(1), weather)
}

fn earnings(flow: Flow) -> List<Int> {
  Firm.all.map(firm => Ledger.of(flow).account(firm).earnings())
}

test "a snap changes the prices, and lagging matters only then" {
  town = town_with([("D4", 2), ("D5", 3)])
  bare = [pipe("D3-D4", :you), pipe("D4-D5", :ember)]
  wrapped = [lagged("D3-D4", :you), pipe("D4-D5", :ember)]
  expect earnings(steam_in(town, each(bare, wrapped), :mild)) == [31, 25, 6]
  expect earnings(steam_in(town, bare, :snap)) == [37, 31, 8]

  flow = steam_in(town, wrapped, :snap)
  expect earnings(flow) == [44, 33, 9]
  expect Ledger.of(flow).account(:you)
    == Account { warm_houses: 2, sales: 40, pumping: 5, tolls_paid: 3, tolls_received: 12 }
}

test "in a snap, a load goes the long way round through lagged pipes" {
  laid = ["D3-E3", "E3-E4"].map(name => pipe(name, :you))
    + ["C3-D3", "C3-C4", "C4-D4", "D4-E4"].map(name => lagged(name, :you))
  mild = steam_in(town_with([("E4", 1)]), laid, :mild)
  expect mild.loads[0].hops.map(hop => hop.to) == ["E3", "E4"].map(at)
  expect earnings(mild) == [12, 0, 0]

  snap = steam_in(town_with([("E4", 1)]), laid, :snap)
  expect snap.loads[0].hops.map(hop => hop.to) == ["C3", "C4", "D4", "E4"].map(at)
  expect earnings(snap) == [16, 0, 0]
}

test "in a snap, nobody sends a load that would cost the whole fare" {
  town = town_with([("G4", 3)])
  names = ["D3-E3", "E3-F3", "F3-G3", "G3-G4"]
  flow = steam_in(town, names.map(name => lagged(name, :flint)), :snap)
  expect flow.loads.map(load => load.firm) == [:flint, :flint, :flint]
  expect earnings(flow) == [0, 0, 48]
  expect earnings(steam_in(town, names.map(name => pipe(name, :flint)), :snap)) == [0, 0, 24]
}
