import ./helpers { pipe, random_pipes, town_with }
import ./town { Town }

test "each borrowed pipe earns its own owner a toll" {
  laid = [pipe("B2-B3", :ember), pipe("B3-B4", :you), pipe("A4-B4", :flint), pipe("A4-A5", :flint)]
  town = town_with([("A4", 2), ("A5", 1)])
  ledger = Ledger.of(dispatch.route_steam(town, laid, firms.order_in(1)))

  expect ledger.account(:you) == Account { warm_houses: 3, pumping: 10, tolls_paid: 7 }
  expect ledger.account(:you).earnings() == 7
  expect ledger.account(:ember) == Account { tolls_received: 3 }
  expect ledger.account(:flint) == Account { tolls_received: 4 }
  expect ledger.account(:flint).earnings() == 4
}

test "the firms together earn what the houses pay, less the pumping" {
  seed = each(0..20)
  flow = dispatch.route_steam(Town.generate(seed), random_pipes(seed, 7), firms.order_in(1))
  ledger = Ledger.of(flow)
  expect Firm.all.sum(firm => ledger.account(firm).earnings())
    == 8 * flow.loads.size - flow.lines.sum(line => line.steam)
}
