import ./helpers { pipe, random_pipes, town_with }
import ./town { Town }

test "each borrowed pipe earns its own owner a toll" {
  laid = [pipe("C3-D3", :ember), pipe("B3-C3", :flint), pipe("A3-B3", :flint)]
  ledger = Ledger.of(dispatch.route_steam(town_with([("A3", 2)]), laid, firms.order_in(1)))

  expect ledger.account(:you) == Account { warm_houses: 1, pumping: 3, tolls_paid: 9 }
  expect ledger.account(:ember)
    == Account { warm_houses: 1, pumping: 3, tolls_paid: 6, tolls_received: 3 }
  expect ledger.account(:flint) == Account { tolls_received: 12 }
  expect Firm.all.map(firm => ledger.account(firm).earnings()) == [2, 8, 12]
}

test "the firms together earn what the houses pay, less the pumping" {
  seed = each(0..20)
  flow = dispatch.route_steam(Town.generate(seed), random_pipes(seed, 7), firms.order_in(1))
  ledger = Ledger.of(flow)
  expect Firm.all.sum(firm => ledger.account(firm).earnings())
    == 14 * flow.loads.size - flow.lines.sum(line => line.steam)
}
