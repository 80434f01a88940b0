fn hop(from: Junction, to: Junction, owner: Firm) -> Hop {
  Hop { line: 0, owner, tariff: :mild, from, to }
}

fn stops(route: Route?) -> List<Junction> {
  (route else panic("there should be a route")).hops.map(each_hop => each_hop.to)
}

test "a firm goes the long way round only when that saves on tolls" {
  borrowed = [hop(0, 1, :ember), hop(1, 2, :ember), hop(2, 3, :ember)]
  own = [hop(10, 3, :you), hop(9, 10, :you), hop(8, 9, :you), hop(7, 8, :you), hop(0, 7, :you)]
  open = borrowed[..] + own

  expect stops(cheapest_routes(:you, 0, open)[3]) == [7, 8, 9, 10, 3]
  expect cheapest_routes(:you, 0, open)[3]?.cost == 5
  expect stops(cheapest_routes(:flint, 0, open)[3]) == [1, 2, 3]
  expect cheapest_routes(:flint, 0, open)[3]?.cost == 12
  expect cheapest_routes(:ember, 0, open)[3]?.cost == 3
}

test "a hop leads only one way" {
  best = cheapest_routes(:you, 0, [hop(1, 0, :you)])
  expect best[0]?.cost == 0 and best[1] is none
}
