import ./helpers { bid }

test "the highest bid for a street wins, and bids for other streets aren't affected" {
  bids = [bid("A1-B1", :you, 20), bid("A1-A2", :ember, 20), bid("A1-B1", :flint, 21)]
  expect winners(bids, firms.order_in(each(1, 2, 3))) == bids[1..]
}

test "each firm wins a three-way tie in its turn" {
  bids = Firm.all.map(firm => bid("A1-B1", firm, 20))
  round = each(1, 2, 3)
  expect winners(bids, firms.order_in(Size(round))) == [bids[round - 1]]
}

test "every street that gets a bid has one winner" {
  bids = Firm.all.map(firm => bid(each("A1-B1", "A1-A2"), firm, each(20, 21, 22)))
  won = winners(bids, firms.order_in(1))
  for made in bids {
    expect won.count(winner => winner.pipe.street == made.pipe.street) == 1
  }
}
