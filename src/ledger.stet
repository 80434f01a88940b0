// Turns a round's steam into coins.
import ./firms { Firm, firm_count }
import ./flow { Flow }
import ./routes { Hop, Route, walk_cost, walk_pumping, walk_tolls }
import ./weather { Weather }

pub data Account {
  warm_houses: Int = 0,
  sales: Int = 0,
  pumping: Int = 0,
  tolls_paid: Int = 0,
  tolls_received: Int = 0,
}

pub fn Account.earnings(self) -> Int { @sales - @pumping - @tolls_paid + @tolls_received }

pub type Ledger { accounts: [Account; firm_count] }
  // Tolls only change hands.
  claim are_tolls_balanced(@accounts)

spec fn are_tolls_balanced(accounts: [Account; firm_count]) -> Bool {
  accounts.sum(account => account.tolls_paid) == accounts.sum(account => account.tolls_received)
}

pub fn Ledger.account(self, firm: Firm) -> Account { @accounts[Int(firm)] }

// A load pays a toll for each pipe on its way that isn't its firm's own.
spec fn tolls_from(firm: Firm, sender: Firm, hops: [Hop]) -> Int {
  if firm == sender { walk_tolls(hops, firm) } else { 0 }
}

// A firm is owed a toll for each of its pipes that another firm's load goes through.
spec fn tolls_to(firm: Firm, sender: Firm, hops: [Hop]) -> Int {
  if firm != sender { tolls_owned_by(firm, hops) } else { 0 }
}

spec fn tolls_owned_by(firm: Firm, hops: [Hop]) -> Int {
  hops.sum(hop => if hop.owner == firm { hop.tariff.toll } else { 0 })
}

pub spec fn records(account: Account, firm: Firm, loads: [Route], weather: Weather) -> Bool {
  account.warm_houses == loads.count(load => load.firm == firm)
    and account.sales == loads.sum(load => if load.firm == firm { weather.fare } else { 0 })
    and account.pumping
      == loads.sum(load => if load.firm == firm { walk_pumping(load.hops) } else { 0 })
    and account.tolls_paid == loads.sum(load => tolls_from(firm, load.firm, load.hops))
    and account.tolls_received == loads.sum(load => tolls_to(firm, load.firm, load.hops))
}

spec fn balance(account: Account) -> Int {
  account.sales - account.pumping - account.tolls_paid + account.tolls_received
}

spec fn is_in_profit(account: Account) -> Bool {
  account.sales >= account.pumping + account.tolls_paid and account.tolls_received >= 0
}

// What these loads are worth to a firm: the fares for its own, less what their routes cost, and a
// toll each time that another's goes through its pipes. Claims need this to be independent of
// Account, so don't write it in terms of `earnings`.
pub spec fn income(firm: Firm, loads: [Route], weather: Weather) -> Int {
  loads.sum(load => {
    if load.firm == firm {
      weather.fare - walk_cost(load.hops, firm)
    } else {
      tolls_owned_by(firm, load.hops)
    }
  })
}

// What the houses pay, less the pumping. Tolls have no part in it.
pub spec fn trade(loads: [Route], weather: Weather) -> Int {
  loads.sum(load => weather.fare - walk_pumping(load.hops))
}

// Between them, the firms get just what the trade brings in, since each toll is one's loss and
// another's gain.
pub proof fn tolls_cancel_out(loads: [Route], weather: Weather) {
  claim income(:you, loads, weather)
      + income(:ember, loads, weather)
      + income(:flint, loads, weather)
    == trade(loads, weather)

  if loads.last() is some(last) {
    tolls_cancel_out(loads[..loads.size - 1], weather)
    prove every firm: Firm {
      walk_tolls(last.hops, firm) + tolls_owned_by(firm, last.hops)
        == tolls_owned_by(:you, last.hops)
          + tolls_owned_by(:ember, last.hops)
          + tolls_owned_by(:flint, last.hops)
    }
  }
}

pub fn Ledger.of(flow: Flow) -> Ledger {
  claim every firm: Firm {
    records(result.account(firm), firm, flow.loads, flow.weather)
  }

  claim every firm: Firm {
    balance(result.account(firm)) == income(firm, flow.loads, flow.weather)
  }

  // Selling steam never costs a firm money.
  claim if every load in flow.loads { load.cost < flow.weather.fare } {
    every firm: Firm { is_in_profit(result.account(firm)) }
  }

  var accounts = [Account {}; firm_count]
  for load in flow.loads {
    invariant are_tolls_balanced(accounts)

    edit seller = accounts[Int(load.firm)]
    seller.warm_houses += 1
    seller.sales += flow.weather.fare
    seller.pumping += load.hops.sum(hop => hop.tariff.pumping)
    charge_tolls(edit accounts, load.firm, load.hops)
  }

  Ledger { accounts }
}

fn charge_tolls(edit accounts: [Account; firm_count], sender: Firm, hops: [Hop]) {
  claim are_charged(old accounts, accounts, sender, hops)

  for done, hop in hops {
    invariant are_charged(old accounts, accounts, sender, hops[..done])

    if hop.owner == sender { continue }
    accounts[Int(sender)].tolls_paid += hop.tariff.toll
    accounts[Int(hop.owner)].tolls_received += hop.tariff.toll
  }
}

spec fn are_charged(
  before: [Account; firm_count],
  after: [Account; firm_count],
  sender: Firm,
  hops: [Hop],
) -> Bool {
  are_tolls_balanced(after) == are_tolls_balanced(before) and every firm: Firm {
    was = before[Int(firm)]
    now = after[Int(firm)]
    now.warm_houses == was.warm_houses
      and now.sales == was.sales
      and now.pumping == was.pumping
      and now.tolls_paid == was.tolls_paid + tolls_from(firm, sender, hops)
      and now.tolls_received == was.tolls_received + tolls_to(firm, sender, hops)
  }
}
