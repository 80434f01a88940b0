// Turns a round's steam into coins.
import ./dispatch { fare }
import ./firms { Firm, firm_count }
import ./flow { Flow }
import ./routes { Hop, Route, pumping_cost, toll, walk_cost }

pub data Account {
  warm_houses: Int = 0,
  pumping: Int = 0,
  tolls_paid: Int = 0,
  tolls_received: Int = 0,
}

pub fn Account.sales(self) -> Int { @warm_houses * fare }

pub fn Account.earnings(self) -> Int { @sales() - @pumping - @tolls_paid + @tolls_received }

pub type Ledger { accounts: [Account; firm_count] }
  // Tolls only change hands.
  claim are_tolls_balanced(@accounts)

spec fn are_tolls_balanced(accounts: [Account; firm_count]) -> Bool {
  accounts.sum(account => account.tolls_paid) == accounts.sum(account => account.tolls_received)
}

pub fn Ledger.account(self, firm: Firm) -> Account { @accounts[Int(firm)] }

// A load pays a toll for each pipe on its way that isn't its firm's own.
spec fn tolls_from(firm: Firm, sender: Firm, hops: [Hop]) -> Int {
  if firm == sender { hops.count(hop => hop.owner != firm) * toll } else { 0 }
}

// A firm is owed a toll for each of its pipes that another firm's load goes through.
spec fn tolls_to(firm: Firm, sender: Firm, hops: [Hop]) -> Int {
  if firm != sender { hops.count(hop => hop.owner == firm) * toll } else { 0 }
}

pub spec fn records(account: Account, firm: Firm, loads: [Route]) -> Bool {
  account.warm_houses == loads.count(load => load.firm == firm)
    and account.pumping
      == loads.sum(load => if load.firm == firm { load.hops.size * pumping_cost } else { 0 })
    and account.tolls_paid == loads.sum(load => tolls_from(firm, load.firm, load.hops))
    and account.tolls_received == loads.sum(load => tolls_to(firm, load.firm, load.hops))
}

spec fn balance(account: Account) -> Int {
  account.warm_houses * fare - account.pumping - account.tolls_paid + account.tolls_received
}

spec fn is_in_profit(account: Account) -> Bool {
  account.warm_houses * fare >= account.pumping + account.tolls_paid and account.tolls_received >= 0
}

// What these loads are worth to a firm: the fares for its own, less what their routes cost, and a
// toll each time that another's goes through its pipes. Claims need this to be independent of
// Account, so don't write it in terms of `earnings`.
pub spec fn income(firm: Firm, loads: [Route]) -> Int {
  loads.sum(load => {
    if load.firm == firm {
      fare - walk_cost(load.hops, firm)
    } else {
      load.hops.count(hop => hop.owner == firm) * toll
    }
  })
}

// What the houses pay, less the pumping. Tolls have no part in it.
pub spec fn trade(loads: [Route]) -> Int { loads.sum(load => fare - load.hops.size * pumping_cost) }

// Between them, the firms get just what the trade brings in, since each toll is one's loss and
// another's gain.
pub proof fn tolls_cancel_out(loads: [Route]) {
  claim income(:you, loads) + income(:ember, loads) + income(:flint, loads) == trade(loads)

  if loads.last() is some(last) {
    tolls_cancel_out(loads[..loads.size - 1])
    prove every firm: Firm {
      last.hops.count(hop => hop.owner != firm)
        == last.hops.size - last.hops.count(hop => hop.owner == firm)
    }

    prove last.hops.count(hop => hop.owner == :you)
        + last.hops.count(hop => hop.owner == :ember)
        + last.hops.count(hop => hop.owner == :flint)
      == last.hops.size
  }
}

pub fn Ledger.of(flow: Flow) -> Ledger {
  claim every firm: Firm { records(result.account(firm), firm, flow.loads) }
  claim every firm: Firm { balance(result.account(firm)) == income(firm, flow.loads) }

  // Selling steam never costs a firm money.
  claim if every load in flow.loads { load.cost < fare } {
    every firm: Firm { is_in_profit(result.account(firm)) }
  }

  var accounts = [Account {}; firm_count]
  for load in flow.loads {
    invariant are_tolls_balanced(accounts)

    edit seller = accounts[Int(load.firm)]
    seller.warm_houses += 1
    seller.pumping += load.hops.size * pumping_cost
    charge_tolls(edit accounts, load.firm, load.hops)
  }

  Ledger { accounts }
}

fn charge_tolls(edit accounts: [Account; firm_count], sender: Firm, hops: [Hop]) {
  claim are_charged(old accounts, accounts, sender, hops)

  for done, hop in hops {
    invariant are_charged(old accounts, accounts, sender, hops[..done])

    if hop.owner == sender { continue }
    accounts[Int(sender)].tolls_paid += toll
    accounts[Int(hop.owner)].tolls_received += toll
  }
}

spec fn are_charged(
  before: [Account; firm_count],
  after: [Account; firm_count],
  sender: Firm,
  hops: [Hop],
) -> Bool {
  are_tolls_balanced(after) == are_tolls_balanced(before) and every firm: Firm {
    was = before[Int(firm)]
    now = after[Int(firm)]
    now.warm_houses == was.warm_houses
      and now.pumping == was.pumping
      and now.tolls_paid == was.tolls_paid + tolls_from(firm, sender, hops)
      and now.tolls_received == was.tolls_received + tolls_to(firm, sender, hops)
  }
}
