// Settles one round's sealed bids.
import ./firms { Firm, Order }
import ./pipes { Pipe }

// An offer to lay a pipe, which is always laid bare. The bidder is the pipe's owner.
pub data Bid { pipe: Pipe, price: Int } where not pipe.is_lagged

pub fn lowest_bid(pipe: Pipe) -> Bid {
  require not pipe.is_lagged
  claim result.pipe == pipe and result.price == pipe.gauge.price

  Bid { pipe, price: pipe.gauge.price }
}

pub spec fn is_one_per_firm(bids: [Bid]) -> Bool {
  every j in 0..bids.size {
    every i in 0..j { bids[i].pipe.owner != bids[j].pipe.owner }
  }
}

spec fn precedes(firm: Firm, other: Firm, order: Order) -> Bool {
  firm != other and (firm == order[0] or other == order[2])
}

fn rank(firm: Firm, order: Order) -> Int { order.find(firm) else panic("an Order has every firm") }

fn Bid.beats(self, other: Bid, order: Order) -> Bool {
  if @pipe.street != other.pipe.street { return false }
  if @price != other.price { return @price > other.price }
  rank(@pipe.owner, order) < rank(other.pipe.owner, order)
}

// The highest bid for each street wins it, and a tie goes to the firm with precedence.
pub fn winners(bids: [Bid], order: Order) -> List<Bid> {
  proved require is_one_per_firm(bids)
  claim never panics
  claim is_one_per_firm(result) and every winner in result { bids.has(winner) }
  claim every j in 0..result.size {
    every i in 0..j { result[i].pipe.street != result[j].pipe.street }
  }

  claim every winner in result {
    every bid in bids {
      bid.pipe.street != winner.pipe.street or bid.price <= winner.price
    }
  }

  // Of equal bids, the one that wins is from the firm that's earlier in the order.
  claim every winner in result {
    every bid in bids {
      if bid != winner and bid.pipe.street == winner.pipe.street and bid.price == winner.price {
        precedes(winner.pipe.owner, bid.pipe.owner, order)
      }
    }
  }

  // No bid is ignored: each wins its street, or loses it to another.
  claim every bid in bids {
    any winner in result { winner.pipe.street == bid.pipe.street }
  }

  bids.filter(bid => not bids.any(other => other.beats(bid, order)))
}
