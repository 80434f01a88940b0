// What a firm does with a round, and what comes of it.
import ./auction { Bid, is_one_per_firm }
import ./firms { Firm, Order, firm_count }
import ./pipes { Lag, lagging_price }

pub type Move = pass | bid(Bid, second_choice: Bid?) | lag(Lag)

// One move for each firm, in the order of `Firm.all`.
pub type Moves = [Move; firm_count]

// A firm's move, and the pipe that it then laid, which is its bid or its second choice.
pub data Turn { move: Move, laid: Bid? }

pub fn Turn.has_won(self) -> Bool { @move is :bid(bid, _) and @laid == bid }

pub fn Turn.spent(self) -> Int {
  if @move is :lag(_) { lagging_price } else { @laid?.price else 0 }
}

pub fn bids_in(moves: Moves) -> List<Bid> {
  claim every bid: Bid {
    result.has(bid) == any move in moves { move is :bid(made, _) and made == bid }
  }

  moves.filter_map(move => if move is :bid(bid, _) { bid } else { none })
}

pub fn lags_in(moves: Moves) -> List<Lag> {
  claim every lag: Lag { result.has(lag) == moves.has(:lag(lag)) }

  moves.filter_map(move => if move is :lag(lag) { lag } else { none })
}

// The move is made in this firm's name, and only the player names a second choice.
pub spec fn Move.is_by(self, firm: Firm) -> Bool {
  match self {
    :pass => true
    :bid(bid, none) => bid.pipe.owner == firm
    :bid(bid, some(second)) => firm == :you and bid.pipe.owner == :you and second.pipe.owner == :you
    :lag(lag) => lag.firm == firm
  }
}

// Holds the auction, and gives what gets dug, in order.
pub fn bids_to_lay(moves: Moves, order: Order) -> List<Bid> {
  proved require every firm: Firm { moves[Int(firm)].is_by(firm) }
  spec won = auction.winners(bids_in(moves), order)

  // The second choice is laid, last of all, just when the player's bid has lost and no rival has
  // won its street. Nothing else is laid but the winning bids.
  claim if moves[Int(Firm.you)] is :bid(bid, some(second))
      and not won.has(bid)
      and every winner in won { winner.pipe.street != second.pipe.street } {
    result == won + [second]
  } else {
    result == won
  }

  // No firm lays two pipes, and no street gets two.
  claim is_one_per_firm(result) and every j in 0..result.size {
    every i in 0..j { result[i].pipe.street != result[j].pipe.street }
  }

  // A firm lays nothing that it didn't ask for.
  claim every laid in result {
    moves[Int(laid.pipe.owner)] is :bid(bid, second_choice)
      and (laid == bid or second_choice == laid)
  }

  winners = auction.winners(bids_in(moves), order)
  winners + moves.filter_map(move => second_choice_to_lay(move, winners))
}

// A second choice takes no part in the auction, so it displaces nobody.
fn second_choice_to_lay(move: Move, winners: [Bid]) -> Bid? {
  :bid(bid, some(second)) = move else return none
  is_taken = winners.any(winner => winner.pipe.street == second.pipe.street)
  if winners.has(bid) or is_taken { none } else { second }
}

pub fn turns_of(moves: Moves, laid: [Bid]) -> [Turn; firm_count] {
  [turn_of(:you, moves, laid), turn_of(:ember, moves, laid), turn_of(:flint, moves, laid)]
}

fn turn_of(firm: Firm, moves: Moves, laid: [Bid]) -> Turn {
  Turn { move: moves[Int(firm)], laid: laid.first_where(bid => bid.pipe.owner == firm) }
}
