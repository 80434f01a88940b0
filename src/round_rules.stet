// The rules that `Game.play_round` claims of every round, one to a function. `laid` is what the
// auction gave to be dug, which has its own claims in moves.stet.
import ./auction { Bid, is_one_per_firm }
import ./firms { Firm }
import ./game { Game }
import ./ledger { income, records, trade }
import ./moves { Move, Moves }
import ./pipes { Lag, Pipe, promised_lagging_price }

// The new pipes come after the old ones, in the order in which they were laid, and they're bare.
pub spec fn adds_just_the_laid_pipes(before: Game, after: Game, laid: [Bid]) -> Bool {
  after.pipes.size == before.pipes.size + laid.size and every at, bid in laid {
    after.pipes[before.pipes.size + at] == bid.pipe and not bid.pipe.is_lagged
  }
}

pub spec fn lays_one_pipe_per_firm_at_most(before: Game, after: Game) -> Bool {
  every j in before.pipes.size..after.pipes.size {
    every i in before.pipes.size..j { after.pipes[i].owner != after.pipes[j].owner }
  }
}

// A pipe stays as it was, unless its own firm's move is to lag it. That lasts for good.
pub spec fn changes_pipes_only_by_lagging(before: Game, after: Game, moves: Moves) -> Bool {
  after.pipes.size >= before.pipes.size and every at, was in before.pipes {
    is_chosen = moves[Int(was.owner)] == :lag(Lag { street: was.street, firm: was.owner })
    after.pipes[at] == Pipe { ..was, is_lagged: was.is_lagged or is_chosen }
  }
}

// A firm's coins change by what the steam earned it, tolls included, by its lagging, and by the
// price of a pipe only if it laid that pipe.
pub spec fn pays_each_firm(before: Game, after: Game, moves: Moves, laid: [Bid]) -> Bool {
  every firm: Firm {
    after.coins(firm)
      == before.coins(firm)
        + income(firm, after.flow.loads, after.flow.weather)
        - spent_on_pipes(firm, laid)
        - spent_on_lagging(moves[Int(firm)])
  }
}

// No toll is lost on its way, and none is received that wasn't paid.
pub spec fn loses_no_toll(before: Game, after: Game, moves: Moves, laid: [Bid]) -> Bool {
  all_coins(after)
    == all_coins(before)
      + trade(after.flow.loads, after.flow.weather)
      - laid.sum(bid => bid.price)
      - moves.sum(spent_on_lagging)
}

// The prices and the thaw both go by the flow's weather.
pub spec fn follows_the_forecast(after: Game) -> Bool {
  (after.flow.weather == :snap) == after.town.forecast.snaps.has(after.history.size)
}

// The history gains one round, which has each firm's move and pipe, and a true ledger.
pub spec fn records_the_round(before: Game, after: Game, moves: Moves, laid: [Bid]) -> Bool {
  after.history.size == before.history.size + 1
    and before.history.is_prefix_of(after.history)
    and after.history.last() is some(round)
    and round.weather == after.flow.weather
    and every firm: Firm {
      round.turn(firm).move == moves[Int(firm)]
        and round.turn(firm).laid == laid.first_where(bid => bid.pipe.owner == firm)
        and records(round.ledger.account(firm), firm, after.flow.loads, round.weather)
    }
}

spec fn spent_on_pipes(firm: Firm, laid: [Bid]) -> Int {
  laid.sum(bid => if bid.pipe.owner == firm { bid.price } else { 0 })
}

spec fn spent_on_lagging(move: Move) -> Int {
  if move is :lag(_) { promised_lagging_price() } else { 0 }
}

spec fn all_coins(game: Game) -> Int { game.coins(:you) + game.coins(:ember) + game.coins(:flint) }

// A firm lays at most one pipe, so the first of its own is all that it pays for.
pub proof fn pays_for_one_pipe(laid: [Bid]) {
  require is_one_per_firm(laid)
  claim every firm: Firm {
    spent_on_pipes(firm, laid) == (laid.first_where(bid => bid.pipe.owner == firm)?.price else 0)
  }

  claim spent_on_pipes(:you, laid) + spent_on_pipes(:ember, laid) + spent_on_pipes(:flint, laid)
    == laid.sum(bid => bid.price)

  if not laid.is_empty() { pays_for_one_pipe(laid[..laid.size - 1]) }
}
