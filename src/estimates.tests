import random
import ./auction { Bid, lowest_bid }
import ./helpers {
  all_pass, best_earners, bidding, dig, estimate_of, pass_until, pipe, play_at_random, town_with,
  with_snaps,
}
import ./rival_guesses { others_guess, own_guess }
import ./town { Town }

test "an estimate counts the earnings from sales and from tolls" {
  found = estimate_of(Game.new(town_with([("C3", 3), ("B3", 3)])), pipe("C3-D3", :you))
  expect found.gain == 13 + 2 * 3 and found.others_gain == 2 * 10

  // Flint is last in the order, so the others sell to both houses.
  expect estimate_of(Game.new(town_with([("C3", 2), ("B3", 1)])), pipe("C3-D3", :flint)).gain
    == 2 * 3
}

test "a pipe to an empty junction earns and thaws nothing" {
  found = estimate_of(Game.new(town_with([("B3", 2)])), pipe("C3-D3", :you))
  expect found.gain == 0 and found.thaws == 0
}

test "an estimate counts the streets that only this pipe's heat would thaw" {
  // These are the three more at B3, and two more each at C2 and C4.
  expect estimate_of(Game.new(town_with([("C3", 1)])), pipe("C3-D3", :you)).thaws == 7
}

test "the look ahead follows the forecast" {
  // In snaps, the three streets at C3 thaw only with the pipe's heat, and those beyond never do.
  game = Game.new(with_snaps(town_with([("C3", 1)]), [1, 2, 3, 4]))
  expect estimate_of(game, pipe("C3-D3", :you)).thaws == 3
}

test "a wide pipe has room for more of the traffic beyond it" {
  game = Game.new(town_with([("C3", 3), ("B3", 3), ("A1", 3), ("B5", 2), ("G3", 3)]))
  expect estimate_of(game, pipe("C3-D3", :you)).traffic == 2
  expect estimate_of(game, pipe("C3-D3", :you, :wide)).traffic == 4
}

test "a pipe across an empty junction expects traffic too, whichever way it points" {
  game = Game.new(town_with([("A1", 2), ("A5", 2), ("G1", 2), ("G5", 2)]))
  expect estimate_of(game, pipe(each("C3-D3", "D3-E3", "D2-D3", "D3-D4"), :you)).traffic == 2
}

test "a pipe that no steam can reach expects no traffic" {
  var game = Game.new(town_with([("C3", 1), ("A1", 3), ("A2", 3), ("B1", 3)]))
  dig(edit game, [pipe("C3-D3", :ember)])
  game.play_round(all_pass)  // C2-D2 needs another round to thaw.
  expect estimate_of(game, pipe("C2-C3", :you)).traffic == 4
  expect estimate_of(game, pipe("C2-D2", :you)).traffic == 0
}

test "near spring, traffic comes only from houses whose streets thaw in time" {
  var game = Game.new(town_with([("C3", 1), ("B3", 2), ("A1", 3), ("A5", 3)]))
  planned = pipe("C3-D3", :you, :wide)
  expect estimate_of(game, planned).traffic == 4

  pass_until(edit game, round: each(9, 10, 11))
  expect estimate_of(game, planned).traffic == 1  // This is half of B3.
}

test "You and Rivals go by this round's prices" {
  found = estimate_of(Game.new(with_snaps(town_with([("C3", 3)]), [1])), pipe("C3-D3", :you))
  expect found.gain == 17 + 2 * 3 and found.others_gain == 2 * 14
}

test "the estimate is what the firm then earns, if nobody else digs" {
  var game = Game.new(Town.generate(each(1..4)))
  for _ in 0..6 {
    best = estimate_trenches(game, :you).max_by(found => found.gain) else break
    var idle = copy game
    idle.play_round(all_pass)
    dig(edit game, [best.pipe])
    expect game.coins(:you) - idle.coins(:you) == best.gain - best.pipe.gauge.price
  }
}

test "the estimate for competitors is what they then gain or lose between them" {
  var losses = 0
  for seed in 1..4 {
    var game = Game.new(Town.generate(seed))
    while not game.is_over() {
      idle = rivals_coins_after(game, [])
      for found in estimate_trenches(game, :you) {
        expect found.others_gain == rivals_coins_after(game, [lowest_bid(found.pipe)]) - idle
        if found.others_gain < 0 { losses += 1 }
      }

      dig(edit game, best_earners(game))
    }
  }

  expect losses > 0
}

fn rivals_coins_after(take game: Game, bids: [Bid]) -> Int {
  game.play_round(bidding(bids))
  game.coins(:ember) + game.coins(:flint)
}

// What really follows these bids, if nobody digs again.
data Aftermath {
  diggable: Set<Street>,  // The streets that can be dug in any of the next four rounds.
  customers: Int,  // The houses that are left cold, at the ends of those streets.
  is_steady: Bool,  // The changing order didn't change which pipes work, as an estimate supposes.
}

fn aftermath(take game: Game, bids: [Bid]) -> Aftermath {
  order = game.order()
  game.play_round(bidding(bids))
  cold = grid.junctions.map(site => game.town.houses[site] - game.flow.warm_at(site))
  var diggable = Set<Street>(), is_steady = true
  for _ in 0..min(4, game.rounds_left()) {
    supposed = route_steam(game.town, game.pipes, order, game.flow.weather)
    if working(game.flow) != working(supposed) { is_steady = false }
    for street in grid.streets {
      if game.ground.is_thawed(street) and game.pipe_in(street) is none { diggable.add(street) }
    }

    game.play_round(all_pass)
  }

  customers = grid.junctions
    .filter(site => diggable.any(street => street.distance_to(site) == 0))
    .sum(site => cold[site])
  Aftermath { diggable, customers, is_steady }
}

fn working(flow: Flow) -> List<Bool> { flow.lines.map(line => line.steam > 0) }

test "a trench's thaws, its traffic and the rivals' guess agree with playing on" {
  set_time_limit(120s)
  seed = each(1..=8)
  var game = Game.new(Town.generate(seed)), rng = random.new(seed), compared = 0, unsteady = 0
  while not game.is_over() {
    firm = Firm.all[rng.below(3)]
    idle = aftermath(game, [])
    for found in estimate_trenches(game, firm) {
      dug = aftermath(game, [lowest_bid(found.pipe)])
      if found.traffic > 0 { expect not dug.diggable.is_empty() }
      if not (idle.is_steady and dug.is_steady) {
        unsteady += 1
        continue
      }

      compared += 1
      expect found.thaws == dug.diggable.difference(idle.diggable).size
      if game.rounds_left() <= 4 { expect 2 * found.traffic <= dug.customers }
      for guess in [own_guess(game, found), others_guess(game, found)].filter_map(guess => guess) {
        expect dug.diggable.any(street => street.distance_to(guess.junction) == 0)
      }
    }

    // If every firm dug, too many aftermaths would be unsteady.
    play_at_random(edit game, [firm], edit rng)
  }

  expect compared > 4 * unsteady
}

test "in a snap, a lagging's estimate is what the firms then earn, if nobody else moves" {
  set_time_limit(120s)
  seed = each(1..=4)
  var game = Game.new(Town.generate(seed)), rng = random.new(seed), compared = 0
  while not game.is_over() {
    found = Firm.all.flat_map(firm => estimate_lags(game, firm))
    if game.weather() == :snap {
      var idle = copy game
      idle.play_round(all_pass)
      for tried in found {
        var lagged = copy game, moves = all_pass
        moves[Int(tried.lag.firm)] = :lag(tried.lag)
        lagged.play_round(moves)
        changes = Firm.all.map(firm => lagged.coins(firm) - idle.coins(firm))
        own = changes[Int(tried.lag.firm)]
        expect own == tried.gain - 10 and changes.sum() - own == tried.others_gain
        compared += 1
      }
    }

    var moves = bidding(best_earners(game).map(lowest_bid))
    if rng.below(3) == 0 and rng.choice(found) is some(chosen) {
      moves[Int(chosen.lag.firm)] = :lag(chosen.lag)
    }

    game.play_round(moves)
  }

  expect compared >= 20
}
