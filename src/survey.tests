import ./helpers { at, pipe, town_with }
import ./town

fn estimate_of(game: Game, planned: Pipe) -> Estimate {
  survey(game, planned.owner).first_where(found => found.pipe == planned)
    else panic("the survey should cover it")
}

test "a survey counts the earnings, the thaw and the houses beyond" {
  game = Game.new(town_with([("B3", 2), ("B4", 3)]))
  narrow = estimate_of(game, pipe("B2-B3", :you))
  expect narrow.houses == 2 and narrow.gain == 14 and narrow.others_gain == 0
  expect narrow.lead == Lead { junction: at("B4"), houses: 1, gain: 6 }

  wide = estimate_of(game, pipe("B2-B3", :you, :wide))
  expect wide.lead == Lead { junction: at("B4"), houses: 3, gain: 18 }
}

test "a pipe to an empty junction earns and thaws nothing, but may lead somewhere" {
  found = estimate_of(Game.new(town_with([("B4", 2)])), pipe("B2-B3", :you))
  expect found.gain == 0 and found.thaws == 0
  expect found.lead == Lead { junction: at("B4"), houses: 2, gain: 12 }
}

test "a pipe at a competitor's door earns tolls, and helps the competitor more" {
  found = estimate_of(Game.new(town_with([("B3", 2), ("B4", 1)])), pipe("B2-B3", :flint))
  expect found.houses == 0 and found.gain == 2 and found.others_gain == 12
  expect found.lead is none
  expect found.others_lead == Lead { junction: at("B4"), houses: 1, gain: 5 }
}

test "a survey counts the streets that a pipe's heat would thaw" {
  var game = Game.new(town_with([("B3", 1), ("A3", 1)]))
  game.play_round([lowest_bid(pipe("B2-B3", :you))])
  expect estimate_of(game, pipe("A3-B3", :you)).thaws == 1  // This is A4-A5.
}

test "the estimate is what the firm then earns, if nobody else digs" {
  var game = Game.new(town.Town.generate(each(1..4)))
  for _ in 0..6 {
    best = survey(game, :you).max_by(found => found.gain) else break
    var idle = copy game
    idle.play_round([])
    game.play_round([lowest_bid(best.pipe)])
    expect game.coins(:you) - idle.coins(:you) == best.gain - best.pipe.gauge.price
  }
}
