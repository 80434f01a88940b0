import ./estimates { outlook }
import ./helpers { at, estimate_of, pipe, town_with, with_snaps }
import ./town { Town }

fn guess_at(game: Game, planned: Pipe) -> RivalGuess? {
  own_guess(game, estimate_of(game, planned))
}

test "a guess counts the houses beyond a pipe, up to its spare room" {
  game = Game.new(town_with([("C3", 3), ("B3", 3)]))
  expect guess_at(game, pipe("C3-D3", :you))
    == RivalGuess { junction: at("B3"), houses: 2, gain: 12 }
  expect guess_at(game, pipe("C3-D3", :you, :wide))
    == RivalGuess { junction: at("B3"), houses: 3, gain: 18 }
}

test "a pipe to an empty junction may still lead somewhere" {
  expect guess_at(Game.new(town_with([("B3", 2)])), pipe("C3-D3", :you))
    == RivalGuess { junction: at("B3"), houses: 2, gain: 12 }
}

test "what a pipe opens up, it opens for competitors too" {
  game = Game.new(town_with([("C3", 2), ("B3", 1)]))
  expect others_guess(game, estimate_of(game, pipe("C3-D3", :flint)))
    == RivalGuess { junction: at("B3"), houses: 1, gain: 5 }
}

test "a guess counts a street that thaws, and then freezes again in a snap" {
  // The yard thaws B3-C3 by round 3, and it's frozen again from round 4.
  game = Game.new(with_snaps(town_with([("B3", 2)]), [3, 4]))
  expect guess_at(game, pipe("C3-D3", :you))?.junction == at("B3")

  too_cold = Game.new(with_snaps(town_with([("B3", 2)]), [2, 4]))
  expect guess_at(too_cold, pipe("C3-D3", :you)) is none
}

test "a firm whose boiler has no steam to spare has no houses to guess at" {
  game = Game.new(Town { houses: [3; grid.junction_count] })
  laid = grid.streets
    .filter(street => street.distance_to(yard) <= 1)
    .map(street => Pipe { street, gauge: :wide, owner: :you })
  expect not guesses(game, outlook(game, [pipe("C3-D3", :you)]), :you).is_empty()
  expect guesses(game, outlook(game, laid), :you).is_empty()
}

test "a guess has no houses for a firm whose tolls would eat the whole fare" {
  game = Game.new(town_with([("A2", 1), ("A1", 2)]))
  view = outlook(game, ["C3-D3", "B3-C3", "A3-B3", "A2-A3"].map(name => pipe(name, :flint)))
  expect guesses(game, view, :flint).map(guess => guess.junction) == [at("A1")]
  expect guesses(game, view, :you).is_empty()
}

test "a guess has only houses that would pay in some weather that's still to come" {
  // Through three of Flint's pipes and one of your own, a load costs 13 if it's mild. In a snap it
  // costs 21, which is more than a house pays.
  laid = ["C3-D3", "B3-C3", "A3-B3"].map(name => pipe(name, :flint))
  town = town_with([("A3", 1), ("A2", 2)])

  // A2-A3 can be dug from round 3, so mild weather before that is no use.
  (first_snap, is_guessed) = each((2, false), (3, false), (4, true))
  game = Game.new(with_snaps(town, List.filled_by(13 - first_snap, later => first_snap + later)))
  expect guesses(game, outlook(game, laid), :you).any(guess => guess.junction == at("A2"))
    == is_guessed
}

test "a guess's gain is the average over the weather to come" {
  // The houses at B3 would bring in 18 in a mild round, and 20 in a snap.
  game = Game.new(with_snaps(town_with([("C3", 1), ("B3", 3)]), [7, 8, 9, 10, 11, 12]))
  expect guess_at(game, pipe("C3-D3", :you))?.gain == (5 * 18 + 6 * 20) / 11
}
