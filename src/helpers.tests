// Short ways for tests to write junctions, streets, pipes and towns.
import random
import ./estimates { Estimate, estimate_trenches }
import ./firms { Firm }
import ./game { Game }
import ./grid { Junction, Street }
import ./pipes { Gauge, Lag, Pipe }
import ./town { Houses, Town }
import ./weather { Forecast }

pub fn at(name: Str) -> Junction { grid.parse_junction(name) else panic("no such junction") }

// Reads a name such as "A1-B1".
pub fn street(name: Str) -> Street {
  grid.street_between(at(name[..2]), at(name[3..])) else panic("no such street")
}

pub fn pipe(name: Str, owner: Firm, gauge: Gauge = :narrow) -> Pipe {
  Pipe { street: street(name), gauge, owner }
}

pub fn lagged(name: Str, owner: Firm) -> Pipe { Pipe { ..pipe(name, owner), is_lagged: true } }

pub fn lag(name: Str, firm: Firm) -> Lag { Lag { street: street(name), firm } }

// A town with only these houses. Its yard is at D3, as always.
pub fn town_with(blocks: [(Str, Houses)]) -> Town {
  var made = Town { houses: [0; grid.junction_count] }
  for (name, houses) in blocks { made.houses[at(name)] = houses }
  made
}

pub fn with_snaps(town: Town, snaps: [Int]) -> Town {
  Town { ..town, forecast: Forecast { snaps } }
}

pub fn estimate_of(game: Game, planned: Pipe) -> Estimate {
  estimate_trenches(game, planned.owner).first_where(found => found.pipe == planned)
    else panic("it should have an estimate")
}

// Pipes of every kind, in some `tenths` of the streets.
pub fn random_pipes(seed: Int, tenths: Int) -> List<Pipe> {
  var rng = random.new(seed), laid = List<Pipe>()
  for place in grid.streets {
    if rng.below(10) >= tenths { continue }
    laid.push(Pipe { street: place, gauge: Gauge.all[rng.below(2)], owner: Firm.all[rng.below(3)] })
  }

  laid.map(bare => Pipe { ..bare, is_lagged: rng.below(2) == 0 })
}
