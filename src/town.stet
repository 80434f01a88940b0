// Where the boilers and the houses stand. None of this changes during a game.
import random
import ./firms { Firm, firm_count }
import ./grid { Junction, distance, junction_at, junction_count, junctions }

pub type Houses = Int where 0 <= it <= 3

pub data Town { boilers: [Junction; firm_count], houses: [Houses; junction_count] }

const boiler_sites: [Junction; firm_count] = [
  junction_at(1, 1),
  junction_at(5, 1),
  junction_at(3, 4),
]

// A group of houses at one junction, and how many streets it is from a boiler.
data Block { distance: Int, houses: Houses }

// Every firm gets these blocks on its own side of town, so that none starts ahead.
const home_blocks = [
  Block { distance: 1, houses: 2 },
  Block { distance: 2, houses: 2 },
  Block { distance: 2, houses: 1 },
]

// These go wherever there's room, away from the boilers.
const outer_blocks: List<Houses> = [3, 3, 3, 3, 3, 2, 2, 2, 2, 1, 1]

pub fn Town.boiler(self, firm: Firm) -> Junction { @boilers[Int(firm)] }

pub fn Town.house_count(self) -> Int { @houses.sum(houses => houses) }

// The same seed always gives the same town.
pub fn Town.generate(seed: Int) -> Town {
  var rng = random.new(seed)
  var town = Town { boilers: boiler_sites, houses: [0; junction_count] }
  rng.shuffle(edit town.boilers)

  for boiler in boiler_sites {
    for block in home_blocks {
      town.build(block.houses, edit rng, site => {
        distance(site, boiler) == block.distance
          and boiler_sites.count(other => distance(site, other) <= block.distance) == 1
      })
    }
  }

  for houses in outer_blocks {
    town.build(houses, edit rng, site => boiler_sites.all(boiler => distance(site, boiler) >= 2))
  }

  town
}

// Builds houses on one of the vacant junctions that suit.
fn Town.build(edit self, houses: Houses, edit rng: random.Rng, suits: fn(Junction) -> Bool) {
  sites = junctions.filter(site => @houses[site] == 0 and suits(site))
  site = rng.choice(sites) else panic("the street plan has room for every block")
  @houses[site] = houses
}

test "every town has 40 houses, and the same two next door to each boiler" (seed: Int) {
  town = Town.generate(seed)
  expect town.house_count() == 40
  expect town.boilers.sorted() == boiler_sites.sorted()
  for boiler in town.boilers {
    expect town.houses[boiler] == 0
    expect junctions.filter(site => distance(site, boiler) == 1).sum(site => town.houses[site]) == 2
  }
}

expect Town.generate(1) == Town.generate(1) and Town.generate(1) != Town.generate(2)
