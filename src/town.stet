// Where the boilers and the houses stand, and what weather is coming. None of this changes during a
// game.
import random
import ./grid { Junction, distance, junction_at, junction_count, junctions }
import ./weather { Forecast }

// All three boilers stand here, in the middle of town, so no firm starts with better ground.
pub const yard: Junction = junction_at(3, 2)

pub type Houses = Int where 0 <= it <= 3

pub data Town { houses: [Houses; junction_count], forecast: Forecast = Forecast {} }

// Each block is the houses at one junction. There's one next to the yard for each firm to open
// with.
const inner_blocks: List<Houses> = [2, 2, 2]
const outer_blocks: List<Houses> = [3, 3, 3, 3, 3, 3, 2, 2, 2, 2, 2, 2, 1, 1, 1, 1, 1, 1]

pub fn Town.house_count(self) -> Int { @houses.sum(houses => houses) }

// The same seed always gives the same town.
pub fn Town.generate(seed: Int) -> Town {
  var rng = random.new(seed), town = Town { houses: [0; junction_count] }
  town.build(inner_blocks, junctions.filter(site => distance(site, yard) == 1), edit rng)
  town.build(outer_blocks, junctions.filter(site => distance(site, yard) > 1), edit rng)

  // This is drawn last, since an earlier draw would move the houses of the towns that players know.
  town.forecast = Forecast.draw(edit rng)
  town
}

fn Town.build(edit self, blocks: [Houses], take sites: List<Junction>, edit rng: random.Rng) {
  require blocks.size <= sites.size

  rng.shuffle(edit sites)
  for at, houses in blocks { @houses[sites[at]] = houses }
}

test "every town has 42 houses, with three pairs next to the yard and none in it" (seed: Int) {
  town = Town.generate(seed)
  expect town.house_count() == 42 and town.houses[yard] == 0
  inner = junctions.filter(site => distance(site, yard) == 1).map(site => town.houses[site])
  expect inner.sorted() == [0, 2, 2, 2]
}

expect Town.generate(1) == Town.generate(1) and Town.generate(1).houses != Town.generate(2).houses

test "a town has the houses that it had before there was any weather" {
  (seed, plan) = each(
    (1, "10220211302302012003123020000021330"),
    (2, "11232000330313202020100021300210202"),
    (-1, "02202012202013102000031020101330233"),
  )

  expect Town.generate(seed).houses.map(houses => "{houses}").join("") == plan
}

test "each of the eight forecasts is some town's" {
  expect Set.of(List.filled_by(100, seed => Town.generate(seed).forecast.snaps)).size == 8
}
