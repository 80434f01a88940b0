// Which rounds are cold snaps. Everybody knows this from the start.
import random

// `fare` is what a house pays for a load.
pub table Weather | fare: Int | description: Str {
  mild            | 14        | "mild"
  snap            | 20        | "a cold snap"
}

// `snaps` has the numbers of the rounds that are cold snaps. All others are mild.
pub data Forecast { snaps: List<Int> = [] }

pub fn Forecast.draw(edit rng: random.Rng) -> Forecast {
  claim result.snaps is [3 | 4, 6 | 7, 9 | 10, 11, 12]

  Forecast { snaps: [rng.between(3, 4), rng.between(6, 7), rng.between(9, 10), 11, 12] }
}

pub fn Forecast.weather_in(self, round: Int) -> Weather {
  claim (result == :snap) == any snap in @snaps { snap == round }

  if @snaps.has(round) { :snap } else { :mild }
}
