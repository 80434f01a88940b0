// Decides which rows the player's survey has, and in what order. reports.stet prints them.
import ./estimates { Estimate, LagEstimate, estimate_lags, estimate_trenches }
import ./game { Game }
import ./pipes { Pipe }
import ./survey_houses { OpenedHouses, opened_houses }

pub data TrenchRow { pipe: Pipe, figures: Figures }

// All that a row shows after the trench's price.
pub data Figures { gain: Int, others_gain: Int, thaws: Int, traffic: Int, opened: OpenedHouses? }

// The trenches that would do the player any good, by their earnings and then by their houses. The
// sort is stable, so rows that tie stay in reading order.
pub fn trench_rows(game: Game) -> List<TrenchRow> {
  useful_trenches(game).sorted_by(row => (-row.figures.gain, -(row.figures.opened?.houses else 0)))
}

// The pipes that would earn the player more in a snap if they were lagged, with the best first.
pub fn lagging_rows(game: Game) -> List<LagEstimate> {
  estimate_lags(game, :you)
    .filter(estimate => estimate.gain > 0)
    .sorted_by(estimate => -estimate.gain)
}

// A wide pipe is left out if a narrow one would do the same.
fn useful_trenches(game: Game) -> List<TrenchRow> {
  // Each row is for a pipe that the player can lay, and that earns something or names its houses.
  claim every row in result {
    row.pipe.owner == :you
      and game.can_lay(row.pipe)
      and (row.figures.gain > 0 or row.figures.opened is not none)
      and any estimate in estimate_trenches(game, :you) {
        estimate.pipe == row.pipe and opened_houses(game, estimate) == row.figures.opened
      }
  }

  // Every pipe that the player can lay has an estimate. If one opens the way to houses, its street
  // has a row that names them, at no more cost.
  claim every estimate in estimate_trenches(game, :you) {
    if opened_houses(game, estimate) is some(opened) {
      any row in result {
        row.pipe.street == estimate.pipe.street
          and row.pipe.gauge.price <= estimate.pipe.gauge.price
          and row.figures.opened == opened
      }
    }
  }

  rows = estimate_trenches(game, :you).map(estimate => trench_row(game, estimate))
  rows.filter(row => {
    if rows.any(other => is_cheaper_twin(other, row)) { return false }
    row.figures.gain > 0 or row.figures.opened is not none
  })
}

fn trench_row(game: Game, estimate: Estimate) -> TrenchRow {
  proved require estimate.then.fits(game.town)

  Estimate { pipe, gain, others_gain, thaws, traffic, .. } = estimate
  opened = opened_houses(game, estimate)
  TrenchRow { pipe, figures: Figures { gain, others_gain, thaws, traffic, opened } }
}

fn is_cheaper_twin(twin: TrenchRow, row: TrenchRow) -> Bool {
  twin.pipe.street == row.pipe.street
    and twin.pipe.gauge.price < row.pipe.gauge.price
    and twin.figures == row.figures
}
