import ./firms { Firm }
import ./grid { Street }
import ./weather { Weather }

// `capacity` is in loads of steam a round, and `price` is the least that a firm may bid.
pub table Gauge | capacity: Int | price: Int {
  narrow        | 5             | 20
  wide          | 12            | 35
}

pub data Pipe { street: Street, gauge: Gauge, owner: Firm, is_lagged: Bool = false }

// Every bare pipe that the firm might have, in reading order, with narrow before wide.
pub fn possible_pipes(firm: Firm) -> List<Pipe> {
  claim every pipe: Pipe {
    result.has(pipe) == (pipe.owner == firm and not pipe.is_lagged)
  }

  var found = List<Pipe>()
  for street in grid.streets {
    for gauge in Gauge.all { found.push(Pipe { street, gauge, owner: firm }) }
  }

  found
}

// A firm's order to lag the pipe in a street.
pub data Lag { street: Street, firm: Firm }

pub const lagging_price = 10

// The claims state the price for themselves, so that a slip in `lagging_price` would fail them.
pub spec fn promised_lagging_price() -> Int { 10 }

// The same pipes in the same order, once this lagging is done.
pub fn after_lagging(pipes: [Pipe], lags: [Lag]) -> List<Pipe> {
  pipes.map(pipe => {
    Pipe { ..pipe, is_lagged: pipe.is_lagged or lags.any(lag => lag.street == pipe.street) }
  })
}

// What one load costs for a pipe that it goes through. The toll is only for a borrowed pipe.
pub table Tariff | pumping: Int | toll: Int {
  mild           | 1            | 3
  bare_in_snap   | 3            | 3
  lagged_in_snap | 1            | 4
}

pub fn Pipe.tariff(self, weather: Weather) -> Tariff {
  // The claims about paths and coins are stated with this function.
  claim result.pumping == if weather == :snap and not @is_lagged { 3 } else { 1 }
  claim result.toll == if weather == :snap and @is_lagged { 4 } else { 3 }

  match weather {
    :mild => :mild
    :snap => if @is_lagged { :lagged_in_snap } else { :bare_in_snap }
  }
}
