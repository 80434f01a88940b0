import ./firms { Firm }
import ./grid { Street }

// `capacity` is in loads of steam a round, and `price` is the least that a firm may bid.
pub table Gauge | capacity: Int | price: Int {
  narrow        | 5             | 20
  wide          | 12            | 35
}

pub data Pipe { street: Street, gauge: Gauge, owner: Firm }
