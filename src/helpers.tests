// Short ways for tests to write junctions, streets, pipes and towns.
import ./firms { Firm }
import ./grid { Junction, Street }
import ./pipes { Gauge, Pipe }

pub fn at(name: Str) -> Junction { grid.parse_junction(name) else panic("no such junction") }

// Reads a name such as "A1-B1".
pub fn street(name: Str) -> Street {
  grid.street_between(at(name[..2]), at(name[3..])) else panic("no such street")
}

pub fn pipe(name: Str, owner: Firm, gauge: Gauge = :narrow) -> Pipe {
  Pipe { street: street(name), gauge, owner }
}
