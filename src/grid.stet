// The street plan: a grid of junctions, named A1 to G5, with a street between each two neighbors.

pub const columns = 7
pub const rows = 5
pub const junction_count = columns * rows

// Junctions are numbered in reading order.
pub type Junction = Int where 0 <= it < junction_count

// `first` is the western or the northern end, so each street can be written in only one way.
pub data Street { first: Junction, second: Junction }
  where second == first + columns or (second == first + 1 and second % columns != 0)

pub const junctions: List<Junction> = List.filled_by(junction_count, at => Junction(at))

pub const streets: List<Street> = all_streets()

fn all_streets() -> List<Street> {
  claim every street: Street { result.has(street) }

  var found = List<Street>()
  for first in 0..junction_count {
    if (first + 1) % columns != 0 { found.push(Street { first, second: first + 1 }) }
    if first + columns < junction_count { found.push(Street { first, second: first + columns }) }
  }

  found
}

pub fn junction_at(column: Int, row: Int) -> Junction {
  require 0 <= column < columns and 0 <= row < rows

  row * columns + column
}

// One is just east or just south of the other.
pub spec fn are_neighbors(a: Junction, b: Junction) -> Bool {
  gap = max(a, b) - min(a, b)
  gap == columns or (gap == 1 and a / columns == b / columns)
}

// The number of streets on the shortest walk between two junctions.
pub fn distance(a: Junction, b: Junction) -> Int {
  claim (result == 0) == (a == b)
  claim (result == 1) == are_neighbors(a, b)
  claim result >= 0

  (a % columns - b % columns).abs() + (a / columns - b / columns).abs()
}

pub fn street_between(a: Junction, b: Junction) -> Street? {
  if distance(a, b) != 1 { return none }
  Street { first: min(a, b), second: max(a, b) }
}

// The distance from a junction to the nearer end of the street.
pub fn Street.distance_to(self, junction: Junction) -> Int {
  // The claims about frost are stated with this function, and rely on these two distances.
  claim (result <= 0) == (junction == @first or junction == @second)
  claim (result <= 1) == (are_neighbors(junction, @first) or are_neighbors(junction, @second))

  min(distance(@first, junction), distance(@second, junction))
}

pub fn column_letter(column: Int) -> Char { Char(u8(Int('A') + column)) }

pub fn junction_name(junction: Junction) -> Text {
  "{column_letter(junction % columns)}{junction / columns + 1}"
}

// Reads a name such as "B2", in either case.
pub fn parse_junction(name: Str) -> Junction? {
  junctions.first_where(junction => junction_name(junction).equals_no_case_ascii(name))
}

pub Street is Shown {
  fn text(self) -> Text { "{junction_name(@first)}-{junction_name(@second)}" }
}

expect streets.size == 6 * 5 + 7 * 4
expect junction_name(0) == "A1" and junction_name(34) == "G5"
expect parse_junction("b2") == 8 and parse_junction("B2") == 8
expect parse_junction(each("", "B", "H1", "A0", "A6", "A11", "2B")) is none

test "a street joins two neighbors, in either order" {
  expect street_between(9, 8) is some(street) and "{street}" == "B2-C2"
  expect street_between(8, 15) is some(avenue) and "{avenue}" == "B2-B3"
  expect street_between(8, 8) is none and street_between(8, 16) is none
  expect street_between(6, 7) is none  // G1 and A2 are on opposite edges.
}
