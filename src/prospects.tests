import ./session { Session }

// The survey's trenches after some passes in a new game, with single spaces between the columns.
fn rows_after(town_number: Int, passes: Int) -> List<Text> {
  var session = Session.new(town_number)
  for _ in 0..passes { _ = session.respond("pass") }
  trench_rows(session.respond("survey"))
}

fn trench_rows(listing: Str) -> List<Text> {
  listing.lines()
    .map(line => line.words().list().join(" "))
    .filter(line => line.contains(" narrow ") or line.contains(" wide "))
}

// What a trench's row has under "Opens the way to", or none if it has no row.
fn named(rows: [Text], trench: Str, gauge: Str = "narrow") -> Text? {
  row = try rows.first_where(row => row.starts_with("{trench} {gauge} "))
  row.words().list()[7..].join(" ")
}

test "a trench isn't listed for houses that another would warm without it" {
  rows = rows_after(469, 7)
  expect rows.map(row => Text(row[..5])).sorted() == ["A4-B4", "B4-B5", "C2-D2", "D1-E1", "D5-E5"]
  expect not rows.any(row => row.contains("house"))
}

test "trenches name their own houses, and those go first among equal earners" {
  rows = rows_after(269, 4)
  expect not rows.any(row => row.ends_with("at C5"))
  expect rows[0].starts_with("E2-E3 narrow") and named(rows, "E2-E3") == "1 house at E1"
  expect rows[1].starts_with("D2-E2 narrow") and named(rows, "D2-E2") == ""
  expect named(rows, "E3-E4") == "2 houses at F4" and named(rows, "D4-E4") == "2 houses at F4"
  expect named(rows, "E3-F3") == "3 houses at G3"
  expect named(rows, "C2-D2") == "" and named(rows, "C2-C3") == ""
}

test "a trench doesn't name houses that are warm without it" {
  rows = rows_after(29, 4)
  expect rows.has("E4-F4 narrow 20 +9 +2 3 2")
  expect named(rows, "D5-E5") == "2 houses at F5"
  expect named(rows, "B3-C3") == "2 houses at B2"  // This ties with two at A3.
  expect named(rows, "C3-C4") is none and named(rows, "C4-D4") is none
}

test "a narrow pipe counts every house that it would let the next pipe warm" {
  rows = rows_after(776, 3)
  expect named(rows, "C3-D3") == "3 houses at B3"
  expect named(rows, "C3-D3", "wide") == "3 houses at B3"
  expect named(rows, "C3-C4") == "3 houses at B3"
  expect named(rows, "D4-D5") == ""  // C4-C5 would warm C5 without it.
}

test "a trench that earns nothing now is listed for the houses that it leads to" {
  rows = rows_after(243, 5)
  expect rows.any(row => row.starts_with("B3-B4 narrow 20 0 "))
  expect named(rows, "B3-B4") == "2 houses at B2"
}

test "a trench is listed for houses that it would warm by itself in later weather" {
  rows = rows_after(79, 8)
  expect rows.any(row => row.starts_with("E2-F2 narrow 20 0 ") and row.ends_with(" at F2"))
  expect named(rows, "E3-F3") == "2 houses at G3"
}

test "town 1's first survey names the houses beyond each of the yard's streets" {
  rows = rows_after(1, 0)
  expect named(rows, "D2-D3") == "3 houses at E2" and named(rows, "D3-E3") == "3 houses at E2"
  expect named(rows, "C3-D3") == "1 house at B3" and named(rows, "D3-D4") == "1 house at D5"
}
