import random
import ./dispatch { route_steam }
import ./firms { Firm }
import ./flow { Flow }
import ./grid { Junction, Street, junction_name }
import ./helpers { after_lines, play_at_random, survey_after }
import ./reports
import ./town { Town }
import ./weather { Weather }

// A survey's trenches, with single spaces between the columns.
fn printed_rows(listing: Str) -> List<Text> {
  listing.lines()
    .map(line => line.words().list().join(" "))
    .filter(line => line.contains(" narrow ") or line.contains(" wide "))
}

fn rows_after(town_number: Int, passes: Int) -> List<Text> {
  printed_rows(survey_after(town_number, passes))
}

// What a trench's row has under "Opens the way to", or none if it has no row.
fn named(rows: [Text], trench: Str, gauge: Str = "narrow") -> Text? {
  row = try rows.first_where(row => row.starts_with("{trench} {gauge} "))
  row.words().list()[7..].join(" ")
}

test "a trench isn't listed for houses that another would warm without it" {
  rows = rows_after(469, 7)
  expect rows.map(row => Text(row[..5])).sorted() == ["A4-B4", "B4-B5", "C2-D2", "D1-E1", "D5-E5"]
  expect not rows.any(row => row.contains("house"))
}

test "trenches name their own houses, and those go first among equal earners" {
  rows = rows_after(269, 4)
  expect not rows.any(row => row.ends_with("at C5"))
  expect rows[0].starts_with("E2-E3 narrow") and named(rows, "E2-E3") == "1 house at E1"
  expect rows[1].starts_with("D2-E2 narrow") and named(rows, "D2-E2") == ""
  expect named(rows, "E3-E4") == "2 houses at F4" and named(rows, "D4-E4") == "2 houses at F4"
  expect named(rows, "E3-F3") == "3 houses at G3"
  expect named(rows, "C2-D2") == "" and named(rows, "C2-C3") == ""
}

test "a trench doesn't name houses that are warm without it" {
  rows = rows_after(29, 4)
  expect rows.has("E4-F4 narrow 20 +9 +2 3 2")
  expect named(rows, "D5-E5") == "2 houses at F5"
  expect named(rows, "B3-C3") == "2 houses at B2"  // This ties with two at A3.
  expect named(rows, "C3-C4") is none and named(rows, "C4-D4") is none
}

test "a narrow pipe counts every house that it would let the next pipe warm" {
  rows = rows_after(776, 3)
  expect named(rows, "C3-D3") == "3 houses at B3"
  expect named(rows, "C3-D3", "wide") == "3 houses at B3"
  expect named(rows, "C3-C4") == "3 houses at B3"
  expect named(rows, "D4-D5") == ""  // C4-C5 would warm C5 without it.
}

test "a trench that earns nothing now is listed for the houses that it leads to" {
  rows = rows_after(243, 5)
  expect rows.any(row => row.starts_with("B3-B4 narrow 20 0 "))
  expect named(rows, "B3-B4") == "2 houses at B2"
}

test "a trench is listed for houses that it would warm by itself in later weather" {
  rows = rows_after(79, 8)
  expect rows.any(row => row.starts_with("E2-F2 narrow 20 0 ") and row.ends_with(" at F2"))
  expect named(rows, "E3-F3") == "2 houses at G3"
}

test "town 1's first survey names the houses beyond each of the yard's streets" {
  rows = rows_after(1, 0)
  expect named(rows, "D2-D3") == "3 houses at E2" and named(rows, "D3-E3") == "3 houses at E2"
  expect named(rows, "C3-D3") == "1 house at B3" and named(rows, "D3-D4") == "1 house at D5"
}

test "trenches that tie go in reading order" {
  expect rows_after(469, 7).map(row => Text(row[..5]))
    == ["A4-B4", "D5-E5", "D1-E1", "C2-D2", "B4-B5"]
  expect rows_after(29, 4).last_items(3) == [
    "C2-D2 narrow 20 0 0 0 3 2 houses at B2",
    "C2-C3 narrow 20 0 0 0 3 2 houses at B2",
    "B3-C3 narrow 20 0 0 0 5 2 houses at B2",
  ]
}

test "pipes that gain the same from lagging go in the order in which they were laid" {
  (_, listing) = after_lines(["bid D3 E3 wide 60", "bid E3 E4 26", "bid E2 E3 50", "survey"], 21)
  expect listing.contains("""
    Lag    Price  You  Rivals
    D3-E3     10  +14      +2
    E3-E4     10   +6       0
    E2-E3     10   +6       0
    """)
}

test "Traffic is 0 if no steam would reach the end that's nearer the yard" {
  // E4 has steam, but E3 has none.
  expect rows_after(268, 2).last() == "E3-E4 narrow 20 0 0 0 0 1 house at E2"
}

test "Traffic counts outward from the yard, even if the steam would run the other way" {
  // The steam would run west, and the houses that count are north and east of E2.
  expect rows_after(215, 2).has("D2-E2 narrow 20 +8 +14 0 3 1 house at D1")
}

// The rest of this file is a slow model of the README's rule, which tries every next pipe in town.
// It shares only the steam and the thaw with the survey.

fn steam_with(game: Game, added: [Pipe], weather: Weather) -> Flow {
  route_steam(game.town, game.pipes + added, game.order(), weather)
}

// The steam in some later weather, with a next pipe or with none.
data Plan { next: Street?, flow: Flow }

fn plans(game: Game, dug: [Pipe]) -> List<Plan> {
  forecast = game.town.forecast
  var ground = game.ground, found = Set<(Street?, Weather)>()
  for round in game.round() + 1..=min(game.round() + 4, 12) {
    ground = ground.after(steam_with(game, dug, forecast.weather_in(round - 1)))
    for later in round..=12 {
      found.add((none, forecast.weather_in(later)))
      for street in grid.streets {
        is_empty = (game.pipes + dug).all(pipe => pipe.street != street)
        if is_empty and ground.is_thawed(street) { found.add((street, forecast.weather_in(later))) }
      }
    }
  }

  found.keys().map(((next, weather)) => {
    var added = copy dug
    if next is some(street) { added.push(Pipe { street, gauge: :narrow, owner: :you }) }
    Plan { next, flow: steam_with(game, added, weather) }
  })
}

fn most_in(choices: [Plan], junction: Junction, weather: Weather) -> Int? {
  choices
    .filter(plan => plan.flow.weather == weather)
    .filter(plan => plan.next.map(street => street.distance_to(junction) == 0) else true)
    .map(plan => plan.flow.warm_at(junction))
    .max()
}

// How many houses the trench opens the way to, and the words for them.
fn modeled_houses(game: Game, idle: [Plan], trench: Pipe) -> (Int, Text) {
  with_trench = plans(game, [trench])
  without = idle.filter(plan => plan.next != trench.street)
  alone = steam_with(game, [trench], game.weather())
  var most = 0, words = ""
  for junction in grid.junctions {
    for weather in Weather.all {
      a = most_in(with_trench, junction, weather) else continue
      b = most_in(without, junction, weather) else panic("the same weather comes either way")
      c = alone.warm_at(junction)
      if a - max(b, c) <= most { continue }
      most = a - max(b, c)
      words = " {most.with_noun("house", "houses")} at {junction_name(junction)}"
    }
  }

  (most, words)
}

fn with_sign(gain: Int) -> Text { "{if gain > 0 { "+" } else { "" }}{gain}" }

// The other columns come from the estimates, which have their own tests.
fn modeled_rows(game: Game) -> List<Text> {
  idle = plans(game, [])
  var seen = Set<(Street, Text)>(), rows = List<(Int, Int, Text)>()
  for found in estimate_trenches(game, :you).sorted_by(found => {
    (found.pipe.street.first, found.pipe.street.second, found.pipe.gauge.price)
  }) {
    Pipe { street, gauge, .. } = found.pipe
    (houses, words) = modeled_houses(game, idle, found.pipe)
    figures = "{with_sign(found.gain)} {with_sign(found.others_gain)} {found.thaws} {found.traffic}"
    if (found.gain <= 0 and houses == 0) or seen.has((street, figures + words)) { continue }
    seen.add((street, figures + words))
    rows.push((found.gain, houses, "{street} {gauge.name} {gauge.price} {figures}{words}"))
  }

  rows.sorted_by(((gain, houses, _)) => (-gain, -houses)).map(row => row.2)
}

test "in every round, the survey has just the rows, houses and order that the model gives" {
  set_time_limit(120s)
  seed = each(1..=20)
  var game = Game.new(Town.generate(seed)), rng = random.new(seed), naming = 0
  while not game.is_over() {
    expected = modeled_rows(game)
    expect printed_rows(reports.trenches(game)) == expected
    naming += expected.count(row => row.contains("house"))
    play_at_random(edit game, Firm.all, edit rng)
  }

  expect naming >= 10
}
