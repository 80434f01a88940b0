// Draws the town as lines of text. Rows of junctions alternate with rows of north-south streets.
import ./flow { Line }
import ./game { Game }
import ./grid { Junction, Street, column_letter, columns, junction_at, rows }
import ./town { yard }

const junction_width = 5
const street_width = 6

pub const key = [
  "[###] the boiler yard     (YEo) three houses: warmed by You, by Ember, and cold",
  "....  a thawed street     ─E4→─ Ember's narrow pipe, carrying 4 loads east",
  "  :   a thawed street     ══F══ Flint's wide pipe, carrying nothing",
  " *3   3 layers of frost   ─y2→─ a lagged pipe, with its owner in lower case",
]

pub fn draw(game: Game) -> List<Text> {
  var lines: List<Text> = [row_of("", column => "  {column_letter(column)}")]
  for row in 0..rows {
    lines.push(row_of("{row + 1}", column => {
      here = junction_at(column, row)
      junction_cell(game, here) + if column + 1 < columns { eastward(game, here) } else { "" }
    }))

    if row + 1 < rows {
      lines.push(row_of("", column => southward(game, junction_at(column, row))))
    }
  }

  lines
}

fn row_of(label: Str, cell: fn(Int) -> Text) -> Text {
  cells = List.filled_by(columns, column => cell(column).pad_end(junction_width + street_width))
  "{label.pad_end(2)}{cells.join("")}".trim_end()
}

fn junction_cell(game: Game, junction: Junction) -> Text {
  if junction == yard { return "[###]" }
  houses = game.town.houses[junction]
  if houses == 0 { return centered("+", junction_width) }

  sellers = game.flow.loads.filter(load => load.end == junction).map(load => load.firm.letter)
  centered("({sellers.join("").pad_end(houses, 'o')})", junction_width)
}

fn eastward(game: Game, from: Junction) -> Text {
  street = Street { first: from, second: from + 1 }
  line = line_in(game, street) else return centered(surface(game, street, "...."), street_width)
  wall = if line.pipe.gauge is :wide { "═" } else { "─" }
  centered(label(line, onward: "→", back: "←"), street_width).replace(" ", wall)
}

fn southward(game: Game, from: Junction) -> Text {
  street = Street { first: from, second: from + columns }
  line = line_in(game, street) else return centered(surface(game, street, ":"), junction_width)
  wall = if line.pipe.gauge is :wide { "║" } else { "│" }
  "  {wall}{label(line, onward: "↓", back: "↑")}"
}

fn line_in(game: Game, street: Street) -> Line? {
  game.flow.lines.first_where(line => line.pipe.street == street)
}

fn label(line: Line, onward: Str, back: Str) -> Text {
  letter = line.pipe.owner.letter
  owner = if line.pipe.is_lagged { letter.lower_ascii() } else { Text(letter) }
  if line.steam == 0 { return owner }
  "{owner}{line.steam}{if line.from < line.to { onward } else { back }}"
}

fn surface(game: Game, street: Street, thawed: Str) -> Text {
  if game.ground.is_thawed(street) { thawed } else { "*{game.ground.frost_at(street)}" }
}

fn centered(text: Str, width: Int) -> Text {
  (" ".repeat((width - text.char_count()) / 2) + text).pad_end(width)
}
