// Draws the town as lines of text.
import ./grid { Junction, column_letter, columns, junction_at, rows }
import ./town { Town, yard }

const margin = "  "
const junction_width = 5
const street_width = 6

pub fn draw(town: Town) -> List<Text> {
  var lines: List<Text> = [row_of(margin, column => centered("{column_letter(column)}"))]
  for row in 0..rows {
    lines.push(row_of("{row + 1} ", column => junction_cell(town, junction_at(column, row))))
  }

  lines
}

fn row_of(label: Str, cell: fn(Int) -> Text) -> Text {
  "{label}{List.filled_by(columns, cell).join(" ".repeat(street_width))}".trim_end()
}

fn junction_cell(town: Town, junction: Junction) -> Text {
  if junction == yard { return "[###]" }
  houses = town.houses[junction]
  centered(if houses == 0 { "+" } else { "({"o".repeat(houses)})" })
}

fn centered(text: Str) -> Text {
  (" ".repeat((junction_width - text.char_count()) / 2) + text).pad_end(junction_width)
}
