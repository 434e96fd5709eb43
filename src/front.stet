// The building's front, as a grid of wall sections.
import ./scaffold { Cell }

pub table Kind | symbol: Char {
  wall         | '#'
  window       | 'W'
  door         | 'D'
  shop         | 'S'
  roof         | '^'
  chimney      | 'C'
}

const open_air: Char = '.'

pub data Front { width: Size, height: Size, sections: Map<Cell, Kind> }

// Rows are numbered as they're written, from 1 at the top.
pub type Problem = uneven_row(row: Int) | unknown_symbol(row: Int, symbol: Char)

pub Problem is Shown {
  fn text(self) -> Text {
    match self {
      :uneven_row(row) => "row {row} of the front isn't as long as the first"
      :unknown_symbol(row, symbol) => {
        known = Kind.all.map(kind => "{kind.symbol}").join(" ")
        "row {row} of the front has '{symbol}', which isn't one of {open_air} {known}"
      }
    }
  }
}

// Reads a drawing that has a character for each section, with the ground floor last.
pub fn parse(rows: [Text]) -> Front {
  width = rows.first()?.char_count() else 0
  var sections = Map<Cell, Kind>()
  for at, row in rows {
    if row.char_count() != width { fail Problem.uneven_row(at + 1) }
    for column, symbol in row.char_list() {
      if symbol == open_air { continue }
      kind = Kind.all.first_where(each => each.symbol == symbol)
        else fail Problem.unknown_symbol(at + 1, symbol)
      sections[Cell { column, level: rows.size - 1 - at }] = kind
    }
  }

  Front { width, height: rows.size, sections }
}

test "the last row is the ground floor, and a dot is open air" {
  front = parse(["^.", "WD"])
  expect (front.width, front.height) == (2, 2)
  expect front.sections.map((cell, kind) => (cell.column, cell.level, kind))
    == [(0, 1, Kind.roof), (0, 0, Kind.window), (1, 0, Kind.door)]
}

expect parse(["##", "#"]) fails :uneven_row(2)
expect parse(["#é", "##"]) fails :unknown_symbol(1, 'é')
