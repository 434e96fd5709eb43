// The building's front, as a grid of wall sections.
import ./scaffold { Cell }

pub table Kind | symbol: Char {
  wall         | '#'
  window       | 'W'
  door         | 'D'
  shop         | 'S'
  roof         | '^'
  chimney      | 'C'
}

const open_air: Char = '.'

pub data Front { width: Size, height: Size, sections: Map<Cell, Kind> }

// A run of columns, with both ends included.
pub data Stretch { left: Int, right: Int }

pub fn Stretch.has(self, column: Int) -> Bool { @left <= column <= @right }

// Rows are numbered as they're written, from 1 at the top.
pub type Problem = uneven_row(row: Int) | unknown_symbol(row: Int, symbol: Char)

pub Problem is Shown {
  fn text(self) -> Text {
    match self {
      :uneven_row(row) => "row {row} of the front isn't as long as the first"
      :unknown_symbol(row, symbol) => {
        known = Kind.all.map(kind => "{kind.symbol}").join(" ")
        "row {row} of the front has '{symbol}', which isn't one of {open_air} {known}"
      }
    }
  }
}

// Whether a drawing, which has the ground floor last, shows this kind of section at `cell`.
pub spec fn shows(rows: [Text], cell: Cell, kind: Kind) -> Bool {
  rows.get(rows.size - 1 - cell.level) is some(row)
    and row.chars.remaining().get(cell.column) == kind.symbol
}

pub spec fn Front.is_drawn_as(self, rows: [Text]) -> Bool {
  @height == rows.size and (every row in rows { row.char_count() == @width }) and every cell: Cell {
    every kind: Kind { (@sections.get(cell) == kind) == shows(rows, cell, kind) }
  }
}

pub spec fn is_well_drawn(rows: [Text]) -> Bool {
  every row in rows {
    row.char_count() == rows[0].char_count() and every symbol in row.chars.remaining() {
      symbol == open_air or any kind in Kind.all { kind.symbol == symbol }
    }
  }
}

// Reads a drawing that has a character for each section.
pub fn parse(rows: [Text]) -> Front {
  claim succeeds == is_well_drawn(rows)
  claim if succeeds { result.is_drawn_as(rows) }

  width = rows.first()?.char_count() else 0
  var sections = Map<Cell, Kind>()
  for at, row in rows {
    if row.char_count() != width { fail Problem.uneven_row(at + 1) }
    for column, symbol in row.char_list() {
      invariant every cell: Cell {
        every each: Kind {
          (sections.get(cell) == each)
            == (shows(rows, cell, each)
              and (cell.level >= rows.size - at
                or cell.level == rows.size - 1 - at and cell.column < column))
        }
      }

      if symbol == open_air { continue }
      kind = Kind.all.first_where(each => each.symbol == symbol)
        else fail Problem.unknown_symbol(at + 1, symbol)
      sections[Cell { column, level: rows.size - 1 - at }] = kind
    }
  }

  Front { width, height: rows.size, sections }
}

test "the last row is the ground floor, and a dot is open air" {
  front = parse(["^.", "WD"])
  expect (front.width, front.height) == (2, 2)
  expect front.sections.map((cell, kind) => (cell.column, cell.level, kind))
    == [(0, 1, Kind.roof), (0, 0, Kind.window), (1, 0, Kind.door)]
}

expect parse(["##", "#"]) fails :uneven_row(2)
expect parse(["#é", "##"]) fails :unknown_symbol(1, 'é')
