// Reads a routine from CSV, with a row for each element, as in examples/routine.csv.
//
// `csv.decode` won't do, since it refuses a row of spaces, and a repeated heading that isn't used.
import csv
import error
import unicode
import ./routine { Element }

// A quoted cell, in the row that starts on this line, holds what looks like another row.
pub data RowInCell { line: Size }

pub RowInCell is Shown {
  fn text(self) -> Text {
    "a quote runs on over another element's row, from line {@line} (remove it, or close it)"
  }
}

data Row { line: Size, cells: List<Text> }

pub fn parse(source: Str) -> List<Element> {
  rows = filled_rows(source)
  header = rows.first() else Row { line: 1, cells: [] }
  skill = header.column("skill")
  recognized = header.column("recognized")
  flows_into_next = header.column("flows_into_next")

  var elements = List<Element>()
  for row in rows[1..] {
    if row.cells.size != header.cells.size {
      fail csv.ParseError { line: row.line, kind: :wrong_cell_count }
    }

    elements.push(Element {
      skill: row.cells[skill],
      is_recognized: row.mark(header, recognized),
      flows_into_next: row.mark(header, flows_into_next),
    })
  }

  elements
}

// The rows that aren't blank, without the spaces around their cells.
fn filled_rows(source: Str) -> List<Row> {
  text = csv.repair(source, ',', csv.Leniency { trim_around_quotes: true })
  var reader = csv.reader(text, ','), rows = List<Row>()
  while reader.next() {
    if reader.row.any(cell => holds_row(cell)) { fail RowInCell { line: reader.line } }
    cells = reader.row.map(cell => "{unicode.trim(cell)}")
    if cells.any(cell => not cell.is_empty()) { rows.push(Row { line: reader.line, cells }) }
  }

  rows
}

const cell_ends = ascii_set(",\n")

// Two stray quotes, such as ditto marks in the notes, make all that's between them one cell. That's
// valid CSV, but an element would vanish, and its neighbors would become adjacent. Such a cell has
// taken in a line break, and at least one row's two commas and two marks.
fn holds_row(cell: Str) -> Bool {
  cell.has('\n')
    and cell.count(",") >= 2
    and cell.split_in(cell_ends).count(part => unicode.trim(part).to_bool() is not none) >= 2
}

// Where this header has the heading, which it has to have just once.
fn Row.column(self, heading: Str) -> Size {
  column = @cells.find_where(cell => cell == heading) else fail csv.RecordError {
    ..@mistake(heading, "there's no column with this name"),
    hint: "headings are in lower case, with commas between them",
  }

  if @cells.count(cell => cell == heading) > 1 { fail @mistake(heading, "appears twice") }
  column
}

fn Row.mark(self, header: Row, column: Size) -> Bool {
  (heading, cell) = (header.cells[column], @cells[column])
  if cell.is_empty() {
    fail @mistake(heading, "is empty, but must be true or false")
  }

  cell.to_bool() else fail @mistake(heading, "must be true or false")
}

fn Row.mistake(self, heading: Str, message: error.Sentence) -> csv.RecordError {
  csv.RecordError { column: heading, line: @line, message }
}
