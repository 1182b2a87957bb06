// Reads a routine from CSV, as in examples/routine.csv. A row is an element or choreography.
//
// `csv.decode` won't do, since it refuses a row of spaces, and a repeated heading that isn't used.
import csv
import error
import unicode
import ./routine { Element }

// A quoted cell, in the row that starts on this line, may hold another row.
pub data RowInCell { line: Size }

pub RowInCell is Shown {
  fn text(self) -> Text {
    "the row that starts on line {@line} has quotes that could be hiding another row"
      + " (remove a stray quote, or put the note on one line)"
  }
}

data Row { line: Size, cells: List<Text> }

pub fn parse(source: Str) -> List<Element> {
  rows = filled_rows(source)
  header = rows.first() else Row { line: 1, cells: [] }
  skill = header.column("skill")
  recognized = header.column("recognized")
  flows_into_next = header.column("flows_into_next")

  var routine = List<Element>()
  for row in rows[1..] {
    if row.cells.size != header.cells.size {
      fail csv.ParseError { line: row.line, kind: :wrong_cell_count }
    }

    routine.push(Element {
      skill: row.cells[skill],
      is_recognized: row.mark(header, recognized),
      flows_into_next: row.mark(header, flows_into_next),
    })
  }

  routine
}

// The rows that aren't blank, without the spaces around their cells.
fn filled_rows(source: Str) -> List<Row> {
  text = csv.repair(source, ',', csv.Leniency { trim_around_quotes: true })
  var reader = csv.reader(text, ','), rows = List<Row>()
  while reader.next() {
    if reader.row.any(cell => may_hold_row(cell))
        or (rows.first() is some(header) and joins_full_rows(reader.row, header.cells.size)) {
      fail RowInCell { line: reader.line }
    }

    cells = reader.row.map(cell => "{unicode.trim(cell)}")
    if cells.any(cell => not cell.is_empty()) { rows.push(Row { line: reader.line, cells }) }
  }

  rows
}

const line_breaks = ascii_set("\r\n")

// Two stray quotes, such as ditto marks in the notes, make all that's between them one cell. That's
// valid CSV, but an element would vanish, and its neighbors would become adjacent. Such a cell has
// taken in a line break, and at least one row's two commas. Nothing else tells it from a note,
// since the row's cells may be empty.
fn may_hold_row(cell: Str) -> Bool { has_line_break(cell) and cell.count(",") >= 2 }

// More stray quotes can share a row's commas out among several cells, so that no one cell gives it
// away. Then two of the lines that were joined would each have a cell for each column.
fn joins_full_rows(cells: [Text], columns: Size) -> Bool {
  cells.any(cell => has_line_break(cell))
    and cells.join(",").split_in(line_breaks).count(line => line.count(",") + 1 == columns) >= 2
}

fn has_line_break(cell: Str) -> Bool { cell.find_in(line_breaks) is not none }

// Where this header has the heading, which it has to have just once.
fn Row.column(self, heading: Str) -> Size {
  column = @cells.find_where(cell => cell == heading) else fail csv.RecordError {
    ..@mistake(heading, "there's no column with this name"),
    hint: "headings are in lower case, with commas between them",
  }

  if @cells.count(cell => cell == heading) > 1 { fail @mistake(heading, "appears twice") }
  column
}

fn Row.mark(self, header: Row, column: Size) -> Bool {
  (heading, cell) = (header.cells[column], @cells[column])
  if cell.is_empty() {
    fail @mistake(heading, "is empty, but must be true or false")
  }

  cell.to_bool() else fail @mistake(heading, "must be true or false")
}

fn Row.mistake(self, heading: Str, message: error.Sentence) -> csv.RecordError {
  csv.RecordError { column: heading, line: @line, message }
}
