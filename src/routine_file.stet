// Reads a routine from CSV, with a row for each element, as in examples/routine.csv.
import csv
import ./routine { Element }

// Unlike an Element, this has no defaults: a file has to give both marks for each element.
data Row { skill: Text, recognized: Bool, flows_into_next: Bool }

Row is csv.Csv

// A quoted cell, in the row that starts on this line, holds what looks like another row.
pub data RowInCell { line: Size }

pub RowInCell is Shown {
  fn text(self) -> Text {
    "a quote runs on over another element's row, from line {@line} (remove it, or close it)"
  }
}

pub fn parse(source: Str) -> List<Element> {
  rows = csv.decode<Row>(source, ',', csv.RecordOptions { trim_cells: true })
  refuse_rows_in_cells(source)
  rows.map(row => Element {
    skill: row.skill,
    is_recognized: row.recognized,
    flows_into_next: row.flows_into_next,
  })
}

// Two stray quotes, such as ditto marks in the notes, make all that's between them one cell. That's
// valid CSV, but an element would vanish, and its neighbors would become adjacent.
fn refuse_rows_in_cells(source: Str) {
  var reader = csv.reader(source, ',')
  while reader.next() {
    if reader.row.any(cell => holds_row(cell)) { fail RowInCell { line: reader.line } }
  }
}

const cell_ends = ascii_set(",\n")

// Such a cell has taken in a line break, and at least one row's two commas and two marks.
fn holds_row(cell: Str) -> Bool {
  cell.has('\n')
    and cell.count(",") >= 2
    and cell.split_in(cell_ends).count(part => part.trim().to_bool() is not none) >= 2
}
