import ./helpers { perform }

const header = "skill,recognized,flows_into_next\n"

test "each row is an element, in order" {
  expect parse("{header}flic,yes,yes\nlayout,no,yes\nturn,yes,no\n")
    == perform("flic+ layout?+ turn")
  expect parse(header).is_empty()
}

test "a spreadsheet's export is read, and its other columns are ignored" {
  saved = "\u{feff}note,flows_into_next,skill,recognized\r\n\"low, bent\",TRUE, flic ,Y\r\n,,,\r\n"
  expect parse(saved) == perform("flic+")
}

test "spaces may follow the commas" {
  expect parse("skill, recognized, flows_into_next\nflic, yes, no\n") == perform("flic")
}

test "each way to write a mark is read" {
  (yes, no) = each(("yes", "no"), ("true", "false"), ("Y", "N"), ("1", "0"))
  expect parse("{header}flic,{yes},{no}\nturn,{no},{yes}\n") == perform("flic turn?+")
}

test "an unrecognized element with no name isn't skipped as a blank row" {
  expect parse("{header}flic,yes,yes\n,no,yes\nlayout,yes,no\n") == perform("flic+ ?+ layout")
}

test "a mark that's missing or unclear is refused" {
  expect parse("{header}flic,yes,no\nturn,{each("", "maybe")},no\n") fails csv.RecordError {
    column: "recognized",
    line: 3,
    ..,
  }

  expect parse("{header}flic,yes,{each("", "maybe")}\n") fails csv.RecordError {
    column: "flows_into_next",
    ..,
  }

  expect parse("skill,recognized\nflic,yes\n") fails csv.RecordError {
    column: "flows_into_next",
    ..,
  }

  expect parse("{header}flic,yes\n") fails csv.ParseError { line: 2, kind: :wrong_cell_count }
  expect parse("") fails csv.RecordError { .. }
}

test "ditto marks in the notes don't make an element vanish" {
  typed = """
    skill,recognized,flows_into_next,note
    turn,yes,no,wobbled
    flic,yes,yes,"
    leap,yes,no,"
    layout,yes,no,
    """

  expect parse(typed) fails RowInCell { line: 3 }
}

// A note as it stands in the file. A stray quote is one that isn't meant to begin or end a cell.
table Note      | typed: Str               | has_stray_quote: Bool {
  empty         | ""                       | false
  plain         | "yes"                    | false
  with_commas   | "\"low, bent, no lift\"" | false
  with_quote    | "\"6\"\" step\""         | false
  on_two_lines  | "\"low, bent\nno lift\"" | false
  list_of_marks | "\"yes\nno\""            | false
  ditto         | "\""                     | true
  left_open     | "\"low"                  | true
  inches        | "off by 6\""             | true
}

type Name = flic | layout | turn
type Spacer = no_row | empty_line | empty_cells

data Entry { name: Name, is_recognized: Bool, flows_into_next: Bool, note: Note, spacer: Spacer }

table Padding | typed: Str {
  tight       | ""
  space       | " "
  tab         | "\t"
}

type Column = Int where 0 <= it <= 3

data Sheet {
  entries: List<Entry>,
  note_column: Column,
  has_second_notes: Bool,
  has_quoted_cells: Bool,
  before_cell: Padding,
  after_cell: Padding,
  has_crlf: Bool,
}

fn Sheet.pad(self, cells: [Text]) -> Text {
  padded = cells.map(cell => "{@before_cell.typed}{cell}{@after_cell.typed}")
  padded.join(",") + if @has_crlf { "\r\n" } else { "\n" }
}

fn Sheet.line(self, known: [Text], note: Str, second_note: Str = "") -> Text {
  var cells = known.map(cell => if @has_quoted_cells { "\"{cell}\"" } else { "{cell}" })
  cells.insert(@note_column, note)
  if @has_second_notes { cells.push(second_note) }
  @pad(cells)
}

fn Sheet.typed(self) -> Text {
  var text = @line(["skill", "recognized", "flows_into_next"], "note", "note")
  for entry in @entries {
    cells: List<Text> = [entry.name.name, "{entry.is_recognized}", "{entry.flows_into_next}"]
    text.add(@line(cells, entry.note.typed))
    match entry.spacer {
      :no_row => {}
      :empty_line => text.add(@pad([""]))
      :empty_cells => text.add(@line(["", "", ""], ""))
    }
  }

  text
}

test "however a sheet is typed, each row is read, unless a stray quote gets it refused" (
  sheet: Sheet,
) {
  elements = parse(sheet.typed()) catch _ {
    expect sheet.entries.any(entry => entry.note.has_stray_quote)
    return
  }

  expect elements == sheet.entries.map(entry => Element {
    skill: entry.name.name,
    is_recognized: entry.is_recognized,
    flows_into_next: entry.flows_into_next,
  })
}

// A row with a cell for each column. Each digit of the code, in base 3, makes one of them filled,
// empty or a ditto mark.
fn spotty_row(filled: [Text], code: Int) -> List<Text> {
  List.filled_by(filled.size, at => match code / 3.pow(at) % 3 {
    0 => copy filled[at]
    1 => ""
    else => "\""
  })
}

test "stray quotes never hide a row, whichever of its cells are empty" {
  var headings: List<Text> = ["skill", "recognized", "flows_into_next"]
  var filled: List<Text> = ["flic", "yes", "no"]
  note_column = each(0..=3)
  headings.insert(note_column, "note")
  filled.insert(note_column, "low")

  for first in 0..81 {
    for second in 0..81 {
      rows = [spotty_row(filled, first), spotty_row(filled, second), filled]
      elements = parse(
        "{headings.join(",")}\n{rows.map(row => row.join(",")).join("\n")}\n"
      ) catch _ {
        continue
      }

      expect elements.size == rows.count(row => row.any(cell => filled.has(cell)))
    }
  }
}

test "ditto marks that share a row's commas out among cells don't hide it either" {
  typed = """
    note,skill,recognized,flows_into_next
    wobbled,layout,yes,no
    ",flic,","
    ,",no,no
    """

  expect parse(typed) fails RowInCell { line: 3 }
}

test "a note of two lines is read, though the row's other notes have commas" {
  notes = "\"low, bent\nno lift\",\"arms, head, feet\""
  expect parse("skill,recognized,flows_into_next,a,b\nflic,yes,no,{notes}\n") == perform("flic")
}

table Piece | typed: Str | breaks_line: Bool {
  word      | "low"      | false
  mark      | "yes"      | false
  space     | " "        | false
  quote     | "\"\""     | false
  comma     | ","        | false
  lf        | "\n"       | true
  crlf      | "\r\n"     | true
  cr        | "\r"       | true
}

test "a quoted note is refused just if it has a line break and two commas, by its row's first line" (
  pieces: List<Piece>,
) {
  note = pieces.map(piece => piece.typed).join("")

  // The note's row starts on line 5, and the note itself on line 6.
  typed = "before,skill,recognized,flows_into_next,after\n\n\"a\nb\",flic,yes,yes,\n"
    + "\"c\nd\",layout,yes,no,\"{note}\"\n"
  if pieces.any(piece => piece.breaks_line) and pieces.count(piece => piece is :comma) >= 2 {
    expect parse(typed) fails RowInCell { line: 5 }
  } else {
    expect parse(typed) == perform("flic+ layout")
  }
}

test "spaces around a quoted cell are dropped too" {
  expect parse("skill, recognized, flows_into_next, note\n\"flic\" , yes, no, \"low, bent\"\n")
    == perform("flic")
}

test "a row of spaces is blank" {
  expect parse("{header}flic, yes, no\n{each(", , ", "  ")}\n") == perform("flic")
}

test "two of the other columns may have the same heading" {
  expect parse("skill,recognized,note,flows_into_next,note\nflic,yes,low,no,slow\n")
    == perform("flic")
}

test "a column that's read can't be there twice" {
  column = each("skill", "recognized", "flows_into_next")
  expect parse("skill,recognized,flows_into_next, {column}\n") fails csv.RecordError { line: 1, .. }
}

test "a row that has a note and no marks isn't skipped as blank" {
  expect parse("skill,recognized,flows_into_next,note\n\n,,,fall\n") fails csv.RecordError {
    column: "recognized",
    line: 3,
    ..,
  }
}

test "a no-break space around a cell is dropped" {
  expect parse("{header}flic\u{a0},\u{a0}yes,no\n") == perform("flic")
}
