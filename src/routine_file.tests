import ./helpers { perform }

const header = "skill,recognized,flows_into_next\n"

test "each row is an element, in order" {
  expect parse("{header}flic,yes,yes\nlayout,no,yes\nturn,yes,no\n")
    == perform("flic+ layout?+ turn")
  expect parse(header).is_empty()
}

test "a spreadsheet's export is read, and its other columns are ignored" {
  saved = "\u{feff}note,flows_into_next,skill,recognized\r\n\"low, bent\",TRUE, flic ,Y\r\n,,,\r\n"
  expect parse(saved) == perform("flic+")
}

test "spaces may follow the commas" {
  expect parse("skill, recognized, flows_into_next\nflic, yes, no\n") == perform("flic")
}

test "each way to write a mark is read" {
  (yes, no) = each(("yes", "no"), ("true", "false"), ("Y", "N"), ("1", "0"))
  expect parse("{header}flic,{yes},{no}\nturn,{no},{yes}\n") == perform("flic turn?+")
}

test "an unrecognized element with no name isn't skipped as a blank row" {
  expect parse("{header}flic,yes,yes\n,no,yes\nlayout,yes,no\n") == perform("flic+ ?+ layout")
}

test "a mark that's missing or unclear is refused" {
  expect parse("{header}flic,yes,no\nturn,{each("", "maybe")},no\n") fails csv.RecordError {
    column: "recognized",
    line: 3,
    ..,
  }

  expect parse("{header}flic,yes,{each("", "maybe")}\n") fails csv.RecordError {
    column: "flows_into_next",
    ..,
  }

  expect parse("skill,recognized\nflic,yes\n") fails csv.RecordError {
    column: "flows_into_next",
    ..,
  }

  expect parse("{header}flic,yes\n") fails csv.ParseError { line: 2, kind: :wrong_cell_count }
  expect parse("") fails csv.RecordError { .. }
}

test "ditto marks in the notes don't make an element vanish" {
  typed = """
    skill,recognized,flows_into_next,note
    turn,yes,no,wobbled
    flic,yes,yes,"
    leap,yes,no,"
    layout,yes,no,
    """

  expect parse(typed) fails _
}
