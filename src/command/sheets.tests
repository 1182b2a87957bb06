// How the command reads a sheet's quotes, other columns and blank rows.
import server/scenarios { CommandResult }
import ../main { refusal, run_on }
import ./files { RulesFile, handspring_layout, headings, routine_csv }

fn row_in_cell(line: Size) -> CommandResult {
  message = "the row that starts on line {line} has quotes that could be hiding another row"
  refusal(1, "in the routine: {message} (remove a stray quote, or put the note on one line)")
}

test "a file is one routine, whatever its other columns and blank rows" with scenarios {
  sheet = """
    athlete,skill,recognized,flows_into_next
    Ann,back handspring,yes,yes
    ,,,
    Bea,layout,yes,no
    """

  rules = RulesFile { connections: [handspring_layout] }
  expect run_on(rules.json(), sheet).stdout.ends_with("Difficulty   0.900\n")
}

test "ditto marks around a row that lacks a mark are refused" with scenarios {
  rules = RulesFile { connections: [handspring_layout] }
  rows = [`back handspring,yes,yes,"`, `back tuck,yes,,"`, "layout,yes,no,"]
  expect run_on(rules.json(), routine_csv(rows, "{headings},notes")) == row_in_cell(line: 2)
}

test "a note of two lines and two commas is refused, with advice that works" with scenarios {
  rules = RulesFile { connections: [handspring_layout] }
  rows = ["layout,yes,no,\"wobbles, 1\nfalls, 0\""]
  expect run_on(rules.json(), routine_csv(rows, "{headings},notes")) == row_in_cell(line: 2)
}

test "a spreadsheet's export is read, whatever its columns' order and its marks" with scenarios {
  sheet = "\u{feff}flows_into_next,athlete,skill,recognized\r\nTRUE,Ann, back handspring ,Y\r\n"
    + ",,,\r\n0,Bea,\"layout\",1\r\noff,Bea,switch leap,F\r\n"
  stdout = """
    #  Element          Group  Value  Result
    1  back handspring  acro   0.200  counted
    2  layout           acro   0.500  counted
    3  switch leap      dance  0.300  not counted: not recognized

      #  Connection                Bonus  Result
    1-2  back handspring + layout  0.200  earned

    Elements     0.700
    Connections  0.200
    Difficulty   0.900

    """

  rules = RulesFile { connections: [handspring_layout] }
  expect run_on(rules.json(), sheet) == CommandResult { stdout }
}

test "ditto marks that share a row's commas out among cells are refused" with scenarios {
  rows = ["wobbled,layout,yes,no", `",back tuck,","`, `,",no,no`]
  expect run_on(RulesFile {}.json(), routine_csv(rows, "notes,{headings}")) == row_in_cell(line: 3)
}
