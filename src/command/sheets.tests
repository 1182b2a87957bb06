// How the command reads a sheet's quotes, other columns and blank rows.
import server/scenarios { CommandResult }
import ../main { refusal, run_on }
import ./files { RulesFile, handspring_layout, headings, routine_csv }

fn row_in_cell(line: Size) -> CommandResult {
  message = "the row that starts on line {line} has quotes that could be hiding another row"
  refusal(1, "in the routine: {message} (remove a stray quote, or put the note on one line)")
}

test "a file is one routine, whatever its other columns and blank rows" with scenarios {
  sheet = """
    athlete,skill,recognized,flows_into_next
    Ann,back handspring,yes,yes
    ,,,
    Bea,layout,yes,no
    """

  rules = RulesFile { connections: [handspring_layout] }
  expect run_on(rules.json(), sheet).stdout.ends_with("Difficulty   0.900\n")
}

test "ditto marks around a row that lacks a mark are refused" with scenarios {
  rules = RulesFile { connections: [handspring_layout] }
  rows = [`back handspring,yes,yes,"`, `back tuck,yes,,"`, "layout,yes,no,"]
  expect run_on(rules.json(), routine_csv(rows, "{headings},notes")) == row_in_cell(line: 2)
}

test "a note of two lines and two commas is refused, with advice that works" with scenarios {
  rules = RulesFile { connections: [handspring_layout] }
  rows = ["layout,yes,no,\"wobbles, 1\nfalls, 0\""]
  expect run_on(rules.json(), routine_csv(rows, "{headings},notes")) == row_in_cell(line: 2)
}
