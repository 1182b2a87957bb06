// These tests run the real main on a simulated machine. They cover its arguments and exit codes,
// and those in command/ cover what it prints, by subject.
import server/scenarios { CommandResult, run_command, start_command, write_file }
import ./command/files { headings, routine_csv }

const beam: Str = embed "../examples/beam.json"
const sample: Str = embed "../examples/routine.csv"

const sample_report = """
  #  Element          Group     Value  Result
  1  layout           acro      0.500  counted
  2  back handspring  acro      0.200  not counted: squeezed out by the acro group's cap
  3  layout           acro      0.500  not counted: repeats element 1
  4  switch leap      dance     0.300  counted
  5  back tuck        acro      0.300  counted
  6  ring leap        dance     0.400  not counted: not recognized
  7  front aerial     acro      0.400  counted
  8  split jump       dance     0.200  not counted: squeezed out by the overall cap
  9  double pike      dismount  0.500  counted

    #  Connection                 Bonus  Result
  2-3  back handspring + layout   0.200  earned
  4-5  switch leap + back tuck    0.100  earned
  7-8  front aerial + split jump  0.100  not earned: pause after element 7

  Elements     2.000
  Connections  0.300
  Difficulty   2.300

  """

fn with_tool(scene: fn()) {
  scenarios.run(main, autostart: false, files: [("rules", beam), ("routine", sample)], scene)
}

// Runs the command with these rules in a file, and this routine on standard input.
pub fn run_on(rules: Str, routine: Str) -> CommandResult {
  var result = CommandResult {}
  scenarios.run(main, autostart: false, files: [("rules", rules)], () => {
    result = run_command("rules", input: routine)
  })

  result
}

pub fn refusal(exit_code: u8, message: Str) -> CommandResult {
  CommandResult { exit_code, stderr: "difficulty: {message}\n" }
}

test "the example is scored, from a file or from standard input" with scenarios {
  with_tool(() => {
    expect run_command("rules routine") == CommandResult { stdout: sample_report }
    expect run_command("rules", input: sample) == CommandResult { stdout: sample_report }
  })
}

const readme: Str = embed "../README.md"
const short_rules: Str = embed "../examples/short.json"
const short_routine: Str = embed "../examples/short.csv"

test "README.md's example runs as shown" with scenarios {
  result = run_on(short_rules, short_routine)
  expect (result.exit_code, result.stderr) == (0, "")
  expect readme.contains("```json\n{short_rules}```")
  expect readme.contains("```csv\n{short_routine}```")
  expect readme.contains("```text\n{result.stdout}```")
}

test "a mistake in the input exits with 1, and prints no score" with scenarios {
  with_tool(() => {
    expect run_command("rules", input: routine_csv(["layout,yes,no", "lay out,yes,no"]))
      == refusal(1, `element 2, "lay out", isn't in the table of skills`)

    write_file("twice", beam.replace("ring leap", "layout"))
    expect run_command("twice routine")
      == refusal(1, `in the rules: the skill "layout" is listed twice`)

    write_file("huge", beam.replace("0.5", "9000000000000000"))
    expect run_command("huge routine") == refusal(1, "the score is too large to add up")

    expect run_command("rules", input: routine_csv(["layout,,no"]))
      == refusal(1, "in the routine: recognized: is empty, but must be true or false, on line 2")

    write_file("latin1", concat([headings, "\n", [u8(0xe9)], ",no,no\n"]))
    expect run_command("rules latin1") == refusal(1, "in the routine: the text isn't UTF-8")
  })
}

test "a missing file or operand exits with 2" with scenarios {
  with_tool(() => {
    expect run_command("x routine") == refusal(2, `"x": no such file or folder`)
    expect run_command("rules x") == refusal(2, `"x": no such file or folder`)
    expect run_command("").exit_code == 2
    expect run_command("--help").stdout.contains("usage")
  })
}

test "a reader that goes away ends the tool with 141" with scenarios {
  with_tool(() => {
    process = start_command("rules routine")
    process.close_output()
    expect process.wait_for_exit(1m) == 141
  })
}
