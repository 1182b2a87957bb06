// These tests run the real main on a simulated machine.
import server/scenarios { CommandResult, run_command, start_command, write_file }
import ./command/files { Group, RulesFile, beam_groups, handspring_layout, headings, routine_csv }
import ./model { Move, Phrase, World }
import ./rulebook { Connection, ConnectionRule, Skill, Step }

const beam: Str = embed "../examples/beam.json"
const sample: Str = embed "../examples/routine.csv"

const sample_report = """
  #  Element          Group     Value  Result
  1  layout           acro      0.500  counted
  2  back handspring  acro      0.200  not counted: squeezed out by the acro group's cap
  3  layout           acro      0.500  not counted: repeats element 1
  4  switch leap      dance     0.300  counted
  5  back tuck        acro      0.300  counted
  6  ring leap        dance     0.400  not counted: not recognized
  7  front aerial     acro      0.400  counted
  8  split jump       dance     0.200  not counted: squeezed out by the overall cap
  9  double pike      dismount  0.500  counted

    #  Connection                 Bonus  Result
  2-3  back handspring + layout   0.200  earned
  4-5  switch leap + back tuck    0.100  earned
  7-8  front aerial + split jump  0.100  not earned: pause after element 7

  Elements     2.000
  Connections  0.300
  Difficulty   2.300

  """

fn with_tool(scene: fn()) {
  scenarios.run(main, autostart: false, files: [("rules", beam), ("routine", sample)], scene)
}

// Runs the command with these rules in a file, and this routine on standard input.
fn run_on(rules: Str, routine: Str) -> CommandResult {
  var result = CommandResult {}
  scenarios.run(main, autostart: false, files: [("rules", rules)], () => {
    result = run_command("rules", input: routine)
  })

  result
}

fn refusal(exit_code: u8, message: Str) -> CommandResult {
  CommandResult { exit_code, stderr: "difficulty: {message}\n" }
}

test "the example is scored, from a file or from standard input" with scenarios {
  with_tool(() => {
    expect run_command("rules routine") == CommandResult { stdout: sample_report }
    expect run_command("rules", input: sample) == CommandResult { stdout: sample_report }
  })
}

test "a mistake in the input exits with 1, and prints no score" with scenarios {
  with_tool(() => {
    expect run_command("rules", input: routine_csv(["layout,yes,no", "lay out,yes,no"]))
      == refusal(1, `element 2, "lay out", isn't in the table of skills`)

    write_file("twice", beam.replace("ring leap", "layout"))
    expect run_command("twice routine")
      == refusal(1, `in the rules: the skill "layout" is listed twice`)

    write_file("huge", beam.replace("0.5", "9000000000000000"))
    expect run_command("huge routine") == refusal(1, "the score is too large to add up")

    expect run_command("rules", input: routine_csv(["layout,,no"]))
      == refusal(1, "in the routine: recognized: is empty, but must be true or false, on line 2")

    write_file("latin1", concat([headings, "\n", [u8(0xe9)], ",no,no\n"]))
    expect run_command("rules latin1") == refusal(1, "in the routine: the text isn't UTF-8")
  })
}

test "a missing file or operand exits with 2" with scenarios {
  with_tool(() => {
    expect run_command("x routine") == refusal(2, `"x": no such file or folder`)
    expect run_command("rules x") == refusal(2, `"x": no such file or folder`)
    expect run_command("").exit_code == 2
    expect run_command("--help").stdout.contains("usage")
  })
}

test "a reader that goes away ends the tool with 141" with scenarios {
  with_tool(() => {
    process = start_command("rules routine")
    process.close_output()
    expect process.wait_for_exit(1m) == 141
  })
}

fn rules_file(world: World) -> RulesFile {
  RulesFile {
    groups: List.filled_by(4, id => Group { name: "g{id}", cap: world.group_caps[id] }),
    skills: world.skill_ids().map(id => world.skill(id)),
    overall_cap: world.overall,
    connections_pay: world.pay,
    connections: world.listed_series().map(series => series.connection()),
    connection_rules: world.connection_rules(),
    choreography: if world.choreography is some(id) { ["{id}"] } else { none },
  }
}

fn number(sheet: [Size], position: Size) -> Int {
  1 + (sheet.find(position) else panic("choreography has no number"))
}

fn span(sheet: [Size], start: Size, size: Size) -> Text {
  "{number(sheet, start)}-{number(sheet, start) + size - 1}"
}

// The report on the model's score, with one space between words.
fn expected_lines(world: World, moves: [Move]) -> List<Text> {
  score = world.score(moves)

  // The judges' sheet has the position of each element, and a number is a place on that sheet.
  var sheet = List<Size>()
  for at, move in moves {
    if world.choreography != move.skill { sheet.push(at) }
  }

  var lines = List<Text>()
  if not sheet.is_empty() { lines.push("# Element Group Value Result") }
  for at in sheet {
    move = moves[at]
    group = "g{world.group_of[move.skill]}"
    reason = match score.verdicts[at] {
      :counted => "counted"
      :unrecognized => "not counted: not recognized"
      :repeat(first) => "not counted: repeats element {number(sheet, first)}"
      :group_full => "not counted: squeezed out by the {group} group's cap"
      :routine_full => "not counted: squeezed out by the overall cap"
      :choreography => panic("it isn't on the sheet")
    }

    lines.push("{number(sheet, at)} {move.skill} {group} 0.{world.tenths[move.skill]}00 {reason}")
  }

  if not score.attempts.is_empty() { lines.append(["", "# Connection Bonus Result"]) }
  for attempt in score.attempts {
    skills = attempt.connection.skills
    reason = match attempt.outcome {
      :earned => "earned"
      :repeat(first) => "not earned: already earned at {span(sheet, first, skills.size)}"
      :broken(:pause(at)) => "not earned: pause after element {number(sheet, at)}"
      :broken(:choreography(at)) => "not earned: choreography after element {number(sheet, at)}"
      :broken(:unrecognized(at)) => "not earned: element {number(sheet, at)} not recognized"
    }

    numbers = span(sheet, attempt.start, skills.size)
    rule = if attempt.rule is some(name) { " ({name})" } else { "" }
    lines.push("{numbers} {skills.join(" + ")}{rule} {attempt.connection.bonus} {reason}")
  }

  if not sheet.is_empty() { lines.push("") }
  lines.push("Elements {score.element_total}")
  lines.push("Connections {score.connection_total}")
  lines.push("Difficulty {score.difficulty}")
  lines
}

test "from the files to the report, the command matches a slow model" (
  world: World,
  phrases: [Phrase; 5],
) with scenarios {
  moves = world.moves(phrases)
  rows = moves.map(move => "{move.skill},{move.flaw.is_recognized},{move.flaw.flows}")
  result = run_on(rules_file(world).json(), routine_csv(rows.map(row => row[..])))
  expect (result.exit_code, result.stderr) == (0, "")
  expect result.stdout.lines().map(line => line.words().list().join(" "))
    == expected_lines(world, moves)
}

const acro_c = Step { group: "acro", min_value: 0.3 }
const acro_d = Step { group: "acro", min_value: 0.4 }
const acro_c_c = ConnectionRule { name: "acro C+C", bonus: 0.1, steps: [acro_c, acro_c] }
const acro_d_d = ConnectionRule { name: "acro D+D", bonus: 0.2, steps: [acro_d, acro_d] }

test "each stretch gets the largest rule that it fits" with scenarios {
  rules = RulesFile {
    connection_rules: [
      acro_c_c,
      acro_d_d,
      ConnectionRule {
        name: "into tuck",
        bonus: 0.1,
        steps: [Step {}, Step { skill: "back tuck" }],
      },
      ConnectionRule {
        name: "acro into small dance",
        bonus: 0.05,
        steps: [Step { group: "acro" }, Step { group: "dance", max_value: 0.3 }],
      },
    ],
  }

  rows = [
    "front aerial,yes,yes",
    "layout,yes,yes",
    "back tuck,yes,yes",
    "switch leap,yes,yes",
    "back handspring,yes,yes",
    "ring leap,yes,no",
  ]
  stdout = """
    #  Element          Group  Value  Result
    1  front aerial     acro   0.400  counted
    2  layout           acro   0.500  counted
    3  back tuck        acro   0.300  counted
    4  switch leap      dance  0.300  counted
    5  back handspring  acro   0.200  counted
    6  ring leap        dance  0.400  counted

      #  Connection                                       Bonus  Result
    1-2  front aerial + layout (acro D+D)                 0.200  earned
    2-3  layout + back tuck (acro C+C)                    0.100  earned
    3-4  back tuck + switch leap (acro into small dance)  0.050  earned

    Elements     2.100
    Connections  0.350
    Difficulty   2.450

    """

  expect run_on(rules.json(), routine_csv(rows)) == CommandResult { stdout }
}

test "an any-order series pays on top of the pairs inside it" with scenarios {
  rules = RulesFile {
    connection_rules: [
      ConnectionRule {
        name: "series",
        bonus: 0.1,
        any_order: true,
        steps: [Step { min_value: 0.2 }, Step { min_value: 0.3 }, acro_c],
      },
      ConnectionRule {
        name: "mixed",
        bonus: 0.1,
        any_order: true,
        steps: [acro_d, Step { group: "dance", min_value: 0.2 }],
      },
    ],
  }

  rows = [
    "switch leap,yes,yes",
    "front aerial,yes,yes",
    "split jump,yes,yes",
    "back handspring,yes,yes",
    "layout,yes,no",
  ]
  stdout = """
    #  Element          Group  Value  Result
    1  switch leap      dance  0.300  counted
    2  front aerial     acro   0.400  counted
    3  split jump       dance  0.200  counted
    4  back handspring  acro   0.200  counted
    5  layout           acro   0.500  counted

      #  Connection                                        Bonus  Result
    1-2  switch leap + front aerial (mixed)                0.100  earned
    1-3  switch leap + front aerial + split jump (series)  0.100  earned
    2-3  front aerial + split jump (mixed)                 0.100  earned

    Elements     1.600
    Connections  0.300
    Difficulty   1.900

    """

  expect run_on(rules.json(), routine_csv(rows)) == CommandResult { stdout }
}

test "a connection that's listed by name is an exception to the rules" with scenarios {
  rules = RulesFile {
    connections: [
      Connection { skills: ["front aerial", "layout"], bonus: 0 },
      Connection { skills: ["layout", "back tuck", "double pike"], bonus: 0.3 },
    ],
    connection_rules: [
      ConnectionRule {
        name: "series",
        bonus: 0.1,
        any_order: true,
        steps: [Step { min_value: 0.2 }, Step { min_value: 0.2 }, Step { min_value: 0.3 }],
      },
      acro_c_c,
      acro_d_d,
    ],
  }

  rows = ["front aerial,yes,yes", "layout,yes,yes", "back tuck,yes,yes", "double pike,yes,no"]
  stdout = """
    #  Element       Group     Value  Result
    1  front aerial  acro      0.400  counted
    2  layout        acro      0.500  counted
    3  back tuck     acro      0.300  counted
    4  double pike   dismount  0.500  counted

      #  Connection                                  Bonus  Result
    1-2  front aerial + layout                       0.000  earned
    1-3  front aerial + layout + back tuck (series)  0.100  earned
    2-4  layout + back tuck + double pike            0.300  earned
    2-3  layout + back tuck (acro C+C)               0.100  earned

    Elements     1.700
    Connections  0.500
    Difficulty   2.200

    """

  expect run_on(rules.json(), routine_csv(rows)) == CommandResult { stdout }
}

test "under once, a rule pays for each order of its skills, whichever of them count"
    with scenarios {
  rules = RulesFile {
    groups: beam_groups(acro_cap: 2),
    overall_cap: 3,
    connection_rules: [acro_c_c],
  }

  rows = [
    "back tuck,yes,no",
    "layout,yes,yes",
    "back tuck,yes,yes",
    "layout,yes,yes",
    "back tuck,yes,yes",
    "front aerial,yes,no",
  ]
  stdout = """
    #  Element       Group  Value  Result
    1  back tuck     acro   0.300  not counted: squeezed out by the acro group's cap
    2  layout        acro   0.500  counted
    3  back tuck     acro   0.300  not counted: repeats element 1
    4  layout        acro   0.500  not counted: repeats element 2
    5  back tuck     acro   0.300  not counted: repeats element 1
    6  front aerial  acro   0.400  counted

      #  Connection                           Bonus  Result
    1-2  back tuck + layout (acro C+C)        0.100  not earned: pause after element 1
    2-3  layout + back tuck (acro C+C)        0.100  earned
    3-4  back tuck + layout (acro C+C)        0.100  earned
    4-5  layout + back tuck (acro C+C)        0.100  not earned: already earned at 2-3
    5-6  back tuck + front aerial (acro C+C)  0.100  earned

    Elements     0.900
    Connections  0.300
    Difficulty   1.200

    """

  expect run_on(rules.json(), routine_csv(rows)) == CommandResult { stdout }
}

test "under every_time, each unbroken stretch pays" with scenarios {
  rules = RulesFile {
    connections_pay: :every_time,
    connection_rules: [
      acro_c_c,
      ConnectionRule {
        name: "into dismount",
        bonus: 0.2,
        steps: [Step {}, Step { group: "dismount", min_value: 0.5, max_value: 0.5 }],
      },
    ],
  }

  rows = [
    "back tuck,yes,yes",
    "back tuck,yes,yes",
    "back tuck,yes,yes",
    "layout,no,yes",
    "front aerial,yes,yes",
    "wobble,no,yes",
    "double pike,yes,no",
  ]
  stdout = """
    #  Element       Group     Value  Result
    1  back tuck     acro      0.300  counted
    2  back tuck     acro      0.300  not counted: repeats element 1
    3  back tuck     acro      0.300  not counted: repeats element 1
    4  layout        acro      0.500  not counted: not recognized
    5  front aerial  acro      0.400  counted
    6  wobble        -             -  not counted: not recognized
    7  double pike   dismount  0.500  counted

      #  Connection                        Bonus  Result
    1-2  back tuck + back tuck (acro C+C)  0.100  earned
    2-3  back tuck + back tuck (acro C+C)  0.100  earned
    3-4  back tuck + layout (acro C+C)     0.100  not earned: element 4 not recognized
    4-5  layout + front aerial (acro C+C)  0.100  not earned: element 4 not recognized

    Elements     1.200
    Connections  0.200
    Difficulty   1.400

    """

  expect run_on(rules.json(), routine_csv(rows)) == CommandResult { stdout }
}

test "a rule with an unlisted group is refused" with scenarios {
  rules = RulesFile {
    connection_rules: [
      acro_c_c,
      ConnectionRule {
        name: "mixed",
        bonus: 0.1,
        steps: [Step { group: "akro", min_value: 0.4 }, Step { group: "dance" }],
      },
    ],
  }

  rows = ["layout,yes,yes", "switch leap,yes,no"]
  message = `the connection rule "mixed" has the group "akro", which isn't listed`
  expect run_on(rules.json(), routine_csv(rows)) == refusal(1, "in the rules: {message}")
}

test "a rule with a minimum above its maximum is refused" with scenarios {
  rules = RulesFile {
    connection_rules: [
      ConnectionRule {
        name: "upside down",
        bonus: 0.1,
        steps: [Step { group: "acro", min_value: 0.4, max_value: 0.3 }, Step { group: "dance" }],
      },
    ],
  }

  rows = ["layout,yes,yes", "switch leap,yes,no"]
  message = `the connection rule "upside down" has a step whose min_value is above its max_value`
  expect run_on(rules.json(), routine_csv(rows)) == refusal(1, "in the rules: {message}")
}

test "a step with an unknown field is refused, by its line and column" with scenarios {
  rules = """
    \{"groups": [\{"name": "acro"}, \{"name": "dance"}], "skills": [], "connection_rules": [
    \{"name": "mixed", "bonus": 0.1, "steps": [
    \{"group": "acro", "minimum": 0.4}, \{"group": "dance"}]}]}
    """

  message = `"connection_rules[0].steps[0]": line 3: the name at column 19 isn't allowed here`
  expect run_on(rules, routine_csv([])) == refusal(1, "in the rules: {message}")
}

const choreography: List<Text> = ["pose", "chassé"]

test "choreography has no line, and takes no place under a cap" with scenarios {
  rules = RulesFile { choreography, overall_cap: 3 }

  rows = [
    "pose,yes,no", "switch leap,yes,no", "chassé,no,no", "pose,yes,no", "back tuck,yes,no",
    "split jump,yes,no", "pose,no,no", "double pike,yes,no", "pose,yes,no",
  ]
  stdout = """
    #  Element      Group     Value  Result
    1  switch leap  dance     0.300  counted
    2  back tuck    acro      0.300  counted
    3  split jump   dance     0.200  not counted: squeezed out by the overall cap
    4  double pike  dismount  0.500  counted

    Elements     1.100
    Connections  0.000
    Difficulty   1.100

    """

  expect run_on(rules.json(), routine_csv(rows)) == CommandResult { stdout }
}

test "both tables and every reason number the elements without choreography" with scenarios {
  rules = RulesFile { choreography, connections: [handspring_layout] }

  rows = [
    "chassé,yes,yes",
    "back handspring,yes,yes",
    "layout,yes,no",
    "pose,yes,no",
    "switch leap,yes,no",
    "pose,yes,no",
    "back handspring,yes,no",
    "layout,yes,no",
    "chassé,yes,no",
    "back handspring,yes,yes",
    "layout,no,no",
    "pose,yes,no",
    "back handspring,yes,yes",
    "layout,yes,no",
  ]
  stdout = """
    #  Element          Group  Value  Result
    1  back handspring  acro   0.200  counted
    2  layout           acro   0.500  counted
    3  switch leap      dance  0.300  counted
    4  back handspring  acro   0.200  not counted: repeats element 1
    5  layout           acro   0.500  not counted: repeats element 2
    6  back handspring  acro   0.200  not counted: repeats element 1
    7  layout           acro   0.500  not counted: not recognized
    8  back handspring  acro   0.200  not counted: repeats element 1
    9  layout           acro   0.500  not counted: repeats element 2

      #  Connection                Bonus  Result
    1-2  back handspring + layout  0.200  earned
    4-5  back handspring + layout  0.200  not earned: pause after element 4
    6-7  back handspring + layout  0.200  not earned: element 7 not recognized
    8-9  back handspring + layout  0.200  not earned: already earned at 1-2

    Elements     1.000
    Connections  0.200
    Difficulty   1.200

    """

  expect run_on(rules.json(), routine_csv(rows)) == CommandResult { stdout }
}

test "choreography doesn't fit even an empty step" with scenarios {
  rules = RulesFile {
    choreography,
    connection_rules: [ConnectionRule { name: "any pair", bonus: 0.1, steps: [Step {}, Step {}] }],
  }

  rows = ["chassé,yes,yes", "switch leap,yes,yes", "split jump,yes,yes", "pose,yes,no"]
  stdout = """
    #  Element      Group  Value  Result
    1  switch leap  dance  0.300  counted
    2  split jump   dance  0.200  counted

      #  Connection                           Bonus  Result
    1-2  switch leap + split jump (any pair)  0.100  earned

    Elements     0.500
    Connections  0.100
    Difficulty   0.600

    """

  expect run_on(rules.json(), routine_csv(rows)) == CommandResult { stdout }
}

test "a routine of only choreography has only its totals" with scenarios {
  rows = ["pose,yes,yes", "chassé,no,no"]
  stdout = """
    Elements     0.000
    Connections  0.000
    Difficulty   0.000

    """

  expect run_on(RulesFile { choreography }.json(), routine_csv(rows)) == CommandResult { stdout }
}

test "an unknown skill is given by its number, and a bad row by its real line" with scenarios {
  rules = RulesFile { choreography }
  rows = ["pose,yes,no", "layout,yes,no", "chassé,yes,no", "body wave,yes,no"]
  expect run_on(rules.json(), routine_csv(rows))
    == refusal(1, `element 2, "body wave", isn't in the table of skills`)

  expect run_on(rules.json(), routine_csv(["pose,yes,no", "layout,yes,no", "pose,,no"]))
    == refusal(1, "in the routine: recognized: is empty, but must be true or false, on line 4")
}

test "choreography that's also a skill is refused" with scenarios {
  rules = RulesFile { choreography: ["pose", "Split Jump"] }
  message = `"Split Jump" is listed both as a skill and as choreography`
  expect run_on(rules.json(), routine_csv(["layout,yes,no"]))
    == refusal(1, "in the rules: {message}")
}

test "choreography that's listed twice is refused" with scenarios {
  rules = RulesFile { choreography: ["body wave", "pose", "body wave"] }
  message = `the choreography "body wave" is listed twice`
  expect run_on(rules.json(), routine_csv(["layout,yes,no"]))
    == refusal(1, "in the rules: {message}")
}

test "a connection that names choreography is refused" with scenarios {
  connection = Connection { skills: ["chassé", "switch leap"], bonus: 0.1 }
  rules = RulesFile { choreography, connections: [connection] }
  message = `a connection has "chassé", which isn't in the table of skills`
  expect run_on(rules.json(), routine_csv(["switch leap,yes,no"]))
    == refusal(1, "in the rules: {message}")
}

fn row_in_cell(line: Size) -> CommandResult {
  message = "the row that starts on line {line} has quotes that could be hiding another row"
  refusal(1, "in the routine: {message} (remove a stray quote, or put the note on one line)")
}

test "ditto marks around a row that lacks a mark are refused" with scenarios {
  rules = RulesFile { connections: [handspring_layout] }
  rows = [`back handspring,yes,yes,"`, `back tuck,yes,,"`, "layout,yes,no,"]
  expect run_on(rules.json(), routine_csv(rows, "{headings},notes")) == row_in_cell(line: 2)
}

test "a note of two lines and two commas is refused, with advice that works" with scenarios {
  rules = RulesFile { connections: [handspring_layout] }
  rows = ["layout,yes,no,\"wobbles, 1\nfalls, 0\""]
  expect run_on(rules.json(), routine_csv(rows, "{headings},notes")) == row_in_cell(line: 2)
}

test "a skill that's listed again with another i, apostrophe or dash is refused" with scenarios {
  (name, again) = each(
    ("İleri takla", "ileri takla"),
    ("sıçrama", "SIÇRAMA"),
    ("farmer's", "farmer’s"),
    ("farmer's step-out", "farmer’s step–out"),
  )

  rows = ["{name},yes,no", "{again},yes,no"]
  message = "in the rules: the skill \"{again}\" is listed twice"
  expect run_on(rules_with([name, again]).json(), routine_csv(rows)) == refusal(1, message)
}

test "other lookalikes are different skills" with scenarios {
  names = ["½ turn", "1/2 turn", "step-out", "step out"]
  rows = ["½ turn,yes,no", "1/2 turn,yes,no", "step-out,yes,no", "step out,yes,no"]
  stdout = """
    #  Element   Group  Value  Result
    1  ½ turn    acro   0.300  counted
    2  1/2 turn  acro   0.300  counted
    3  step-out  acro   0.300  counted
    4  step out  acro   0.300  counted

    Elements     1.200
    Connections  0.000
    Difficulty   1.200

    """

  expect run_on(rules_with(names).json(), routine_csv(rows)) == CommandResult { stdout }
}

// Rules with just these skills, at 0.3 each.
fn rules_with(names: [Str]) -> RulesFile {
  RulesFile { skills: names.map(name => Skill { name, value: 0.3, group: "acro" }) }
}

test "misspelled choreography is refused, however it's marked" with scenarios {
  (name, listed) = each(("Pose", "pose"), ("chasse\u{301}", "chass\u{e9}"))
  rows = ["{name},{each("no", "yes")},yes", "layout,yes,no"]
  message = "the row \"{name}\" has to be spelled \"{listed}\", as in the list of choreography"
  expect run_on(RulesFile { choreography }.json(), routine_csv(rows)) == refusal(1, message)
}

test "a connection across choreography is shown, with its first break" with scenarios {
  rows = [
    "back handspring,yes,yes,\"low, bent\nno lift\"",
    "pose,yes,yes,\"arms, head, feet\"",
    "layout,yes,no,",
    "back handspring,yes,no,",
    "chassé,yes,yes,",
    "layout,yes,no,",
    "back handspring,yes,yes,",
    "pose,no,no,",
    "chassé,yes,no,",
    "layout,no,no,",
    "back handspring,yes,yes,",
    "layout,yes,no,",
  ]
  stdout = """
    #  Element          Group  Value  Result
    1  back handspring  acro   0.200  counted
    2  layout           acro   0.500  counted
    3  back handspring  acro   0.200  not counted: repeats element 1
    4  layout           acro   0.500  not counted: repeats element 2
    5  back handspring  acro   0.200  not counted: repeats element 1
    6  layout           acro   0.500  not counted: not recognized
    7  back handspring  acro   0.200  not counted: repeats element 1
    8  layout           acro   0.500  not counted: repeats element 2

      #  Connection                Bonus  Result
    1-2  back handspring + layout  0.200  not earned: choreography after element 1
    3-4  back handspring + layout  0.200  not earned: pause after element 3
    5-6  back handspring + layout  0.200  not earned: choreography after element 5
    7-8  back handspring + layout  0.200  earned

    Elements     0.700
    Connections  0.200
    Difficulty   0.900

    """

  rules = RulesFile { choreography, connections: [handspring_layout] }
  expect run_on(rules.json(), routine_csv(rows, "{headings},notes")) == CommandResult { stdout }
}

test "a stretch across choreography gets the connection or the rule that it would without it"
    with scenarios {
  rules = RulesFile {
    choreography,
    connections: [handspring_layout],
    connection_rules: [
      ConnectionRule {
        name: "acro pair",
        bonus: 0.3,
        steps: [Step { group: "acro" }, Step { group: "acro" }],
      },
      ConnectionRule {
        name: "mixed series",
        bonus: 0.1,
        any_order: true,
        steps: [Step { group: "dance" }, Step { group: "dance" }, Step { group: "acro" }],
      },
    ],
  }

  rows = [
    "switch leap,yes,yes",
    "split jump,yes,yes",
    "chassé,yes,yes",
    "back tuck,yes,yes",
    "back handspring,yes,yes",
    "pose,yes,yes",
    "layout,yes,no",
  ]
  stdout = """
    #  Element          Group  Value  Result
    1  switch leap      dance  0.300  counted
    2  split jump       dance  0.200  counted
    3  back tuck        acro   0.300  counted
    4  back handspring  acro   0.200  counted
    5  layout           acro   0.500  counted

      #  Connection                                           Bonus  Result
    1-3  switch leap + split jump + back tuck (mixed series)  0.100  not earned: choreography after element 2
    3-4  back tuck + back handspring (acro pair)              0.300  earned
    4-5  back handspring + layout                             0.200  not earned: choreography after element 4

    Elements     1.500
    Connections  0.300
    Difficulty   1.800

    """

  expect run_on(rules.json(), routine_csv(rows)) == CommandResult { stdout }
}

test "a file is one routine, whatever its other columns and blank rows" with scenarios {
  sheet = """
    athlete,skill,recognized,flows_into_next
    Ann,back handspring,yes,yes
    ,,,
    Bea,layout,yes,no
    """

  rules = RulesFile { connections: [handspring_layout] }
  expect run_on(rules.json(), sheet).stdout.ends_with("Difficulty   0.900\n")
}
