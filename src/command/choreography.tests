// What the command prints for choreography, and the mistakes in it that it refuses.
import server/scenarios { CommandResult }
import ../main { refusal, run_on }
import ../rulebook { Connection, ConnectionRule, Step }
import ./files { RulesFile, handspring_layout, headings, routine_csv }

const choreography: List<Text> = ["pose", "chassé"]

test "choreography has no line, and takes no place under a cap" with scenarios {
  rules = RulesFile { choreography, overall_cap: 3 }

  rows = [
    "pose,yes,no", "switch leap,yes,no", "chassé,no,no", "pose,yes,no", "back tuck,yes,no",
    "split jump,yes,no", "pose,no,no", "double pike,yes,no", "pose,yes,no",
  ]
  stdout = """
    #  Element      Group     Value  Result
    1  switch leap  dance     0.300  counted
    2  back tuck    acro      0.300  counted
    3  split jump   dance     0.200  not counted: squeezed out by the overall cap
    4  double pike  dismount  0.500  counted

    Elements     1.100
    Connections  0.000
    Difficulty   1.100

    """

  expect run_on(rules.json(), routine_csv(rows)) == CommandResult { stdout }
}

test "both tables and every reason number the elements without choreography" with scenarios {
  rules = RulesFile { choreography, connections: [handspring_layout] }

  rows = [
    "chassé,yes,yes",
    "back handspring,yes,yes",
    "layout,yes,no",
    "pose,yes,no",
    "switch leap,yes,no",
    "pose,yes,no",
    "back handspring,yes,no",
    "layout,yes,no",
    "chassé,yes,no",
    "back handspring,yes,yes",
    "layout,no,no",
    "pose,yes,no",
    "back handspring,yes,yes",
    "layout,yes,no",
  ]
  stdout = """
    #  Element          Group  Value  Result
    1  back handspring  acro   0.200  counted
    2  layout           acro   0.500  counted
    3  switch leap      dance  0.300  counted
    4  back handspring  acro   0.200  not counted: repeats element 1
    5  layout           acro   0.500  not counted: repeats element 2
    6  back handspring  acro   0.200  not counted: repeats element 1
    7  layout           acro   0.500  not counted: not recognized
    8  back handspring  acro   0.200  not counted: repeats element 1
    9  layout           acro   0.500  not counted: repeats element 2

      #  Connection                Bonus  Result
    1-2  back handspring + layout  0.200  earned
    4-5  back handspring + layout  0.200  not earned: pause after element 4
    6-7  back handspring + layout  0.200  not earned: element 7 not recognized
    8-9  back handspring + layout  0.200  not earned: already earned at 1-2

    Elements     1.000
    Connections  0.200
    Difficulty   1.200

    """

  expect run_on(rules.json(), routine_csv(rows)) == CommandResult { stdout }
}

test "a routine of only choreography has only its totals" with scenarios {
  rows = ["pose,yes,yes", "chassé,no,no"]
  stdout = """
    Elements     0.000
    Connections  0.000
    Difficulty   0.000

    """

  expect run_on(RulesFile { choreography }.json(), routine_csv(rows)) == CommandResult { stdout }
}

test "choreography doesn't fit even an empty step" with scenarios {
  rules = RulesFile {
    choreography,
    connection_rules: [ConnectionRule { name: "any pair", bonus: 0.1, steps: [Step {}, Step {}] }],
  }

  rows = ["chassé,yes,yes", "switch leap,yes,yes", "split jump,yes,yes", "pose,yes,no"]
  stdout = """
    #  Element      Group  Value  Result
    1  switch leap  dance  0.300  counted
    2  split jump   dance  0.200  counted

      #  Connection                           Bonus  Result
    1-2  switch leap + split jump (any pair)  0.100  earned

    Elements     0.500
    Connections  0.100
    Difficulty   0.600

    """

  expect run_on(rules.json(), routine_csv(rows)) == CommandResult { stdout }
}

test "a connection across choreography is shown, with its first break" with scenarios {
  rows = [
    "back handspring,yes,yes,\"low, bent\nno lift\"",
    "pose,yes,yes,\"arms, head, feet\"",
    "layout,yes,no,",
    "back handspring,yes,no,",
    "chassé,yes,yes,",
    "layout,yes,no,",
    "back handspring,yes,yes,",
    "pose,no,no,",
    "chassé,yes,no,",
    "layout,no,no,",
    "back handspring,yes,yes,",
    "layout,yes,no,",
  ]
  stdout = """
    #  Element          Group  Value  Result
    1  back handspring  acro   0.200  counted
    2  layout           acro   0.500  counted
    3  back handspring  acro   0.200  not counted: repeats element 1
    4  layout           acro   0.500  not counted: repeats element 2
    5  back handspring  acro   0.200  not counted: repeats element 1
    6  layout           acro   0.500  not counted: not recognized
    7  back handspring  acro   0.200  not counted: repeats element 1
    8  layout           acro   0.500  not counted: repeats element 2

      #  Connection                Bonus  Result
    1-2  back handspring + layout  0.200  not earned: choreography after element 1
    3-4  back handspring + layout  0.200  not earned: pause after element 3
    5-6  back handspring + layout  0.200  not earned: choreography after element 5
    7-8  back handspring + layout  0.200  earned

    Elements     0.700
    Connections  0.200
    Difficulty   0.900

    """

  rules = RulesFile { choreography, connections: [handspring_layout] }
  expect run_on(rules.json(), routine_csv(rows, "{headings},notes")) == CommandResult { stdout }
}

test "a stretch across choreography gets the connection or the rule that it would without it"
    with scenarios {
  rules = RulesFile {
    choreography,
    connections: [handspring_layout],
    connection_rules: [
      ConnectionRule {
        name: "acro pair",
        bonus: 0.3,
        steps: [Step { group: "acro" }, Step { group: "acro" }],
      },
      ConnectionRule {
        name: "mixed series",
        bonus: 0.1,
        any_order: true,
        steps: [Step { group: "dance" }, Step { group: "dance" }, Step { group: "acro" }],
      },
    ],
  }

  rows = [
    "switch leap,yes,yes",
    "split jump,yes,yes",
    "chassé,yes,yes",
    "back tuck,yes,yes",
    "back handspring,yes,yes",
    "pose,yes,yes",
    "layout,yes,no",
  ]
  stdout = """
    #  Element          Group  Value  Result
    1  switch leap      dance  0.300  counted
    2  split jump       dance  0.200  counted
    3  back tuck        acro   0.300  counted
    4  back handspring  acro   0.200  counted
    5  layout           acro   0.500  counted

      #  Connection                                           Bonus  Result
    1-3  switch leap + split jump + back tuck (mixed series)  0.100  not earned: choreography after element 2
    3-4  back tuck + back handspring (acro pair)              0.300  earned
    4-5  back handspring + layout                             0.200  not earned: choreography after element 4

    Elements     1.500
    Connections  0.300
    Difficulty   1.800

    """

  expect run_on(rules.json(), routine_csv(rows)) == CommandResult { stdout }
}

test "an unknown skill is given by its number, and a bad row by its real line" with scenarios {
  rules = RulesFile { choreography }
  rows = ["pose,yes,no", "layout,yes,no", "chassé,yes,no", "body wave,yes,no"]
  expect run_on(rules.json(), routine_csv(rows))
    == refusal(1, `element 2, "body wave", isn't in the table of skills`)

  expect run_on(rules.json(), routine_csv(["pose,yes,no", "layout,yes,no", "pose,,no"]))
    == refusal(1, "in the routine: recognized: is empty, but must be true or false, on line 4")
}

test "misspelled choreography is refused, however it's marked" with scenarios {
  (name, listed) = each(("Pose", "pose"), ("chasse\u{301}", "chass\u{e9}"))
  rows = ["{name},{each("no", "yes")},yes", "layout,yes,no"]
  message = "the row \"{name}\" has to be spelled \"{listed}\", as in the list of choreography"
  expect run_on(RulesFile { choreography }.json(), routine_csv(rows)) == refusal(1, message)
}

test "choreography that's also a skill is refused" with scenarios {
  rules = RulesFile { choreography: ["pose", "Split Jump"] }
  message = `"Split Jump" is listed both as a skill and as choreography`
  expect run_on(rules.json(), routine_csv(["layout,yes,no"]))
    == refusal(1, "in the rules: {message}")
}

test "choreography that's listed twice is refused" with scenarios {
  rules = RulesFile { choreography: ["body wave", "pose", "body wave"] }
  message = `the choreography "body wave" is listed twice`
  expect run_on(rules.json(), routine_csv(["layout,yes,no"]))
    == refusal(1, "in the rules: {message}")
}

test "a connection that names choreography is refused" with scenarios {
  connection = Connection { skills: ["chassé", "switch leap"], bonus: 0.1 }
  rules = RulesFile { choreography, connections: [connection] }
  message = `a connection has "chassé", which isn't in the table of skills`
  expect run_on(rules.json(), routine_csv(["switch leap,yes,no"]))
    == refusal(1, "in the rules: {message}")
}

test "under every_time, overlapping connections pay on the far side of choreography"
    with scenarios {
  rules = RulesFile {
    choreography,
    connections_pay: :every_time,
    connections: [
      Connection { skills: ["back handspring", "back handspring", "layout"], bonus: 0.3 },
      Connection { skills: ["back handspring", "back handspring"], bonus: 0.05 },
    ],
  }

  rows = [
    "back handspring,yes,yes",
    "pose,yes,no",
    "back handspring,yes,yes",
    "back handspring,yes,yes",
    "back handspring,yes,yes",
    "layout,yes,no",
  ]
  stdout = """
    #  Element          Group  Value  Result
    1  back handspring  acro   0.200  counted
    2  back handspring  acro   0.200  not counted: repeats element 1
    3  back handspring  acro   0.200  not counted: repeats element 1
    4  back handspring  acro   0.200  not counted: repeats element 1
    5  layout           acro   0.500  counted

      #  Connection                                  Bonus  Result
    1-2  back handspring + back handspring           0.050  not earned: choreography after element 1
    2-3  back handspring + back handspring           0.050  earned
    3-5  back handspring + back handspring + layout  0.300  earned
    3-4  back handspring + back handspring           0.050  earned

    Elements     0.700
    Connections  0.400
    Difficulty   1.100

    """

  expect run_on(rules.json(), routine_csv(rows)) == CommandResult { stdout }
}

test "a stretch that choreography breaks doesn't use its rule up" with scenarios {
  steps = [Step { group: "dance" }, Step { group: "acro" }]
  rules = RulesFile {
    choreography,
    connection_rules: [ConnectionRule { name: "leap into acro", bonus: 0.1, steps }],
  }

  rows = [
    "pose,no,no",
    "switch leap,yes,yes",
    "pose,yes,yes",
    "back tuck,yes,no",
    "switch leap,yes,yes",
    "back tuck,yes,no",
    "pose,yes,no",
    "switch leap,yes,yes",
    "back tuck,yes,no",
  ]
  stdout = """
    #  Element      Group  Value  Result
    1  switch leap  dance  0.300  counted
    2  back tuck    acro   0.300  counted
    3  switch leap  dance  0.300  not counted: repeats element 1
    4  back tuck    acro   0.300  not counted: repeats element 2
    5  switch leap  dance  0.300  not counted: repeats element 1
    6  back tuck    acro   0.300  not counted: repeats element 2

      #  Connection                                Bonus  Result
    1-2  switch leap + back tuck (leap into acro)  0.100  not earned: choreography after element 1
    3-4  switch leap + back tuck (leap into acro)  0.100  earned
    5-6  switch leap + back tuck (leap into acro)  0.100  not earned: already earned at 3-4

    Elements     0.600
    Connections  0.100
    Difficulty   0.700

    """

  expect run_on(rules.json(), routine_csv(rows)) == CommandResult { stdout }
}

test "an unknown skill is reported ahead of misspelled choreography in a later row" with scenarios {
  rows = ["pose,yes,no", "wobble,no,no", "pose,no,no", "twist,yes,no", "Pose,no,no"]
  expect run_on(RulesFile { choreography }.json(), routine_csv(rows))
    == refusal(1, `element 2, "twist", isn't in the table of skills`)
}
