// What the command prints for connections and their rules, and the mistaken rules that it refuses.
import server/scenarios { CommandResult }
import ../main { refusal, run_on }
import ../rulebook { Connection, ConnectionRule, Step }
import ./files { RulesFile, beam_groups, routine_csv }

const acro_c = Step { group: "acro", min_value: 0.3 }
const acro_d = Step { group: "acro", min_value: 0.4 }
const acro_c_c = ConnectionRule { name: "acro C+C", bonus: 0.1, steps: [acro_c, acro_c] }
const acro_d_d = ConnectionRule { name: "acro D+D", bonus: 0.2, steps: [acro_d, acro_d] }

test "each stretch gets the largest rule that it fits" with scenarios {
  rules = RulesFile {
    connection_rules: [
      acro_c_c,
      acro_d_d,
      ConnectionRule {
        name: "into tuck",
        bonus: 0.1,
        steps: [Step {}, Step { skill: "back tuck" }],
      },
      ConnectionRule {
        name: "acro into small dance",
        bonus: 0.05,
        steps: [Step { group: "acro" }, Step { group: "dance", max_value: 0.3 }],
      },
    ],
  }

  rows = [
    "front aerial,yes,yes",
    "layout,yes,yes",
    "back tuck,yes,yes",
    "switch leap,yes,yes",
    "back handspring,yes,yes",
    "ring leap,yes,no",
  ]
  stdout = """
    #  Element          Group  Value  Result
    1  front aerial     acro   0.400  counted
    2  layout           acro   0.500  counted
    3  back tuck        acro   0.300  counted
    4  switch leap      dance  0.300  counted
    5  back handspring  acro   0.200  counted
    6  ring leap        dance  0.400  counted

      #  Connection                                       Bonus  Result
    1-2  front aerial + layout (acro D+D)                 0.200  earned
    2-3  layout + back tuck (acro C+C)                    0.100  earned
    3-4  back tuck + switch leap (acro into small dance)  0.050  earned

    Elements     2.100
    Connections  0.350
    Difficulty   2.450

    """

  expect run_on(rules.json(), routine_csv(rows)) == CommandResult { stdout }
}

test "an any-order series pays on top of the pairs inside it" with scenarios {
  rules = RulesFile {
    connection_rules: [
      ConnectionRule {
        name: "series",
        bonus: 0.1,
        any_order: true,
        steps: [Step { min_value: 0.2 }, Step { min_value: 0.3 }, acro_c],
      },
      ConnectionRule {
        name: "mixed",
        bonus: 0.1,
        any_order: true,
        steps: [acro_d, Step { group: "dance", min_value: 0.2 }],
      },
    ],
  }

  rows = [
    "switch leap,yes,yes",
    "front aerial,yes,yes",
    "split jump,yes,yes",
    "back handspring,yes,yes",
    "layout,yes,no",
  ]
  stdout = """
    #  Element          Group  Value  Result
    1  switch leap      dance  0.300  counted
    2  front aerial     acro   0.400  counted
    3  split jump       dance  0.200  counted
    4  back handspring  acro   0.200  counted
    5  layout           acro   0.500  counted

      #  Connection                                        Bonus  Result
    1-2  switch leap + front aerial (mixed)                0.100  earned
    1-3  switch leap + front aerial + split jump (series)  0.100  earned
    2-3  front aerial + split jump (mixed)                 0.100  earned

    Elements     1.600
    Connections  0.300
    Difficulty   1.900

    """

  expect run_on(rules.json(), routine_csv(rows)) == CommandResult { stdout }
}

test "a connection that's listed by name is an exception to the rules" with scenarios {
  rules = RulesFile {
    connections: [
      Connection { skills: ["front aerial", "layout"], bonus: 0 },
      Connection { skills: ["layout", "back tuck", "double pike"], bonus: 0.3 },
    ],
    connection_rules: [
      ConnectionRule {
        name: "series",
        bonus: 0.1,
        any_order: true,
        steps: [Step { min_value: 0.2 }, Step { min_value: 0.2 }, Step { min_value: 0.3 }],
      },
      acro_c_c,
      acro_d_d,
    ],
  }

  rows = ["front aerial,yes,yes", "layout,yes,yes", "back tuck,yes,yes", "double pike,yes,no"]
  stdout = """
    #  Element       Group     Value  Result
    1  front aerial  acro      0.400  counted
    2  layout        acro      0.500  counted
    3  back tuck     acro      0.300  counted
    4  double pike   dismount  0.500  counted

      #  Connection                                  Bonus  Result
    1-2  front aerial + layout                       0.000  earned
    1-3  front aerial + layout + back tuck (series)  0.100  earned
    2-4  layout + back tuck + double pike            0.300  earned
    2-3  layout + back tuck (acro C+C)               0.100  earned

    Elements     1.700
    Connections  0.500
    Difficulty   2.200

    """

  expect run_on(rules.json(), routine_csv(rows)) == CommandResult { stdout }
}

test "under once, a rule pays for each order of its skills, whichever of them count"
    with scenarios {
  rules = RulesFile {
    groups: beam_groups(acro_cap: 2),
    overall_cap: 3,
    connection_rules: [acro_c_c],
  }

  rows = [
    "back tuck,yes,no",
    "layout,yes,yes",
    "back tuck,yes,yes",
    "layout,yes,yes",
    "back tuck,yes,yes",
    "front aerial,yes,no",
  ]
  stdout = """
    #  Element       Group  Value  Result
    1  back tuck     acro   0.300  not counted: squeezed out by the acro group's cap
    2  layout        acro   0.500  counted
    3  back tuck     acro   0.300  not counted: repeats element 1
    4  layout        acro   0.500  not counted: repeats element 2
    5  back tuck     acro   0.300  not counted: repeats element 1
    6  front aerial  acro   0.400  counted

      #  Connection                           Bonus  Result
    1-2  back tuck + layout (acro C+C)        0.100  not earned: pause after element 1
    2-3  layout + back tuck (acro C+C)        0.100  earned
    3-4  back tuck + layout (acro C+C)        0.100  earned
    4-5  layout + back tuck (acro C+C)        0.100  not earned: already earned at 2-3
    5-6  back tuck + front aerial (acro C+C)  0.100  earned

    Elements     0.900
    Connections  0.300
    Difficulty   1.200

    """

  expect run_on(rules.json(), routine_csv(rows)) == CommandResult { stdout }
}

test "under every_time, each unbroken stretch pays" with scenarios {
  rules = RulesFile {
    connections_pay: :every_time,
    connection_rules: [
      acro_c_c,
      ConnectionRule {
        name: "into dismount",
        bonus: 0.2,
        steps: [Step {}, Step { group: "dismount", min_value: 0.5, max_value: 0.5 }],
      },
    ],
  }

  rows = [
    "back tuck,yes,yes",
    "back tuck,yes,yes",
    "back tuck,yes,yes",
    "layout,no,yes",
    "front aerial,yes,yes",
    "wobble,no,yes",
    "double pike,yes,no",
  ]
  stdout = """
    #  Element       Group     Value  Result
    1  back tuck     acro      0.300  counted
    2  back tuck     acro      0.300  not counted: repeats element 1
    3  back tuck     acro      0.300  not counted: repeats element 1
    4  layout        acro      0.500  not counted: not recognized
    5  front aerial  acro      0.400  counted
    6  wobble        -             -  not counted: not recognized
    7  double pike   dismount  0.500  counted

      #  Connection                        Bonus  Result
    1-2  back tuck + back tuck (acro C+C)  0.100  earned
    2-3  back tuck + back tuck (acro C+C)  0.100  earned
    3-4  back tuck + layout (acro C+C)     0.100  not earned: element 4 not recognized
    4-5  layout + front aerial (acro C+C)  0.100  not earned: element 4 not recognized

    Elements     1.200
    Connections  0.200
    Difficulty   1.400

    """

  expect run_on(rules.json(), routine_csv(rows)) == CommandResult { stdout }
}

test "a rule with an unlisted group is refused" with scenarios {
  rules = RulesFile {
    connection_rules: [
      acro_c_c,
      ConnectionRule {
        name: "mixed",
        bonus: 0.1,
        steps: [Step { group: "akro", min_value: 0.4 }, Step { group: "dance" }],
      },
    ],
  }

  rows = ["layout,yes,yes", "switch leap,yes,no"]
  message = `the connection rule "mixed" has the group "akro", which isn't listed`
  expect run_on(rules.json(), routine_csv(rows)) == refusal(1, "in the rules: {message}")
}

test "a rule with a minimum above its maximum is refused" with scenarios {
  rules = RulesFile {
    connection_rules: [
      ConnectionRule {
        name: "upside down",
        bonus: 0.1,
        steps: [Step { group: "acro", min_value: 0.4, max_value: 0.3 }, Step { group: "dance" }],
      },
    ],
  }

  rows = ["layout,yes,yes", "switch leap,yes,no"]
  message = `the connection rule "upside down" has a step whose min_value is above its max_value`
  expect run_on(rules.json(), routine_csv(rows)) == refusal(1, "in the rules: {message}")
}

test "a step with an unknown field is refused, by its line and column" with scenarios {
  rules = """
    \{"groups": [\{"name": "acro"}, \{"name": "dance"}], "skills": [], "connection_rules": [
    \{"name": "mixed", "bonus": 0.1, "steps": [
    \{"group": "acro", "minimum": 0.4}, \{"group": "dance"}]}]}
    """

  message = `"connection_rules[0].steps[0]": line 3: the name at column 19 isn't allowed here`
  expect run_on(rules, routine_csv([])) == refusal(1, "in the rules: {message}")
}
