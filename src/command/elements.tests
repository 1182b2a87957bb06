// What the command prints for the elements that count, and for those that don't.
import server/scenarios { CommandResult }
import ../main { run_on }
import ../rulebook { Skill }
import ./files { RulesFile, beam_groups, beam_skills, handspring_layout, routine_csv }

test "a tie goes to the skill that was recognized first, and a full group is named" with scenarios {
  rules = RulesFile {
    groups: beam_groups(acro_cap: 1),
    skills: beam_skills + [Skill { name: "wolf turn", value: 0.3, group: "dance" }],
    overall_cap: 2,
  }

  rows = [
    "switch leap,no,no",
    "wolf turn,yes,no",
    "back tuck,yes,no",
    "switch leap,yes,no",
    "layout,yes,no",
    "back tuck,yes,no",
  ]
  stdout = """
    #  Element      Group  Value  Result
    1  switch leap  dance  0.300  not counted: not recognized
    2  wolf turn    dance  0.300  counted
    3  back tuck    acro   0.300  not counted: squeezed out by the acro group's cap
    4  switch leap  dance  0.300  not counted: squeezed out by the overall cap
    5  layout       acro   0.500  counted
    6  back tuck    acro   0.300  not counted: repeats element 3

    Elements     0.800
    Connections  0.000
    Difficulty   0.800

    """

  expect run_on(rules.json(), routine_csv(rows)) == CommandResult { stdout }
}

test "a skill worth 0 counts, and a cap of 0 lets nothing count" with scenarios {
  rules = RulesFile {
    groups: beam_groups(acro_cap: 0),
    skills: beam_skills + [Skill { name: "half turn", value: 0, group: "dance" }],
    connections: [handspring_layout],
  }

  rows = ["half turn,yes,no", "back handspring,yes,yes", "layout,yes,yes"]
  stdout = """
    #  Element          Group  Value  Result
    1  half turn        dance  0.000  counted
    2  back handspring  acro   0.200  not counted: squeezed out by the acro group's cap
    3  layout           acro   0.500  not counted: squeezed out by the acro group's cap

      #  Connection                Bonus  Result
    2-3  back handspring + layout  0.200  earned

    Elements     0.000
    Connections  0.200
    Difficulty   0.200

    """

  expect run_on(rules.json(), routine_csv(rows)) == CommandResult { stdout }
}
