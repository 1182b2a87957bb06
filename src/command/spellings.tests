// Which names the command takes for the same.
import server/scenarios { CommandResult }
import ../main { refusal, run_on }
import ../rulebook { Skill }
import ./files { Group, RulesFile, beam_groups, routine_csv }

// Rules with just these skills, at 0.3 each.
fn rules_with(names: [Str]) -> RulesFile {
  RulesFile { skills: names.map(name => Skill { name, value: 0.3, group: "acro" }) }
}

test "a skill that's listed again with another i, apostrophe or dash is refused" with scenarios {
  (name, again) = each(
    ("İleri takla", "ileri takla"),
    ("sıçrama", "SIÇRAMA"),
    ("farmer's", "farmer’s"),
    ("farmer's step-out", "farmer’s step–out"),
  )

  rows = ["{name},yes,no", "{again},yes,no"]
  message = "in the rules: the skill \"{again}\" is listed twice"
  expect run_on(rules_with([name, again]).json(), routine_csv(rows)) == refusal(1, message)
}

test "other lookalikes are different skills" with scenarios {
  names = ["½ turn", "1/2 turn", "step-out", "step out"]
  rows = ["½ turn,yes,no", "1/2 turn,yes,no", "step-out,yes,no", "step out,yes,no"]
  stdout = """
    #  Element   Group  Value  Result
    1  ½ turn    acro   0.300  counted
    2  1/2 turn  acro   0.300  counted
    3  step-out  acro   0.300  counted
    4  step out  acro   0.300  counted

    Elements     1.200
    Connections  0.000
    Difficulty   1.200

    """

  expect run_on(rules_with(names).json(), routine_csv(rows)) == CommandResult { stdout }
}

test "a group that's listed again with another dash is refused" with scenarios {
  rules = RulesFile {
    groups: beam_groups() + [Group { name: "non-flight" }, Group { name: "Non–flight" }],
  }

  expect run_on(rules.json(), routine_csv(["layout,yes,no"]))
    == refusal(1, `in the rules: the group "Non–flight" is listed twice`)
}
