import ./helpers { small_rules }
import ./rulebook { Step, Value }

const acro = Step { group: "acro" }
const anything = Step {}

fn rule(name: Str, bonus: Value, steps: [Step]) -> ConnectionRule {
  ConnectionRule { name, bonus, steps }
}

// The name of the rule that these skills get, when these are added to `small_rules`.
fn chosen(listed: [ConnectionRule], skills: Str) -> Text? {
  var rules = small_rules()
  for each_rule in listed { rules.add_connection_rule(each_rule) }
  rule_for(rules, skills.words().map(name => copy name))?.name
}

fn fitting_skills(step: Step) -> List<Text> {
  small_rules().skills
    .keys()
    .filter(name => chosen([rule("r", 0.1, [anything, step])], "turn {name}") == "r")
}

test "a skill fits a step if it meets all that's given, limits included" {
  expect fitting_skills(anything) == ["layout", "tuck", "flic", "leap", "turn"]
  expect fitting_skills(Step { skill: "tuck" }) == ["tuck"]
  expect fitting_skills(acro) == ["layout", "tuck", "flic"]
  expect fitting_skills(Step { min_value: 0.3 }) == ["layout", "tuck", "leap"]
  expect fitting_skills(Step { max_value: 0.2 }) == ["flic", "turn"]
  expect fitting_skills(Step { group: "acro", min_value: 0.201, max_value: 0.499 }) == ["tuck"]
  expect fitting_skills(Step { skill: "tuck", group: "dance" }).is_empty()
}

test "a stretch needs one element for each step, in order" {
  listed = [rule("r", 0.1, [acro, Step { group: "dance" }])]
  expect chosen(listed, "tuck leap") == "r"
  expect chosen(listed, each("leap tuck", "tuck", "tuck leap leap", "")) is none
}

test "an any-order rule takes its steps either way around, but each needs its own element" {
  listed = [ConnectionRule { ..rule("r", 0.1, [acro, Step { group: "dance" }]), any_order: true }]
  expect chosen(listed, each("tuck leap", "leap tuck")) == "r"
  expect chosen(listed, each("tuck tuck", "leap turn", "tuck", "tuck leap leap")) is none
}

test "the same skill may be performed for several steps" {
  expect chosen([rule("r", 0.1, [acro, acro])], "tuck tuck") == "r"
}

test "a name outside the table fits nothing" {
  expect chosen([rule("r", 0.1, [anything, anything])], each("tuck wobble", "Tuck leap")) is none
}

test "a stretch gets the largest rule that it fits, and the first of two that tie" {
  listed = [
    rule("any", 0, [anything, anything]),
    rule("into acro", 0.2, [anything, acro]),
    rule("both acro", 0.1, [acro, acro]),
    rule("from acro", 0.2, [acro, anything]),
    rule("series", 0.9, [anything, anything, anything]),
  ]

  expect chosen(listed, "tuck layout") == "into acro"
  expect chosen(listed.reversed(), "tuck layout") == "from acro"
  expect chosen(listed, "tuck leap") == "from acro"
  expect chosen(listed, "turn leap") == "any"
}

test "skills that are listed by name, in that order, get no rule, however large" {
  listed = [rule("pair", 9, [acro, acro]), rule("series", 9, [acro, acro, acro])]
  expect chosen(listed, "flic layout") is none
  expect chosen(listed, "layout flic") == "pair"
  expect chosen(listed, "flic layout tuck") == "series"
}
