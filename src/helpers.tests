import ./routine { Element }
import ./rulebook { Cap, Connection, ConnectionRule, ConnectionsPay, Rulebook, Skill, Step, Value }

// Five skills in two groups, with three connections.
pub fn small_rules(
  overall: Cap = none,
  acro: Cap = none,
  dance: Cap = none,
  pay: ConnectionsPay = :once,
) -> Rulebook {
  var rules = Rulebook(overall, pay)
  rules.add_group("acro", acro)
  rules.add_group("dance", dance)
  rules.add_skill(Skill { name: "layout", value: 0.5, group: "acro" })
  rules.add_skill(Skill { name: "tuck", value: 0.3, group: "acro" })
  rules.add_skill(Skill { name: "flic", value: 0.2, group: "acro" })
  rules.add_skill(Skill { name: "leap", value: 0.3, group: "dance" })
  rules.add_skill(Skill { name: "turn", value: 0.1, group: "dance" })
  rules.add_connection(Connection { skills: ["flic", "layout"], bonus: 0.2 })
  rules.add_connection(Connection { skills: ["flic", "flic"], bonus: 0.05 })
  rules.add_connection(Connection { skills: ["leap", "flic", "layout"], bonus: 0.1 })
  rules
}

pub fn with_pose(take rules: Rulebook) -> Rulebook {
  rules.add_choreography("pose")
  rules
}

// A rule that any `size` skills in the table fit.
pub fn any_skills(name: Str, size: Size, bonus: Value = 0.1) -> ConnectionRule {
  ConnectionRule { name, bonus, steps: List.filled(size, Step {}) }
}

// In "flic+ layout? turn", the flic flows into the layout, which isn't recognized.
pub fn perform(shorthand: Str) -> List<Element> {
  shorthand.words().map(word => Element {
    skill: word.trim_suffix("+").trim_suffix("?"),
    is_recognized: not word.contains("?"),
    flows_into_next: word.ends_with("+"),
  })
}
