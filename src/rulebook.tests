import sim
import tasks
import ./helpers { with_pose }

fn with_back_tuck() -> Rulebook {
  var rules = Rulebook(8)
  rules.add_group("acro", 5)
  rules.add_group("dance", none)
  rules.add_skill(Skill { name: "back tuck", value: 0.3, group: "acro" })
  rules
}

test "a rulebook keeps what it's given" {
  rules = with_back_tuck()
  expect rules.overall_cap == 8
  expect rules.group_cap("acro") == 5
  expect rules.group_cap("dance") is none
  expect rules.skills.get("back tuck") == Skill { name: "back tuck", value: 0.3, group: "acro" }
}

test "a group can't be listed twice" {
  var rules = with_back_tuck()
  expect rules.add_group(each("acro", "dance"), 1) fails :duplicate_group(_)
  expect rules == with_back_tuck()
}

test "a skill can't be listed twice, even in another spelling" {
  var rules = with_back_tuck()
  name = each("back tuck", "Back Tuck", " back tuck ")
  expect rules.add_skill(Skill { name, value: 0.4, group: "dance" }) fails :duplicate_skill(_)
  expect rules == with_back_tuck()
}

test "a skill needs a name and a listed group" {
  var rules = with_back_tuck()
  expect rules.add_skill(Skill { name: " ", value: 0.1, group: "acro" }) fails :blank_skill_name
  expect rules.add_skill(Skill { name: "leap", value: 0.1, group: "Dance" }) fails :unknown_group(
    "leap",
    "Dance",
  )
  expect rules == with_back_tuck()
}

test "a connection needs two or more listed skills" {
  var rules = with_back_tuck()
  expect rules.add_connection(Connection { skills: [], bonus: 0.1 }) fails :short_connection(_)
  expect rules.add_connection(Connection {
    skills: ["back tuck"],
    bonus: 0.1,
  }) fails :short_connection(_)

  expect rules.add_connection(Connection {
    skills: ["back tuck", "leap"],
    bonus: 0.1,
  }) fails :unknown_skill_in_connection("leap")

  expect rules == with_back_tuck()
}

test "a connection can't be listed twice, even with another bonus" {
  var rules = with_back_tuck()
  rules.add_connection(Connection { skills: ["back tuck", "back tuck"], bonus: 0.1 })
  expect rules.add_connection(Connection {
    skills: ["back tuck", "back tuck"],
    bonus: 0.2,
  }) fails :duplicate_connection(_)

  expect rules.connections.size == 1
}

test "another spelling of a group doesn't get a cap of its own" {
  var rules = with_back_tuck()
  expect rules.add_group(each("acro ", "Acro"), 5) fails :duplicate_group(_)
}

test "a group that isn't listed isn't said to have no cap" {
  rules = with_back_tuck()
  sim.allow_panics(1)
  expect tasks.isolated(() => rules.group_cap("Acro")) fails _
}

fn rule_ending_in(step: Step, name: Str = "pair") -> ConnectionRule {
  ConnectionRule { name, bonus: 0.1, steps: [Step {}, step] }
}

test "a connection rule is kept as it's given, even if no skill fits it" {
  var rules = with_back_tuck()
  rule = rule_ending_in(
    each(
      Step { skill: "back tuck", group: "acro", min_value: 0.3, max_value: 0.3 },
      Step { skill: "back tuck", group: "dance" },
      Step { min_value: 9 },
    ),
    name: each("pair", " pair ", "back tuck", "acro"),
  )

  rules.add_connection_rule(rule)
  expect rules.connection_rules == [rule]
}

test "a connection rule needs a name of its own, in any spelling" {
  var rules = with_back_tuck()
  rules.add_connection_rule(rule_ending_in(Step {}, "any pair"))
  before = copy rules
  for name in ["", " ", "\u{a0}\u{200b}"] {
    expect rules.add_connection_rule(rule_ending_in(Step {}, name)) fails :blank_rule_name
  }

  for name in ["any pair", "Any  Pair ", "any\u{a0}pair\u{200b}"] {
    expect rules.add_connection_rule(rule_ending_in(Step {}, name)) fails :duplicate_rule(_)
  }

  expect rules == before
}

test "a connection rule needs two or more steps" {
  var rules = with_back_tuck()
  rule = ConnectionRule { name: "short", bonus: 0.1, steps: List.filled(each(0, 1), Step {}) }
  expect rules.add_connection_rule(rule) fails :short_rule("short")
  expect rules == with_back_tuck()
}

test "a step's skill and group have to be listed, and its limits in order" {
  var rules = with_back_tuck()
  misspelled_skill = rule_ending_in(Step { skill: "Back tuck" })
  expect rules.add_connection_rule(misspelled_skill) fails :unknown_skill_in_rule(
    "pair",
    "Back tuck",
  )
  misspelled_group = rule_ending_in(Step { group: "Acro" })
  expect rules.add_connection_rule(misspelled_group) fails :unknown_group_in_rule("pair", "Acro")
  upside_down = rule_ending_in(Step { min_value: 0.301, max_value: 0.3 })
  expect rules.add_connection_rule(upside_down) fails :minimum_above_maximum("pair")
  expect rules == with_back_tuck()
}

test "choreography is kept as it's spelled, and may share a group's name" {
  var rules = with_pose(with_back_tuck())
  rules.add_choreography("Chassé")
  rules.add_choreography("dance")
  expect rules.choreography == Set.of(["pose", "Chassé", "dance"])
  expect rules.skills == with_back_tuck().skills
}

test "choreography needs a name of its own, with no space around it" {
  var rules = with_pose(with_back_tuck())
  for name in ["", " ", "\u{a0}\u{200b}"] {
    expect rules.add_choreography(name) fails :blank_choreography_name
  }

  for name in [" wave", "wave ", "wave\u{a0}"] {
    expect rules.add_choreography(name) fails :padded_choreography_name(_)
  }

  expect rules.add_choreography("Pose") fails :duplicate_choreography("Pose")
  expect rules == with_pose(with_back_tuck())
}

test "no name is both a skill and choreography, whichever is added first" {
  var rules = with_pose(with_back_tuck())
  expect rules.add_choreography("Back Tuck") fails :both_skill_and_choreography("Back Tuck")
  pose = Skill { name: "Pose", value: 0, group: "dance" }
  expect rules.add_skill(pose) fails :both_skill_and_choreography("Pose")
  expect rules == with_pose(with_back_tuck())
}

test "neither a connection nor a step can name choreography" {
  var rules = with_pose(with_back_tuck())
  connection = Connection { skills: ["pose", "back tuck"], bonus: 0.1 }
  expect rules.add_connection(connection) fails :unknown_skill_in_connection("pose")
  rule = rule_ending_in(Step { skill: "pose" })
  expect rules.add_connection_rule(rule) fails :unknown_skill_in_rule("pair", "pose")
}
