// Writes the command's two files for the tests. The JSON is written by hand, so that it checks the
// field names that the program reads.
import ../rulebook { Cap, Connection, ConnectionRule, ConnectionsPay, Skill, Step, Value }

pub data Group { name: Text, cap: Cap = none }

// A field that's none is left out of the file.
pub data RulesFile {
  groups: List<Group> = beam_groups(),
  skills: List<Skill> = beam_skills,
  overall_cap: Cap = none,
  connections_pay: ConnectionsPay? = none,
  connections: List<Connection>? = none,
  connection_rules: List<ConnectionRule>? = none,
  choreography: List<Text>? = none,
}

// These are the groups and the skills of examples/beam.json, without its caps.
pub fn beam_groups(acro_cap: Cap = none) -> List<Group> {
  [Group { name: "acro", cap: acro_cap }, Group { name: "dance" }, Group { name: "dismount" }]
}

pub const beam_skills: List<Skill> = [
  Skill { name: "back handspring", value: 0.2, group: "acro" },
  Skill { name: "back tuck", value: 0.3, group: "acro" },
  Skill { name: "front aerial", value: 0.4, group: "acro" },
  Skill { name: "layout", value: 0.5, group: "acro" },
  Skill { name: "split jump", value: 0.2, group: "dance" },
  Skill { name: "switch leap", value: 0.3, group: "dance" },
  Skill { name: "ring leap", value: 0.4, group: "dance" },
  Skill { name: "double pike", value: 0.5, group: "dismount" },
]

pub const handspring_layout = Connection { skills: ["back handspring", "layout"], bonus: 0.2 }

pub fn RulesFile.json(self) -> Text {
  object([
    ("groups", array(@groups.map(group_json))),
    ("skills", array(@skills.map(skill_json))),
    ("overall_cap", @overall_cap.map(cap => "{cap}")),
    ("connections_pay", @connections_pay.map(pay => quoted(pay.name))),
    ("connections", @connections.map(all => array(all.map(connection_json)))),
    ("connection_rules", @connection_rules.map(all => array(all.map(rule_json)))),
    ("choreography", @choreography.map(all => array(all.map(name => quoted(name))))),
  ])
}

fn group_json(group: Group) -> Text {
  object([("name", quoted(group.name)), ("cap", group.cap.map(cap => "{cap}"))])
}

fn skill_json(skill: Skill) -> Text {
  object([
    ("name", quoted(skill.name)),
    ("value", number(skill.value)),
    ("group", quoted(skill.group)),
  ])
}

fn connection_json(connection: Connection) -> Text {
  object([
    ("skills", array(connection.skills.map(name => quoted(name)))),
    ("bonus", number(connection.bonus)),
  ])
}

fn rule_json(rule: ConnectionRule) -> Text {
  object([
    ("name", quoted(rule.name)),
    ("bonus", number(rule.bonus)),
    ("steps", array(rule.steps.map(step_json))),
    ("any_order", if rule.any_order { "true" } else { none }),
  ])
}

// The limits keep their trailing zeros, so that both ways to write a number are read.
fn step_json(step: Step) -> Text {
  object([
    ("skill", step.skill.map(name => quoted(name))),
    ("group", step.group.map(name => quoted(name))),
    ("min_value", step.min_value.map(low => "{low}")),
    ("max_value", step.max_value.map(high => "{high}")),
  ])
}

fn object(fields: [(Str, Text?)]) -> Text {
  members = fields.filter_map(((name, value)) => value.map(json => "{quoted(name)}: {json}"))
  "\{{members.join(", ")}}"
}

fn array(items: [Text]) -> Text { "[{items.join(", ")}]" }

fn quoted(name: Str) -> Text { "\"{name}\"" }

fn number(value: Value) -> Text { value.text().without_trailing_zeros() }

pub const headings = "skill,recognized,flows_into_next"

pub fn routine_csv(rows: [Str], header: Str = headings) -> Text {
  "{header}\n" + rows.map(row => "{row}\n").join("")
}
