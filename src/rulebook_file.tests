import ./rulebook { Step }

const beam: Str = embed "../examples/beam.json"

// The message for these rules with one mistake in them.
fn complaint(rules: Str, right: Str, wrong: Str) -> Text {
  _ = parse(rules.replace(right, wrong)) catch e { return "{e}" }
  "accepted"
}

test "every part of the example is read" {
  rules = parse(beam)
  expect rules.overall_cap == 5
  expect rules.connections_pay == :once
  expect rules.group_cap("acro") == 3
  expect rules.group_cap("dismount") is none
  expect rules.skills.size == 8
  expect rules.skills["layout"] == Skill { name: "layout", value: 0.5, group: "acro" }
  expect rules.connections.size == 4
  expect rules.connections[0] == Connection { skills: ["back handspring", "layout"], bonus: 0.2 }
  expect parse(beam.replace("once", "every_time")).connections_pay == :every_time
}

test "only the groups and the skills are required" {
  expect parse(`{"groups": [], "skills": []}`) == Rulebook(none, :once)
  expect parse(`{"groups": []}`) fails json.Error { path: "skills", .. }
}

test "a bad field is refused, by its path" {
  expect complaint(beam, `"cap"`, `"kap"`)
    == `"groups[0]": line 5: the name at column 23 isn't allowed here`
  expect complaint(beam, `"cap": 3`, `"cap": -1`)
    == `"groups[0].cap": must be at least 0, and not too large`
  expect complaint(beam, `0.5`, `-0.5`) == `"skills[2].value": must be at least 0`
  expect complaint(beam, `0.5`, `0.5001`)
    == `"skills[2].value": must have at most 3 digits after the point`
  expect complaint(beam, `once`, `twice`) == `"connections_pay": must be once or every_time`
}

test "a misspelled, repeated or negative field can't change the score unnoticed" {
  expect complaint(beam, `"overall_cap"`, `"overall_kap"`)
    == `line 2: overall_kap isn't allowed here. Did you mean overall_cap?`
  expect complaint(beam, `"connections":`, `"conections":`)
    == `line 19: conections isn't allowed here. Did you mean connections?`
  expect complaint(beam, `"cap": 3`, `"cap": 3, "cap": 9`) == `"groups[0].cap": appears twice`
  expect complaint(beam, `"overall_cap": 5`, `"overall_cap": -1`)
    == `"overall_cap": must be at least 0, and not too large`
  expect complaint(beam, `"bonus": 0.2`, `"bonus": -0.2`)
    == `"connections[0].bonus": must be at least 0`
}

test "tables that disagree are refused" {
  expect complaint(beam, `"name": "dance"`, `"name": "acro"`) == `the group "acro" is listed twice`
  expect complaint(beam, `"ring leap"`, `"Layout"`) == `the skill "Layout" is listed twice`
  expect complaint(beam, `"ring leap"`, `""`) == "a skill has no name"
  expect complaint(beam, `"ring leap"`, `"ring leap "`)
    == `the skill "ring leap " begins or ends with a space`
  expect complaint(beam, `"group": "dismount"`, `"group": "exit"`)
    == `the skill "double pike" is in the group "exit", which isn't listed`
  expect complaint(beam, `"layout"]`, `"lay out"]`)
    == `a connection has "lay out", which isn't in the table of skills`
  expect complaint(beam, `, "layout"]`, `]`)
    == `the connection "back handspring" needs at least two skills`
  expect complaint(beam, `"front aerial", "split jump"`, `"switch leap", "back tuck"`)
    == `the connection "switch leap + back tuck" is listed twice`
}

const with_rules = """
  \{
    "groups": [\{"name": "acro"}],
    "skills": [\{"name": "tuck", "value": 0.3, "group": "acro"}],
    "connection_rules": [
      \{"name": "mixed", "bonus": 0.1, "any_order": true, "steps": [\{"skill": "tuck"}, \{}]},
      \{"name": "big", "bonus": 0.2, "steps": [
        \{"min_value": 0.3, "max_value": 0.5}, \{"group": "acro", "skill": "tuck"}
      ]}
    ]
  }
  """

test "every part of a connection rule is read" {
  expect parse(with_rules).connection_rules == [
    ConnectionRule {
      name: "mixed",
      bonus: 0.1,
      any_order: true,
      steps: [Step { skill: "tuck" }, Step {}],
    },
    ConnectionRule {
      name: "big",
      bonus: 0.2,
      any_order: false,
      steps: [Step { min_value: 0.3, max_value: 0.5 }, Step { skill: "tuck", group: "acro" }],
    },
  ]
}

test "a mistaken connection rule is refused, by its name" {
  expect complaint(with_rules, `"big"`, `" "`) == "a connection rule has no name"
  expect complaint(with_rules, `"big"`, `"Mixed "`)
    == `the connection rule "Mixed " is listed twice`
  expect complaint(with_rules, `, {}]`, `]`)
    == `the connection rule "mixed" needs at least two steps`
  expect complaint(with_rules, `{}`, `{"skill": "tuk"}`)
    == `the connection rule "mixed" has "tuk", which isn't in the table of skills`
  expect complaint(with_rules, `{}`, `{"group": "akro"}`)
    == `the connection rule "mixed" has the group "akro", which isn't listed`
  expect complaint(with_rules, `0.5`, `0.299`)
    == `the connection rule "big" has a step whose min_value is above its max_value`
}

test "a bad field of a connection rule is refused, by its path" {
  expect complaint(with_rules, `"name": "big", `, "") == `"connection_rules[1].name": is needed`
  expect complaint(with_rules, `"bonus": 0.2, `, "") == `"connection_rules[1].bonus": is needed`
  expect complaint(with_rules, `0.2`, `-0.2`) == `"connection_rules[1].bonus": must be at least 0`
  expect complaint(with_rules, `0.5`, `-0.5`)
    == `"connection_rules[1].steps[0].max_value": must be at least 0`
  expect complaint(with_rules, `"min_value": 0.3`, `"min_value": 0.3001`)
    == `"connection_rules[1].steps[0].min_value": must have at most 3 digits after the point`
  expect complaint(with_rules, `"max_value"`, `"min_value"`)
    == `"connection_rules[1].steps[0].min_value": appears twice`
  expect complaint(with_rules, `"any_order"`, `"anyorder"`)
    == `"connection_rules[0]": line 5: anyorder isn't allowed here. Did you mean any_order?`
}

fn choreography_complaint(list: Str) -> Text {
  complaint(beam, `"groups":`, "\"choreography\": {list}, \"groups\":")
}

test "mistaken choreography is refused, by its name" {
  expect choreography_complaint(each(`[]`, `["pose", "chassé"]`)) == "accepted"
  expect choreography_complaint(`["pose", " "]`) == "a name in the list of choreography is blank"
  expect choreography_complaint(`["pose "]`)
    == `the choreography "pose " begins or ends with a space`
  expect choreography_complaint(`["pose", "Pose"]`) == `the choreography "Pose" is listed twice`
  expect choreography_complaint(`["Layout"]`)
    == `"Layout" is listed both as a skill and as choreography`
}
