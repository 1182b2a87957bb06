// This is README.md's example.
test "a squeezed-out element still completes a connection" {
  var rules = Rulebook(overall_cap: 8)
  rules.add_group("acro", cap: 1)
  rules.add_skill(Skill { name: "flic", value: 0.2, group: "acro" })
  rules.add_skill(Skill { name: "layout", value: 0.5, group: "acro" })
  rules.add_connection(Connection { skills: ["flic", "layout"], bonus: 0.1 })

  performed = [Element { skill: "flic", flows_into_next: true }, Element { skill: "layout" }]
  scored = score(rules, performed)
  expect scored.verdicts == [:group_full, :counted]
  expect scored.difficulty == 0.6
}

test "a caller adds a rule, and sees which stretch got it" {
  var rules = Rulebook(overall_cap: 8)
  rules.add_group("acro", cap: 5)
  rules.add_skill(Skill { name: "tuck", value: 0.3, group: "acro" })
  big_acro = Step { group: "acro", min_value: 0.3 }
  rules.add_connection_rule(ConnectionRule { name: "C+C", bonus: 0.1, steps: [big_acro, big_acro] })

  performed = [Element { skill: "tuck", flows_into_next: true }, Element { skill: "tuck" }]
  attempt = score(rules, performed).attempts[0]
  expect attempt.rule == "C+C"
  expect attempt.connection == Connection { skills: ["tuck", "tuck"], bonus: 0.1 }
}

test "a caller lists choreography, and gets the same score and report as from a file" {
  var rules = Rulebook(overall_cap: 1)
  rules.add_group("dance", cap: none)
  rules.add_choreography("pose")
  rules.add_skill(Skill { name: "leap", value: 0.3, group: "dance" })
  from_file = parse_rulebook("""
    \{
      "overall_cap": 1,
      "groups": [\{"name": "dance"}],
      "skills": [\{"name": "leap", "value": 0.3, "group": "dance"}],
      "choreography": ["pose"]
    }
    """)

  performed = [Element { skill: "pose" }, Element { skill: "leap" }, Element { skill: "leap" }]
  scored = score(rules, performed)
  expect scored == score(from_file, performed)
  expect scored.verdicts == [:choreography, :counted, :repeat(1)]

  printed = render(rules, performed, scored)
  expect printed == render(from_file, performed, scored)
  expect printed.contains("2  leap     dance  0.300  not counted: repeats element 1\n")
}

test "a caller's misspelled choreography is refused, by a position that counts every row" {
  var rules = Rulebook(overall_cap: none)
  rules.add_choreography("pose")
  performed = [Element { skill: "pose" }, Element { skill: "Pose", is_recognized: false }]
  expect score(rules, performed) fails MisspelledChoreography {
    position: 1,
    name: "Pose",
    listed: "pose",
  }
}
