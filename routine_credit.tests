// This is README.md's example.
test "a squeezed-out element still completes a connection" {
  var rules = Rulebook(overall_cap: 8)
  rules.add_group("acro", cap: 1)
  rules.add_skill(Skill { name: "flic", value: 0.2, group: "acro" })
  rules.add_skill(Skill { name: "layout", value: 0.5, group: "acro" })
  rules.add_connection(Connection { skills: ["flic", "layout"], bonus: 0.1 })

  performed = [Element { skill: "flic", flows_into_next: true }, Element { skill: "layout" }]
  scored = score(rules, performed)
  expect scored.verdicts == [:group_full, :counted]
  expect scored.difficulty == 0.6
}
