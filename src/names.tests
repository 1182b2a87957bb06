import ./helpers { small_rules, perform, with_pose }

test "only a recognized element has to be in the table" {
  expect check_names(small_rules(), perform("wobble?")) succeeds
  expect check_names(small_rules(), perform("tuck wobble")) fails UnknownSkill {
    position: 1,
    number: 2,
    skill: "wobble",
  }
}

test "another spelling of choreography is refused, however it's marked" {
  var rules = with_pose(small_rules())
  rules.add_choreography("Lift-off")
  (name, listed) = each(("Pose", "pose"), ("po\u{200b}se", "pose"), ("l\u{131}ft–off", "Lift-off"))
  routine = perform("pose turn {name}{each("", "+", "?", "?+")}")
  expect check_names(rules, routine) fails MisspelledChoreography { position: 2, .. }
  check_names(rules, routine) catch MisspelledChoreography(row) {
    expect (row.name, row.listed) == (name, listed)
  }
}

test "the first wrong name is reported, and an unknown skill is numbered without choreography" {
  rules = with_pose(small_rules())
  expect check_names(rules, perform("Pose? twist POSE")) fails MisspelledChoreography {
    position: 0,
    ..,
  }

  expect check_names(rules, perform("pose wobble? pose? twist Pose?")) fails UnknownSkill {
    position: 3,
    number: 2,
    skill: "twist",
  }
}
