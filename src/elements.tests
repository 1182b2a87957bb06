import ./helpers { beam_rules, perform, with_pose }

fn verdicts(rules: Rulebook, shorthand: Str) -> List<Verdict> {
  routine = perform(shorthand)
  check_names(rules, routine)
  credit(rules, routine).verdicts
}

test "an empty routine has nothing to count" {
  expect credit(beam_rules(), perform("")) == Credit { verdicts: [], counted: [] }
}

test "a skill counts once, and its repeats take no place under a cap" {
  expect verdicts(beam_rules(overall: 2), "layout layout turn layout")
    == [:counted, :repeat(0), :counted, :repeat(0)]
}

test "an unrecognized attempt doesn't use the skill up" {
  expect verdicts(beam_rules(), "tuck? tuck tuck? tuck")
    == [:unrecognized, :counted, :unrecognized, :repeat(1)]
}

test "each element that's squeezed out names the cap that did it" {
  result = credit(beam_rules(overall: 2, acro: 1), perform("turn tuck leap layout"))
  expect result.verdicts == [:routine_full, :group_full, :counted, :counted]
  expect result.counted.map(skill => skill.name) == ["layout", "leap"]
}

test "a repeat of a squeezed-out skill is still a repeat" {
  expect verdicts(beam_rules(acro: 1), "flic layout flic") == [:group_full, :counted, :repeat(0)]
}

test "a tie goes to the element that was recognized first" {
  expect verdicts(beam_rules(overall: 1), "tuck? leap tuck")
    == [:unrecognized, :counted, :routine_full]
}

test "only a recognized element has to be in the table" {
  expect verdicts(beam_rules(), "wobble?") == [:unrecognized]
  expect verdicts(beam_rules(), "tuck wobble") fails UnknownSkill {
    position: 1,
    number: 2,
    skill: "wobble",
  }
}

test "choreography takes no place under a cap, and is no repeat, however it's marked" {
  result = credit(with_pose(beam_rules(overall: 1)), perform("pose pose? turn pose+ turn"))
  expect result.verdicts == [:choreography, :choreography, :counted, :choreography, :repeat(2)]
  expect result.counted.map(skill => skill.name) == ["turn"]
}

test "another spelling of choreography is refused, however it's marked" {
  var rules = with_pose(beam_rules())
  rules.add_choreography("Lift-off")
  (name, listed) = each(("Pose", "pose"), ("po\u{200b}se", "pose"), ("l\u{131}ft–off", "Lift-off"))
  routine = perform("pose turn {name}{each("", "+", "?", "?+")}")
  expect check_names(rules, routine) fails MisspelledChoreography { position: 2, .. }
  check_names(rules, routine) catch MisspelledChoreography(row) {
    expect (row.name, row.listed) == (name, listed)
  }
}

test "any other unrecognized row may have any name, even another spelling of a skill" {
  expect verdicts(with_pose(beam_rules()), "poses? Tuck? ?") == [:unrecognized; 3]
}

test "the first wrong name is reported, and an unknown skill is numbered without choreography" {
  rules = with_pose(beam_rules())
  expect verdicts(rules, "Pose? twist POSE") fails MisspelledChoreography { position: 0, .. }
  expect verdicts(rules, "pose wobble? pose? twist Pose?") fails UnknownSkill {
    position: 3,
    number: 2,
    skill: "twist",
  }
}
