import ./helpers { small_rules, perform, with_pose }
import ./names

fn verdicts(rules: Rulebook, shorthand: Str) -> List<Verdict> {
  routine = perform(shorthand)
  names.check_names(rules, routine)
  credit(rules, routine).verdicts
}

test "an empty routine has nothing to count" {
  expect credit(small_rules(), perform("")) == Credit { verdicts: [], counted: [] }
}

test "a skill counts once, and its repeats take no place under a cap" {
  expect verdicts(small_rules(overall: 2), "layout layout turn layout")
    == [:counted, :repeat(0), :counted, :repeat(0)]
}

test "an unrecognized attempt doesn't use the skill up" {
  expect verdicts(small_rules(), "tuck? tuck tuck? tuck")
    == [:unrecognized, :counted, :unrecognized, :repeat(1)]
}

test "each element that's squeezed out names the cap that did it" {
  result = credit(small_rules(overall: 2, acro: 1), perform("turn tuck leap layout"))
  expect result.verdicts == [:routine_full, :group_full, :counted, :counted]
  expect result.counted.map(skill => skill.name) == ["layout", "leap"]
}

test "a repeat of a squeezed-out skill is still a repeat" {
  expect verdicts(small_rules(acro: 1), "flic layout flic") == [:group_full, :counted, :repeat(0)]
}

test "a tie goes to the element that was recognized first" {
  expect verdicts(small_rules(overall: 1), "tuck? leap tuck")
    == [:unrecognized, :counted, :routine_full]
}

test "choreography takes no place under a cap, and is no repeat, however it's marked" {
  result = credit(with_pose(small_rules(overall: 1)), perform("pose pose? turn pose+ turn"))
  expect result.verdicts == [:choreography, :choreography, :counted, :choreography, :repeat(2)]
  expect result.counted.map(skill => skill.name) == ["turn"]
}

test "an unrecognized row may have any other name, even another spelling of a skill" {
  expect verdicts(small_rules(), "wobble?") == [:unrecognized]
  expect verdicts(with_pose(small_rules()), "poses? Tuck? ?") == [:unrecognized; 3]
}
