import ./helpers { beam_rules, perform }
import ./model { Move, World }
import ./rulebook { Connection, Value }

test "the difficulty is the counted values plus the bonuses" {
  result = score(beam_rules(), perform("leap+ flic+ layout turn"))
  expect (result.element_total, result.connection_total, result.difficulty) == (1.1, 0.3, 1.4)
  expect score(beam_rules(), perform("")).difficulty == 0
}

test "a repeat completes a connection" {
  result = score(beam_rules(), perform("layout flic+ layout"))
  expect result.verdicts == [:counted, :counted, :repeat(0)]
  expect (result.element_total, result.connection_total) == (0.7, 0.2)
}

test "an element that a cap squeezed out completes a connection" {
  result = score(beam_rules(acro: 1), perform("flic+ layout"))
  expect result.verdicts == [:group_full, :counted]
  expect (result.element_total, result.connection_total) == (0.5, 0.2)
  expect score(beam_rules(overall: 0), perform("flic+ layout")).difficulty == 0.2
}

test "an element that doesn't count still stands between its neighbors" {
  middle = each("turn+", "tuck+", "tuck?+")  // Squeezed out, repeated and unrecognized.
  result = score(beam_rules(dance: 0), perform("tuck flic+ {middle} layout"))
  expect result.verdicts[2] is not :counted
  expect result.connection_total == 0
}

test "a score that's too large is refused" {
  var rules = beam_rules()
  most = Value.units(Int.max_value())
  rules.add_skill(Skill { name: "huge", value: most, group: "acro" })
  rules.add_connection(Connection { skills: ["turn", "turn"], bonus: most })
  expect score(rules, perform("huge")).difficulty == most
  expect score(rules, perform(each("huge turn", "turn+ turn"))) fails TooLarge {}
}

test "the score matches a slow model" (world: World, moves: [Move; 8]) {
  result = score(world.rulebook(), model.routine(moves))
  (verdicts, counted) = world.judge(moves)
  expect result.verdicts == verdicts
  expect result.counted == counted
  expect result.element_total.units == counted.sum(skill => skill.value.units)
  expect result.connection_total.units == 100 * world.bonus_tenths(moves)
  expect result.difficulty == result.element_total + result.connection_total
}
