import ./helpers { any_skills, small_rules, perform, with_pose }
import ./model { Flaw, Move, Pattern, Phrase, Series, World }
import ./rulebook { Connection, ConnectionsPay, Value }

test "the difficulty is the counted values plus the bonuses" {
  result = score(small_rules(), perform("leap+ flic+ layout turn"))
  expect (result.element_total, result.connection_total, result.difficulty) == (1.1, 0.3, 1.4)
  expect score(small_rules(), perform("")).difficulty == 0
}

test "a repeat completes a connection" {
  result = score(small_rules(), perform("layout flic+ layout"))
  expect result.verdicts == [:counted, :counted, :repeat(0)]
  expect (result.element_total, result.connection_total) == (0.7, 0.2)
}

test "an element that a cap squeezed out completes a connection" {
  result = score(small_rules(acro: 1), perform("flic+ layout"))
  expect result.verdicts == [:group_full, :counted]
  expect (result.element_total, result.connection_total) == (0.5, 0.2)
  expect score(small_rules(overall: 0), perform("flic+ layout")).difficulty == 0.2
}

test "an element that doesn't count still stands between its neighbors" {
  middle = each("turn+", "tuck+", "tuck?+")  // Squeezed out, repeated and unrecognized.
  result = score(small_rules(dance: 0), perform("tuck flic+ {middle} layout"))
  expect result.verdicts[2] is not :counted
  expect result.connection_total == 0
}

test "choreography fits no step, and breaks a connection even if every row flows" {
  var rules = with_pose(small_rules())
  rules.add_connection_rule(any_skills("pair", 2))
  rules.add_connection_rule(any_skills("series", 3))
  result = score(rules, perform("flic+ {each("pose+", "pose", "pose?+", "pose?")} layout"))
  expect result.attempts.map(attempt => (attempt.connection.name(), attempt.outcome))
    == [("flic + layout", :broken(:choreography(0)))]
  expect result.difficulty == 0.7
}

test "choreography around a connection doesn't break it, and inside doesn't use it up" {
  result = score(with_pose(small_rules()), perform("flic+ pose+ layout pose? flic+ layout+ pose?"))
  expect result.attempts.map(attempt => (attempt.start, attempt.outcome))
    == [(0, :broken(:choreography(0))), (4, :earned)]
}

test "a repeat and a squeezed-out element complete a rule, which leaves the count alone" {
  routine = perform("layout tuck+ layout")
  var rules = small_rules(acro: 1)
  before = score(rules, routine)
  rules.add_connection_rule(any_skills("pair", 2, bonus: 5))
  result = score(rules, routine)
  expect result.verdicts == [:counted, :group_full, :repeat(0)]
  expect (result.verdicts, result.counted) == (before.verdicts, before.counted)
  expect (result.element_total, result.connection_total) == (0.5, 5)
}

test "rules' bonuses that add up to too much are refused" {
  var rules = small_rules(overall: 0)
  most = Value.units(Int.max_value())
  rules.add_connection_rule(any_skills("pair", 2, bonus: most))
  expect score(rules, perform("turn+ leap")).difficulty == most
  expect score(rules, perform("turn+ leap+ turn")) fails TooLarge {}
}

test "a score that's too large is refused" {
  var rules = small_rules()
  most = Value.units(Int.max_value())
  rules.add_skill(Skill { name: "huge", value: most, group: "acro" })
  rules.add_connection(Connection { skills: ["turn", "turn"], bonus: most })
  expect score(rules, perform("huge")).difficulty == most
  expect score(rules, perform(each("huge turn", "turn+ turn"))) fails TooLarge {}
}

test "the score matches a slow model" (world: World, moves: [Move; 8]) {
  expect score(world.rulebook(), model.routine(moves)) == world.score(moves)
}

test "a routine that's full of connections matches it too" (world: World, phrases: [Phrase; 5]) {
  moves = world.moves(phrases)
  expect score(world.rulebook(), model.routine(moves)) == world.score(moves)
}

// The connection or the rule of each attempt, after the number of its first element.
fn table_of(scored: Score) -> List<(Int, Connection, Text?)> {
  scored.attempts.map(
    attempt => (
      scored.verdicts[..attempt.start + 1].count(verdict => verdict is not :choreography),
      attempt.connection,
      attempt.rule,
    )
  )
}

test "the same connections are listed, in the same order, with choreography as without" (
  world: World,
  phrases: [Phrase; 5],
) {
  moves = world.moves(phrases)
  without = moves.filter(move => world.choreography != move.skill)
  rules = world.rulebook()
  expect table_of(score(rules, model.routine(moves)))
    == table_of(score(rules, model.routine(without)))
}

test "every routine of up to four elements and two skills matches it too" {
  // The two skills tie for one place, and the connections overlap themselves and each other.
  world = World {
    tenths: [1; 6],
    group_of: [0, 1, 0, 0, 0, 0],
    overall: 1,
    group_caps: [1, none, none, none],
    series: [
      Series { first: 0, second: 0, third: 1, tenths: 2 },
      Series { first: 0, second: 0, third: none, tenths: 1 },
      Series { first: 0, second: 0, third: 0, tenths: 3 },
      Series { first: 1, second: 0, third: none, tenths: 0 },
    ],
    patterns: if each(false, true) {
      [
        Pattern { first: :anything, second: :anything, third: none, tenths: 1, any_order: false },
        Pattern { first: :group(1), second: :skill(0), third: none, tenths: 1, any_order: true },
        Pattern {
          first: :anything,
          second: :skill(1),
          third: :group(0),
          tenths: 3,
          any_order: true,
        },
        Pattern { first: :skill(1), second: :at_most(1), third: none, tenths: 2, any_order: false },
      ]
    } else {
      [none; 4]
    },
    pay: each(ConnectionsPay.all),
  }

  rules = world.rulebook()
  flaws = [Flaw.clean, :paused, :unrecognized, :unrecognized_and_paused]
  for size in 0..=4 {
    // Each element is one octal digit of the code.
    for code in 0..8.pow(size) {
      digits = List.filled_by(size, at => code / 8.pow(at) % 8)
      moves = digits.map(digit => Move { skill: digit / 4, flaw: flaws[digit % 4] })
      expect score(rules, model.routine(moves)) == world.score(moves)
    }
  }
}
