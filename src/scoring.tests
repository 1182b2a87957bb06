import ./helpers { beam_rules, perform }
import ./rulebook { Connection, ConnectionsPay, Value }

test "the difficulty is the counted values plus the bonuses" {
  result = score(beam_rules(), perform("leap+ flic+ layout turn"))
  expect (result.element_total, result.connection_total, result.difficulty) == (1.1, 0.3, 1.4)
  expect score(beam_rules(), perform("")).difficulty == 0
}

test "a repeat completes a connection" {
  result = score(beam_rules(), perform("layout flic+ layout"))
  expect result.verdicts == [:counted, :counted, :repeat(0)]
  expect (result.element_total, result.connection_total) == (0.7, 0.2)
}

test "an element that a cap squeezed out completes a connection" {
  result = score(beam_rules(acro: 1), perform("flic+ layout"))
  expect result.verdicts == [:group_full, :counted]
  expect (result.element_total, result.connection_total) == (0.5, 0.2)
  expect score(beam_rules(overall: 0), perform("flic+ layout")).difficulty == 0.2
}

test "an element that doesn't count still stands between its neighbors" {
  middle = each("turn+", "tuck+", "tuck?+")  // Squeezed out, repeated and unrecognized.
  result = score(beam_rules(dance: 0), perform("tuck flic+ {middle} layout"))
  expect result.verdicts[2] is not :counted
  expect result.connection_total == 0
}

test "a score that's too large is refused" {
  var rules = beam_rules()
  most = Value.units(Int.max_value())
  rules.add_skill(Skill { name: "huge", value: most, group: "acro" })
  rules.add_connection(Connection { skills: ["turn", "turn"], bonus: most })
  expect score(rules, perform("huge")).difficulty == most
  expect score(rules, perform(each("huge turn", "turn+ turn"))) fails TooLarge {}
}

// A slow model, written from SPEC.md. Its few skills and values make repeats and ties common.
type Few = Int where 0 <= it <= 3
type Flaw = clean | also_clean | paused | unrecognized
data Move { skill: Few, flaw: Flaw }
data Series { first: Few, second: Few, third: Few?, tenths: Few }

data World {
  tenths: [Few; 4],
  is_acro: [Bool; 4],
  overall: Few?,
  acro: Few?,
  dance: Few?,
  series: [Series; 4],
  pay: ConnectionsPay,
}

fn Series.skills(self) -> List<Few> {
  if @third is some(third) { [@first, @second, third] } else { [@first, @second] }
}

// The series without those that an earlier one already lists.
fn World.listed_series(self) -> List<Series> {
  var listed = List<Series>()
  for series in @series {
    if listed.all(other => other.skills() != series.skills()) { listed.push(series) }
  }

  listed
}

fn World.rulebook(self) -> Rulebook {
  var rules = Rulebook(@overall, @pay)
  rules.add_group("acro", @acro)
  rules.add_group("dance", @dance)
  for i, tenths in @tenths {
    group = if @is_acro[i] { "acro" } else { "dance" }
    rules.add_skill(Skill { name: "{i}", value: Value.units(tenths * 100), group })
  }

  for series in @listed_series() {
    skills = series.skills().map(skill => "{skill}")
    rules.add_connection(Connection { skills, bonus: Value.units(series.tenths * 100) })
  }

  rules
}

// Tries every subset of the elements.
fn World.best_tenths(self, moves: [Move]) -> Int {
  var best = 0
  for mask in 0..(1 << moves.size) {
    var picked = List<Move>()
    for i, move in moves {
      if ((mask >> i) & 1) == 1 { picked.push(move) }
    }

    acro_count = picked.count(move => @is_acro[move.skill])
    is_fair = picked.all(move => move.flaw is not :unrecognized)
      and Set.of(picked.map(move => move.skill)).size == picked.size
      and picked.size <= (@overall else picked.size)
      and acro_count <= (@acro else picked.size)
      and picked.size - acro_count <= (@dance else picked.size)
    if is_fair { best = max(best, picked.sum(move => @tenths[move.skill])) }
  }

  best
}

// Writes the routine as text, with a bar at each break, and looks for each series in that.
fn World.bonus_tenths(self, moves: [Move]) -> Int {
  written = moves
    .map(move => match move.flaw {
      :clean | :also_clean => "{move.skill}"
      :paused => "{move.skill}|"
      :unrecognized => "|"
    })
    .join("")

  var total = 0
  for series in @listed_series() {
    wanted = series.skills().map(skill => "{skill}").join("")
    for at in 0..written.size {
      if not written[at..].starts_with(wanted) { continue }
      total += series.tenths
      if @pay is :once { break }
    }
  }

  total
}

test "the score matches a slow model" (world: World, moves: [Move; 7]) {
  routine = moves.map(move => Element {
    skill: "{move.skill}",
    is_recognized: move.flaw is not :unrecognized,
    flows_into_next: move.flaw is not :paused,
  })

  result = score(world.rulebook(), routine)
  expect result.element_total.units == 100 * world.best_tenths(moves)
  expect result.connection_total.units == 100 * world.bonus_tenths(moves)
  expect result.difficulty == result.element_total + result.connection_total
}
