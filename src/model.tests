// A slow model, written from SPEC.md. Its few skills and values make repeats and ties common.
import ./routine { Element }
import ./rulebook { Connection, ConnectionsPay, Rulebook, Skill, Value }

pub type Few = Int where 0 <= it <= 3
pub type Flaw = clean | also_clean | paused | unrecognized
pub data Move { skill: Few, flaw: Flaw }
pub data Series { first: Few, second: Few, third: Few?, tenths: Few }

pub data World {
  tenths: [Few; 4],
  is_acro: [Bool; 4],
  overall: Few?,
  acro: Few?,
  dance: Few?,
  series: [Series; 4],
  pay: ConnectionsPay,
}

pub fn routine(moves: [Move]) -> List<Element> {
  moves.map(move => Element {
    skill: "{move.skill}",
    is_recognized: move.flaw is not :unrecognized,
    flows_into_next: move.flaw is not :paused,
  })
}

fn Series.skills(self) -> List<Few> {
  if @third is some(third) { [@first, @second, third] } else { [@first, @second] }
}

// The series without those that an earlier one already lists.
fn World.listed_series(self) -> List<Series> {
  var listed = List<Series>()
  for series in @series {
    if listed.all(other => other.skills() != series.skills()) { listed.push(series) }
  }

  listed
}

pub fn World.rulebook(self) -> Rulebook {
  var rules = Rulebook(@overall, @pay)
  rules.add_group("acro", @acro)
  rules.add_group("dance", @dance)
  for i, tenths in @tenths {
    group = if @is_acro[i] { "acro" } else { "dance" }
    rules.add_skill(Skill { name: "{i}", value: Value.units(tenths * 100), group })
  }

  for series in @listed_series() {
    skills = series.skills().map(skill => "{skill}")
    rules.add_connection(Connection { skills, bonus: Value.units(series.tenths * 100) })
  }

  rules
}

// Tries every subset of the elements.
pub fn World.best_tenths(self, moves: [Move]) -> Int {
  var best = 0
  for mask in 0..(1 << moves.size) {
    var picked = List<Move>()
    for i, move in moves {
      if ((mask >> i) & 1) == 1 { picked.push(move) }
    }

    acro_count = picked.count(move => @is_acro[move.skill])
    is_fair = picked.all(move => move.flaw is not :unrecognized)
      and Set.of(picked.map(move => move.skill)).size == picked.size
      and picked.size <= (@overall else picked.size)
      and acro_count <= (@acro else picked.size)
      and picked.size - acro_count <= (@dance else picked.size)
    if is_fair { best = max(best, picked.sum(move => @tenths[move.skill])) }
  }

  best
}

// Writes the routine as text, with a bar at each break, and looks for each series in that.
pub fn World.bonus_tenths(self, moves: [Move]) -> Int {
  written = moves
    .map(move => match move.flaw {
      :clean | :also_clean => "{move.skill}"
      :paused => "{move.skill}|"
      :unrecognized => "|"
    })
    .join("")

  var total = 0
  for series in @listed_series() {
    wanted = series.skills().map(skill => "{skill}").join("")
    for at in 0..written.size {
      if not written[at..].starts_with(wanted) { continue }
      total += series.tenths
      if @pay is :once { break }
    }
  }

  total
}
