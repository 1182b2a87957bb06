// A slow model, written from SPEC.md and NOTES.md. Its few skills and values make repeats and ties
// common. It reads only a World, and never a Rulebook, so it checks what a rulebook stores too.
import ./connections { Attempt, Break, Outcome }
import ./elements { Verdict }
import ./routine { Element }
import ./rulebook {
  Connection, ConnectionRule, ConnectionsPay, Points, Rulebook, Skill, Step, Value,
}
import ./scoring { Score }

pub type Few = Int where 0 <= it <= 3
pub type SkillId = Int where 0 <= it <= 5
pub type OverallCap = Int where 0 <= it <= 5

// Two of the cases are clean, so that connections often pay.
pub table Flaw            | is_recognized: Bool | flows: Bool {
  clean                   | true                | true
  also_clean              | true                | true
  paused                  | true                | false
  unrecognized            | false               | true
  unrecognized_and_paused | false               | false
}

pub data Move { skill: SkillId, flaw: Flaw }
pub data Series { first: SkillId, second: SkillId, third: SkillId?, tenths: Few }

// What a rule's step asks for. Most ask for one thing, so that stretches often fit.
pub type Want =
  | anything
  | skill(SkillId)
  | group(Few)
  | at_least(Few)
  | at_most(Few)
  | all_of(skill: SkillId?, group: Few, limits: [Few; 2])

pub data Pattern { first: Want, second: Want, third: Want?, tenths: Few, any_order: Bool }

// Six skills in four groups. One of the six names may be listed as choreography instead.
pub data World {
  tenths: [Few; 6],
  group_of: [Few; 6],
  overall: OverallCap?,
  group_caps: [Few?; 4],
  series: [Series; 4],
  patterns: [Pattern?; 4] = [none; 4],
  choreography: SkillId? = none,
  pay: ConnectionsPay,
}

pub fn World.skill_ids(self) -> List<SkillId> {
  var ids = List<SkillId>()
  for id in 0..6 {
    if @choreography != id { ids.push(id) }
  }

  ids
}

pub fn routine(moves: [Move]) -> List<Element> {
  moves.map(move => Element {
    skill: "{move.skill}",
    is_recognized: move.flaw.is_recognized,
    flows_into_next: move.flaw.flows,
  })
}

pub fn Series.skills(self) -> List<SkillId> {
  if @third is some(third) { [@first, @second, third] } else { [@first, @second] }
}

pub fn Series.connection(self) -> Connection {
  Connection { skills: @skills().map(skill => "{skill}"), bonus: Value.units(@tenths * 100) }
}

pub fn Pattern.wants(self) -> List<Want> {
  if @third is some(third) { [@first, @second, third] } else { [@first, @second] }
}

fn points(tenths: Few) -> Value { Value.units(tenths * 100) }

pub fn Want.step(self) -> Step {
  match self {
    :anything => Step {}
    :skill(id) => Step { skill: "{id}" }
    :group(group) => Step { group: "g{group}" }
    :at_least(tenths) => Step { min_value: points(tenths) }
    :at_most(tenths) => Step { max_value: points(tenths) }
    :all_of(skill, group, [a, b]) => Step {
      skill: skill.map(id => "{id}"),
      group: "g{group}",
      min_value: points(min(a, b)),
      max_value: points(max(a, b)),
    }
  }
}

// Each rule is named for its place among the patterns. One that names choreography is left out.
pub fn World.connection_rules(self) -> List<ConnectionRule> {
  var rules = List<ConnectionRule>()
  for at, slot in @patterns {
    pattern = slot else continue
    steps = pattern.wants().map(want => want.step())
    if @choreography is some(id) and steps.any(step => step.skill == "{id}") { continue }
    rules.push(ConnectionRule {
      name: "r{at}",
      bonus: points(pattern.tenths),
      steps,
      any_order: pattern.any_order,
    })
  }

  rules
}

// Random moves seldom make a connection, so these are built from a world's own series.
pub type Phrase =
  | single(Move)
  | series(index: Few, flaws: [Flaw; 3])
  // A clean series, with any choreography that the world has after its first skill.
  | interrupted(index: Few, flaw: Flaw)

// At most nine moves, since the model tries every subset of them.
pub fn World.moves(self, phrases: [Phrase]) -> List<Move> {
  var moves = List<Move>()
  for phrase in phrases {
    match phrase {
      :single(move) => moves.push(move)
      :series(index, flaws) => for i, skill in @series[index].skills() {
        moves.push(Move { skill, flaw: flaws[i] })
      }
      :interrupted(index, flaw) => for i, skill in @series[index].skills() {
        moves.push(Move { skill, flaw: :clean })
        if i == 0 and @choreography is some(id) { moves.push(Move { skill: id, flaw }) }
      }
    }
  }

  moves.truncate(9)
  moves
}

// The series without those that an earlier one already lists, or that name choreography.
pub fn World.listed_series(self) -> List<Series> {
  var listed = List<Series>()
  for series in @series {
    if @choreography is some(id) and series.skills().has(id) { continue }
    if listed.all(other => other.skills() != series.skills()) { listed.push(series) }
  }

  listed
}

pub fn World.skill(self, id: SkillId) -> Skill {
  Skill { name: "{id}", value: Value.units(@tenths[id] * 100), group: "g{@group_of[id]}" }
}

pub fn World.rulebook(self) -> Rulebook {
  var rules = Rulebook(@overall, @pay)
  for group, cap in @group_caps { rules.add_group("g{group}", cap) }
  for id in @skill_ids() { rules.add_skill(@skill(id)) }
  if @choreography is some(id) { rules.add_choreography("{id}") }
  for series in @listed_series() { rules.add_connection(series.connection()) }
  for rule in @connection_rules() { rules.add_connection_rule(rule) }
  rules
}

fn World.is_fair(self, picked: [Move]) -> Bool {
  if picked.any(move => not move.flaw.is_recognized or @choreography == move.skill) { return false }
  if Set.of(picked.map(move => move.skill)).size < picked.size { return false }
  if @overall is some(cap) and picked.size > cap { return false }
  every group, cap in @group_caps {
    picked.count(move => @group_of[move.skill] == group) <= (cap else picked.size)
  }
}

// Tries every subset of the elements, and returns the positions in the best. An earlier element has
// a higher bit, so of two subsets that tie, the one with the earlier element has the larger mask.
fn World.best_positions(self, moves: [Move]) -> List<Size> {
  var best = List<Size>(), best_tenths = 0
  for mask in 0..(1 << moves.size) {
    var positions = List<Size>()
    for at in 0..moves.size {
      if ((mask >> (moves.size - 1 - at)) & 1) == 1 { positions.push(at) }
    }

    picked = positions.map(at => moves[at])
    tenths = picked.sum(move => @tenths[move.skill])
    if tenths >= best_tenths and @is_fair(picked) {
      best = positions
      best_tenths = tenths
    }
  }

  best
}

// The verdicts, and the skills that count.
fn World.judge(self, moves: [Move]) -> (List<Verdict>, List<Skill>) {
  best = @best_positions(moves)
  var verdicts = List<Verdict>()
  for at, move in moves {
    group = @group_of[move.skill]
    places_taken = best.count(other => @group_of[moves[other].skill] == group)
    earlier =
      moves[..at].find_where(other => other.skill == move.skill and other.flaw.is_recognized)
    verdicts.push(
      if best.has(at) {
        :counted
      } else if @choreography == move.skill {
        :choreography
      } else if not move.flaw.is_recognized {
        :unrecognized
      } else if earlier is some(first) {
        :repeat(first)
      } else if @group_caps[group] is some(cap) and places_taken == cap {
        :group_full
      } else {
        :routine_full
      }
    )
  }

  (verdicts, best.map(at => @skill(moves[at].skill)).sorted_by(skill => -skill.value.units))
}

fn World.satisfies(self, id: SkillId, want: Want) -> Bool {
  match want {
    :anything => true
    :skill(wanted) => id == wanted
    :group(group) => @group_of[id] == group
    :at_least(tenths) => @tenths[id] >= tenths
    :at_most(tenths) => @tenths[id] <= tenths
    :all_of(skill, group, [a, b]) =>
      (skill else id) == id and @group_of[id] == group and min(a, b) <= @tenths[id] <= max(a, b)
  }
}

// Tries each skill that may come first, and so on.
fn World.can_give(self, ids: [SkillId], wants: [Want], any_order: Bool) -> Bool {
  want = wants.first() else return ids.is_empty()
  any at, id in ids {
    (any_order or at == 0)
      and @satisfies(id, want)
      and @can_give(ids[..at] + ids[at + 1..], wants[1..], any_order)
  }
}

// The place and the bonus of the pattern that these skills get, found from the largest bonus down.
fn World.pattern_for(self, ids: [SkillId]) -> (Size, Few)? {
  if @series.any(series => series.skills() == ids) { return none }
  if ids.any(id => @choreography == id) { return none }
  for tenths in reverse 0..4 {
    for at, slot in @patterns {
      pattern = slot else continue
      if pattern.tenths == tenths and @can_give(ids, pattern.wants(), pattern.any_order) {
        return (at, tenths)
      }
    }
  }

  none
}

// Writes the routine as text, with a bar for each break or choreography, and looks for each series
// in that. Then it tries the patterns on each part that has no bar.
fn World.bonus_tenths(self, moves: [Move]) -> Int {
  written = moves
    .map(move => match move.flaw {
      _ if @choreography == move.skill => "|"
      :clean | :also_clean => "{move.skill}"
      :paused => "{move.skill}|"
      :unrecognized | :unrecognized_and_paused => "|"
    })
    .join("")

  var total = 0
  for series in @listed_series() {
    wanted = series.skills().map(skill => "{skill}").join("")
    for at in 0..written.size {
      if not written[at..].starts_with(wanted) { continue }
      total += series.tenths
      if @pay is :once { break }
    }
  }

  var unbroken = List<List<SkillId>>()
  for run in written.split('|') {
    ids = run.bytes.map(digit => SkillId(digit - '0'))
    for end in 0..=ids.size {
      for start in 0..end {
        if @pay is :every_time or not unbroken.has(ids[start..end]) {
          unbroken.push(ids[start..end])
        }
      }
    }
  }

  total + unbroken.sum(ids => @pattern_for(ids).map(found => found.1) else 0)
}

// All that went wrong with the elements at these positions, in the order that it happened.
fn breaks(moves: [Move], positions: [Size]) -> List<Break> {
  var breaks = List<Break>()
  for i, at in positions {
    if i > 0 {
      before = positions[i - 1]
      if not moves[before].flaw.flows { breaks.push(:pause(before)) }
      if at > before + 1 { breaks.push(:choreography(before)) }
    }

    if not moves[at].flaw.is_recognized { breaks.push(:unrecognized(at)) }
  }

  breaks
}

// Goes down the judges' sheet once, which has no choreography, and tries each series at each
// element, and then each stretch that starts there.
fn World.attempts(self, moves: [Move]) -> List<Attempt> {
  var sheet = List<Size>()
  for at, move in moves {
    if @choreography != move.skill { sheet.push(at) }
  }

  var attempts = List<Attempt>()
  for line, start in sheet {
    var found = List<(Connection, Text?)>()
    for series in @listed_series() {
      skills = series.skills()
      if sheet[line..].first_items(skills.size).map(at => moves[at].skill) != skills { continue }
      found.push((series.connection(), none))
    }

    for end in line..=sheet.size {
      ids = sheet[line..end].map(at => moves[at].skill)
      (at, tenths) = @pattern_for(ids) else continue
      found.push((Connection { skills: ids.map(id => "{id}"), bonus: points(tenths) }, "r{at}"))
    }

    for (connection, rule) in found {
      paid =
        attempts.first_where(other => other.connection == connection and other.outcome is :earned)
      positions = sheet[line..line + connection.skills.size]
      outcome: Outcome = if breaks(moves, positions).first() is some(cause) {
        :broken(cause)
      } else if paid is some(first) and @pay is :once {
        :repeat(first.start)
      } else {
        :earned
      }

      attempts.push(Attempt { connection, start, outcome, rule })
    }
  }

  attempts
}

pub fn World.score(self, moves: [Move]) -> Score {
  (verdicts, counted) = @judge(moves)
  element_total = Points.units(counted.sum(skill => skill.value.units))
  connection_total = Points.units(@bonus_tenths(moves) * 100)
  Score {
    verdicts,
    counted,
    attempts: @attempts(moves),
    element_total,
    connection_total,
    difficulty: element_total + connection_total,
  }
}
