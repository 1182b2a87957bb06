// Ties one scan's target to the specification, which treats listed connections and rules apart.
part of connections

spec fn Target.is_in(self, rules: Rulebook) -> Bool {
  match self {
    :listed(connection) => rules.connections.has(connection)
    :ruled(size) => size >= 2
  }
}

spec fn Target.covers(self, attempt: Attempt) -> Bool {
  match self {
    :listed(connection) => attempt.rule is none and attempt.connection == connection
    :ruled(size) => attempt.rule is not none and attempt.connection.skills.size == size
  }
}

// The skills that a `repeat_key` stands for.
spec fn Target.skills_for(self, key: [Text]) -> [Text] {
  if self is :listed(connection) { connection.skills } else { key }
}

// What the target's stretches that start before `end` are owed, in thousandths.
spec fn Target.due_before(self, rules: Rulebook, routine: [Element], end: Int) -> Int {
  match self {
    :listed(connection) =>
      due(connection, rules.connections_pay, times_performed(routine, connection.skills, end))
    :ruled(size) => range_list(0, end).sum(start => stretch_due(rules, routine, start, size))
  }
}

// The stretch from `start` is one that the scan looks for.
spec fn Target.is_at(self, rules: Rulebook, routine: [Element], start: Int) -> Bool {
  match self {
    :listed(connection) => is_attempted(rules, routine, connection.skills, start)
    :ruled(size) => rule_at(rules, routine, start, size) is not none
  }
}

// Each start adds the bonus of its own stretch, if that's paid.
proof fn due_at_one_more(rules: Rulebook, routine: [Element], target: Target, start: Size) {
  require target.is_in(rules) and start < routine.size

  spec added =
    target.due_before(rules, routine, start + 1) - target.due_before(rules, routine, start)
  claim match target {
    :listed(connection) => added
      == if is_attempted(rules, routine, connection.skills, start)
          and is_paid(rules, routine, connection.skills, start) {
            connection.bonus.units
          } else {
            0
          }
    :ruled(size) => added == stretch_due(rules, routine, start, size)
  }

  if target is :listed(connection) {
    spec skills = connection.skills
    spec times = times_performed(routine, skills, start)
    prove (times == 0) == every earlier in 0..start { not is_performed(routine, skills, earlier) }
    prove if is_performed(routine, skills, start) { is_attempted(rules, routine, skills, start) }
  }
}

// If the scan looks for the skills at `start`, it found them wherever they were performed.
proof fn found_wherever_performed(
  rules: Rulebook,
  routine: [Element],
  target: Target,
  start: Size,
) {
  require target.is_in(rules) and target.is_at(rules, routine, start)
  claim stretch_at(rules, routine, start, target.size()) is some(skills)
    and (every name in skills { rules.skills.has(name) })
    and every other in 0..routine.size {
      if is_performed(routine, skills, other) {
        stretch_at(rules, routine, other, target.size()) == skills
          and target.is_at(rules, routine, other)
      }
    }
}
