// Says which attempts a routine has and what they're due, for the claims about connections. None of
// this runs, and it's kept apart from the search so that one slip can't change both.
part of connections

// From `start`, each of these skills was performed and recognized, and flowed into the next one.
pub spec fn is_performed(routine: [Element], skills: [Text], start: Int) -> Bool {
  0 <= start < routine.size and start + skills.size <= routine.size and every i, name in skills {
    routine[start + i].skill == name
      and routine[start + i].is_recognized
      and (i == skills.size - 1 or routine[start + i].flows_into_next)
  }
}

spec fn is_first_performance(routine: [Element], skills: [Text], start: Int) -> Bool {
  is_performed(routine, skills, start)
    and every earlier in 0..start { not is_performed(routine, skills, earlier) }
}

// From `start`, the elements have these names, however they're marked and whatever choreography is
// between them.
spec fn is_attempted(rules: Rulebook, routine: [Element], skills: [Text], start: Int) -> Bool {
  stretch_at(rules, routine, start, skills.size) == skills
}

// Of the rows in start..end, this went wrong, and nothing did before it.
spec fn is_first_break(
  rules: Rulebook,
  routine: [Element],
  start: Int,
  end: Int,
  cause: Break,
) -> Bool {
  position = match cause {
    :unrecognized(position) | :pause(position) | :choreography(position) => position
  }

  if not (0 <= start <= position < end <= routine.size) { return false }
  element = routine[position]
  (every at in start..position + 1 { not rules.choreography.has(routine[at].skill) })
    and (every earlier in start..position {
      routine[earlier].is_recognized and routine[earlier].flows_into_next
    })
    and match cause {
      :unrecognized(_) => not element.is_recognized
      :pause(_) => element.is_recognized and not element.flows_into_next and position < end - 1
      :choreography(_) => element.is_recognized
        and element.flows_into_next
        and position < end - 1
        and rules.choreography.has(routine[position + 1].skill)
    }
}

// These skills earn their bonus at `start`.
spec fn is_paid(rules: Rulebook, routine: [Element], skills: [Text], start: Int) -> Bool {
  match rules.connections_pay {
    :once => is_first_performance(routine, skills, start)
    :every_time => is_performed(routine, skills, start)
  }
}

spec fn is_true_outcome(
  rules: Rulebook,
  routine: [Element],
  skills: [Text],
  start: Int,
  outcome: Outcome,
) -> Bool {
  match outcome {
    :earned => is_paid(rules, routine, skills, start)
    :repeat(first) => is_performed(routine, skills, start)
      and rules.connections_pay is :once
      and first < start
      and is_first_performance(routine, skills, first)
    :broken(cause) => not is_performed(routine, skills, start)
      and is_first_break(rules, routine, start, start + skills.size, cause)
  }
}

// The connection's skills are where the attempt says, and its outcome is the right one.
pub spec fn is_true_attempt(rules: Rulebook, routine: [Element], attempt: Attempt) -> Bool {
  is_attempted(rules, routine, attempt.connection.skills, attempt.start)
    and is_true_outcome(rules, routine, attempt.connection.skills, attempt.start, attempt.outcome)
}

// There's an attempt wherever the connection's skills have consecutive numbers.
pub spec fn lists_every_attempt(
  rules: Rulebook,
  attempts: [Attempt],
  routine: [Element],
  connection: Connection,
) -> Bool {
  every start in 0..routine.size {
    if is_attempted(rules, routine, connection.skills, start) {
      any attempt in attempts { attempt.connection == connection and attempt.start == start }
    }
  }
}

// The attempt is at a listed connection, or has the name and the bonus of the rule that it's due.
pub spec fn has_right_bonus(rules: Rulebook, attempt: Attempt) -> Bool {
  match attempt.rule {
    none => rules.connections.has(attempt.connection)
    some(name) => rule_due(rules, attempt.connection.skills) is some(rule)
      and rule.name == name
      and rule.bonus == attempt.connection.bonus
  }
}

// The rule that the stretch is due, however it was performed.
spec fn rule_at(rules: Rulebook, routine: [Element], start: Int, size: Int) -> ConnectionRule? {
  skills = try stretch_at(rules, routine, start, size)

  // This only tells the prover that they're ordinary names, as `stretch_at` claims.
  if every name in skills { name.size <= Size.max_items() } {
    rule_due(rules, skills)
  } else {
    none
  }
}

// There's an attempt at each stretch of this size that's due a rule.
pub spec fn lists_every_stretch(
  rules: Rulebook,
  attempts: [Attempt],
  routine: [Element],
  size: Int,
) -> Bool {
  every start in 0..routine.size {
    if rule_at(rules, routine, start, size) is not none {
      any attempt in attempts {
        attempt.rule is not none
          and attempt.start == start
          and attempt.connection.skills.size == size
      }
    }
  }
}

// Of two attempts that start together, listed connections come first, in the rulebook's order, and
// then the stretches that get a rule, shortest first.
spec fn goes_before(rules: Rulebook, earlier: Attempt, later: Attempt) -> Bool {
  if earlier.rule is none {
    later.rule is not none
      or appears_before(rules.connections, earlier.connection, later.connection)
  } else {
    later.rule is not none and earlier.connection.skills.size < later.connection.skills.size
  }
}

// The attempts are in the order that they start, and then as above. So none is there twice.
pub spec fn are_in_order(rules: Rulebook, attempts: [Attempt]) -> Bool {
  every j, later in attempts {
    every i in 0..j {
      attempts[i].start < later.start
        or (attempts[i].start == later.start and goes_before(rules, attempts[i], later))
    }
  }
}

// How many times these skills were connected, starting before `end`.
spec fn times_performed(routine: [Element], skills: [Text], end: Int) -> Int {
  range_list(0, end).count(start => is_performed(routine, skills, start))
}

// The bonus for a connection that was performed this many times, in thousandths.
spec fn due(connection: Connection, pay: ConnectionsPay, times: Int) -> Int {
  connection.bonus.units * if pay is :once { min(times, 1) } else { times }
}

// The bonus that one stretch is owed under the connection rules, in thousandths.
spec fn stretch_due(rules: Rulebook, routine: [Element], start: Int, size: Int) -> Int {
  skills = stretch_at(rules, routine, start, size) else return 0
  rule = rule_at(rules, routine, start, size) else return 0
  if is_paid(rules, routine, skills, start) { rule.bonus.units } else { 0 }
}

spec fn stretches_due(rules: Rulebook, routine: [Element], size: Int) -> Int {
  range_list(0, routine.size).sum(start => stretch_due(rules, routine, start, size))
}

// All the bonuses that the routine is owed, in thousandths.
pub spec fn bonuses_due(rules: Rulebook, routine: [Element]) -> Int {
  listed_bonuses_due(rules, routine)
    + range_list(0, routine.size + 1).sum(size => stretches_due(rules, routine, size))
}

spec fn listed_bonuses_due(rules: Rulebook, routine: [Element]) -> Int {
  rules.connections.sum(
    connection => due(
      connection,
      rules.connections_pay,
      times_performed(routine, connection.skills, routine.size),
    )
  )
}

pub spec fn bonuses_earned(attempts: [Attempt]) -> Int {
  attempts.sum(attempt => if attempt.outcome is :earned {
    attempt.connection.bonus.units
  } else {
    0
  })
}
