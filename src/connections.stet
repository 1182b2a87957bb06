// Finds a routine's connections. This sees the routine as it was performed, and nothing of which
// elements count, so a repeat or a cap can neither break a connection nor make one. Elements are
// matched as if the choreography weren't there, and then any that's between them is a break.
//
// The claims' terms are defined in specs/connections.stet.
part specs/connections

import ./fitting { rule_due, rule_for }
import ./lineup { Lineup, stretch_at }
import ./routine { Element }
import ./rulebook { Connection, ConnectionRule, ConnectionsPay, Rulebook, Value }

pub type Outcome =
  | earned
  // `first` is where the performance that earned the bonus starts.
  | repeat(first: Size)
  | broken(Break)

// Each case holds an element's position, and never a row of choreography's.
pub type Break = unrecognized(position: Size) | pause(after: Size) | choreography(after: Size)

// Consecutively numbered elements that are a listed connection's skills, or that get a rule.
pub data Attempt {
  // For a stretch that gets a rule, this has the skills as performed and the rule's bonus.
  connection: Connection,
  start: Size,
  outcome: Outcome,
  // The rule's name, or none if the connection is listed by its skills.
  rule: Text? = none,
}

pub fn Attempt.earnings(self) -> Value {
  if @outcome is :earned { @connection.bonus } else { 0 }
}

pub fn find_attempts(rules: Rulebook, routine: [Element]) -> List<Attempt> {
  claim bonuses_earned(result) == bonuses_due(rules, routine)

  // No bonus is earned across a pause, an unrecognized element, choreography or another element.
  claim every attempt in result {
    (attempt.outcome is :broken(_))
      != is_performed(routine, attempt.connection.skills, attempt.start)
  }

  claim every attempt in result {
    has_right_bonus(rules, attempt) and is_true_attempt(rules, routine, attempt)
  }

  claim every connection in rules.connections {
    lists_every_attempt(rules, result, routine, connection)
  }

  claim every size in 0..=routine.size { lists_every_stretch(rules, result, routine, size) }
  claim are_in_order(rules, result)

  lineup = Lineup(rules, routine)
  var attempts = List<Attempt>()
  for at, connection in rules.connections {
    invariant every attempt in attempts {
      attempt.rule is none and rules.connections[..at].has(attempt.connection)
    }

    invariant every done in rules.connections[..at] {
      lists_every_attempt(rules, attempts, routine, done)
    }

    invariant every j, later in attempts {
      every i in 0..j {
        attempts[i].start != later.start
          or appears_before(rules.connections, attempts[i].connection, later.connection)
      }
    }

    attempts.append(attempts_at(rules, routine, lineup, connection))
  }

  for size in 0..routine.size + 1 {
    invariant bonuses_earned(attempts)
      == listed_bonuses_due(rules, routine)
        + range_list(0, size).sum(shorter => stretches_due(rules, routine, shorter))
    invariant every attempt in attempts {
      attempt.rule is none or attempt.connection.skills.size < size
    }

    invariant every connection in rules.connections {
      lists_every_attempt(rules, attempts, routine, connection)
    }

    invariant every shorter in 0..size { lists_every_stretch(rules, attempts, routine, shorter) }
    invariant every j, later in attempts {
      every i in 0..j {
        attempts[i].start != later.start or goes_before(rules, attempts[i], later)
      }
    }

    if rules.connection_rules.any(rule => rule.steps.size == size) {
      attempts.append(rule_attempts(rules, routine, lineup, size))
    }
  }

  attempts.sort_by(attempt => attempt.start)
  attempts
}

fn attempts_at(
  rules: Rulebook,
  routine: [Element],
  lineup: Lineup,
  connection: Connection,
) -> List<Attempt> {
  proved require lineup.is_of(rules, routine) and rules.connections.has(connection)
  claim bonuses_earned(result) == due(
    connection,
    rules.connections_pay,
    times_performed(routine, connection.skills, routine.size),
  )
  claim every attempt in result {
    (attempt.outcome is :broken(_))
      != is_performed(routine, attempt.connection.skills, attempt.start)
  }

  claim every attempt in result {
    attempt.rule is none
      and attempt.connection == connection
      and is_true_attempt(rules, routine, attempt)
  }

  claim lists_every_attempt(rules, result, routine, connection)
  claim result.all_distinct(attempt => attempt.start)

  pay = rules.connections_pay
  size = connection.skills.size
  var attempts = List<Attempt>(), first_earned: Size? = none
  for start in 0..routine.size {
    spec times = times_performed(routine, connection.skills, start)

    // What's been earned so far is what the performances so far are due.
    invariant bonuses_earned(attempts) == due(connection, pay, times)
    invariant (first_earned is none) == (times == 0)
    invariant every attempt in attempts { attempt.start < start }
    invariant match first_earned {
      some(first) => first < start and is_first_performance(routine, connection.skills, first)
      none => every earlier in 0..start { not is_performed(routine, connection.skills, earlier) }
    }

    if lineup.stretch(start, size) != connection.skills[..] { continue }
    outcome = judge(first_break(rules, routine, start, start + size), pay, first_earned)
    if outcome is :earned { first_earned = first_earned else start }
    prove (outcome is :broken(_)) != is_performed(routine, connection.skills, start)
    attempts.push(Attempt { connection, start, outcome })
  }

  attempts
}

// The attempts at the stretches of this size that get a rule.
fn rule_attempts(rules: Rulebook, routine: [Element], lineup: Lineup, size: Size) -> List<Attempt> {
  proved require lineup.is_of(rules, routine) and size >= 2
  claim bonuses_earned(result) == stretches_due(rules, routine, size)
  claim every attempt in result {
    attempt.rule is not none
      and attempt.connection.skills.size == size
      and has_right_bonus(rules, attempt)
      and is_true_attempt(rules, routine, attempt)
  }

  claim lists_every_stretch(rules, result, routine, size)
  claim result.all_distinct(attempt => attempt.start)

  var attempts = List<Attempt>(), first_earned = Map<List<Text>, Size>()
  for start in 0..routine.size - size + 1 {
    invariant bonuses_earned(attempts)
      == range_list(0, start).sum(earlier => stretch_due(rules, routine, earlier, size))
    invariant every attempt in attempts { attempt.start < start }
    invariant every skills, first in first_earned {
      first < start and is_first_performance(routine, skills, first)
    }

    invariant every earlier in 0..start {
      if stretch_at(rules, routine, earlier, size) is some(skills)
          and rule_at(rules, routine, earlier, size) is not none
          and is_performed(routine, skills, earlier) {
        first_earned.has(skills)
      }
    }

    skills = lineup.stretch(start, size) else continue
    rule = rule_for(rules, skills) else continue
    first = first_earned.get(skills)
    cause = first_break(rules, routine, start, start + size)
    prove (cause is none) == is_performed(routine, skills, start)
    outcome = judge(cause, rules.connections_pay, first)
    if outcome is :earned and first is none { first_earned[skills] = start }
    connection = Connection { skills, bonus: rule.bonus }
    attempts.push(Attempt { connection, start, outcome, rule: rule.name })
  }

  attempts
}

// `first_earned` is where the same skills first earned their bonus, if they have.
fn judge(broken_by: Break?, pay: ConnectionsPay, first_earned: Size?) -> Outcome {
  if broken_by is some(cause) { return :broken(cause) }
  if pay is :once and first_earned is some(first) { :repeat(first) } else { :earned }
}

// A stretch of n elements takes up more than n rows only if choreography breaks it, so its first
// break is always in its first n rows. Nothing after its last element is a break.
fn first_break(rules: Rulebook, routine: [Element], start: Size, end: Size) -> Break? {
  proved require start < end <= routine.size and not rules.choreography.has(routine[start].skill)
  claim (result is none) == every position in start..end {
    not rules.choreography.has(routine[position].skill)
      and routine[position].is_recognized
      and (position == end - 1 or routine[position].flows_into_next)
  }

  claim if result is some(cause) { is_first_break(rules, routine, start, end, cause) }

  for position in start..end {
    if not routine[position].is_recognized { return :unrecognized(position) }
    if position + 1 == end { break }
    if not routine[position].flows_into_next { return :pause(position) }
    if rules.choreography.has(routine[position + 1].skill) { return :choreography(position) }
  }

  none
}
