// Finds a routine's connections. This sees the routine as it was performed, and nothing of which
// elements count, so a repeat or a cap can neither break a connection nor make one. Elements are
// matched as if the choreography weren't there, and then any that's between them is a break.
//
// The claims' terms are defined in specs/connections.stet.
part proofs/scanning, specs/connections

import ./fitting { rule_due, rule_for }
import ./lineup { Lineup, stretch_at }
import ./routine { Element }
import ./rulebook { Connection, ConnectionRule, ConnectionsPay, Rulebook, Value }

pub type Outcome =
  | earned
  // `first` is where the performance that earned the bonus starts.
  | repeat(first: Size)
  | broken(Break)

// Each case holds an element's position, and never a row of choreography's.
pub type Break = unrecognized(position: Size) | pause(after: Size) | choreography(after: Size)

// Consecutively numbered elements that are a listed connection's skills, or that get a rule.
pub data Attempt {
  // For a stretch that gets a rule, this has the skills as performed and the rule's bonus.
  connection: Connection,
  start: Size,
  outcome: Outcome,
  // The rule's name, or none if the connection is listed by its skills.
  rule: Text? = none,
}

pub fn Attempt.earnings(self) -> Value {
  if @outcome is :earned { @connection.bonus } else { 0 }
}

pub fn find_attempts(rules: Rulebook, routine: [Element]) -> List<Attempt> {
  claim bonuses_earned(result) == bonuses_due(rules, routine)

  // No bonus is earned across a pause, an unrecognized element, choreography or another element.
  claim every attempt in result {
    has_right_bonus(rules, attempt) and is_true_attempt(rules, routine, attempt)
  }

  claim every connection in rules.connections {
    lists_every_attempt(rules, result, routine, connection)
  }

  claim every size in 0..=routine.size { lists_every_stretch(rules, result, routine, size) }
  claim are_in_order(rules, result)

  lineup = Lineup(rules, routine)
  var attempts = List<Attempt>()
  for at, connection in rules.connections {
    invariant every attempt in attempts {
      attempt.rule is none and rules.connections[..at].has(attempt.connection)
    }

    invariant every done in rules.connections[..at] {
      lists_every_attempt(rules, attempts, routine, done)
    }

    invariant every j, later in attempts {
      every i in 0..j {
        attempts[i].start != later.start
          or appears_before(rules.connections, attempts[i].connection, later.connection)
      }
    }

    attempts.append(scan(rules, routine, lineup, :listed(connection)))
  }

  for size in 0..routine.size + 1 {
    invariant bonuses_earned(attempts)
      == listed_bonuses_due(rules, routine)
        + range_list(0, size).sum(shorter => stretches_due(rules, routine, shorter))
    invariant every attempt in attempts {
      attempt.rule is none or attempt.connection.skills.size < size
    }

    invariant every connection in rules.connections {
      lists_every_attempt(rules, attempts, routine, connection)
    }

    invariant every shorter in 0..size { lists_every_stretch(rules, attempts, routine, shorter) }
    invariant every j, later in attempts {
      every i in 0..j {
        attempts[i].start != later.start or goes_before(rules, attempts[i], later)
      }
    }

    if rules.connection_rules.any(rule => rule.steps.size == size) {
      attempts.append(scan(rules, routine, lineup, :ruled(size)))
    }
  }

  attempts.sort_by(attempt => attempt.start)
  attempts
}

// What one scan looks for: a listed connection, or the stretches of one size that get a rule.
type Target = listed(read Connection) | ruled(size: Size)

// The bonus that a stretch can earn, and the name of the rule that offers it, if one does.
data Offer { bonus: Value, rule: Str? }

fn Target.size(self) -> Size {
  match self {
    :listed(connection) => connection.skills.size
    :ruled(size) => size
  }
}

// There's no offer if these skills aren't what the scan looks for.
fn Target.offer(self, rules: Rulebook, skills: [Text]) -> Offer? {
  match self {
    :listed(connection) => if connection.skills == skills {
      Offer { bonus: connection.bonus, rule: none }
    } else {
      none
    }
    :ruled(_) => {
      rule = try rule_for(rules, skills)
      Offer { bonus: rule.bonus, rule: rule.name }
    }
  }
}

// What tells a repeat from a new connection. A listed one always has the same skills, so it's
// spared the cost of hashing them.
fn Target.repeat_key(self, skills: [Text]) -> [Text] {
  if self is :listed(_) { skills[..0] } else { skills }
}

// The attempts at one target, in the order that they start. This is inline so that the loop needn't
// ask at each row which kind of target it has.
inline fn scan(
  rules: Rulebook,
  routine: [Element],
  lineup: Lineup,
  target: Target,
) -> List<Attempt> {
  proved require lineup.is_of(rules, routine) and target.is_in(rules)
  claim bonuses_earned(result) == target.due_before(rules, routine, routine.size)
  claim every attempt in result {
    target.covers(attempt)
      and has_right_bonus(rules, attempt)
      and is_true_attempt(rules, routine, attempt)
  }

  claim every start in 0..routine.size {
    if target.is_at(rules, routine, start) {
      any attempt in result { attempt.start == start }
    }
  }

  claim result.all_distinct(attempt => attempt.start)

  size = target.size()
  var attempts = List<Attempt>(), first_earned = Map<[Text], Size>()
  for start in 0..routine.size {
    invariant bonuses_earned(attempts) == target.due_before(rules, routine, start)
    invariant every attempt in attempts {
      attempt.start < start
        and target.covers(attempt)
        and has_right_bonus(rules, attempt)
        and is_true_attempt(rules, routine, attempt)
    }

    invariant every key, first in first_earned {
      first < start and is_first_performance(routine, target.skills_for(key), first)
    }

    invariant every earlier in 0..start {
      if target.is_at(rules, routine, earlier)
          and stretch_at(rules, routine, earlier, size) is some(skills)
          and is_performed(routine, skills, earlier) {
        first_earned.has(target.repeat_key(skills))
      }
    }

    proof due_at_one_more(rules, routine, target, start)
    skills = lineup.stretch(start, size) else continue
    offer = target.offer(rules, skills) else continue
    key = target.repeat_key(skills)
    first = first_earned.get(key)
    proof found_wherever_performed(rules, routine, target, start)
    outcome = judge(rules, routine, skills, start, first)
    if outcome is :earned and first is none { first_earned[key] = start }
    connection = Connection { skills, bonus: offer.bonus }
    attempts.push(Attempt { connection, start, outcome, rule: offer.rule })
  }

  attempts
}

// `first_earned` is where the same skills first earned their bonus, if they have.
fn judge(
  rules: Rulebook,
  routine: [Element],
  skills: [Text],
  start: Size,
  first_earned: Size?,
) -> Outcome {
  proved require skills.size > 0 and is_attempted(rules, routine, skills, start)
  proved require every name in skills { rules.skills.has(name) }
  proved require match first_earned {
    some(first) => first < start and is_first_performance(routine, skills, first)
    none => every earlier in 0..start { not is_performed(routine, skills, earlier) }
  }

  claim is_true_outcome(rules, routine, skills, start, result)

  if first_break(rules, routine, start, start + skills.size) is some(cause) {
    return :broken(cause)
  }

  if rules.connections_pay is :once and first_earned is some(first) {
    :repeat(first)
  } else {
    :earned
  }
}

// A stretch of n elements takes up more than n rows only if choreography breaks it, so its first
// break is always in its first n rows. Nothing after its last element is a break.
fn first_break(rules: Rulebook, routine: [Element], start: Size, end: Size) -> Break? {
  proved require start < end <= routine.size and not rules.choreography.has(routine[start].skill)
  claim (result is none) == every position in start..end {
    not rules.choreography.has(routine[position].skill)
      and routine[position].is_recognized
      and (position == end - 1 or routine[position].flows_into_next)
  }

  claim if result is some(cause) { is_first_break(rules, routine, start, end, cause) }

  for position in start..end {
    if not routine[position].is_recognized { return :unrecognized(position) }
    if position + 1 == end { break }
    if not routine[position].flows_into_next { return :pause(position) }
    if rules.choreography.has(routine[position + 1].skill) { return :choreography(position) }
  }

  none
}
