// Finds a routine's connections. This sees the routine as it was performed, and nothing of which
// elements count, so a repeat or a cap can neither break a connection nor make one.
import ./routine { Element }
import ./rulebook { Connection, ConnectionsPay, Rulebook }

pub type Outcome =
  | earned
  // `first` is where the performance that earned the bonus starts.
  | repeat(first: Size)
  | broken(Break)

pub type Break = unrecognized(position: Size) | pause(after: Size)

// A place where a connection's skills come one after another.
pub data Attempt { connection: Connection, start: Size, outcome: Outcome }

// The attempts are in the order that they start, and then in the rulebook's order.
pub fn find_attempts(rules: Rulebook, routine: [Element]) -> List<Attempt> {
  var attempts = List<Attempt>()
  for connection in rules.connections {
    attempts.append(attempts_at(connection, rules.connections_pay, routine))
  }

  attempts.sort_by(attempt => attempt.start)
  attempts
}

fn attempts_at(connection: Connection, pay: ConnectionsPay, routine: [Element]) -> List<Attempt> {
  var attempts = List<Attempt>(), first_earned: Size? = none
  for start in 0..routine.size {
    if not has_skills_at(routine, start, connection.skills) { continue }
    outcome: Outcome = if first_break(routine, start, start + connection.skills.size)
        is some(cause) {
      :broken(cause)
    } else if pay is :once and first_earned is some(first) {
      :repeat(first)
    } else {
      first_earned = first_earned else start
      :earned
    }

    attempts.push(Attempt { connection, start, outcome })
  }

  attempts
}

fn has_skills_at(routine: [Element], start: Size, skills: [Text]) -> Bool {
  start + skills.size <= routine.size
    and every i, name in skills { routine[start + i].skill == name }
}

// A pause after the last element is no break, since the connection is over by then.
fn first_break(routine: [Element], start: Size, end: Size) -> Break? {
  for position in start..end {
    if not routine[position].is_recognized { return :unrecognized(position) }
    if position + 1 < end and not routine[position].flows_into_next { return :pause(position) }
  }

  none
}
