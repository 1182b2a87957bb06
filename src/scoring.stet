// Scores a routine's difficulty under a rulebook, from its elements and its connections.
import ./connections {
  Attempt, are_in_order, bonuses_due, bonuses_earned, has_right_bonus, is_true_attempt,
  lists_every_attempt, lists_every_stretch,
}
import ./elements { Verdict, could_count, is_true_verdict, ties_go_to_first }
import ./names {
  MisspelledChoreography, UnknownSkill, has_wrong_name, is_first_misspelled, is_first_unknown,
}
import ./routine { Element }
import ./rulebook { Points, Rulebook, Skill }
import ./selection { worth }
import ./spelling { spelling_key }

pub data Score {
  // One for each row, choreography included, in the order performed.
  verdicts: List<Verdict>,
  // The skills of the counted elements, with the most valuable first.
  counted: List<Skill>,
  attempts: List<Attempt>,
  element_total: Points,
  connection_total: Points,
  difficulty: Points,
}

pub data TooLarge {}

pub TooLarge is Shown {
  fn text(self) -> Text { "the score is too large to add up" }
}

// Fails with an `UnknownSkill` or a `MisspelledChoreography` for the first wrong name, or with a
// `TooLarge` if the score won't fit in Points.
pub fn score(rules: Rulebook, routine: [Element]) -> Score {
  // The counted skills were recognized, are all different and fit the caps.
  claim if succeeds { could_count(rules, routine, result.counted) }

  // No other such choice is worth more.
  claim if succeeds {
    every other: List<Skill> {
      if could_count(rules, routine, other) { worth(other) <= result.element_total.units }
    }
  }

  // Each row has a verdict, and it's true.
  claim if succeeds {
    result.verdicts.size == routine.size and every position, verdict in result.verdicts {
      is_true_verdict(rules, routine, result.counted, position, verdict)
    }
  }

  // Just the rows that are listed as choreography get that verdict, and none is counted.
  claim if succeeds {
    (every position, row in routine {
      (result.verdicts[position] is :choreography) == rules.choreography.has(row.skill)
    }) and every skill in result.counted { not rules.choreography.has(skill.name) }
  }

  // No spelling of choreography passes for an element, which would shift the numbers after it.
  claim if succeeds {
    every position, row in routine {
      every listed in rules.choreography {
        if spelling_key(row.skill) == spelling_key(listed) {
          result.verdicts[position] is :choreography
        }
      }
    }
  }

  // Choreography is never one of an attempt's skills, and an attempt across it is always broken.
  claim if succeeds {
    every attempt in result.attempts {
      every i, name in attempt.connection.skills {
        not rules.choreography.has(name)
          and (attempt.outcome is :broken(_)
            or not rules.choreography.has(routine[attempt.start + i].skill))
      }
    }
  }

  // Of two skills with the same value, the one that was recognized first counts.
  claim if succeeds { ties_go_to_first(rules, routine, result.counted) }

  // The most valuable counted skill comes first.
  claim if succeeds { result.counted.sorted((a, b) => a.value > b.value) }

  // Each attempt is at one of the rulebook's connections or has the rule that it's due, and its
  // outcome is true.
  claim if succeeds {
    every attempt in result.attempts {
      has_right_bonus(rules, attempt) and is_true_attempt(rules, routine, attempt)
    }
  }

  // No attempt is left out, or listed twice or out of order.
  claim if succeeds {
    are_in_order(rules, result.attempts) and every connection in rules.connections {
      lists_every_attempt(rules, result.attempts, routine, connection)
    }
  }

  claim if succeeds {
    every size in 0..=routine.size { lists_every_stretch(rules, result.attempts, routine, size) }
  }

  // No stretch earns two bonuses, or even has two attempts.
  claim if succeeds {
    every j, later in result.attempts {
      every i in 0..j {
        result.attempts[i].start != later.start
          or result.attempts[i].connection.skills.size != later.connection.skills.size
      }
    }
  }

  // Under `once`, no two bonuses are paid for the same skills.
  claim if succeeds and rules.connections_pay is :once {
    every j, later in result.attempts {
      every i in 0..j {
        if result.attempts[i].outcome is :earned and later.outcome is :earned {
          result.attempts[i].connection.skills != later.connection.skills
        }
      }
    }
  }

  // The score is the counted values plus the bonuses that are due, whichever elements count.
  claim if succeeds {
    result.element_total.units == worth(result.counted)
      and result.connection_total.units == bonuses_due(rules, routine)
      and result.connection_total.units == bonuses_earned(result.attempts)
      and result.difficulty.units == result.element_total.units + result.connection_total.units
  }

  // A routine is only refused for a wrong name, or for a score that doesn't fit.
  claim if fails {
    has_wrong_name(rules, routine)
      or worth(elements.credit(rules, routine).counted) + bonuses_due(rules, routine)
        > Int.max_value()
  }

  // A wrong name is always refused as such, and the first one is named.
  claim (fails UnknownSkill(_) or fails MisspelledChoreography(_)) == has_wrong_name(rules, routine)
  claim if fails UnknownSkill(unknown) { is_first_unknown(rules, routine, unknown) }
  claim if fails MisspelledChoreography(row) { is_first_misspelled(rules, routine, row) }

  // The claims above are about calls that end in a score or a refusal, which every call does.
  claim never panics
  claim terminates

  names.check_names(rules, routine)
  credit = elements.credit(rules, routine)
  attempts = connections.find_attempts(rules, routine)
  element_total = credit.counted.sum(skill => i128(skill.value.units))
  connection_total = attempts.sum(attempt => i128(attempt.earnings().units))
  Score {
    verdicts: credit.verdicts,
    counted: credit.counted,
    attempts,
    element_total: to_points(element_total),
    connection_total: to_points(connection_total),
    difficulty: to_points(element_total + connection_total),
  }
}

// Only the caps, the skills and the choreography decide the verdicts, so no connection or rule can
// change which elements count.
pub proof fn bonuses_never_change_the_count(rules: Rulebook, other: Rulebook, routine: [Element]) {
  require rules.overall_cap == other.overall_cap
  require identical(rules.group_caps, other.group_caps) and identical(rules.skills, other.skills)
  require identical(rules.choreography, other.choreography)
  claim if score(rules, routine) returns a and score(other, routine) returns b {
    a.verdicts == b.verdicts and a.counted == b.counted and a.element_total == b.element_total
  }
}

// Choreography earns no value and takes no place: without its rows, the elements are worth the
// same.
pub proof fn choreography_never_changes_the_worth(rules: Rulebook, routine: [Element]) {
  spec without = routine.filter(row => not rules.choreography.has(row.skill))
  claim if score(rules, routine) returns a and score(rules, without) returns b {
    a.element_total == b.element_total
  }
}

fn to_points(thousandths: i128) -> Points {
  Points.units(Int.of(thousandths) else fail TooLarge {})
}
