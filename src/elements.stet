// Decides which of a routine's elements count, and why the others don't.
import ./names { has_wrong_name }
import ./routine { Element }
import ./rulebook { Rulebook, Skill }
import ./selection {
  Selection, fills_group, is_allowed, loses_overall, loses_to_group, stands_in_way, worth,
}

pub type Verdict =
  | counted
  | unrecognized
  // `first` is the position of the skill's first recognized performance.
  | repeat(first: Size)
  | group_full
  | routine_full
  // The row isn't an element, so the report leaves it out.
  | choreography

pub data Credit {
  // One for each row, in the order performed.
  verdicts: List<Verdict>,
  // The skills of the counted elements, with the most valuable first.
  counted: List<Skill>,
}

spec fn performs(row: Element, name: Str) -> Bool { row.is_recognized and row.skill == name }

spec fn is_first(routine: [Element], position: Int, name: Str) -> Bool {
  0 <= position < routine.size
    and performs(routine[position], name)
    and every earlier in 0..position { not performs(routine[earlier], name) }
}

// These skills could count together: they fit the caps, and each was performed and recognized.
pub spec fn could_count(rules: Rulebook, routine: [Element], skills: [Skill]) -> Bool {
  is_allowed(rules, skills) and every skill in skills {
    rules.skills.get(skill.name) == skill and any row in routine { performs(row, skill.name) }
  }
}

pub spec fn is_true_verdict(
  rules: Rulebook,
  routine: [Element],
  counted: [Skill],
  position: Int,
  verdict: Verdict,
) -> Bool {
  row = routine.get(position) else return false
  if rules.choreography.has(row.skill) { return verdict is :choreography }
  if not row.is_recognized { return verdict is :unrecognized }
  skill = rules.skills.get(row.skill) else return false
  is_new = is_first(routine, position, row.skill)
  match verdict {
    :unrecognized | :choreography => false
    :repeat(first) => first < position and is_first(routine, first, row.skill)
    :counted => is_new and counted.has(skill)
    :group_full => is_new and not counted.has(skill) and loses_to_group(rules, counted, skill)
    :routine_full => is_new
      and not counted.has(skill)
      and loses_overall(rules, counted, skill)
      and not fills_group(rules, counted, skill.group)
  }
}

// Whatever keeps a recognized skill out is worth more, or was recognized before it.
pub spec fn ties_go_to_first(rules: Rulebook, routine: [Element], counted: [Skill]) -> Bool {
  every position, row in routine {
    if row.is_recognized and rules.skills.get(row.skill) is some(skill) and not counted.has(skill) {
      every rival in counted {
        if stands_in_way(rules, counted, rival, skill) {
          rival.value > skill.value
            or any earlier in 0..position { performs(routine[earlier], rival.name) }
        }
      }
    }
  }
}

pub fn credit(rules: Rulebook, routine: [Element]) -> Credit {
  proved require not has_wrong_name(rules, routine)
  claim could_count(rules, routine, result.counted)

  // No other choice is worth more.
  claim every other: List<Skill> {
    if could_count(rules, routine, other) { worth(other) <= worth(result.counted) }
  }

  // Each row has a verdict, and it's true.
  claim result.verdicts.size == routine.size and every position, verdict in result.verdicts {
    is_true_verdict(rules, routine, result.counted, position, verdict)
  }

  claim ties_go_to_first(rules, routine, result.counted)
  claim result.counted.sorted((a, b) => a.value > b.value)

  firsts = FirstPerformances(rules, routine)
  chosen = Selection.best(rules, firsts.skills)

  // Skills were offered in the order that they were first recognized, which settles the ties.
  prove every skill in firsts.skills {
    every rival in chosen.skills {
      if not chosen.skills.has(skill) and stands_in_way(rules, chosen.skills, rival, skill) {
        rival.value > skill.value or firsts.positions[rival.name] < firsts.positions[skill.name]
      }
    }
  }

  prove every position, row in routine {
    if row.is_recognized and rules.skills.get(row.skill) is some(skill) {
      firsts.skills.has(skill)
        and firsts.positions.has(skill.name)
        and firsts.positions[skill.name] <= position
    }
  }

  prove every rival in chosen.skills { is_first(routine, firsts.positions[rival.name], rival.name) }
  prove ties_go_to_first(rules, routine, chosen.skills)
  prove every other: List<Skill> {
    if could_count(rules, routine, other) { worth(other) <= worth(chosen.skills) }
  } by {
    selection.no_choice_is_better(rules, chosen.skills, other)
  }

  var verdicts = List<Verdict>()
  for position, row in routine {
    invariant verdicts.size == position
    invariant every earlier, verdict in verdicts {
      is_true_verdict(rules, routine, chosen.skills, earlier, verdict)
    }

    verdicts.push(verdict_on(rules, firsts, chosen, position, row))
  }

  Credit { verdicts, counted: chosen.skills }
}

// If both caps are full, the group's is named, since raising the overall cap wouldn't help.
fn verdict_on(
  rules: Rulebook,
  firsts: FirstPerformances,
  chosen: Selection,
  position: Size,
  row: Element,
) -> Verdict {
  if rules.choreography.has(row.skill) { return :choreography }
  if not row.is_recognized { return :unrecognized }
  first = firsts.positions[row.skill]
  if first != position { return :repeat(first) }
  if chosen.has(row.skill) { return :counted }
  group = rules.skills[row.skill].group
  if chosen.is_group_full(rules, group) { :group_full } else { :routine_full }
}

// Each skill's first recognized performance, which is the only one that can count.
type FirstPerformances {
  // In the order performed.
  skills: List<Skill>,
  positions: Map<Str, Size>,
}

fn FirstPerformances.new(rules: Rulebook, routine: [Element]) -> FirstPerformances {
  claim result.are_of(rules, routine, routine.size)

  var firsts = FirstPerformances { skills: [], positions: Map() }
  for position, row in routine {
    invariant firsts.are_of(rules, routine, position)

    if not row.is_recognized or firsts.positions.has(row.skill) { continue }

    // Choreography is never in the table of skills.
    skill = rules.skills.get(row.skill) else continue
    firsts.positions[row.skill] = position
    firsts.skills.push(skill)
  }

  firsts
}

// These are all the first performances in the rows before `end`, in order.
spec fn FirstPerformances.are_of(self, rules: Rulebook, routine: [Element], end: Int) -> Bool {
  0 <= end <= routine.size
    and (every name, first in @positions {
      first < end
        and is_first(routine, first, name)
        and rules.skills.get(name) is some(skill)
        and @skills.has(skill)
    })
    and (every position in 0..end {
      row = routine[position]
      if row.is_recognized and rules.skills.has(row.skill) { @positions.has(row.skill) }
    })
    and (every skill in @skills {
      rules.skills.get(skill.name) == skill and @positions.has(skill.name)
    })
    and every j, later in @skills {
      every i in 0..j { @positions[@skills[i].name] < @positions[later.name] }
    }
}
