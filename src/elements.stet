// Decides which of a routine's elements count, and why the others don't.
import ./names { has_wrong_name }
import ./routine { Element }
import ./rulebook { Rulebook, Skill }
import ./selection {
  Selection, fills_group, is_allowed, loses_overall, loses_to_group, stands_in_way, worth,
}

pub type Verdict =
  | counted
  | unrecognized
  // `first` is the position of the skill's first recognized performance.
  | repeat(first: Size)
  | group_full
  | routine_full
  // The row isn't an element, so the report leaves it out.
  | choreography

pub data Credit {
  // One for each row, in the order performed.
  verdicts: List<Verdict>,
  // The skills of the counted elements, with the most valuable first.
  counted: List<Skill>,
}

spec fn performs(element: Element, name: Str) -> Bool {
  element.is_recognized and element.skill == name
}

spec fn is_first(routine: [Element], position: Int, name: Str) -> Bool {
  0 <= position < routine.size
    and performs(routine[position], name)
    and every earlier in 0..position { not performs(routine[earlier], name) }
}

// These skills could count together: they fit the caps, and each was performed and recognized.
pub spec fn could_count(rules: Rulebook, routine: [Element], skills: [Skill]) -> Bool {
  is_allowed(rules, skills) and every skill in skills {
    rules.skills.get(skill.name) == skill
      and any element in routine { performs(element, skill.name) }
  }
}

pub spec fn is_true_verdict(
  rules: Rulebook,
  routine: [Element],
  counted: [Skill],
  position: Int,
  verdict: Verdict,
) -> Bool {
  element = routine.get(position) else return false
  if rules.choreography.has(element.skill) { return verdict is :choreography }
  if not element.is_recognized { return verdict is :unrecognized }
  skill = rules.skills.get(element.skill) else return false
  is_new = is_first(routine, position, element.skill)
  match verdict {
    :unrecognized | :choreography => false
    :repeat(first) => first < position and is_first(routine, first, element.skill)
    :counted => is_new and counted.has(skill)
    :group_full => is_new and not counted.has(skill) and loses_to_group(rules, counted, skill)
    :routine_full => is_new
      and not counted.has(skill)
      and loses_overall(rules, counted, skill)
      and not fills_group(rules, counted, skill.group)
  }
}

// Whatever keeps a recognized skill out is worth more, or was recognized before it.
pub spec fn ties_go_to_first(rules: Rulebook, routine: [Element], counted: [Skill]) -> Bool {
  every position, element in routine {
    if element.is_recognized
        and rules.skills.get(element.skill) is some(skill)
        and not counted.has(skill) {
      every rival in counted {
        if stands_in_way(rules, counted, rival, skill) {
          rival.value > skill.value
            or any earlier in 0..position { performs(routine[earlier], rival.name) }
        }
      }
    }
  }
}

pub fn credit(rules: Rulebook, routine: [Element]) -> Credit {
  proved require not has_wrong_name(rules, routine)
  claim could_count(rules, routine, result.counted)

  // No other choice is worth more.
  claim every other: List<Skill> {
    if could_count(rules, routine, other) { worth(other) <= worth(result.counted) }
  }

  // Each element has a verdict, and it's true.
  claim result.verdicts.size == routine.size and every position, verdict in result.verdicts {
    is_true_verdict(rules, routine, result.counted, position, verdict)
  }

  claim ties_go_to_first(rules, routine, result.counted)
  claim result.counted.sorted((a, b) => a.value > b.value)

  var first_positions = Map<Text, Size>(), offered = List<Skill>()
  for position, element in routine {
    invariant every name, first in first_positions { is_first(routine, first, name) }
    invariant every skill in offered {
      rules.skills.get(skill.name) == skill and first_positions.has(skill.name)
    }

    invariant every name, _ in first_positions {
      rules.skills.get(name) is some(skill) and offered.has(skill)
    }

    invariant every earlier in 0..position {
      if routine[earlier].is_recognized and not rules.choreography.has(routine[earlier].skill) {
        first_positions.has(routine[earlier].skill)
      }
    }

    invariant every _, first in first_positions { first < position }
    invariant every j, later in offered {
      every i in 0..j {
        first_positions[offered[i].name] < first_positions[later.name]
      }
    }

    if rules.choreography.has(element.skill) { continue }
    if not element.is_recognized or first_positions.has(element.skill) { continue }
    first_positions[element.skill] = position
    offered.push(rules.skills[element.skill])
  }

  // Choreography is never a skill, so skipping it passed over no performance of one.
  prove every position, element in routine {
    if element.is_recognized and rules.skills.has(element.skill) {
      first_positions.has(element.skill) and first_positions[element.skill] <= position
    }
  }

  chosen = Selection.best(rules, offered)

  // Skills were offered in the order that they were first recognized, which settles the ties.
  prove every j, later in offered {
    every i in 0..j {
      first_positions[offered[i].name] < first_positions[later.name]
    }
  }

  prove every skill in offered {
    every rival in chosen.skills {
      if not chosen.skills.has(skill) and stands_in_way(rules, chosen.skills, rival, skill) {
        rival.value > skill.value or first_positions[rival.name] < first_positions[skill.name]
      }
    }
  }

  prove every other: List<Skill> {
    if could_count(rules, routine, other) { worth(other) <= worth(chosen.skills) }
  } by {
    selection.no_choice_is_better(rules, chosen.skills, other)
  }

  var verdicts = List<Verdict>()
  for position, element in routine {
    invariant verdicts.size == position
    invariant every earlier, verdict in verdicts {
      is_true_verdict(rules, routine, chosen.skills, earlier, verdict)
    }

    verdicts.push(
      if rules.choreography.has(element.skill) {
        :choreography
      } else if not element.is_recognized {
        :unrecognized
      } else if first_positions[element.skill] != position {
        :repeat(first_positions[element.skill])
      } else {
        first_verdict(rules, chosen, rules.skills[element.skill])
      }
    )
  }

  Credit { verdicts, counted: chosen.skills }
}

// The verdict on a skill's first recognized performance. If both caps are full, the group's is
// named, since raising the overall cap wouldn't help.
fn first_verdict(rules: Rulebook, chosen: Selection, skill: Skill) -> Verdict {
  proved require rules.group_caps.has(skill.group)

  if chosen.has(skill.name) { return :counted }
  if chosen.is_group_full(rules, skill.group) { :group_full } else { :routine_full }
}
