// Shows that a choice is the best one if each skill that it leaves out loses to a full cap.
part of selection

pub proof fn no_choice_is_better(rules: Rulebook, chosen: [Skill], other: [Skill]) {
  require is_allowed(rules, other)
  require every skill in other {
    chosen.has(skill) or loses_to_group(rules, chosen, skill) or loses_overall(rules, chosen, skill)
  }

  claim worth(other) <= worth(chosen)

  pair_off(chosen, other)
}

// `chosen` has at least as many skills as `other`, in this skill's group or overall, and none of
// those is worth less than it. Unlike a full cap, this stays true as both lists shrink.
spec fn is_outranked(chosen: [Skill], other: [Skill], skill: Skill) -> Bool {
  (group_size(other, skill.group) <= group_size(chosen, skill.group)
      and every rival in chosen { rival.group != skill.group or rival.value >= skill.value })
    or (other.size <= chosen.size and every rival in chosen { rival.value >= skill.value })
}

spec fn is_covered(chosen: [Skill], other: [Skill]) -> Bool {
  other.all_distinct(skill => skill.name)
    and every skill in other { chosen.has(skill) or is_outranked(chosen, other, skill) }
}

// Pairs each skill of `other` with one of `chosen` that's worth as much: first with itself, then
// within its group, and then with any that's left.
proof fn pair_off(chosen: [Skill], other: [Skill]) {
  require is_covered(chosen, other)
  claim worth(other) <= worth(chosen)
  decreases other.size

  if other.find_where(skill => chosen.has(skill)) is some(j) {
    if chosen.find(other[j]) is some(i) { pair_off(chosen.without(i), other.without(j)) }
  } else if other.find_where(skill => group_size(chosen, skill.group) > 0) is some(j) {
    if chosen.find_where(rival => rival.group == other[j].group) is some(i) {
      without_pair(chosen, other, i, j)
      pair_off(chosen.without(i), other.without(j))
    }
  } else if other.size > 0 {
    // The lists share no group now, so each skill that's left must have lost overall.
    prove every skill in other {
      other.size <= chosen.size and every rival in chosen { rival.value >= skill.value }
    }

    pair_off(chosen.without(0), other.without(0))
  }
}

proof fn without_pair(chosen: [Skill], other: [Skill], i: Int, j: Int) {
  require is_covered(chosen, other), 0 <= i < chosen.size, 0 <= j < other.size
  require chosen[i].group == other[j].group
  require chosen[i] == other[j] or not other.has(chosen[i])
  claim is_covered(chosen.without(i), other.without(j))
}
