// Chooses which skills count.
part proofs/exchange

import ./rulebook { Cap, Rulebook, Skill }

pub type Selection {
  // The most valuable comes first.
  pub readonly skills: List<Skill> = [],
  names: Set<Text> = Set(),
  group_sizes: Map<Text, Int> = Map(),
}
  claim every name: Text { @names.has(name) == @skills.any(skill => skill.name == name) }
  claim every group: Text {
    (@group_sizes.get(group) else 0) == group_size(@skills, group)
  }

// The total value, in thousandths.
pub spec fn worth(skills: [Skill]) -> Int { skills.sum(skill => skill.value.units) }

pub spec fn group_size(skills: [Skill], group: Str) -> Int {
  skills.count(skill => skill.group == group)
}

// No skill is there twice, and no cap is exceeded.
pub spec fn is_allowed(rules: Rulebook, skills: [Skill]) -> Bool {
  skills.all_distinct(skill => skill.name)
    and (if rules.overall_cap is some(limit) { skills.size <= limit })
    and every group, cap in rules.group_caps {
      if cap is some(limit) { group_size(skills, group) <= limit }
    }
}

pub spec fn fills_group(rules: Rulebook, chosen: [Skill], group: Str) -> Bool {
  rules.group_caps.get(group) is some(some(limit)) and group_size(chosen, group) >= limit
}

// The skill's group is full, and nothing that counts in it is worth less than the skill.
pub spec fn loses_to_group(rules: Rulebook, chosen: [Skill], skill: Skill) -> Bool {
  fills_group(rules, chosen, skill.group)
    and every rival in chosen { rival.group != skill.group or rival.value >= skill.value }
}

// The routine is full, and nothing that counts in it is worth less than the skill.
pub spec fn loses_overall(rules: Rulebook, chosen: [Skill], skill: Skill) -> Bool {
  rules.overall_cap is some(limit)
    and chosen.size >= limit
    and every rival in chosen { rival.value >= skill.value }
}

// The rival holds a place that the skill wanted: one in its group if that's full, or else any.
pub spec fn stands_in_way(rules: Rulebook, chosen: [Skill], rival: Skill, skill: Skill) -> Bool {
  rival.group == skill.group or not fills_group(rules, chosen, skill.group)
}

// The rival is worth more, or it's worth the same and was offered first.
spec fn ranks_above(offered: [Skill], rival: Skill, skill: Skill) -> Bool {
  rival.value > skill.value
    or (rival.value == skill.value and appears_before(offered, rival, skill))
}

// Chooses the most valuable skills that fit the caps. Of two equal values, the earlier one wins.
//
// Taking the best skill that still fits gives the highest total only because each skill has one
// group. With several, this would need a search.
pub fn Selection.best(rules: Rulebook, offered: [Skill]) -> Selection {
  proved require every skill in offered { rules.skills.get(skill.name) == skill }
  claim is_allowed(rules, result.skills) and every skill in result.skills { offered.has(skill) }
  claim every skill in offered {
    result.skills.has(skill)
      or loses_to_group(rules, result.skills, skill)
      or loses_overall(rules, result.skills, skill)
  }

  claim every skill in offered {
    result.skills.has(skill) or every rival in result.skills {
      if stands_in_way(rules, result.skills, rival, skill) { ranks_above(offered, rival, skill) }
    }
  }

  claim result.skills.sorted((a, b) => a.value > b.value)

  var selection = Selection {}
  ranked = offered.sorted_by(skill => -skill.value.units)
  prove every j, later in ranked {
    every i in 0..j { ranks_above(offered, ranked[i], later) }
  }

  for at, skill in ranked {
    invariant is_allowed(rules, selection.skills)
    invariant every chosen in selection.skills { ranked[..at].has(chosen) }
    invariant every seen in ranked[..at] {
      selection.skills.has(seen)
        or loses_to_group(rules, selection.skills, seen)
        or loses_overall(rules, selection.skills, seen)
    }

    invariant every seen in ranked[..at] {
      selection.skills.has(seen) or every rival in selection.skills {
        if stands_in_way(rules, selection.skills, rival, seen) { ranks_above(offered, rival, seen) }
      }
    }

    invariant selection.skills.sorted((a, b) => a.value > b.value)

    if selection.has(skill.name) or selection.is_group_full(rules, skill.group) { continue }
    if is_full(rules.overall_cap, selection.skills.size) { continue }
    selection.add(skill)
  }

  selection
}

pub fn Selection.has(self, name: Str) -> Bool { @names.has(name) }

pub fn Selection.is_group_full(self, rules: Rulebook, group: Str) -> Bool {
  is_full(rules.group_cap(group), @group_sizes.get(group) else 0)
}

fn Selection.add(edit self, skill: Skill) {
  @skills.push(skill)
  @names.add(skill.name)
  @group_sizes.increment(skill.group)
}

fn is_full(cap: Cap, used: Int) -> Bool { cap is some(limit) and used >= limit }
