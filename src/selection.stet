// Chooses which skills count.
import ./rulebook { Cap, Rulebook, Skill }

pub type Selection {
  // The most valuable comes first.
  pub readonly skills: List<Skill> = [],
  names: Set<Text> = Set(),
  group_sizes: Map<Text, Int> = Map(),
}

// Chooses the most valuable skills that fit the caps. Of two equal values, the earlier one wins.
//
// Taking the best skill that still fits gives the highest total only because each skill has one
// group. With several, this would need a search.
pub fn Selection.best(rules: Rulebook, offered: [Skill]) -> Selection {
  var selection = Selection {}
  for skill in offered.sorted_by(skill => -skill.value.units) {
    if selection.has(skill.name) or selection.is_group_full(rules, skill.group) { continue }
    if is_full(rules.overall_cap, selection.skills.size) { continue }
    selection.add(skill)
  }

  selection
}

pub fn Selection.has(self, name: Str) -> Bool { @names.has(name) }

pub fn Selection.is_group_full(self, rules: Rulebook, group: Str) -> Bool {
  is_full(rules.group_cap(group), @group_sizes.get(group) else 0)
}

fn Selection.add(edit self, skill: Skill) {
  @skills.push(skill)
  @names.add(skill.name)
  @group_sizes.increment(skill.group)
}

fn is_full(cap: Cap, used: Int) -> Bool { cap is some(limit) and used >= limit }
