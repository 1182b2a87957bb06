// A routine's elements as the coach numbers them, with the choreography left out.
import ./numbering { Numbering }
import ./routine { Element }
import ./rulebook { Rulebook }

pub type Lineup {
  // The name of each element, in order.
  skills: List<Text>,
  numbering: Numbering,
}

spec fn skills_in(rules: Rulebook, rows: [Element]) -> [Text] {
  rows.filter(row => not rules.choreography.has(row.skill)).map(row => row.skill)
}

// The names of this many consecutively numbered elements, of which the first is at `start`.
pub spec fn stretch_at(rules: Rulebook, routine: [Element], start: Int, size: Int) -> [Text]? {
  opaque

  claim if result is some(skills) {
    0 <= start < routine.size
      and start + size <= routine.size
      and skills.size == size
      and (every name in skills { name.size <= Size.max_items() })
      and not rules.choreography.has(routine[start].skill)
  }

  // Where there's no choreography, they're simply the next rows.
  claim if 0 <= start < start + size <= routine.size
      and every at in start..start + size { not rules.choreography.has(routine[at].skill) } {
    result is some(skills) and every i, name in skills { routine[start + i].skill == name }
  }

  row = try routine.get(start)
  if rules.choreography.has(row.skill) { return none }
  all = skills_in(rules, routine)
  first = skills_in(rules, routine[..start]).size
  if 0 < size <= routine.size - start { proof splits_around(rules, routine, start, start + size) }
  if first <= first + size <= all.size { all[first..first + size] } else { none }
}

// Rows that have no choreography among them are all in the lineup, side by side.
proof fn splits_around(rules: Rulebook, routine: [Element], start: Int, end: Int) {
  require 0 <= start <= end <= routine.size

  spec all = skills_in(rules, routine)
  spec first = skills_in(rules, routine[..start]).size
  claim if every at in start..end { not rules.choreography.has(routine[at].skill) } {
    first + end - start <= all.size
      and every i in 0..end - start { all[first + i] == routine[start + i].skill }
  }

  if every at in start..end { not rules.choreography.has(routine[at].skill) } {
    prove routine == routine[..start] + routine[start..end] + routine[end..]
  }
}

pub spec fn Lineup.is_of(self, rules: Rulebook, routine: [Element]) -> Bool {
  @numbering.counts.size == routine.size + 1 and every start in 0..routine.size {
    every size: Size {
      @stretch(start, size) == stretch_at(rules, routine, start, size)
    }
  }
}

pub fn Lineup.new(rules: Rulebook, routine: [Element]) -> Lineup {
  claim result.is_of(rules, routine)

  numbering = Numbering(routine, row => not rules.choreography.has(row.skill))
  prove every position, row in routine {
    numbering.counts[position] == skills_in(rules, routine[..position]).size
      and numbering.counts[position + 1]
        == numbering.counts[position] + if rules.choreography.has(row.skill) { 0 } else { 1 }
  }

  var skills = List<Text>()
  for position, row in routine {
    invariant skills == skills_in(rules, routine[..position])

    if numbering.is_element(position) { skills.push(row.skill) }
  }

  Lineup { skills, numbering }
}

// There's no stretch from a row of choreography, or if too few elements are left.
pub fn Lineup.stretch(self, start: Size, size: Size) -> [Text]? {
  proved require start + 1 < @numbering.counts.size

  if not @numbering.is_element(start) { return none }
  first = @numbering.number(start) - 1
  if first + size <= @skills.size { @skills[first..first + size] } else { none }
}
