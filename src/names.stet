// Checks a routine's names against the rulebook, before anything is scored.
import ./numbering { Numbering }
import ./routine { Element }
import ./rulebook { Rulebook }
import ./spelling { spelling_key }

// A recognized element names a skill that the rulebook doesn't have.
pub data UnknownSkill { position: Size, number: Size, skill: Text }

pub UnknownSkill is Shown {
  fn text(self) -> Text {
    "element {@number}, \"{@skill}\", isn't in the table of skills"
  }
}

// A row's name counts as the same as listed choreography, but isn't spelled exactly so.
pub data MisspelledChoreography { position: Size, name: Text, listed: Text }

pub MisspelledChoreography is Shown {
  fn text(self) -> Text {
    "the row \"{@name}\" has to be spelled \"{@listed}\", as in the list of choreography"
  }
}

spec fn is_like_choreography(rules: Rulebook, name: Str) -> Bool {
  any listed in rules.choreography { spelling_key(listed) == spelling_key(name) }
}

// Some row is misspelled choreography, or is a recognized element that isn't in the table.
pub spec fn has_wrong_name(rules: Rulebook, routine: [Element]) -> Bool {
  any row in routine {
    not rules.choreography.has(row.skill)
      and (is_like_choreography(rules, row.skill)
        or (row.is_recognized and not rules.skills.has(row.skill)))
  }
}

// The first wrong name is misspelled choreography, and the error gives both spellings.
pub spec fn is_first_misspelled(
  rules: Rulebook,
  routine: [Element],
  misspelled: MisspelledChoreography,
) -> Bool {
  misspelled.position < routine.size
    and routine[misspelled.position].skill == misspelled.name
    and not rules.choreography.has(misspelled.name)
    and rules.choreography.has(misspelled.listed)
    and spelling_key(misspelled.listed) == spelling_key(misspelled.name)
    and not has_wrong_name(rules, routine[..misspelled.position])
}

// The first wrong name is an unknown skill's, and the error gives it and its number.
pub spec fn is_first_unknown(rules: Rulebook, routine: [Element], unknown: UnknownSkill) -> Bool {
  unknown.position < routine.size
    and routine[unknown.position].is_recognized
    and routine[unknown.position].skill == unknown.skill
    and not rules.skills.has(unknown.skill)
    and not is_like_choreography(rules, unknown.skill)
    and not has_wrong_name(rules, routine[..unknown.position])
    and unknown.number
      == unknown.position
        + 1
        - routine[..unknown.position].count(row => rules.choreography.has(row.skill))
}

pub fn check_names(rules: Rulebook, routine: [Element]) {
  claim fails == has_wrong_name(rules, routine)
  claim if fails UnknownSkill(unknown) { is_first_unknown(rules, routine, unknown) }
  claim if fails MisspelledChoreography(row) { is_first_misspelled(rules, routine, row) }

  for position, row in routine {
    if rules.choreography.has(row.skill) or rules.skills.has(row.skill) { continue }
    if rules.choreography_like(row.skill) is some(listed) {
      fail MisspelledChoreography { position, name: row.skill, listed }
    }

    if row.is_recognized {
      numbering =
        Numbering(routine[..position + 1], other => not rules.choreography.has(other.skill))
      prove numbering.number(position)
        == routine[..position].count(other => not rules.choreography.has(other.skill)) + 1
      prove routine[..position].count(other => not rules.choreography.has(other.skill))
        == position - routine[..position].count(other => rules.choreography.has(other.skill))
      fail UnknownSkill { position, number: numbering.number(position), skill: row.skill }
    }
  }
}
