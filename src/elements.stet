// Decides which of a routine's elements count, and why the others don't.
import ./routine { Element }
import ./rulebook { Rulebook, Skill }
import ./selection { Selection }

pub type Verdict =
  | counted
  | unrecognized
  // `first` is the position of the skill's first recognized performance.
  | repeat(first: Size)
  | group_full
  | routine_full

pub data Credit {
  // One for each element, in the order performed.
  verdicts: List<Verdict>,
  // The skills of the counted elements, with the most valuable first.
  counted: List<Skill>,
}

// A recognized element names a skill that the rulebook doesn't have.
pub data UnknownSkill { position: Size, skill: Text }

pub UnknownSkill is Shown {
  fn text(self) -> Text {
    "element {@position + 1}, \"{@skill}\", isn't in the table of skills"
  }
}

pub fn credit(rules: Rulebook, routine: [Element]) -> Credit {
  var first_positions = Map<Text, Size>(), offered = List<Skill>()
  for position, element in routine {
    if not element.is_recognized or first_positions.has(element.skill) { continue }
    skill = rules.skills.get(element.skill)
      else fail UnknownSkill { position, skill: element.skill }
    first_positions[element.skill] = position
    offered.push(skill)
  }

  chosen = Selection.best(rules, offered)
  var verdicts = List<Verdict>()
  for position, element in routine {
    verdicts.push(
      if not element.is_recognized {
        :unrecognized
      } else if first_positions[element.skill] != position {
        :repeat(first_positions[element.skill])
      } else {
        first_verdict(rules, chosen, rules.skills[element.skill])
      }
    )
  }

  Credit { verdicts, counted: chosen.skills }
}

// The verdict on a skill's first recognized performance. If both caps are full, the group's is
// named, since raising the overall cap wouldn't help.
fn first_verdict(rules: Rulebook, chosen: Selection, skill: Skill) -> Verdict {
  if chosen.has(skill.name) { return :counted }
  if chosen.is_group_full(rules, skill.group) { :group_full } else { :routine_full }
}
