// The coach's tables. A mistake in them is refused as they're built, so scoring can trust them.
import unicode

// Scores are kept exactly, to the thousandth that judges publish.
pub type Points = Decimal(3)
pub type Value = Points where it >= 0

// The most elements that may count, or none if there's no limit.
pub type Cap = Size?

pub data Skill { name: Text, value: Value, group: Text }

pub type Rulebook {
  pub readonly overall_cap: Cap,
  pub readonly group_caps: Map<Text, Cap> = Map(),
  pub readonly skills: Map<Text, Skill> = Map(),
  skill_name_keys: Set<Text> = Set(),
}
  claim every name, skill in @skills { skill.name == name }

pub type RulebookError =
  | duplicate_group(group: Text)
  | blank_skill_name
  | duplicate_skill(skill: Text)
  | unknown_group(skill: Text, group: Text)

pub RulebookError is Shown {
  fn text(self) -> Text {
    match self {
      :duplicate_group(group) => "the group \"{group}\" is listed twice"
      :blank_skill_name => "a skill has no name"
      :duplicate_skill(skill) => "the skill \"{skill}\" is listed twice"
      :unknown_group(skill, group) =>
        "the skill \"{skill}\" is in the group \"{group}\", which isn't listed"
    }
  }
}

pub fn Rulebook.new(overall_cap: Cap) -> Rulebook { Rulebook { overall_cap } }

pub fn Rulebook.add_group(edit self, name: Str, cap: Cap) {
  if @group_caps.has(name) { fail RulebookError.duplicate_group(name) }
  @group_caps[name] = cap
}

// The skill's group has to be added first, so that a misspelled group can't escape its cap.
pub fn Rulebook.add_skill(edit self, take skill: Skill) {
  // "Back tuck" beside "back tuck" would let one skill earn its value under each spelling.
  key = unicode.name_key(skill.name)
  if key.is_empty() { fail RulebookError.blank_skill_name }
  if @skill_name_keys.has(key) { fail RulebookError.duplicate_skill(skill.name) }
  if not @group_caps.has(skill.group) { fail RulebookError.unknown_group(skill.name, skill.group) }

  @skill_name_keys.add(key)
  @skills[skill.name] = skill
}

pub fn Rulebook.group_cap(self, group: Str) -> Cap { try @group_caps.get(group) }
