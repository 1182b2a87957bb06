// The coach's tables. A mistake in them is refused as they're built, so scoring can trust them.
import unicode
import ./name_index { NameIndex }
import ./spelling { spelling_key }

// Scores are kept exactly, to the thousandth that judges publish.
pub type Points = Decimal(3)
pub type Value = Points where it >= 0

// The most elements that may count, or none if there's no limit.
pub type Cap = Size?

pub data Skill { name: Text, value: Value, group: Text }

// Two or more skills that earn a bonus when they're performed back to back, in this order.
pub data Connection { skills: List<Text>, bonus: Value }

// A bonus for any skills that are performed back to back and fit these steps, one for each.
pub data ConnectionRule { name: Text, bonus: Value, steps: List<Step>, any_order: Bool = false }

// A skill fits a step if it meets all that's given, limits included.
pub data Step {
  skill: Text? = none,
  group: Text? = none,
  min_value: Value? = none,
  max_value: Value? = none,
}

// How often a connection pays, if a routine has it more than once.
pub type ConnectionsPay = once | every_time

pub type Rulebook {
  pub readonly overall_cap: Cap,
  pub readonly connections_pay: ConnectionsPay,
  pub readonly group_caps: Map<Text, Cap> = Map(),
  pub readonly skills: Map<Text, Skill> = Map(),
  pub readonly connections: List<Connection> = [],
  pub readonly connection_rules: List<ConnectionRule> = [],
  // The names of a routine's rows that aren't elements, such as "pose".
  pub readonly choreography: Set<Text> = Set(),
  group_names: NameIndex = NameIndex(),
  skill_names: NameIndex = NameIndex(),
  rule_names: NameIndex = NameIndex(),
  choreography_names: NameIndex = NameIndex(),
  connected_skills: Set<List<Text>> = Set(),
}
  claim every name, skill in @skills { skill.name == name }

  // Each skill's group is listed, so none escapes its cap.
  claim every _, skill in @skills { @group_caps.has(skill.group) }

  // No skill is there under two spellings, which could each earn its value.
  claim every name, _ in @skills {
    every other, _ in @skills { name == other or spelling_key(name) != spelling_key(other) }
  }

  // Nor is a group, which would have a cap under each.
  claim every name, _ in @group_caps {
    every other, _ in @group_caps { name == other or spelling_key(name) != spelling_key(other) }
  }

  // No connection is there twice, which would let it pay twice.
  claim @connections.all_distinct(connection => connection.skills)
  claim every connection in @connections {
    connection.skills.size >= 2 and every name in connection.skills { @skills.has(name) }
  }

  // A rule's name says which rule it is, and no rule pays for a single element.
  claim @connection_rules.all_distinct(rule => spelling_key(rule.name))
  claim every rule in @connection_rules { rule.steps.size >= 2 }

  // No choreography is a skill, in any spelling, or is there under two.
  claim every name in @choreography {
    every skill, _ in @skills { spelling_key(name) != spelling_key(skill) }
  }

  claim every name in @choreography {
    every other in @choreography { name == other or spelling_key(name) != spelling_key(other) }
  }

  // The private fields are only indexes of the tables.
  claim every name: Text {
    @group_names.lists(name) == @group_caps.has(name)
      and @skill_names.lists(name) == @skills.has(name)
      and @rule_names.lists(name) == @connection_rules.any(rule => rule.name == name)
      and @choreography_names.lists(name) == @choreography.has(name)
  }

  claim every skills: List<Text> {
    @connected_skills.has(skills) == @connections.any(connection => connection.skills == skills)
  }

pub type RulebookError =
  | duplicate_group(group: Text)
  | blank_skill_name
  | padded_skill_name(skill: Text)
  | duplicate_skill(skill: Text)
  | unknown_group(skill: Text, group: Text)
  | short_connection(skills: List<Text>)
  | duplicate_connection(skills: List<Text>)
  | unknown_skill_in_connection(skill: Text)
  | blank_rule_name
  | duplicate_rule(rule: Text)
  | short_rule(rule: Text)
  | unknown_skill_in_rule(rule: Text, skill: Text)
  | unknown_group_in_rule(rule: Text, group: Text)
  | minimum_above_maximum(rule: Text)
  | blank_choreography_name
  | padded_choreography_name(name: Text)
  | duplicate_choreography(name: Text)
  | both_skill_and_choreography(name: Text)

pub RulebookError is Shown {
  fn text(self) -> Text {
    match self {
      :duplicate_group(group) => "the group \"{group}\" is listed twice"
      :blank_skill_name => "a skill has no name"
      :padded_skill_name(skill) => "the skill \"{skill}\" begins or ends with a space"
      :duplicate_skill(skill) => "the skill \"{skill}\" is listed twice"
      :unknown_group(skill, group) =>
        "the skill \"{skill}\" is in the group \"{group}\", which isn't listed"
      :short_connection(skills) => "the connection \"{joined(skills)}\" needs at least two skills"
      :duplicate_connection(skills) => "the connection \"{joined(skills)}\" is listed twice"
      :unknown_skill_in_connection(skill) =>
        "a connection has \"{skill}\", which isn't in the table of skills"
      :blank_rule_name => "a connection rule has no name"
      :duplicate_rule(rule) => "the connection rule \"{rule}\" is listed twice"
      :short_rule(rule) => "the connection rule \"{rule}\" needs at least two steps"
      :unknown_skill_in_rule(rule, skill) =>
        "the connection rule \"{rule}\" has \"{skill}\", which isn't in the table of skills"
      :unknown_group_in_rule(rule, group) =>
        "the connection rule \"{rule}\" has the group \"{group}\", which isn't listed"
      :minimum_above_maximum(rule) =>
        "the connection rule \"{rule}\" has a step whose min_value is above its max_value"
      :blank_choreography_name => "a name in the list of choreography is blank"
      :padded_choreography_name(name) => "the choreography \"{name}\" begins or ends with a space"
      :duplicate_choreography(name) => "the choreography \"{name}\" is listed twice"
      :both_skill_and_choreography(name) =>
        "\"{name}\" is listed both as a skill and as choreography"
    }
  }
}

pub fn Connection.name(self) -> Text { joined(@skills) }

fn joined(skills: [Text]) -> Text { skills.join(" + ") }

pub fn Rulebook.new(overall_cap: Cap, connections_pay: ConnectionsPay = :once) -> Rulebook {
  claim result.overall_cap == overall_cap and result.connections_pay == connections_pay
  claim result.group_caps.is_empty() and result.skills.is_empty() and result.connections.is_empty()
  claim result.connection_rules.is_empty() and result.choreography.is_empty()

  Rulebook { overall_cap, connections_pay }
}

// Each `add_` method says just when it refuses, that it otherwise stores what it's given, and that
// it changes nothing else.
pub fn Rulebook.add_group(edit self, name: Str, cap: Cap) fails RulebookError {
  claim fails == any other, _ in old @group_caps { spelling_key(other) == spelling_key(name) }
  claim if fails { identical(self, old self) }
  claim if succeeds { @group_caps.get(name) is some(stored) and stored == cap }
  claim every other: Text {
    other == name or @group_caps.get(other) == (old @group_caps).get(other)
  }

  claim identical(self, Rulebook { ..old self, group_caps: @group_caps, group_names: @group_names })

  key = spelling_key(name)
  if @group_names.is_taken(key) { fail RulebookError.duplicate_group(name) }

  @group_names.add(key, name)
  @group_caps[name] = cap
}

// The skill's group has to be added first, so that a misspelled group can't escape its cap.
pub fn Rulebook.add_skill(edit self, take skill: Skill) fails RulebookError {
  claim fails
    == (spelling_key(skill.name).is_empty()
      or unicode.trim(skill.name) != skill.name
      or not @group_caps.has(skill.group)
      or (any name in @choreography { spelling_key(name) == spelling_key(skill.name) })
      or any name, _ in old @skills { spelling_key(name) == spelling_key(skill.name) })
  claim if fails { identical(self, old self) }
  claim if succeeds {
    not (old @skills).has(skill.name) and @skills.get(skill.name) == skill
  }

  claim every other: Text {
    other == skill.name or @skills.get(other) == (old @skills).get(other)
  }

  claim identical(self, Rulebook { ..old self, skills: @skills, skill_names: @skill_names })

  // "Back tuck" beside "back tuck" would let one skill earn its value under each spelling.
  key = spelling_key(skill.name)
  if key.is_empty() { fail RulebookError.blank_skill_name }
  if @skill_names.is_taken(key) { fail RulebookError.duplicate_skill(skill.name) }
  if @choreography_names.is_taken(key) {
    fail RulebookError.both_skill_and_choreography(skill.name)
  }

  // A routine file's cells are trimmed, so it could never name such a skill.
  if unicode.trim(skill.name) != skill.name { fail RulebookError.padded_skill_name(skill.name) }
  if not @group_caps.has(skill.group) { fail RulebookError.unknown_group(skill.name, skill.group) }

  @skill_names.add(key, skill.name)
  @skills[skill.name] = skill
}

// The connection's skills have to be added first.
pub fn Rulebook.add_connection(edit self, take connection: Connection) fails RulebookError {
  claim fails
    == (connection.skills.size < 2
      or (old @connections).any(other => other.skills == connection.skills)
      or connection.skills.any(name => not @skills.has(name)))
  claim if fails { identical(self, old self) }
  claim if succeeds { @connections == old @connections + [connection] }
  claim identical(self, Rulebook {
    ..old self,
    connections: @connections,
    connected_skills: @connected_skills,
  })

  skills = connection.skills
  if skills.size < 2 { fail RulebookError.short_connection(skills) }
  if @connected_skills.has(skills) { fail RulebookError.duplicate_connection(skills) }
  for name in skills {
    if not @skills.has(name) { fail RulebookError.unknown_skill_in_connection(name) }
  }

  @connected_skills.add(skills)
  @connections.push(connection)
}

// The skills and groups that the rule names have to be added first.
pub fn Rulebook.add_connection_rule(edit self, take rule: ConnectionRule) fails RulebookError {
  claim fails
    == (spelling_key(rule.name).is_empty()
      or (any other in old @connection_rules {
        spelling_key(other.name) == spelling_key(rule.name)
      })
      or rule.steps.size < 2
      or any step in rule.steps {
        (step.skill is some(skill) and not @skills.has(skill))
          or (step.group is some(group) and not @group_caps.has(group))
          or (step.min_value is some(low) and step.max_value is some(high) and low > high)
      })

  claim if fails { identical(self, old self) }
  claim if succeeds { @connection_rules == old @connection_rules + [rule] }
  claim identical(self, Rulebook {
    ..old self,
    connection_rules: @connection_rules,
    rule_names: @rule_names,
  })

  key = spelling_key(rule.name)
  if key.is_empty() { fail RulebookError.blank_rule_name }
  if @rule_names.is_taken(key) { fail RulebookError.duplicate_rule(rule.name) }
  if rule.steps.size < 2 { fail RulebookError.short_rule(rule.name) }
  for step in rule.steps {
    if step.skill is some(skill) and not @skills.has(skill) {
      fail RulebookError.unknown_skill_in_rule(rule.name, skill)
    }

    if step.group is some(group) and not @group_caps.has(group) {
      fail RulebookError.unknown_group_in_rule(rule.name, group)
    }

    if step.min_value is some(low) and step.max_value is some(high) and low > high {
      fail RulebookError.minimum_above_maximum(rule.name)
    }
  }

  @rule_names.add(key, rule.name)
  @connection_rules.push(rule)
}

pub fn Rulebook.add_choreography(edit self, name: Str) fails RulebookError {
  claim fails
    == (spelling_key(name).is_empty()
      or unicode.trim(name) != name
      or (any other in old @choreography { spelling_key(other) == spelling_key(name) })
      or any skill, _ in @skills { spelling_key(skill) == spelling_key(name) })
  claim if fails { identical(self, old self) }
  claim if succeeds {
    every other: Text {
      @choreography.has(other) == (other == name or (old @choreography).has(other))
    }
  }

  claim identical(self, Rulebook {
    ..old self,
    choreography: @choreography,
    choreography_names: @choreography_names,
  })

  key = spelling_key(name)
  if key.is_empty() { fail RulebookError.blank_choreography_name }
  if @choreography_names.is_taken(key) { fail RulebookError.duplicate_choreography(name) }
  if @skill_names.is_taken(key) { fail RulebookError.both_skill_and_choreography(name) }
  if unicode.trim(name) != name { fail RulebookError.padded_choreography_name(name) }

  @choreography_names.add(key, name)
  @choreography.add(name)
}

// The choreography whose name counts as the same as this one, spelled as it's listed.
pub fn Rulebook.choreography_like(self, name: Str) -> Text? {
  claim match result {
    some(listed) => @choreography.has(listed) and spelling_key(listed) == spelling_key(name)
    none => every listed in @choreography { spelling_key(listed) != spelling_key(name) }
  }

  @choreography_names.spelling(spelling_key(name))
}

pub fn Rulebook.lists_connection(self, skills: [Text]) -> Bool { @connected_skills.has(skills) }

pub fn Rulebook.group_cap(self, group: Str) -> Cap {
  require @group_caps.has(group)

  @group_caps[group]
}
