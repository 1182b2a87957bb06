// Reads a rulebook from JSON. README.md describes the format.
import json { Json }
import ./rulebook { Cap, Connection, ConnectionRule, ConnectionsPay, Rulebook, Skill }

data Tables {
  overall_cap: Cap,
  connections_pay: ConnectionsPay = :once,
  groups: List<Group>,
  skills: List<Skill>,
  connections: List<Connection> = [],
  connection_rules: List<ConnectionRule> = [],
  choreography: List<Text> = [],
}

data Group { name: Text, cap: Cap }

Tables is Json

pub fn parse(source: [u8]) -> Rulebook {
  // The rulebook has all that the file's tables have, unchanged, and nothing else.
  claim if succeeds {
    json.decode_strict<Tables>(source) returns tables
      and result.overall_cap == tables.overall_cap
      and result.connections_pay == tables.connections_pay
      and has_just_groups(result, tables.groups)
      and has_just_skills(result, tables.skills)
      and result.connections == tables.connections
      and result.connection_rules == tables.connection_rules
      and has_just_choreography(result, tables.choreography)
  }

  // Strict, since a misspelled "cap" would otherwise mean that there's no limit.
  tables = json.decode_strict<Tables>(source)
  var rules = Rulebook(tables.overall_cap, tables.connections_pay)
  for at, group in tables.groups {
    invariant has_just_groups(rules, tables.groups[..at])

    rules.add_group(group.name, group.cap)
  }

  for at, skill in tables.skills {
    invariant has_just_skills(rules, tables.skills[..at])

    rules.add_skill(skill)
  }

  for at, connection in tables.connections {
    invariant rules.connections == tables.connections[..at]

    rules.add_connection(connection)
  }

  for at, rule in tables.connection_rules {
    invariant rules.connection_rules == tables.connection_rules[..at]

    rules.add_connection_rule(rule)
  }

  for at, name in tables.choreography {
    invariant has_just_choreography(rules, tables.choreography[..at])

    rules.add_choreography(name)
  }

  rules
}

spec fn has_just_groups(rules: Rulebook, groups: [Group]) -> Bool {
  (every group in groups {
    rules.group_caps.get(group.name) is some(cap) and cap == group.cap
  }) and every name, _ in rules.group_caps { groups.any(group => group.name == name) }
}

spec fn has_just_skills(rules: Rulebook, skills: [Skill]) -> Bool {
  (every skill in skills { rules.skills.get(skill.name) == skill })
    and every _, skill in rules.skills { skills.has(skill) }
}

spec fn has_just_choreography(rules: Rulebook, names: [Text]) -> Bool {
  every name: Text { rules.choreography.has(name) == names.has(name) }
}
