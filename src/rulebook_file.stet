// Reads a rulebook from JSON. examples/beam.json has every part of the format.
import json { Json }
import ./rulebook { Cap, Connection, ConnectionsPay, Rulebook, Skill }

data Tables {
  overall_cap: Cap,
  connections_pay: ConnectionsPay = :once,
  groups: List<Group>,
  skills: List<Skill>,
  connections: List<Connection> = [],
}

data Group { name: Text, cap: Cap }

Tables is Json

pub fn parse(source: [u8]) -> Rulebook {
  // Strict, since a misspelled "cap" would otherwise mean that there's no limit.
  tables = json.decode_strict<Tables>(source)
  var rules = Rulebook(tables.overall_cap, tables.connections_pay)
  for group in tables.groups { rules.add_group(group.name, group.cap) }
  for skill in tables.skills { rules.add_skill(skill) }
  for connection in tables.connections { rules.add_connection(connection) }
  rules
}
