// Decides which connection rule a stretch of skills gets. How they were performed plays no part.
import ./any_order { fits_in_any_order, meets_in_any_order }
import ./rulebook { ConnectionRule, Rulebook, Skill }
import ./steps { fits_in_order, meets_in_order }

spec fn meets_rule(skills: [Skill], rule: ConnectionRule) -> Bool {
  if rule.any_order {
    meets_in_any_order(skills, rule.steps)
  } else {
    meets_in_order(skills, rule.steps)
  }
}

// The skills fit this rule, and none that's worth more.
spec fn is_largest_fit(rules: [ConnectionRule], skills: [Skill], rule: ConnectionRule) -> Bool {
  meets_rule(skills, rule)
    and every other in rules { other.bonus <= rule.bonus or not meets_rule(skills, other) }
}

// The first of the largest rules that these skills fit. There's none if they're listed by name as a
// connection, or if one of them isn't in the table.
pub spec fn rule_due(rules: Rulebook, names: [Text]) -> ConnectionRule? {
  if any connection in rules.connections { connection.skills == names } { return none }
  if any name in names { not rules.skills.has(name) } { return none }
  skills = names.map(name => rules.skills[name])
  at = try rules.connection_rules.find_where(
    rule => is_largest_fit(rules.connection_rules, skills, rule)
  )
  rules.connection_rules[at]
}

pub fn rule_for(rules: Rulebook, names: [Text]) -> read ConnectionRule? {
  claim result == rule_due(rules, names)

  if rules.lists_connection(names) or names.any(name => not rules.skills.has(name)) { return none }
  skills = names.map(name => rules.skills[name])
  rules.connection_rules[try find_largest_fit(rules.connection_rules, skills)]
}

fn find_largest_fit(rules: [ConnectionRule], skills: [Skill]) -> Size? {
  var best: Size? = none
  for at, rule in rules {
    if best is some(earlier) and rules[earlier].bonus >= rule.bonus { continue }
    if fits_rule(skills, rule) { best = at }
  }

  best
}

fn fits_rule(skills: [Skill], rule: ConnectionRule) -> Bool {
  claim result == meets_rule(skills, rule)

  if rule.any_order {
    fits_in_any_order(skills, rule.steps)
  } else {
    fits_in_order(skills, rule.steps)
  }
}
