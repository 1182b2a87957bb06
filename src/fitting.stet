// Decides which connection rule a stretch of skills gets. How they were performed plays no part.
import ./any_order { fits_in_any_order, meets_in_any_order }
import ./rulebook { ConnectionRule, Rulebook, Skill }
import ./steps { fits_in_order, meets_in_order }

spec fn meets_rule(skills: [Skill], rule: ConnectionRule) -> Bool {
  opaque

  claim if result { skills.size == rule.steps.size }

  if rule.any_order {
    meets_in_any_order(skills, rule.steps)
  } else {
    meets_in_order(skills, rule.steps)
  }
}

// The skills fit this rule, and none that's worth more.
spec fn is_largest_fit(rules: [ConnectionRule], skills: [Skill], rule: ConnectionRule) -> Bool {
  meets_rule(skills, rule)
    and every other in rules { other.bonus <= rule.bonus or not meets_rule(skills, other) }
}

// The first of the largest rules that these skills fit. There's none if they're listed by name as a
// connection, or if one of them isn't in the table.
pub spec fn rule_due(rules: Rulebook, names: [Text]) -> ConnectionRule? {
  opaque

  claim if result is some(rule) {
    rules.connection_rules.has(rule)
      and rule.steps.size == names.size
      and (every name in names { rules.skills.has(name) })
      and every connection in rules.connections { connection.skills != names }
  }

  if any connection in rules.connections { connection.skills == names } { return none }
  if any name in names { not rules.skills.has(name) } { return none }
  skills = names.map(name => rules.skills[name])
  at = try rules.connection_rules.find_where(
    rule => is_largest_fit(rules.connection_rules, skills, rule)
  )
  rules.connection_rules[at]
}

pub fn rule_for(rules: Rulebook, names: [Text]) -> read ConnectionRule? {
  claim result == rule_due(rules, names)

  if rules.lists_connection(names) or names.any(name => not rules.skills.has(name)) { return none }
  skills = names.map(name => rules.skills[name])
  rules.connection_rules[try find_largest_fit(rules.connection_rules, skills)]
}

fn find_largest_fit(rules: [ConnectionRule], skills: [Skill]) -> Size? {
  claim result == rules.find_where(rule => is_largest_fit(rules, skills, rule))

  var best: Size? = none
  for at, rule in rules {
    invariant match best {
      some(found) => found < at and meets_rule(skills, rules[found]) and every i in 0..at {
        if meets_rule(skills, rules[i]) {
          rules[i].bonus < rules[found].bonus
            or (rules[i].bonus == rules[found].bonus and found <= i)
        }
      }
      none => every i in 0..at { not meets_rule(skills, rules[i]) }
    }

    if best is some(earlier) and rules[earlier].bonus >= rule.bonus { continue }
    if fits_rule(skills, rule) { best = at }
  }

  best
}

fn fits_rule(skills: [Skill], rule: ConnectionRule) -> Bool {
  claim result == meets_rule(skills, rule)

  if rule.any_order {
    fits_in_any_order(skills, rule.steps)
  } else {
    fits_in_order(skills, rule.steps)
  }
}
