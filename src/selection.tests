import ./rulebook { Value }

fn capped(overall: Cap, acro: Cap, dance: Cap) -> Rulebook {
  var rules = Rulebook(overall)
  rules.add_group("acro", acro)
  rules.add_group("dance", dance)
  rules
}

fn acro(name: Str, value: Value) -> Skill { Skill { name, value, group: "acro" } }
fn dance(name: Str, value: Value) -> Skill { Skill { name, value, group: "dance" } }

// `Selection.best` requires the offered skills to be in the rulebook, so this lists them first.
fn choose(take rules: Rulebook, offered: [Skill]) -> List<Skill> {
  for skill in offered {
    if not rules.skills.has(skill.name) { rules.add_skill(skill) }
  }

  Selection.best(rules, offered).skills
}

fn chosen_names(rules: Rulebook, offered: [Skill]) -> List<Text> {
  choose(rules, offered).map(skill => skill.name)
}

test "a later, more valuable skill takes the place of an earlier one" {
  offered = [acro("tuck", 0.3), dance("leap", 0.2), acro("layout", 0.5)]
  expect chosen_names(capped(2, none, none), offered) == ["layout", "tuck"]
}

test "a full group leaves its place to a cheaper skill of another group" {
  offered = [acro("tuck", 0.3), dance("leap", 0.2), acro("layout", 0.5)]
  expect chosen_names(capped(2, 1, none), offered) == ["layout", "leap"]
}

test "a tie goes to the earlier skill" {
  offered = [dance("turn", 0.3), acro("tuck", 0.3), dance("leap", 0.3)]
  expect chosen_names(capped(2, none, none), offered) == ["turn", "tuck"]
  expect chosen_names(capped(none, none, 1), offered) == ["turn", "tuck"]
}

test "a cap of zero lets nothing in" {
  offered = [acro("tuck", 0.3), dance("leap", 0.2)]
  expect chosen_names(capped(0, none, none), offered).is_empty()
  expect chosen_names(capped(none, 0, none), offered) == ["leap"]
}

test "a skill that's offered twice is chosen once" {
  expect chosen_names(capped(none, none, none), [acro("tuck", 0.3), acro("tuck", 0.3)]) == ["tuck"]
}

// Small ranges make ties and full groups common.
type Few = Int where 0 <= it <= 4
data Draw { tenths: Few, is_acro: Bool }

test "no subset within the caps is worth more" (
  draws: [Draw; 7],
  overall: Few?,
  acro_cap: Few?,
  dance_cap: Few?,
) {
  offered = List.filled_by(7, i => Skill {
    name: "skill {i}",
    value: Value.units(draws[i].tenths * 100),
    group: if draws[i].is_acro { "acro" } else { "dance" },
  })

  var best = 0, allowed = List<List<Skill>>()
  for mask in 0..128 {
    var subset = List<Skill>()
    for i, skill in offered {
      if ((mask >> i) & 1) == 1 { subset.push(skill) }
    }

    if subset.size > (overall else 7) { continue }
    if subset.count(skill => skill.group == "acro") > (acro_cap else 7) { continue }
    if subset.count(skill => skill.group == "dance") > (dance_cap else 7) { continue }
    best = max(best, subset.sum(skill => skill.value.units))
    allowed.push(subset)
  }

  chosen = choose(capped(overall, acro_cap, dance_cap), offered)
  expect allowed.has(chosen.sorted_by(skill => skill.name[..]))
  expect chosen.sum(skill => skill.value.units) == best
}
