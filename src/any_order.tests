import ./rulebook { Value }

fn acro(thousandths: Size) -> Skill {
  Skill { name: "{thousandths}", value: Value.units(thousandths), group: "acro" }
}

fn between(low: Size, high: Size) -> Step {
  Step { min_value: Value.units(low), max_value: Value.units(high) }
}

test "a step gives up its skill to a later step that has no other" {
  expect fits_in_any_order([acro(5), acro(1)], [Step {}, between(5, 5)])
  expect not fits_in_any_order([acro(5), acro(1)], [between(2, 9), between(5, 5)])
}

test "twenty steps can all trade along one chain" {
  // Step i takes skill i, until the last step turns out to need skill 0.
  skills = List.filled_by(20, i => acro(i))
  steps = List.filled_by(20, i => if i < 19 { between(i, i + 1) } else { between(0, 0) })
  expect fits_in_any_order(skills, steps)
}

test "twenty steps that only just fail are answered without trying every order" {
  skills = List.filled_by(20, i => acro(i))
  expect not fits_in_any_order(skills, List.filled(20, between(0, 18)))
  expect not fits_in_any_order(skills, List.filled(18, Step {}) + List.filled(2, between(0, 0)))
}

// Tries each skill for the first step, and so on. The steps here have only limits and a group.
fn has_an_order(skills: [Skill], steps: [Step]) -> Bool {
  step = steps.first() else return true
  for at, skill in skills {
    is_within = (step.min_value else 0) <= skill.value <= (step.max_value else 1)
    if not is_within or (step.group else skill.group) != skill.group { continue }
    if has_an_order(skills[..at] + skills[at + 1..], steps[1..]) { return true }
  }

  false
}

test "every set of four steps over four values matches trying every order" {
  var spans = List<Step>()
  for high in 0..4 {
    for low in 0..=high { spans.push(between(low, high)) }
  }

  skills = each([0, 1, 2, 3], [2, 0, 3, 1], [1, 2, 1, 2], [3, 3, 0, 1]).map(value => acro(value))
  for code in 0..10_000 {
    steps = List.filled_by(4, at => spans[code / 10.pow(at) % 10])
    expect fits_in_any_order(skills, steps) == has_an_order(skills, steps)
  }
}

type Small = Int where 0 <= it <= 3

// A skill and a step around it, so that the steps usually fit, though not in the order drawn.
data Pair { value: Small, is_dance: Bool, below: Small, above: Small, needs_group: Bool, rank: u8 }

test "seven shuffled steps match trying every order" (pairs: [Pair; 7], stranger: Small?) {
  var skills = pairs.map(pair => Skill { ..acro(pair.value), group: "{pair.is_dance}" })
  steps = pairs.sorted_by(pair => pair.rank).map(pair => Step {
    ..between(max(pair.value - pair.below, 0), pair.value + pair.above),
    group: if pair.needs_group { "{pair.is_dance}" } else { none },
  })

  expect fits_in_any_order(skills, steps)
  if stranger is some(value) { skills[0].value = Value.units(value) }
  expect fits_in_any_order(skills, steps) == has_an_order(skills, steps)
}
