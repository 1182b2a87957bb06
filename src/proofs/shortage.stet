// Shows that a search that runs out of steps to ask has proved that no order fits. The steps that
// it asked, with the one that it was seating, outnumber the skills that fit any of them.
part of any_order

// Each skill that fits this step is held by a step that was asked.
spec fn has_asked_all(held: [Skill], is_asked: [Bool], step: Step) -> Bool {
  every holder, skill in held {
    if meets(skill, step) { holder < is_asked.size and is_asked[holder] }
  }
}

spec fn is_wanted(skill: Skill, steps: [Step], is_asked: [Bool]) -> Bool {
  any i, step in steps {
    (i == is_asked.size or (i < is_asked.size and is_asked[i])) and meets(skill, step)
  }
}

proof fn no_order_fits(held: [Skill], steps: [Step], is_asked: [Bool]) {
  require is_asked.size < held.size == steps.size
  require has_asked_all(held, is_asked, steps[is_asked.size])
  require every i, asked in is_asked {
    if asked { has_asked_all(held, is_asked, steps[i]) }
  }

  claim not meets_in_any_order(held, steps)

  prove every order: List<Skill> {
    if meets_in_order(order, steps) { not is_permutation(order, held) }
  } by {
    // An order that fits would have more wanted skills than `held`, but reordering can't add any.
    sum_less(held, order, is_asked.size, skill => Int(is_wanted(skill, steps, is_asked)))
    permutation_sum(order, held, skill => Int(is_wanted(skill, steps, is_asked)))
  }
}

proof fn sum_less(a: [Skill], b: [Skill], at: Int, f: fn(Skill) -> Int) {
  require 0 <= at < a.size == b.size, f(a[at]) < f(b[at])
  require every i in 0..a.size { f(a[i]) <= f(b[i]) }
  claim a.sum(f) < b.sum(f)
}
