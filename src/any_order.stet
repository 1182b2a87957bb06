// Decides whether each of a rule's steps can be given its own skill that fits it. Trying every
// order would take too long, and giving each step the first skill that fits can strand a later
// step. So this seats one step at a time, and lets the earlier ones trade skills to make room for
// it. The time is at worst cubic in the number of steps.
part proofs/shortage

import ./rulebook { Skill, Step }
import ./steps { fits, meets, meets_in_order }

pub spec fn meets_in_any_order(skills: [Skill], steps: [Step]) -> Bool {
  any order: List<Skill> {
    is_permutation(order, skills) and meets_in_order(order, steps)
  }
}

pub fn fits_in_any_order(skills: [Skill], steps: [Step]) -> Bool {
  claim result == meets_in_any_order(skills, steps)

  if skills.size != steps.size { return false }

  var held = copy skills
  for next in 0..steps.size {
    invariant held.size == steps.size and is_permutation(held, skills)

    // Each step before `next` holds the skill at its own position. The other skills are spare.
    invariant are_seated(held, steps, next)

    if not seat(edit held, steps, next) { return false }
  }

  true
}

spec fn are_seated(held: [Skill], steps: [Step], count: Int) -> Bool {
  count <= held.size == steps.size and every i in 0..count { meets(held[i], steps[i]) }
}

// A step that's asked to give up its skill, and the index of the request whose step wants it.
data Request { step: Size, asker: Size }

// The first request is for `next`. Each of the others, up to `last`, is to a different seated step,
// whose skill fits the step of an earlier request.
spec fn is_chain(held: [Skill], steps: [Step], next: Int, requests: [Request], last: Int) -> Bool {
  0 <= next < held.size == steps.size
    and 0 <= last < requests.size
    and requests[0].step == next
    and requests.all_distinct(request => request.step)
    and (every request in requests { request.step <= next })
    and every i in 1..last + 1 {
      requests[i].asker < i
        and meets(held[requests[i].step], steps[requests[requests[i].asker].step])
    }
}

// Finds a skill for the step `next`, or returns false if the steps up to it can't all have one.
fn seat(edit held: List<Skill>, steps: [Step], next: Size) -> Bool {
  proved require next < steps.size and are_seated(held, steps, next)
  claim held.size == steps.size and is_permutation(held, old held)
  claim if result { are_seated(held, steps, next + 1) } else { not meets_in_any_order(held, steps) }

  var requests: List<Request> = [Request { step: next, asker: 0 }]
  var is_asked = List.filled(next, false)
  var at = 0
  while at < requests.size {
    invariant is_chain(held, steps, next, requests, requests.size - 1)
    invariant every i, asked in is_asked {
      asked == any request in requests { request.step == i }
    }

    invariant every i in 0..at { has_asked_all(held, is_asked, steps[requests[i].step]) }
    decreases is_asked.count(asked => not asked) + requests.size - at

    step = steps[requests[at].step]
    for spare in next..held.size {
      invariant every i in next..spare { not meets(held[i], step) }

      if fits(held[spare], step) {
        held.swap(next, spare)
        pass_back(edit held, steps, requests, at)
        return true
      }
    }

    spec left = is_asked.count(asked => not asked) + requests.size
    for holder in 0..next {
      invariant is_chain(held, steps, next, requests, requests.size - 1)
      invariant every i, asked in is_asked {
        asked == any request in requests { request.step == i }
      }

      invariant is_asked.count(asked => not asked) + requests.size == left

      if not is_asked[holder] and fits(held[holder], step) {
        is_asked[holder] = true
        requests.push(Request { step: holder, asker: at })
      }
    }

    at += 1
  }

  proof no_order_fits(held, steps, is_asked)
  false
}

// The first request's step has a skill that fits the step of request `last`. That one trades its
// own for it, and so on back through the askers, until the first is left with a skill that it
// wanted.
fn pass_back(edit held: List<Skill>, steps: [Step], requests: [Request], last: Size) {
  proved require last < requests.size and is_chain(held, steps, requests[0].step, requests, last)
  proved require are_seated(held, steps, requests[0].step)
  proved require meets(held[requests[0].step], steps[requests[last].step])
  claim is_permutation(held, old held) and are_seated(held, steps, requests[0].step + 1)

  var at = last
  while at > 0 {
    invariant is_permutation(held, old held) and are_seated(held, steps, requests[0].step)
    invariant is_chain(held, steps, requests[0].step, requests, at)
    invariant meets(held[requests[0].step], steps[requests[at].step])
    decreases at

    held.swap(requests[0].step, requests[at].step)
    at = requests[at].asker
  }
}
