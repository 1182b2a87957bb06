// Decides whether each of a rule's steps can be given its own skill that fits it. Trying every
// order would take too long, and giving each step the first skill that fits can strand a later
// step. So this seats one step at a time, and lets the earlier ones trade skills to make room for
// it. The time is at worst cubic in the number of steps.
import ./rulebook { Skill, Step }
import ./steps { fits, meets, meets_in_order }

pub spec fn meets_in_any_order(skills: [Skill], steps: [Step]) -> Bool {
  any order: List<Skill> {
    is_permutation(order, skills) and meets_in_order(order, steps)
  }
}

pub fn fits_in_any_order(skills: [Skill], steps: [Step]) -> Bool {
  claim result == meets_in_any_order(skills, steps)

  if skills.size != steps.size { return false }

  // Each step before `next` holds the skill at its own position. The other skills are spare.
  var held = copy skills
  for next in 0..steps.size {
    if not seat(edit held, steps, next) { return false }
  }

  true
}

// A step that's asked to give up its skill, and the index of the request whose step wants it.
data Request { step: Size, asker: Size }

// Finds a skill for the step `next`, or returns false if the steps up to it can't all have one.
fn seat(edit held: List<Skill>, steps: [Step], next: Size) -> Bool {
  var requests: List<Request> = [Request { step: next, asker: 0 }]
  var is_asked = List.filled(next, false)
  var at = 0
  while at < requests.size {
    step = steps[requests[at].step]
    for spare in next..held.size {
      if fits(held[spare], step) {
        held.swap(next, spare)
        pass_back(edit held, requests, at)
        return true
      }
    }

    for holder in 0..next {
      if not is_asked[holder] and fits(held[holder], step) {
        is_asked[holder] = true
        requests.push(Request { step: holder, asker: at })
      }
    }

    at += 1
  }

  false
}

// The first request's step has a skill that fits the step of request `last`. That one trades its
// own for it, and so on back through the askers, until the first is left with a skill that it
// wanted.
fn pass_back(edit held: List<Skill>, requests: [Request], last: Size) {
  var at = last
  while at > 0 {
    held.swap(requests[0].step, requests[at].step)
    at = requests[at].asker
  }
}
