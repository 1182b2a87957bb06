// Decides whether skills fit a connection rule's steps.
import ./rulebook { Skill, Step }

pub spec fn meets(skill: Skill, step: Step) -> Bool {
  (if step.skill is some(name) { skill.name == name })
    and (if step.group is some(group) { skill.group == group })
    and (if step.min_value is some(low) { skill.value >= low })
    and (if step.max_value is some(high) { skill.value <= high })
}

pub spec fn meets_in_order(skills: [Skill], steps: [Step]) -> Bool {
  skills.size == steps.size and every i, step in steps { meets(skills[i], step) }
}

pub fn fits(skill: Skill, step: Step) -> Bool {
  claim result == meets(skill, step)

  if step.min_value is some(low) and skill.value < low { return false }
  if step.max_value is some(high) and skill.value > high { return false }
  if step.group is some(group) and skill.group != group { return false }
  if step.skill is some(name) and skill.name != name { return false }
  true
}

pub fn fits_in_order(skills: [Skill], steps: [Step]) -> Bool {
  claim result == meets_in_order(skills, steps)

  skills.size == steps.size and every i, step in steps { fits(skills[i], step) }
}
