// Lays a score out for a coach, who numbers the elements from 1.
import unicode
import ./connections { Attempt, Outcome }
import ./elements { Verdict }
import ./routine { Element }
import ./rulebook { Rulebook }
import ./scoring { Score }

// `score` has to be this routine's.
pub fn render(rules: Rulebook, routine: [Element], score: Score) -> Text {
  require score.verdicts.size == routine.size
  require routine.all(element => not element.is_recognized or rules.skills.has(element.skill))

  var sections = List<Text>()
  if not routine.is_empty() { sections.push(element_table(rules, routine, score)) }
  if not score.attempts.is_empty() { sections.push(connection_table(score)) }
  sections.push(totals(score))
  sections.join("\n")
}

fn element_table(rules: Rulebook, routine: [Element], score: Score) -> Text {
  var rows: List<List<Text>> = [["#", "Element", "Group", "Value", "Result"]]
  for position, element in routine {
    // An unrecognized element needn't be in the table.
    (group, value): (Text, Text) = match rules.skills.get(element.skill) {
      some(skill) => (skill.group, "{skill.value}")
      none => ("-", "-")
    }

    result = verdict_text(score.verdicts[position], group)
    rows.push(["{position + 1}", element.skill, group, value, result])
  }

  unicode.format_table(rows, [:right, :left, :left, :right])
}

fn verdict_text(verdict: Verdict, group: Str) -> Text {
  match verdict {
    :counted => "counted"
    :unrecognized => "not counted: not recognized"
    :repeat(first) => "not counted: repeats element {first + 1}"
    :group_full => "not counted: squeezed out by the {group} group's cap"
    :routine_full => "not counted: squeezed out by the overall cap"
  }
}

// Whatever the coach names a group, its cap can't be mistaken for another reason.
claim every group: Text {
  every other: Verdict {
    other is :group_full or verdict_text(other, group) != verdict_text(:group_full, group)
  }
}

fn connection_table(score: Score) -> Text {
  var rows: List<List<Text>> = [["#", "Connection", "Bonus", "Result"]]
  for attempt in score.attempts {
    connection = attempt.connection
    size = connection.skills.size
    result = outcome_text(attempt.outcome, size)
    rows.push([span(attempt.start, size), attempt_name(attempt), "{connection.bonus}", result])
  }

  unicode.format_table(rows, [:right, :left, :right])
}

fn attempt_name(attempt: Attempt) -> Text {
  skills = attempt.connection.name()
  if attempt.rule is some(rule) { "{skills} ({rule})" } else { skills }
}

fn outcome_text(outcome: Outcome, size: Size) -> Text {
  match outcome {
    :earned => "earned"
    :repeat(first) => "not earned: already earned at {span(first, size)}"
    :broken(:pause(after)) => "not earned: pause after element {after + 1}"
    :broken(:unrecognized(position)) => "not earned: element {position + 1} not recognized"
  }
}

fn span(start: Size, size: Size) -> Text { "{start + 1}-{start + size}" }

fn totals(score: Score) -> Text {
  rows: List<List<Text>> = [
    ["Elements", "{score.element_total}"],
    ["Connections", "{score.connection_total}"],
    ["Difficulty", "{score.difficulty}"],
  ]

  unicode.format_table(rows, [:left, :right])
}
