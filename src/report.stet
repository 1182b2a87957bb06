// Lays a score out for a coach, who numbers the elements from 1 and leaves choreography out.
import unicode
import ./connections { Attempt, Outcome }
import ./elements { Verdict }
import ./numbering { Numbering }
import ./routine { Element }
import ./rulebook { Rulebook }
import ./scoring { Score }

// `score` has to be this routine's.
pub fn render(rules: Rulebook, routine: [Element], score: Score) -> Text {
  require score.verdicts.size == routine.size
  require routine.all(
    element => not element.is_recognized
      or rules.skills.has(element.skill)
      or rules.choreography.has(element.skill)
  )

  numbering = Numbering(score.verdicts, verdict => verdict is not :choreography)
  var sections = List<Text>()
  if score.verdicts.any(verdict => verdict is not :choreography) {
    rows = element_rows(rules, routine, score, numbering)
    sections.push(unicode.format_table(rows, [:right, :left, :left, :right]))
  }

  if not score.attempts.is_empty() { sections.push(connection_table(score, numbering)) }
  sections.push(totals(score))
  sections.join("\n")
}

spec fn elements_in(verdicts: [Verdict]) -> Int {
  verdicts.count(verdict => verdict is not :choreography)
}

fn element_rows(
  rules: Rulebook,
  routine: [Element],
  score: Score,
  numbering: Numbering,
) -> List<List<Text>> {
  proved require score.verdicts.size == routine.size and numbering.counts.size == routine.size + 1
  proved require every end, count in numbering.counts {
    count == elements_in(score.verdicts[..end])
  }

  // Below the heading there's a row for each element and no other, and its number leads to it.
  claim result.size == 1 + elements_in(score.verdicts)
  claim every position, element in routine {
    score.verdicts[position] is :choreography
      or is_row_for(result, numbering.number(position), element)
  }

  var rows: List<List<Text>> = [["#", "Element", "Group", "Value", "Result"]]
  for position, element in routine {
    invariant rows.size == 1 + elements_in(score.verdicts[..position])
    invariant every earlier in 0..position {
      score.verdicts[earlier] is :choreography
        or is_row_for(rows, numbering.number(earlier), routine[earlier])
    }

    // An unrecognized element needn't be in the table.
    (group, value): (Text, Text) = match rules.skills.get(element.skill) {
      some(skill) => (skill.group, "{skill.value}")
      none => ("-", "-")
    }

    result = verdict_text(score.verdicts[position], group, numbering) else continue
    rows.push(["{numbering.number(position)}", element.skill, group, value, result])
  }

  rows
}

// That many rows below the heading, the table has this number and this element's name.
spec fn is_row_for(rows: [List<Text>], number: Size, element: Element) -> Bool {
  1 <= number < rows.size
    and rows[number].size >= 2
    and rows[number][0] == "{number}"
    and rows[number][1] == element.skill
}

// Choreography has no line, and so no text.
fn verdict_text(verdict: Verdict, group: Str, numbering: Numbering) -> Text? {
  match verdict {
    :counted => "counted"
    :unrecognized => "not counted: not recognized"
    :repeat(first) => "not counted: repeats element {numbering.number(first)}"
    :group_full => "not counted: squeezed out by the {group} group's cap"
    :routine_full => "not counted: squeezed out by the overall cap"
    :choreography => none
  }
}

// Whatever the coach names a group, its cap can't be mistaken for another reason.
claim every group: Text {
  every numbering: Numbering {
    every other: Verdict {
      if verdict_text(other, group, numbering) returns text
          and verdict_text(:group_full, group, numbering) returns cap_text {
        other is :group_full or text != cap_text
      }
    }
  }
}

fn connection_table(score: Score, numbering: Numbering) -> Text {
  var rows: List<List<Text>> = [["#", "Connection", "Bonus", "Result"]]
  for attempt in score.attempts {
    connection = attempt.connection
    size = connection.skills.size
    result = outcome_text(attempt.outcome, size, numbering)
    rows.push([
      span(attempt.start, size, numbering),
      attempt_name(attempt),
      "{connection.bonus}",
      result,
    ])
  }

  unicode.format_table(rows, [:right, :left, :right])
}

fn attempt_name(attempt: Attempt) -> Text {
  skills = attempt.connection.name()
  if attempt.rule is some(rule) { "{skills} ({rule})" } else { skills }
}

fn outcome_text(outcome: Outcome, size: Size, numbering: Numbering) -> Text {
  match outcome {
    :earned => "earned"
    :repeat(first) => "not earned: already earned at {span(first, size, numbering)}"
    :broken(:pause(after)) => "not earned: pause after element {numbering.number(after)}"
    :broken(:choreography(after)) =>
      "not earned: choreography after element {numbering.number(after)}"
    :broken(:unrecognized(position)) =>
      "not earned: element {numbering.number(position)} not recognized"
  }
}

fn span(start: Size, size: Size, numbering: Numbering) -> Text {
  first = numbering.number(start)
  "{first}-{first + size - 1}"
}

fn totals(score: Score) -> Text {
  rows: List<List<Text>> = [
    ["Elements", "{score.element_total}"],
    ["Connections", "{score.connection_total}"],
    ["Difficulty", "{score.difficulty}"],
  ]

  unicode.format_table(rows, [:left, :right])
}
