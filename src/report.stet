// Lays a score out for a coach, who numbers the elements from 1 and leaves choreography out.
import unicode
import ./connections { Attempt, Outcome }
import ./elements { Verdict }
import ./numbering { Numbering }
import ./routine { Element }
import ./rulebook { Rulebook }
import ./scoring { Score }

// `score` has to be this routine's.
pub fn render(rules: Rulebook, routine: [Element], score: Score) -> Text {
  require score.verdicts.size == routine.size
  require routine.all(
    row => not row.is_recognized or rules.skills.has(row.skill) or rules.choreography.has(row.skill)
  )

  numbering = Numbering(score.verdicts, verdict => verdict is not :choreography)
  var sections = List<Text>()
  if score.verdicts.any(verdict => verdict is not :choreography) {
    lines = element_lines(rules, routine, score, numbering)
    sections.push(unicode.format_table(lines, [:right, :left, :left, :right]))
  }

  if not score.attempts.is_empty() { sections.push(connection_table(score, numbering)) }
  sections.push(totals(score))
  sections.join("\n")
}

spec fn elements_in(verdicts: [Verdict]) -> Int {
  verdicts.count(verdict => verdict is not :choreography)
}

fn element_lines(
  rules: Rulebook,
  routine: [Element],
  score: Score,
  numbering: Numbering,
) -> List<List<Text>> {
  proved require score.verdicts.size == routine.size and numbering.counts.size == routine.size + 1
  proved require every end, count in numbering.counts {
    count == elements_in(score.verdicts[..end])
  }

  // Below the heading there's a line for each element and no other, and its number leads to it.
  claim result.size == 1 + elements_in(score.verdicts)
  claim every position, row in routine {
    score.verdicts[position] is :choreography
      or is_line_for(result, numbering.number(position), row)
  }

  var lines: List<List<Text>> = [["#", "Element", "Group", "Value", "Result"]]
  for position, row in routine {
    invariant lines.size == 1 + elements_in(score.verdicts[..position])
    invariant every earlier in 0..position {
      score.verdicts[earlier] is :choreography
        or is_line_for(lines, numbering.number(earlier), routine[earlier])
    }

    // An unrecognized element needn't be in the table.
    (group, value): (Text, Text) = match rules.skills.get(row.skill) {
      some(skill) => (skill.group, "{skill.value}")
      none => ("-", "-")
    }

    result = verdict_text(score.verdicts[position], group, numbering) else continue
    lines.push(["{numbering.number(position)}", row.skill, group, value, result])
  }

  lines
}

// That many lines below the heading, the table has this number and this row's name.
spec fn is_line_for(lines: [List<Text>], number: Size, row: Element) -> Bool {
  1 <= number < lines.size
    and lines[number].size >= 2
    and lines[number][0] == "{number}"
    and lines[number][1] == row.skill
}

// Choreography has no line, and so no text.
fn verdict_text(verdict: Verdict, group: Str, numbering: Numbering) -> Text? {
  match verdict {
    :counted => "counted"
    :unrecognized => "not counted: not recognized"
    :repeat(first) => "not counted: repeats element {numbering.number(first)}"
    :group_full => "not counted: squeezed out by the {group} group's cap"
    :routine_full => "not counted: squeezed out by the overall cap"
    :choreography => none
  }
}

// Whatever the coach names a group, its cap can't be mistaken for another reason.
claim every group: Text {
  every numbering: Numbering {
    every other: Verdict {
      if verdict_text(other, group, numbering) returns text
          and verdict_text(:group_full, group, numbering) returns cap_text {
        other is :group_full or text != cap_text
      }
    }
  }
}

fn connection_table(score: Score, numbering: Numbering) -> Text {
  var lines: List<List<Text>> = [["#", "Connection", "Bonus", "Result"]]
  for attempt in score.attempts {
    connection = attempt.connection
    size = connection.skills.size
    result = outcome_text(attempt.outcome, size, numbering)
    lines.push([
      span(attempt.start, size, numbering),
      attempt_name(attempt),
      "{connection.bonus}",
      result,
    ])
  }

  unicode.format_table(lines, [:right, :left, :right])
}

fn attempt_name(attempt: Attempt) -> Text {
  skills = attempt.connection.name()
  if attempt.rule is some(rule) { "{skills} ({rule})" } else { skills }
}

fn outcome_text(outcome: Outcome, size: Size, numbering: Numbering) -> Text {
  match outcome {
    :earned => "earned"
    :repeat(first) => "not earned: already earned at {span(first, size, numbering)}"
    :broken(:pause(after)) => "not earned: pause after element {numbering.number(after)}"
    :broken(:choreography(after)) =>
      "not earned: choreography after element {numbering.number(after)}"
    :broken(:unrecognized(position)) =>
      "not earned: element {numbering.number(position)} not recognized"
  }
}

fn span(start: Size, size: Size, numbering: Numbering) -> Text {
  first = numbering.number(start)
  "{first}-{first + size - 1}"
}

fn totals(score: Score) -> Text {
  lines: List<List<Text>> = [
    ["Elements", "{score.element_total}"],
    ["Connections", "{score.connection_total}"],
    ["Difficulty", "{score.difficulty}"],
  ]

  unicode.format_table(lines, [:left, :right])
}
