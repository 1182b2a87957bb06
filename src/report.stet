// Lays a score out for a coach, who numbers the elements from 1 and leaves choreography out.
import unicode
import ./connections { Attempt, Outcome }
import ./elements { Verdict }
import ./routine { Element }
import ./rulebook { Rulebook }
import ./scoring { Score }

// `score` has to be this routine's.
pub fn render(rules: Rulebook, routine: [Element], score: Score) -> Text {
  require score.verdicts.size == routine.size
  require routine.all(
    element => not element.is_recognized
      or rules.skills.has(element.skill)
      or rules.choreography.has(element.skill)
  )

  numbers = element_numbers(score.verdicts)
  var sections = List<Text>()
  if score.verdicts.any(verdict => verdict is not :choreography) {
    rows = element_rows(rules, routine, score, numbers)
    sections.push(unicode.format_table(rows, [:right, :left, :left, :right]))
  }

  if not score.attempts.is_empty() { sections.push(connection_table(score, numbers)) }
  sections.push(totals(score))
  sections.join("\n")
}

spec fn elements_in(verdicts: [Verdict]) -> Int {
  verdicts.count(verdict => verdict is not :choreography)
}

// For each position, how many elements there are up to and including it. That's an element's
// number.
fn element_numbers(verdicts: [Verdict]) -> List<Size> {
  claim result.size == verdicts.size
  claim every position, number in result { number == elements_in(verdicts[..position + 1]) }

  var numbers = List<Size>(), elements_so_far = 0
  for verdict in verdicts {
    if verdict is not :choreography { elements_so_far += 1 }
    numbers.push(elements_so_far)
  }

  numbers
}

fn element_rows(
  rules: Rulebook,
  routine: [Element],
  score: Score,
  numbers: [Size],
) -> List<List<Text>> {
  proved require score.verdicts.size == routine.size and numbers.size == routine.size
  proved require every position, number in numbers {
    number == elements_in(score.verdicts[..position + 1])
  }

  // Below the heading there's a row for each element and no other, and its number leads to it.
  claim result.size == 1 + elements_in(score.verdicts)
  claim every position, element in routine {
    score.verdicts[position] is :choreography or is_row_for(result, numbers[position], element)
  }

  var rows: List<List<Text>> = [["#", "Element", "Group", "Value", "Result"]]
  for position, element in routine {
    invariant rows.size == 1 + elements_in(score.verdicts[..position])
    invariant every earlier in 0..position {
      score.verdicts[earlier] is :choreography
        or is_row_for(rows, numbers[earlier], routine[earlier])
    }

    // An unrecognized element needn't be in the table.
    (group, value): (Text, Text) = match rules.skills.get(element.skill) {
      some(skill) => (skill.group, "{skill.value}")
      none => ("-", "-")
    }

    result = verdict_text(score.verdicts[position], group, numbers) else continue
    rows.push(["{numbers[position]}", element.skill, group, value, result])
  }

  rows
}

// That many rows below the heading, the table has this number and this element's name.
spec fn is_row_for(rows: [List<Text>], number: Size, element: Element) -> Bool {
  1 <= number < rows.size
    and rows[number].size >= 2
    and rows[number][0] == "{number}"
    and rows[number][1] == element.skill
}

// Choreography has no line, and so no text.
fn verdict_text(verdict: Verdict, group: Str, numbers: [Size]) -> Text? {
  match verdict {
    :counted => "counted"
    :unrecognized => "not counted: not recognized"
    :repeat(first) => "not counted: repeats element {numbers[first]}"
    :group_full => "not counted: squeezed out by the {group} group's cap"
    :routine_full => "not counted: squeezed out by the overall cap"
    :choreography => none
  }
}

// Whatever the coach names a group, its cap can't be mistaken for another reason.
claim every group: Text {
  every numbers: List<Size> {
    every other: Verdict {
      if verdict_text(other, group, numbers) returns text
          and verdict_text(:group_full, group, numbers) returns cap_text {
        other is :group_full or text != cap_text
      }
    }
  }
}

fn connection_table(score: Score, numbers: [Size]) -> Text {
  var rows: List<List<Text>> = [["#", "Connection", "Bonus", "Result"]]
  for attempt in score.attempts {
    connection = attempt.connection
    size = connection.skills.size
    result = outcome_text(attempt.outcome, size, numbers)
    rows.push([
      span(attempt.start, size, numbers),
      attempt_name(attempt),
      "{connection.bonus}",
      result,
    ])
  }

  unicode.format_table(rows, [:right, :left, :right])
}

fn attempt_name(attempt: Attempt) -> Text {
  skills = attempt.connection.name()
  if attempt.rule is some(rule) { "{skills} ({rule})" } else { skills }
}

fn outcome_text(outcome: Outcome, size: Size, numbers: [Size]) -> Text {
  match outcome {
    :earned => "earned"
    :repeat(first) => "not earned: already earned at {span(first, size, numbers)}"
    :broken(:pause(after)) => "not earned: pause after element {numbers[after]}"
    :broken(:choreography(after)) => "not earned: choreography after element {numbers[after]}"
    :broken(:unrecognized(position)) => "not earned: element {numbers[position]} not recognized"
  }
}

fn span(start: Size, size: Size, numbers: [Size]) -> Text {
  "{numbers[start]}-{numbers[start] + size - 1}"
}

fn totals(score: Score) -> Text {
  rows: List<List<Text>> = [
    ["Elements", "{score.element_total}"],
    ["Connections", "{score.connection_total}"],
    ["Difficulty", "{score.difficulty}"],
  ]

  unicode.format_table(rows, [:left, :right])
}
