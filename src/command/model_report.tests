// Gives generated files to the command, and compares each line of its report with the slow model's.
import server/scenarios { CommandResult }
import ../main { run_on }
import ../model { Move, Phrase, World }
import ./files { Group, RulesFile, routine_csv }

fn rules_file(world: World) -> RulesFile {
  RulesFile {
    groups: List.filled_by(4, id => Group { name: "g{id}", cap: world.group_caps[id] }),
    skills: world.skill_ids().map(id => world.skill(id)),
    overall_cap: world.overall,
    connections_pay: world.pay,
    connections: world.listed_series().map(series => series.connection()),
    connection_rules: world.connection_rules(),
    choreography: if world.choreography is some(id) { ["{id}"] } else { none },
  }
}

fn number(sheet: [Size], position: Size) -> Int {
  1 + (sheet.find(position) else panic("choreography has no number"))
}

fn span(sheet: [Size], start: Size, size: Size) -> Text {
  "{number(sheet, start)}-{number(sheet, start) + size - 1}"
}

// The report on the model's score, with one space between words.
fn expected_lines(world: World, moves: [Move]) -> List<Text> {
  score = world.score(moves)

  // The judges' sheet has the position of each element, and a number is a place on that sheet.
  var sheet = List<Size>()
  for at, move in moves {
    if world.choreography != move.skill { sheet.push(at) }
  }

  var lines = List<Text>()
  if not sheet.is_empty() { lines.push("# Element Group Value Result") }
  for at in sheet {
    move = moves[at]
    group = "g{world.group_of[move.skill]}"
    reason = match score.verdicts[at] {
      :counted => "counted"
      :unrecognized => "not counted: not recognized"
      :repeat(first) => "not counted: repeats element {number(sheet, first)}"
      :group_full => "not counted: squeezed out by the {group} group's cap"
      :routine_full => "not counted: squeezed out by the overall cap"
      :choreography => panic("it isn't on the sheet")
    }

    lines.push("{number(sheet, at)} {move.skill} {group} 0.{world.tenths[move.skill]}00 {reason}")
  }

  if not score.attempts.is_empty() { lines.append(["", "# Connection Bonus Result"]) }
  for attempt in score.attempts {
    skills = attempt.connection.skills
    reason = match attempt.outcome {
      :earned => "earned"
      :repeat(first) => "not earned: already earned at {span(sheet, first, skills.size)}"
      :broken(:pause(at)) => "not earned: pause after element {number(sheet, at)}"
      :broken(:choreography(at)) => "not earned: choreography after element {number(sheet, at)}"
      :broken(:unrecognized(at)) => "not earned: element {number(sheet, at)} not recognized"
    }

    numbers = span(sheet, attempt.start, skills.size)
    rule = if attempt.rule is some(name) { " ({name})" } else { "" }
    lines.push("{numbers} {skills.join(" + ")}{rule} {attempt.connection.bonus} {reason}")
  }

  if not sheet.is_empty() { lines.push("") }
  lines.push("Elements {score.element_total}")
  lines.push("Connections {score.connection_total}")
  lines.push("Difficulty {score.difficulty}")
  lines
}

test "from the files to the report, the command matches a slow model" (
  world: World,
  phrases: [Phrase; 5],
) with scenarios {
  moves = world.moves(phrases)
  rows = moves.map(move => "{move.skill},{move.flaw.is_recognized},{move.flaw.flows}")
  result = run_on(rules_file(world).json(), routine_csv(rows.map(row => row[..])))
  expect (result.exit_code, result.stderr) == (0, "")
  expect result.stdout.lines().map(line => line.words().list().join(" "))
    == expected_lines(world, moves)
}
