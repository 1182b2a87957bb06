// Scores a gymnastics routine's difficulty. This is all that another project can import, and each
// part is described, with its claims, in the module that it comes from.
pub module

import csv
import json
import ./src/connections
import ./src/elements
import ./src/names
import ./src/report
import ./src/routine
import ./src/routine_file
import ./src/rulebook
import ./src/rulebook_file
import ./src/scoring

// The coach's tables.
pub type Rulebook = rulebook.Rulebook
pub type Skill = rulebook.Skill
pub type Connection = rulebook.Connection
pub type ConnectionRule = rulebook.ConnectionRule
pub type Step = rulebook.Step
pub type ConnectionsPay = rulebook.ConnectionsPay
pub type Cap = rulebook.Cap
pub type Points = rulebook.Points
pub type Value = rulebook.Value

// A routine, and what it earned.
pub type Element = routine.Element
pub type Score = scoring.Score
pub type Verdict = elements.Verdict
pub type Attempt = connections.Attempt
pub type Outcome = connections.Outcome
pub type Break = connections.Break

// The failures.
pub type RulebookError = rulebook.RulebookError
pub type RowInCell = routine_file.RowInCell
pub type UnknownSkill = names.UnknownSkill
pub type MisspelledChoreography = names.MisspelledChoreography
pub type TooLarge = scoring.TooLarge

pub fn score(rules: Rulebook, performed: [Element]) -> Score
    fails UnknownSkill | MisspelledChoreography | TooLarge {
  scoring.score(rules, performed)
}

// Reads JSON, as in examples/beam.json.
pub fn parse_rulebook(source: [u8]) -> Rulebook fails json.Error | RulebookError {
  rulebook_file.parse(source)
}

// Reads CSV, as in examples/routine.csv.
pub fn parse_routine(source: Str) -> List<Element>
    fails csv.ParseError | csv.RecordError | RowInCell {
  routine_file.parse(source)
}

// Lays a score out as the command does. It has to be the score of this routine under these rules.
pub fn render(rules: Rulebook, performed: [Element], scored: Score) -> Text {
  report.render(rules, performed, scored)
}
