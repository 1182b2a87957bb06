import ./helpers { any_skills, small_rules, perform, with_pose }

fn found(shorthand: Str, pay: ConnectionsPay = :once) -> List<(Text, Size, Outcome)> {
  find_attempts(small_rules(pay: pay), perform(shorthand))
    .map(attempt => (attempt.connection.name(), attempt.start, attempt.outcome))
}

test "skills performed back to back earn their bonus, only in the listed order" {
  expect found("turn flic+ layout") == [("flic + layout", 1, :earned)]
  expect found("layout+ flic").is_empty()
}

test "a pause breaks a connection" {
  expect found("flic layout+ turn") == [("flic + layout", 0, :broken(:pause(0)))]
}

test "an unrecognized element breaks a connection, in it or between its skills" {
  expect found("flic?+ layout") == [("flic + layout", 0, :broken(:unrecognized(0)))]
  expect found("flic+ layout?") == [("flic + layout", 0, :broken(:unrecognized(1)))]
  expect found("flic+ turn?+ layout").is_empty()
}

test "the first break is named, and an element comes before the pause that follows it" {
  expect found("flic? layout") == [("flic + layout", 0, :broken(:unrecognized(0)))]
  expect found("flic layout?") == [("flic + layout", 0, :broken(:pause(0)))]
  expect found("leap+ flic? layout?").map(attempt => attempt.2)
    == [:broken(:unrecognized(1)), :broken(:unrecognized(1))]
  expect found("leap flic layout").map(attempt => attempt.2)
    == [:broken(:pause(0)), :broken(:pause(1))]
}

test "choreography is named after its element's own breaks, and before the next one's" {
  (shorthand, cause) = each(
    ("pose leap? pose flic? layout", Break.unrecognized(1)),
    ("pose leap pose+ flic? layout", Break.pause(1)),
    ("pose leap+ pose? pose flic? layout", Break.choreography(1)),
    ("pose leap+ flic+ pose pose pose layout?", Break.choreography(2)),
  )

  attempt = find_attempts(with_pose(small_rules()), perform(shorthand))[0]
  expect (attempt.connection.name(), attempt.start) == ("leap + flic + layout", 1)
  expect attempt.outcome == :broken(cause)
}

test "attempts that start at the same element are in the rulebook's order" {
  // That isn't the order of their bonuses, their sizes or their names, either way around.
  var rules = small_rules()
  rules.add_connection(Connection { skills: ["flic", "layout", "turn", "leap"], bonus: 0.3 })
  rules.add_connection(Connection { skills: ["flic", "layout", "turn"], bonus: 0.1 })
  attempts = find_attempts(rules, perform("flic+ layout+ turn+ leap"))
  expect attempts.map(attempt => attempt.connection.name())
    == ["flic + layout", "flic + layout + turn + leap", "flic + layout + turn"]
}

test "the last element connects to nothing" {
  expect found("layout flic+").is_empty()
  expect found("").is_empty()
}

test "overlapping connections each pay" {
  expect found("leap+ flic+ layout")
    == [("leap + flic + layout", 0, :earned), ("flic + layout", 1, :earned)]
  expect found("leap flic+ layout")
    == [("leap + flic + layout", 0, :broken(:pause(0))), ("flic + layout", 1, :earned)]
}

test "an identical connection pays again only if the rulebook says so" {
  expect found("flic+ flic+ flic") == [("flic + flic", 0, :earned), ("flic + flic", 1, :repeat(0))]
  expect found("flic+ flic+ flic", :every_time)
    == [("flic + flic", 0, :earned), ("flic + flic", 1, :earned)]
}

test "a broken attempt doesn't use the connection up" {
  expect found("flic flic+ flic+ flic").map(attempt => attempt.2)
    == [:broken(:pause(0)), :earned, :repeat(1)]
}

// The outcomes when any two skills are a connection.
fn pair_outcomes(shorthand: Str, pay: ConnectionsPay = :once) -> List<Outcome> {
  var rules = small_rules(pay: pay)
  rules.add_connection_rule(any_skills("pair", 2))
  find_attempts(rules, perform(shorthand)).map(attempt => attempt.outcome)
}

test "a rule's bonus needs recognized elements, with no pause and nothing between them" {
  expect pair_outcomes("tuck+ leap") == [:earned]
  expect pair_outcomes("tuck leap+") == [:broken(:pause(0))]
  expect pair_outcomes("tuck+ leap?+ turn")
    == [:broken(:unrecognized(1)), :broken(:unrecognized(1))]
  expect pair_outcomes(each("tuck+ wobble?+ leap", "tuck+", "")).is_empty()
}

test "under once, a rule pays again only for other skills or another order" {
  shorthand = "tuck leap+ tuck+ leap+ tuck+ turn"
  expect pair_outcomes(shorthand) == [:broken(:pause(0)), :earned, :earned, :repeat(1), :earned]
  expect pair_outcomes(shorthand, :every_time)
    == [:broken(:pause(0)), :earned, :earned, :earned, :earned]
}

test "of the attempts that start together, the listed come first, and then the shortest" {
  var rules = small_rules()
  rules.add_connection_rule(any_skills("four", 4))
  rules.add_connection_rule(any_skills("two", 2))
  rules.add_connection_rule(any_skills("three", 3))
  attempts = find_attempts(rules, perform("leap+ flic+ layout+ turn"))
  expect attempts.map(attempt => "{attempt.start} {attempt.rule else attempt.connection.name()}")
    == ["0 leap + flic + layout", "0 two", "0 four", "1 flic + layout", "1 three", "2 two"]
  expect attempts.all(attempt => attempt.outcome is :earned)
}
