import sim
import tasks
import ./helpers { any_skills, small_rules, perform, with_pose }
import ./rulebook { Cap, Skill }

fn report(rules: Rulebook, shorthand: Str) -> Text {
  routine = perform(shorthand)
  render(rules, routine, scoring.score(rules, routine))
}

test "every kind of verdict is explained" {
  expect report(small_rules(overall: 2, acro: 1), "turn tuck leap layout wobble? leap") == """
    #  Element  Group  Value  Result
    1  turn     dance  0.100  not counted: squeezed out by the overall cap
    2  tuck     acro   0.300  not counted: squeezed out by the acro group's cap
    3  leap     dance  0.300  counted
    4  layout   acro   0.500  counted
    5  wobble   -          -  not counted: not recognized
    6  leap     dance  0.300  not counted: repeats element 3

    Elements     0.800
    Connections  0.000
    Difficulty   0.800

    """
}

test "every outcome of a connection is explained" {
  expect report(small_rules(), "flic flic+ flic+ flic+ layout?").ends_with("""
      #  Connection     Bonus  Result
    1-2  flic + flic    0.050  not earned: pause after element 1
    2-3  flic + flic    0.050  earned
    3-4  flic + flic    0.050  not earned: already earned at 2-3
    4-5  flic + layout  0.200  not earned: element 5 not recognized

    Elements     0.200
    Connections  0.050
    Difficulty   0.250

    """)
}

test "a repeated connection names all the elements that earned it" {
  expect report(small_rules(), "turn leap+ flic+ layout leap+ flic+ layout").contains("""
      #  Connection            Bonus  Result
    2-4  leap + flic + layout  0.100  earned
    3-4  flic + layout         0.200  earned
    5-7  leap + flic + layout  0.100  not earned: already earned at 2-4
    6-7  flic + layout         0.200  not earned: already earned at 3-4

    """)
}

test "a stretch that gets a rule is shown with its skills and the rule's name" {
  var rules = small_rules()
  rules.add_connection_rule(any_skills("pair", 2))
  expect report(rules, "flic+ layout+ leap layout+ leap").contains("""
      #  Connection            Bonus  Result
    1-2  flic + layout         0.200  earned
    2-3  layout + leap (pair)  0.100  earned
    3-4  leap + layout (pair)  0.100  not earned: pause after element 3
    4-5  layout + leap (pair)  0.100  not earned: already earned at 2-3

    """)
}

test "a rule's name can't send control characters to the terminal, or add a line" {
  var rules = small_rules()
  rules.add_connection_rule(any_skills("\u{1b}[2J\nDifficulty 9", 2))
  printed = report(rules, "turn+ leap")
  expect not printed.contains("\u{1b}") and not printed.contains("\nDifficulty 9")
}

test "an empty routine has only its totals" {
  expect report(small_rules(), "") == "Elements     0.000\nConnections  0.000\nDifficulty   0.000\n"
}

test "choreography has no line, and every number leaves it out" {
  rules = with_pose(small_rules())
  expect report(rules, "pose turn pose? flic flic+ flic+ flic+ layout? pose+ pose turn pose")
    == report(small_rules(), "turn flic flic+ flic+ flic+ layout? turn")
}

test "a routine of only choreography has an empty one's report" {
  expect report(with_pose(small_rules()), "pose+ pose?") == report(small_rules(), "")
}

test "a name can't send control characters to the terminal" {
  expect not report(small_rules(), "\u{1b}[2J?").contains("\u{1b}")
}

// The reason that a skill of this group is given when one of the two caps has no room.
fn reason(group: Str, group_cap: Cap, overall_cap: Cap) -> Text {
  var rules = Rulebook(overall_cap)
  rules.add_group(group, group_cap)
  rules.add_skill(Skill { name: "turn", value: 0.1, group })
  report(rules, "turn").lines()[1].split_text("0.100  ").last() else panic("it has a value")
}

test "the cap of a group named \"overall\" isn't given as the routine's" {
  expect reason("overall", 0, 8) == "not counted: squeezed out by the overall group's cap"
  expect reason("overall", 8, 0) == "not counted: squeezed out by the overall cap"
}

test "a score isn't laid out under rules that lack its skills" {
  routine = perform("flic+ layout")
  score = scoring.score(small_rules(acro: 1), routine)
  sim.allow_panics(1)
  expect tasks.isolated(() => render(Rulebook(none), routine, score)) fails _
}
