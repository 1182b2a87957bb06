import sim
import tasks
import unicode

fn with_back_tuck() -> Rulebook {
  var rules = Rulebook(8)
  rules.add_group("acro", 5)
  rules.add_group("dance", none)
  rules.add_skill(Skill { name: "back tuck", value: 0.3, group: "acro" })
  rules
}

test "a rulebook keeps what it's given" {
  rules = with_back_tuck()
  expect rules.overall_cap == 8
  expect rules.group_cap("acro") == 5
  expect rules.group_cap("dance") is none
  expect rules.skills.get("back tuck") == Skill { name: "back tuck", value: 0.3, group: "acro" }
}

test "a group can't be listed twice" {
  var rules = with_back_tuck()
  expect rules.add_group(each("acro", "dance"), 1) fails :duplicate_group(_)
  expect rules == with_back_tuck()
}

test "a skill can't be listed twice, even in another spelling" {
  var rules = with_back_tuck()
  name = each("back tuck", "Back Tuck", " back tuck ")
  expect rules.add_skill(Skill { name, value: 0.4, group: "dance" }) fails :duplicate_skill(_)
  expect rules == with_back_tuck()
}

test "an accent that's typed another way doesn't make a new skill" {
  var rules = with_back_tuck()
  rules.add_skill(Skill { name: "jet\u{e9}", value: 0.1, group: "dance" })
  again = Skill { name: "jete\u{301}", value: 0.1, group: "dance" }
  expect rules.add_skill(again) fails :duplicate_skill(_)
}

test "a skill needs a name and a listed group" {
  var rules = with_back_tuck()
  expect rules.add_skill(Skill { name: " ", value: 0.1, group: "acro" }) fails :blank_skill_name
  expect rules.add_skill(Skill { name: "leap", value: 0.1, group: "Dance" }) fails :unknown_group(
    "leap",
    "Dance",
  )
  expect rules == with_back_tuck()
}

test "a connection needs two or more listed skills" {
  var rules = with_back_tuck()
  expect rules.add_connection(Connection { skills: [], bonus: 0.1 }) fails :short_connection(_)
  expect rules.add_connection(Connection {
    skills: ["back tuck"],
    bonus: 0.1,
  }) fails :short_connection(_)

  expect rules.add_connection(Connection {
    skills: ["back tuck", "leap"],
    bonus: 0.1,
  }) fails :unknown_skill_in_connection("leap")

  expect rules == with_back_tuck()
}

test "a connection can't be listed twice, even with another bonus" {
  var rules = with_back_tuck()
  rules.add_connection(Connection { skills: ["back tuck", "back tuck"], bonus: 0.1 })
  expect rules.add_connection(Connection {
    skills: ["back tuck", "back tuck"],
    bonus: 0.2,
  }) fails :duplicate_connection(_)

  expect rules.connections.size == 1
}

test "a name that only looks different to a computer isn't a new skill" {
  var rules = with_back_tuck()
  name = each("back\u{a0}tuck", "back  tuck", "back tuck\u{200b}")
  expect rules.add_skill(Skill { name, value: 0.3, group: "acro" }) fails :duplicate_skill(_)
}

test "another spelling of a group doesn't get a cap of its own" {
  var rules = with_back_tuck()
  expect rules.add_group(each("acro ", "Acro"), 5) fails :duplicate_group(_)
}

table Word | one_way: Str | another_way: Str {
  back     | "back"       | "Back"
  tuck     | "tuck"       | "t\u{ad}uck"
  backtuck | "backtuck"   | "back\u{200b}tuck"
  jete     | "jete"       | "\u{200e}JETE"
  accented | "jet\u{e9}"  | "jete\u{200d}\u{301}"
}

table Gap       | typed: Str {
  space         | " "
  two_spaces    | "  "
  no_break      | "\u{a0}"
  tab           | "\t"
  hidden_inside | " \u{200b} "
}

data Style { is_another_way: [Bool; 2], gap: Gap }

fn Style.write(self, words: [Word]) -> Text {
  written = List.filled_by(words.size, at => if @is_another_way[at] {
    words[at].another_way
  } else {
    words[at].one_way
  })

  written.join(@gap.typed)
}

test "two names clash just when they have the same words, however they're typed" (
  style: Style,
  other_style: Style,
) {
  var names = List<List<Word>>()
  for first in Word.all {
    names.push([first])
    for second in Word.all { names.push([first, second]) }
  }

  for words in names {
    name = style.write(words)
    var listed = Rulebook(none)
    listed.add_group(name, 1)
    listed.add_skill(Skill { name, value: 0.1, group: name })
    var danced = Rulebook(none)
    danced.add_choreography(name)
    for other_words in names {
      other = other_style.write(other_words)
      skill = Skill { name: other, value: 0.1, group: name }
      var rules = copy listed, with_skill = copy listed, with_choreography = copy danced
      if other_words == words {
        expect rules.add_skill(skill) fails :duplicate_skill(_)
        expect rules.add_group(other, 1) fails :duplicate_group(_)
        expect with_skill.add_choreography(other) fails :both_skill_and_choreography(_)
        expect with_choreography.add_choreography(other) fails :duplicate_choreography(_)
      } else {
        rules.add_skill(skill)
        rules.add_group(other, 1)
        with_skill.add_choreography(other)
        with_choreography.add_choreography(other)
      }
    }
  }
}

// Whether the second name is refused after the first. Every kind of name has to agree on that.
fn clash(name: Str, other: Str) -> Bool {
  var rules = Rulebook(none), danced = Rulebook(none)
  rules.add_group(name, none)
  rules.add_skill(Skill { name, value: 0.1, group: name })
  rules.add_connection_rule(rule_ending_in(Step {}, name))
  danced.add_choreography(name)

  var with_skill = copy rules
  refusals = [
    is_refused(() => rules.add_group(other, none)),
    is_refused(() => rules.add_skill(Skill { name: other, value: 0.1, group: name })),
    is_refused(() => rules.add_connection_rule(rule_ending_in(Step {}, other))),
    is_refused(() => with_skill.add_choreography(other)),
    is_refused(() => danced.add_choreography(other)),
  ]

  expect refusals.all(refusal => refusal == refusals[0])
  refusals[0]
}

fn is_refused(add: fn() fails RulebookError) -> Bool {
  add() catch _ { return true }
  false
}

// The spellings on one line count as the same, and those on different lines don't.
const spellings = """
  I i \u{130} \u{131} I\u{307} i\u{307}
  \u{cd} \u{ed} \u{131}\u{301} \u{130}\u{301}
  \u{1eca} \u{1ecb} \u{131}\u{323} \u{130}\u{323}
  l L
  1
  z Z
  \u{17c} Z\u{307}
  iz \u{130}Z
  i\u{17c} \u{130}Z\u{307}
  ' \u{2018} \u{2019} \u{2bc}
  'n \u{2019}N \u{149}
  `
  \u{b4}
  \u{2bb}
  \u{201b}
  \u{2032}
  - \u{2010} \u{2011} \u{2012} \u{2013} \u{2014} \u{2212}
  --
  \u{2015}
  \u{ff0d}
  \u{bd}
  1/2
  \u{b0}
  \u{ba}
  """

test "names clash just when they differ in an i, an apostrophe or a dash, of any kind of name" {
  for at, line in spellings.lines() {
    for other_at, other_line in spellings.lines() {
      for spelling in line.words() {
        for other in other_line.words() {
          expect clash("a{spelling}b{spelling}", "a{other}b{other}") == (at == other_at)
        }
      }
    }
  }
}

test "every letter clashes with its other case" {
  for code in 0..0x20000 {
    letter = Char.of(u32(code)) else continue
    for other in [unicode.upper_char(letter), unicode.lower_char(letter)] {
      if other != letter { expect clash("{letter}", "{other}") }
    }
  }
}

test "a group that isn't listed isn't said to have no cap" {
  rules = with_back_tuck()
  sim.allow_panics(1)
  expect tasks.isolated(() => rules.group_cap("Acro")) fails _
}

fn rule_ending_in(step: Step, name: Str = "pair") -> ConnectionRule {
  ConnectionRule { name, bonus: 0.1, steps: [Step {}, step] }
}

test "a connection rule is kept as it's given, even if no skill fits it" {
  var rules = with_back_tuck()
  rule = rule_ending_in(
    each(
      Step { skill: "back tuck", group: "acro", min_value: 0.3, max_value: 0.3 },
      Step { skill: "back tuck", group: "dance" },
      Step { min_value: 9 },
    ),
    name: each("pair", " pair ", "back tuck", "acro"),
  )

  rules.add_connection_rule(rule)
  expect rules.connection_rules == [rule]
}

test "a connection rule needs a name of its own, in any spelling" {
  var rules = with_back_tuck()
  rules.add_connection_rule(rule_ending_in(Step {}, "any pair"))
  before = copy rules
  for name in ["", " ", "\u{a0}\u{200b}"] {
    expect rules.add_connection_rule(rule_ending_in(Step {}, name)) fails :blank_rule_name
  }

  for name in ["any pair", "Any  Pair ", "any\u{a0}pair\u{200b}"] {
    expect rules.add_connection_rule(rule_ending_in(Step {}, name)) fails :duplicate_rule(_)
  }

  expect rules == before
}

test "a connection rule needs two or more steps" {
  var rules = with_back_tuck()
  rule = ConnectionRule { name: "short", bonus: 0.1, steps: List.filled(each(0, 1), Step {}) }
  expect rules.add_connection_rule(rule) fails :short_rule("short")
  expect rules == with_back_tuck()
}

test "a step's skill and group have to be listed, and its limits in order" {
  var rules = with_back_tuck()
  misspelled_skill = rule_ending_in(Step { skill: "Back tuck" })
  expect rules.add_connection_rule(misspelled_skill) fails :unknown_skill_in_rule(
    "pair",
    "Back tuck",
  )
  misspelled_group = rule_ending_in(Step { group: "Acro" })
  expect rules.add_connection_rule(misspelled_group) fails :unknown_group_in_rule("pair", "Acro")
  upside_down = rule_ending_in(Step { min_value: 0.301, max_value: 0.3 })
  expect rules.add_connection_rule(upside_down) fails :minimum_above_maximum("pair")
  expect rules == with_back_tuck()
}

fn with_pose() -> Rulebook {
  var rules = with_back_tuck()
  rules.add_choreography("pose")
  rules
}

test "choreography is kept as it's spelled, and may share a group's name" {
  var rules = with_pose()
  rules.add_choreography("Chassé")
  rules.add_choreography("dance")
  expect rules.choreography == Set.of(["pose", "Chassé", "dance"])
  expect rules.skills == with_back_tuck().skills
}

test "choreography needs a name of its own, with no space around it" {
  var rules = with_pose()
  for name in ["", " ", "\u{a0}\u{200b}"] {
    expect rules.add_choreography(name) fails :blank_choreography_name
  }

  for name in [" wave", "wave ", "wave\u{a0}"] {
    expect rules.add_choreography(name) fails :padded_choreography_name(_)
  }

  expect rules.add_choreography("Pose") fails :duplicate_choreography("Pose")
  expect rules == with_pose()
}

test "no name is both a skill and choreography, whichever is added first" {
  var rules = with_pose()
  expect rules.add_choreography("Back Tuck") fails :both_skill_and_choreography("Back Tuck")
  pose = Skill { name: "Pose", value: 0, group: "dance" }
  expect rules.add_skill(pose) fails :both_skill_and_choreography("Pose")
  expect rules == with_pose()
}

test "neither a connection nor a step can name choreography" {
  var rules = with_pose()
  connection = Connection { skills: ["pose", "back tuck"], bonus: 0.1 }
  expect rules.add_connection(connection) fails :unknown_skill_in_connection("pose")
  rule = rule_ending_in(Step { skill: "pose" })
  expect rules.add_connection_rule(rule) fails :unknown_skill_in_rule("pair", "pose")
}
