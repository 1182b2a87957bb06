// These go through the rulebook, so that they also show that every kind of name is judged alike.
import unicode
import ./helpers { any_skills }
import ./rulebook { Rulebook, RulebookError, Skill }

// Whether the second name is refused after the first. Every kind of name has to agree on that, and
// has to be refused for the right reason.
fn clash(name: Str, other: Str) -> Bool {
  var rules = Rulebook(none), danced = Rulebook(none)
  rules.add_group(name, none)
  rules.add_skill(Skill { name, value: 0.1, group: name })
  rules.add_connection_rule(any_skills(name, 2))
  danced.add_choreography(name)

  var with_skill = copy rules
  refusals = [
    refusal(() => rules.add_group(other, none)),
    refusal(() => rules.add_skill(Skill { name: other, value: 0.1, group: name })),
    refusal(() => rules.add_connection_rule(any_skills(other, 2))),
    refusal(() => with_skill.add_choreography(other)),
    refusal(() => danced.add_choreography(other)),
  ]

  if refusals.all(reason => reason is none) { return false }
  expect refusals == [
    :duplicate_group(other),
    :duplicate_skill(other),
    :duplicate_rule(other),
    :both_skill_and_choreography(other),
    :duplicate_choreography(other),
  ]
  true
}

fn refusal(add: fn() fails RulebookError) -> RulebookError? {
  add() catch reason { return reason }
  none
}

test "an accent that's typed another way doesn't make a new name" {
  expect clash("jet\u{e9}", "jete\u{301}")
}

test "a name that only looks different to a computer isn't a new one" {
  expect clash("back tuck", each("back\u{a0}tuck", "back  tuck", "back tuck\u{200b}"))
}

table Word | one_way: Str | another_way: Str {
  back     | "back"       | "Back"
  tuck     | "tuck"       | "t\u{ad}uck"
  backtuck | "backtuck"   | "back\u{200b}tuck"
  jete     | "jete"       | "\u{200e}JETE"
  accented | "jet\u{e9}"  | "jete\u{200d}\u{301}"
}

table Gap       | typed: Str {
  space         | " "
  two_spaces    | "  "
  no_break      | "\u{a0}"
  tab           | "\t"
  hidden_inside | " \u{200b} "
}

data Style { is_another_way: [Bool; 2], gap: Gap }

fn Style.write(self, words: [Word]) -> Text {
  written = List.filled_by(words.size, at => if @is_another_way[at] {
    words[at].another_way
  } else {
    words[at].one_way
  })

  written.join(@gap.typed)
}

test "two names clash just when they have the same words, however they're typed" (
  style: Style,
  other_style: Style,
) {
  var names = List<List<Word>>()
  for first in Word.all {
    names.push([first])
    for second in Word.all { names.push([first, second]) }
  }

  for words in names {
    for other_words in names {
      expect clash(style.write(words), other_style.write(other_words)) == (words == other_words)
    }
  }
}

// The spellings on one line count as the same, and those on different lines don't.
const spellings = """
  I i \u{130} \u{131} I\u{307} i\u{307}
  \u{cd} \u{ed} \u{131}\u{301} \u{130}\u{301}
  \u{1eca} \u{1ecb} \u{131}\u{323} \u{130}\u{323}
  l L
  1
  z Z
  \u{17c} Z\u{307}
  iz \u{130}Z
  i\u{17c} \u{130}Z\u{307}
  ' \u{2018} \u{2019} \u{2bc}
  'n \u{2019}N \u{149}
  `
  \u{b4}
  \u{2bb}
  \u{201b}
  \u{2032}
  - \u{2010} \u{2011} \u{2012} \u{2013} \u{2014} \u{2212}
  --
  \u{2015}
  \u{ff0d}
  \u{bd}
  1/2
  \u{b0}
  \u{ba}
  """

test "names clash just when they differ in an i, an apostrophe or a dash, of any kind of name" {
  for at, line in spellings.lines() {
    for other_at, other_line in spellings.lines() {
      for spelling in line.words() {
        for other in other_line.words() {
          expect clash("a{spelling}b{spelling}", "a{other}b{other}") == (at == other_at)
        }
      }
    }
  }
}

test "every letter clashes with its other case" {
  for code in 0..0x20000 {
    letter = Char.of(u32(code)) else continue
    for other in [unicode.upper_char(letter), unicode.lower_char(letter)] {
      if other != letter { expect clash("{letter}", "{other}") }
    }
  }
}
