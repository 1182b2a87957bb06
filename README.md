# Routine element credit engine

This program tells a gymnastics coach what a routine is worth before the athlete competes. You give
it your own tables of skills, caps and connection bonuses, and the routine as it was performed. It
prints the difficulty score, and says why each element counted or didn't. It's a Stet library with a
small command.

## Scoring a routine
You need two files. The rules are JSON, as in [examples/short.json](examples/short.json):

```json
{
  "overall_cap": 4,
  "groups": [{ "name": "acro", "cap": 2 }, { "name": "dance" }],
  "skills": [
    { "name": "back handspring", "value": 0.2, "group": "acro" },
    { "name": "front aerial", "value": 0.4, "group": "acro" },
    { "name": "layout", "value": 0.5, "group": "acro" },
    { "name": "split jump", "value": 0.2, "group": "dance" },
    { "name": "switch leap", "value": 0.3, "group": "dance" }
  ],
  "connections": [{ "skills": ["back handspring", "layout"], "bonus": 0.2 }],
  "connection_rules": [
    { "name": "mixed", "bonus": 0.1, "any_order": true,
      "steps": [{ "group": "acro", "min_value": 0.4 }, { "group": "dance" }] }
  ],
  "choreography": ["pose"]
}
```

The routine is CSV, which any spreadsheet can save, as in [examples/short.csv](examples/short.csv):

```csv
skill,recognized,flows_into_next
back handspring,yes,yes
layout,yes,yes
pose,yes,yes
switch leap,yes,yes
front aerial,yes,no
switch leap,yes,no
split jump,no,no
```

Build the command in this folder, and give it both files:

    stet build
    tmp/main examples/short.json examples/short.csv

```text
#  Element          Group  Value  Result
1  back handspring  acro   0.200  not counted: squeezed out by the acro group's cap
2  layout           acro   0.500  counted
3  switch leap      dance  0.300  counted
4  front aerial     acro   0.400  counted
5  switch leap      dance  0.300  not counted: repeats element 3
6  split jump       dance  0.200  not counted: not recognized

  #  Connection                          Bonus  Result
1-2  back handspring + layout            0.200  earned
2-3  layout + switch leap (mixed)        0.100  not earned: choreography after element 2
3-4  switch leap + front aerial (mixed)  0.100  earned
4-5  front aerial + switch leap (mixed)  0.100  not earned: pause after element 4

Elements     1.200
Connections  0.300
Difficulty   1.500
```

Each skill earns its value once, and the elements that count are those that give the highest total
within the caps. Of two skills with the same value, the one that was recognized first counts. Here
the back handspring doesn't count, but it still completes its connection with the layout. The pose
has no number and earns nothing, and it keeps the layout from connecting to the switch leap.
[examples/beam.json](examples/beam.json) and [examples/routine.csv](examples/routine.csv) are a
longer example.

Without a second file, the command reads the routine from standard input. It exits with 1 for a
mistake in the rules or the routine, 2 for a wrong argument or a file that can't be read, and 3 if
the output can't be written. If the program that reads its output stops early, it ends quietly with
141.

## Writing the rules
Values and bonuses are 0 or more, with up to three decimal places.

| Field | Meaning | If it's left out |
|-|-|-|
| `groups` | Each has a `name`, and may have a `cap` on how many of its elements count. | It's required. |
| `skills` | Each has a `name`, a `value` and one of the listed groups as its `group`. | It's required. |
| `overall_cap` | This is how many elements may count in all. | There's no limit. |
| `connections` | Each has two or more `skills`, in order, and a `bonus`. | There are none. |
| `connection_rules` | Each has a `name`, a `bonus` and two or more `steps`, and may have `any_order`. | There are none. |
| `choreography` | These are the names of a routine's rows that aren't elements. | There are none. |
| `connections_pay` | An identical connection pays `"once"` or `"every_time"`. | It pays once. |

A connection rule, such as `mixed` above, pays by group and value, so that you needn't list every
pair by name. A step may have a `skill`, a `group`, a `min_value` and a `max_value`. A skill fits
the step if it meets all that are given, limits included, so `{}` fits any skill in the table.

A stretch is any run of consecutively numbered elements. It fits a rule if it has one element for
each step, in order unless `any_order` is true. It gets only the largest rule that it fits. To make
an exception, list its skills in `connections`, in that order. That entry alone then applies, even
if a rule would pay more.

## Writing the routine
Give each element a row, in the order performed. Spell its `skill` exactly as in the rules.
`recognized` says whether the judges recognized it, and `flows_into_next` says whether the next row
followed without a pause. Each of those is yes or no.

Choreography has rows too, which are spelled exactly as in the list and marked as any row is. It
earns nothing, and has no line in the report and no number. It breaks a connection, however it's
marked.

**A file holds just one routine.** Other columns are ignored, even one that names the athlete, and a
blank row neither ends the routine nor breaks a connection. Two athletes on one sheet are scored as
one, and a skill of the first can connect to a skill of the second, so give each routine its own
file.

## Using the library
`score` takes a rulebook and a routine, and returns the totals, a verdict for each row and the
outcome of each connection. It reads no files. In your own project, run
`stet add THIS_FOLDER gym/routine_credit`, and then write:

```stet
import gym/routine_credit { Connection, Element, Rulebook, Skill, score }

test "a squeezed-out element still completes a connection" {
  var rules = Rulebook(overall_cap: 8)
  rules.add_group("acro", cap: 1)
  rules.add_skill(Skill { name: "flic", value: 0.2, group: "acro" })
  rules.add_skill(Skill { name: "layout", value: 0.5, group: "acro" })
  rules.add_connection(Connection { skills: ["flic", "layout"], bonus: 0.1 })

  performed = [Element { skill: "flic", flows_into_next: true }, Element { skill: "layout" }]
  scored = score(rules, performed)
  expect scored.verdicts == [:group_full, :counted]
  expect scored.difficulty == 0.6
}
```

`rules.add_connection_rule` adds a `ConnectionRule`, as in
[routine_credit.tests](routine_credit.tests). In `scored.attempts`, each attempt's `rule` is the
name of the rule that its stretch got, or none for a connection that's listed by name.

`rules.add_choreography("pose")` lists choreography. Leave its rows in the routine, where each gets
the verdict `:choreography`. Every position in a score is an index into the list that you passed,
with those rows included. `render` and `UnknownSkill`'s `number` give the coach's numbers, which
leave them out. Another spelling of the name makes `score` fail with `MisspelledChoreography`. An
attempt that choreography breaks has the outcome `:broken(:choreography(after))`, where `after` is
the position of the element before it. Such an attempt takes up more rows than it has skills.

`parse_rulebook` and `parse_routine` read the two files, and `render` lays a score out as the
command does. [routine_credit.stet](routine_credit.stet) lists all that you can import.

Two calls check their arguments as they run. `Rulebook.group_cap` panics for a group that isn't
listed. `render` panics unless the score has a verdict for each row, and the rulebook has each
recognized name as a skill or as choreography. Beyond that, it trusts you to pass the rulebook and
the routine that were scored.

## What's proved, and what's only tested
The proofs cover the score that's worked out from a rulebook and a list of rows. Reading your files
is only tested, and so is most of the printed report. So these statements hold for the rows that
were read, and stray quotes can hide a row, as the last section describes.

These are proved for every rulebook and routine:
- Only recognized skills count, none counts twice, and no cap is exceeded. No other choice of
  elements within the caps is worth more, and a tie goes to the skill that was recognized first.
- Each element gets a true reason for counting or not.
- Connections and their rules never change which elements count. Choreography never counts, and the
  elements' total is the same without it.
- The score lists each stretch that gets a connection or a rule, and no other. Each is there once,
  with its listed bonus or else that of the largest rule that it fits.
- Such a stretch earns its bonus just if its skills were all recognized, with no pause and no
  choreography between them. Under `once`, the same skills in the same order earn it just the first
  time that happens. Otherwise the score gives the first break, or where the bonus was earned.
- The difficulty is exactly the counted values plus the earned bonuses.
- Unless memory runs out, scoring ends in a score or a refusal. It refuses just a routine with a
  wrong name, and gives the first, or a score that's too large to hold (over 9 million billion). A
  wrong name is misspelled choreography, or any other recognized name that isn't listed.
- A rulebook holds just what it was given, in code or in a rules file once its JSON is decoded. It
  refuses just the mistakes in its tables that this page and [NOTES.md](NOTES.md) list, so it never
  has a name or a connection twice.
- Before it's laid out as text, the report's table of elements has one line for each element, with
  its name, numbered from 1. The words for a group's cap differ from those for any other reason.

These are only tested:
- The JSON and the CSV are read correctly, a valid rules file is accepted, and stray quotes are
  caught as described below.
- The right spellings count as the same name, as blank, or as having a space at one end.
- The rest of the report is right, including its totals and the numbers in its reasons and its table
  of connections. So are the messages, the exit codes, and which mistake in the rules is named.
- The command, and the one-line functions in routine_credit.stet, pass on what they're given.
- An any-order rule of twenty steps is answered at once.

The tests compare whole scores and reports with a slow model in src/model.tests, which tries every
subset of the elements and every order of a stretch, on small generated tables and routines. They
also run 100,000 elements through the built command. To check everything, run
`stet prove --thorough`, and then `stet test --thorough --scripts`.

## The fine print
[NOTES.md](NOTES.md) has the rules that must always hold, and the finer points of scoring.

### Spellings
A name that's listed twice is refused, whether it's a skill's, a group's, a rule's or
choreography's. Two names count as the same if they differ only in case, in the kind or number of
spaces, in invisible characters, in how an accent was typed, or in which of these they use:
- the letters I, İ, ı and i
- the apostrophes U+0027, U+2018, U+2019 and U+02BC
- the hyphens and dashes U+002D, U+2010 to U+2014, and U+2212

Other lookalikes, such as "½" and "1/2", are different names. If you list a skill under both, each
can earn its value.

A row whose name counts as the same as choreography's but is spelled another way, such as `Pose` for
`pose`, is refused however it's marked.

### Stray quotes
Stray quotes, such as ditto marks, can make several rows into one, and a file can't show whether
such a cell is a note. So a cell with a line break and two or more commas is refused, whatever else
it holds. So is a row of which two lines would each have a cell for each column, were the quotes
ignored. Remove the stray quote, or put the note on one line.

Any other note with a line break is read, so stray quotes can still hide a row in these ways, and
the skills on either side may then connect:
- Cells were left out, and not just left empty, so that the quotes take in fewer than two commas.
  Below `back handspring,yes,yes,"`, the short row `back tuck,yes"` is read as a note. A short row
  can also take the marks of the full row below it, whose name is then lost.
- Several ditto marks join two full rows, and one of those also has a quoted cell with a comma or a
  line break in it. `",back tuck,yes,","` above `,",no,no,"low, bent"` is read as one row.
- A stray quote that opens a heading takes in a sheet's only row, which leaves an empty routine.
