# Routine element credit engine

Scores a gymnastics routine's difficulty from a coach's own tables of skills, caps and connections,
and says why each element counted or didn't. It's a Stet library with a small command.

    stet build
    tmp/main examples/beam.json examples/routine.csv

```text
#  Element          Group     Value  Result
1  layout           acro      0.500  counted
2  back handspring  acro      0.200  not counted: squeezed out by the acro group's cap
3  layout           acro      0.500  not counted: repeats element 1
4  switch leap      dance     0.300  counted
5  back tuck        acro      0.300  counted
6  ring leap        dance     0.400  not counted: not recognized
7  front aerial     acro      0.400  counted
8  split jump       dance     0.200  not counted: squeezed out by the overall cap
9  double pike      dismount  0.500  counted

  #  Connection                 Bonus  Result
2-3  back handspring + layout   0.200  earned
4-5  switch leap + back tuck    0.100  earned
7-8  front aerial + split jump  0.100  not earned: pause after element 7

Elements     2.000
Connections  0.300
Difficulty   2.300
```

Without a second file, it reads the routine from standard input. It exits with 1 for a mistake in
the rules or the routine, 2 for a wrong argument or a file that can't be read, and 3 if the output
can't be written. If the program that reads its output stops early, it ends quietly with 141.

## The files
**The rules** are JSON, as in [examples/beam.json](examples/beam.json). Values and bonuses are 0 or
more, with up to three decimal places.

| Field | Meaning | If it's left out |
|-|-|-|
| `groups` | Each has a `name`, and may have a `cap` on how many of its elements count | required |
| `skills` | Each has a `name`, a `value` and one of the listed groups as its `group` | required |
| `overall_cap` | How many elements count in all | no limit |
| `connections` | Each has two or more `skills`, in order, and a `bonus` | none |
| `connection_rules` | Each has a `name`, a `bonus` and two or more `steps`, and may have `any_order` | none |
| `choreography` | The names of a routine's rows that aren't elements, such as `"pose"` | none |
| `connections_pay` | Whether an identical connection pays `"once"` or `"every_time"` | `"once"` |

**A name that's listed twice** is refused, whether it's a skill's, a group's, a rule's or
choreography's. Two names count as the same if they differ only in case, in the kind or number of
spaces, in invisible characters, in how an accent was typed, or in which of these they use:
- the letters I, İ, ı and i
- the apostrophes U+0027, U+2018, U+2019 and U+02BC
- the hyphens and dashes U+002D, U+2010 to U+2014, and U+2212

Other lookalikes, such as "½" and "1/2", are different names. If you list a skill under both, each
can earn its value.

**A connection rule** pays by group and value, so that the pairs needn't be listed by name:

    {"name": "mixed", "bonus": 0.1, "any_order": true,
     "steps": [{"group": "acro", "min_value": 0.4}, {"group": "dance"}]}

A step may have a `skill`, a `group`, a `min_value` and a `max_value`. A skill fits it if it meets
all that are given, limits included, so `{}` fits any skill in the table. A stretch of consecutive
elements needs one for each step, in order unless `any_order` is true. It gets only the largest rule
that it fits, and the report names it: `switch leap + front aerial (mixed)`. To make an exception,
list those skills in `connections`, and that entry alone applies.

**The routine** is CSV, as in [examples/routine.csv](examples/routine.csv), with a row for each
element in the order performed. `skill` is spelled exactly as in the rules. `recognized` and
`flows_into_next` are each yes or no.

**A file holds just one routine.** Other columns are ignored, even one that names the athlete, and a
blank row neither ends the routine nor breaks a connection. Two athletes on one sheet are scored as
one, and a skill of the first can connect to a skill of the second, so give each routine its own
file.

**Stray quotes,** such as ditto marks, can make several rows into one, and a file can't show whether
such a cell is a note. So a cell with a line break and two or more commas is refused, whatever else
it holds. So is a row of which two lines would each have a cell for each column, were the quotes
ignored. Remove the stray quote, or put the note on one line.

That can miss a row if cells were left out, and not just left empty, so that the quotes take in
fewer than two commas. Below `back handspring,yes,yes,"`, the short row `back tuck,yes"` is read as
a note, and the skills on either side may connect. A short row can also take the marks of the full
row below it, whose name is then lost. And a stray quote that opens a heading can take in a sheet's
only row, which leaves an empty routine.

**Choreography** may have rows in the routine too, spelled exactly as in the list, and marked as any
row is. A row whose name counts as the same but is spelled another way, such as `Pose` for `pose`,
is refused. Choreography earns nothing, and has no line in the report and no number. It breaks a
connection, whatever its marks. The skills on either side of it still get their row in the table of
connections, which says why they earned nothing:

    1-2  back handspring + layout  0.200  not earned: choreography after element 1

Of two skills with the same value, the one that was recognized first counts. [NOTES.md](NOTES.md)
has the finer points.

## The library
`score` takes a rulebook and a routine, and returns the totals, a verdict for each element and the
outcome of each connection. It reads no files. In your own project, run
`stet add THIS_FOLDER gym/routine_credit`, and then:

```stet
import gym/routine_credit { Connection, Element, Rulebook, Skill, score }

test "a squeezed-out element still completes a connection" {
  var rules = Rulebook(overall_cap: 8)
  rules.add_group("acro", cap: 1)
  rules.add_skill(Skill { name: "flic", value: 0.2, group: "acro" })
  rules.add_skill(Skill { name: "layout", value: 0.5, group: "acro" })
  rules.add_connection(Connection { skills: ["flic", "layout"], bonus: 0.1 })

  performed = [Element { skill: "flic", flows_into_next: true }, Element { skill: "layout" }]
  scored = score(rules, performed)
  expect scored.verdicts == [:group_full, :counted]
  expect scored.difficulty == 0.6
}
```

`rules.add_connection_rule` adds a `ConnectionRule`, as in
[routine_credit.tests](routine_credit.tests). In `scored.attempts`, each attempt's `rule` is the
name of the rule that its stretch got, or none for a connection that's listed by name.

`rules.add_choreography("pose")` lists choreography. Leave its rows in the routine, where each gets
the verdict `:choreography`. Every position in a score is an index into the list that you passed,
with those rows included. `render` and `UnknownSkill`'s `number` give the coach's numbers, which
leave them out. Another spelling of the name makes `score` fail with `MisspelledChoreography`. An
attempt that choreography breaks has the outcome `:broken(:choreography(after))`, where `after` is
the position of the element before it. Such an attempt takes up more rows than it has skills.

`parse_rulebook` and `parse_routine` read the two files, and `render` lays a score out as the
command does. [routine_credit.stet](routine_credit.stet) lists all that you can import.

## What's proved, and what's tested
The proofs cover the score that's worked out from a rulebook and a list of elements. Reading your
files is only tested, and so is most of the printed report, including its totals. So the rules below
hold for the rows that were read. A blank row is skipped, and stray quotes can hide a row in the
ways described above, so the skills on either side may connect.

Proved of the elements, for every rulebook and routine:
- Only recognized skills count, none counts twice, and no cap is exceeded.
- No other choice of elements within the caps is worth more.
- Each element gets a true reason for counting or not. A repeat points to the skill's first
  recognized performance.
- An element is only squeezed out by a cap that's filled with skills that are worth more, or are
  worth the same and were recognized earlier. If both caps are full, the group's is named.
- Changing the connections or the connection rules never changes which elements count.
- A row is choreography exactly when its name is in that list, however it's marked. It never counts,
  and the elements' total is the same without it. No routine is scored with a row whose name counts
  as the same as choreography's but is spelled another way.

Proved of connections, where a stretch is any run of consecutively numbered elements:
- A stretch whose skills are listed in `connections` gets that entry's bonus alone. Any other gets
  the largest rule that it fits, and the first listed on a tie.
- A stretch fits an any-order rule exactly when some order of its skills fits the steps. It fits no
  rule if one of its names isn't in the table.
- The score lists each stretch that gets a connection or a rule, and no other. Each is there once,
  so none earns two bonuses. They're in the order that NOTES.md gives.
- Such a stretch earns its bonus if its skills were all recognized, with no pause and no
  choreography between them, whether or not they count. Otherwise it earns nothing, and its first
  break is named.
- Under `once`, the same skills in the same order pay only at their first unbroken performance.
  Later unbroken ones point to it.
- Choreography is never one of a connection's skills.

Proved of the whole score:
- The difficulty is exactly the counted values plus the earned bonuses.
- Unless memory runs out, scoring always ends in a score or one of three refusals. Two are for the
  first wrong name. For misspelled choreography, that gives the row's name and the listed spelling.
  For any other recognized name that's neither a skill nor choreography, it gives the name and its
  element number. The third is for a score that's too large to hold (over 9 million billion).

Proved of the rulebook:
- Each skill's group is listed. Each connection has two or more listed skills, and each connection
  rule has two or more steps. No connection is there twice.
- No two skills have the same name, and nor do two groups, two rules or two entries of choreography.
  No name is both a skill's and choreography's. Which spellings count as the same name, here and in
  a routine, is only tested.
- Adding a group, a skill, a connection, a connection rule or choreography stores just what was
  given, and leaves the rest alone. It's refused just for the mistakes in the tables that NOTES.md
  lists, and then changes nothing.
- Once a rules file's JSON is decoded, all of its tables and settings reach the rulebook unchanged,
  and nothing is added.

Proved of the report, before it's laid out as text:
- The table of elements has one row for each element, and none for choreography. The rows are
  numbered from 1 in order, and each has its own element's name.
- Whatever a group is named, the words for its cap differ from those for the overall cap, and for
  every other kind of reason.

Only tested:
- Decoding the JSON, that a valid rules file is accepted, and all of reading the CSV, including
  which stray quotes are caught.
- Which names count as blank or as having a space at one end, and which mistake is named when the
  rules are refused.
- That an any-order rule of twenty steps is answered at once.
- That the element numbers in the reasons and in the table of connections point to the right rows.
- That a report without choreography is the same as before choreography was supported.
- The rest of the printed report, the messages and the exit codes.
- That the command, and the one-line functions in routine_credit.stet, pass on what they're given.

A slow model in src/model.tests tries every subset of the elements, and every order of a stretch.
The tests compare whole scores with it, on generated tables of four groups, up to four connection
rules and up to one name of choreography, and on every short routine of two skills. They also give
generated files to the command and compare each line of its report, and run 100,000 elements through
the built command, with and without connection rules and choreography.

Checked at run time: `Rulebook.group_cap` panics for a group that isn't listed. `render` panics
unless the score has a verdict for each row, and the rulebook has each recognized name as a skill or
as choreography. Beyond that, it trusts its caller to pass the same rulebook and routine that were
scored.
