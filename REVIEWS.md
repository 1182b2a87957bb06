# Reviews

## 2027-01-06, at 138fcca
One small bug, in which names count as the same. None was found in choosing the elements, paying
connections or numbering the report.

### What was tried
- 4,000 random rulebooks and routines through the built command, against a brute-force scorer that
  was written for this review. They had many ties, caps of 0, overlapping connections, any-order
  rules, choreography, and names with commas, quotes and accents. Every line agreed.
- Ditto marks in any two or four cells of a three-row sheet, in every order of its columns. All
  13,464 sheets were refused.
- Byte-order marks, CRLF, CR, UTF-16, control characters, notes of several lines, line numbers in
  messages, odd numbers and caps, null and repeated fields, and names that look alike.
- Files that were empty, cut short, doubled, swapped or reached by a link, the report piped back in,
  and a full or closed output.
- The library from another project, with choreography and a rule added by hand.
- Size: 200,000 skills and rows took 1.6 s, and 1,000 any-order rules of twenty steps on 200 rows
  took 0.2 s. Only sizes that no coach has were slow: 250,000 connections on 10,000 rows took 16 s,
  and an any-order rule of 1,000 steps on 2,000 rows took 147 s.

### Bugs
**1. A Turkish name can be listed twice in different case, and then earns its value twice.** This is
minor, since the coach has to use both spellings in both files.

    {"groups": [{"name": "acro"}],
     "skills": [{"name": "İleri takla", "value": 0.3, "group": "acro"},
                {"name": "ileri takla", "value": 0.3, "group": "acro"}]}

    skill,recognized,flows_into_next
    İleri takla,yes,no
    ileri takla,yes,no

- Right: exit 1, for a skill that's listed twice. İ is the capital of i in Turkish, and NOTES.md says
  that names which differ only in case are one name.
- Seen: exit 0, both counted, and `Difficulty 0.600`. `sıçrama` beside `SIÇRAMA` does the same.

### For the owner to decide
README.md or NOTES.md allows each of these, but each can mislead a coach with no warning. The cases
use examples/beam.json, with `"choreography": ["pose", "chassé"]` added.

1. **Ditto marks can still swallow a row, if one of its marks is missing.** Here back tuck vanishes,
   and back handspring + layout earns 0.200 across it, for 0.900 and exit 0. Without the dittos, the
   empty mark is refused, and with it filled in, the score is 1.000 with no bonus. A row `pose,,,"`
   vanishes in the same way. Should such a sheet be refused too?

       skill,recognized,flows_into_next,notes
       back handspring,yes,yes,"
       back tuck,yes,,"
       layout,yes,no,

2. **Misspelled choreography that's marked as unrecognized shifts the numbers.** After `Pose,no,yes`,
   the first skill is element 2, where the judges' sheet has 1. So it is after a `chassé` whose accent
   is typed as a separate character, which looks just like the listed name. Marked as recognized,
   both are refused. Should a near miss of a listed name always be refused?
3. **A connection that choreography breaks gets no row and no reason.** With
   `back handspring,yes,yes`, `pose,yes,yes` and `layout,yes,no`, the report has elements 1 and 2, no
   bonus, and nothing to say why. This is the open question in NOTES.md.
4. **Names that differ only in the kind of apostrophe or hyphen are different skills.** With
   `farmer's` and `farmer’s` both in the table, each earns its value. Pasted text often differs in
   that way. Should they count as one name?

These were tried too, and the owner has already settled them: a blank row doesn't break a
connection, a file that's cut at the end of a row is scored as it stands, and `render` prints a wrong
report if it's passed another routine of the same length.

## 2027-01-06, at 8e0b0e2
A second look at the same code, where the review above didn't go. No new bug was found. That
review's bug and its four questions are still open.

### What was tried
- 20,000 random sheets through the built command, against a CSV reader that was written for this
  review. They had shuffled columns, quoting, padding, notes and mixed line endings, and most were
  then damaged or cut at a random place. The two agreed on all: 8,843 scored, and the rest refused.
- "My report is as before", against builds from before connection rules (98138b9) and before
  choreography (8c8bc7f). On 1,000 random cases for each, the reports were identical.
- 1,000 cases with choreography listed but unused, and again with rows of it at both ends of the
  routine and the skills, groups and fields shuffled. No report changed.
- A routine that was replaced or rewritten over and over during 1,200 runs. Each run scored one whole
  version, or refused. Also pipes and folders for either file, and slow or closed standard input.
- Values with exponents, in quotes and at the largest that fits, steps and `connections_pay` of the
  wrong shape, a blank group name, and skills with " + " in their names.
- The library from another project: README.md's example, choreography added before the skills, adding
  a name again after a refusal, a copied rulebook, and a name with a line break and a terminal escape.
- 100 any-order rules of twenty steps that only one order fits, on 200 rows, which took 0.05 s.

### For the owner to decide
README.md or NOTES.md allows each of these. The numbers go on from the list above, and the sheets use
examples/beam.json.

5. **A sheet with two athletes is scored as one routine.** Here Ann's back handspring connects to
   Bea's layout, for 0.900 and exit 0, where their own scores are 0.200 and 0.500. Three settled rules
   meet: other columns are ignored, a blank row is skipped, and a last element may be marked as
   flowing. Should README.md warn that a file holds just one routine?

       athlete,skill,recognized,flows_into_next
       Ann,back handspring,yes,yes
       ,,,
       Bea,layout,yes,no

6. **A properly quoted note can get a sheet refused, with advice that doesn't help.** This is what a
   spreadsheet saves for a note of two lines. Its 1 and 0 are taken for the marks of a swallowed row,
   so it gets exit 1 and "a quote runs on over another element's row, from line 2 (remove it, or
   close it)". The quote is closed already, and with the quotes removed the sheet is refused too.
   Should it be scored, or should the message say to reword the note? Decide it with question 1,
   since a stricter test for swallowed rows could refuse more notes like this.

       skill,recognized,flows_into_next,notes
       layout,yes,no,"wobbles, 1
       falls, 0"

7. **More names that read the same are different skills,** as in question 4. With both of a pair in
   the table at 0.3, and both performed, the score is 0.600: `turn 360°` and `turn 360º`, `½ turn` and
   `1/2 turn`, `１回ひねり` and `1回ひねり`, or `άλμα` and `ΑΛΜΑ` (Greek drops its accents in
   capitals). Should any of these count as one name?
