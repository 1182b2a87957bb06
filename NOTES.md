# Notes

## Open questions about the spec
- Is it right to refuse a little more than a cell with a line break and two commas? That rule alone
  doesn't keep rule 13, since four ditto marks can share a row's commas out among cells, as in
  `",back tuck,","` above `,",no,no`. So for now, a row is also refused if two of its lines would
  each have a cell for each column, were the quotes ignored.
- Should a cell with a line break be refused whatever its commas? Nothing less stops stray quotes
  from joining a full row to a very short one, or to the headings, as README.md describes. For now
  those are read as notes.

## Rules that must always hold
1. No skill earns its value twice, and an element that the judges didn't recognize earns nothing.
2. No more elements count than my caps allow, overall or in any group.
3. No other choice of elements within my caps would be worth more.
4. A connection earns its bonus only if its skills were all recognized and performed back to back,
   with no pause and nothing between them.
5. A repeat, or an element that a cap squeezed out, still completes a connection.
6. The score is exactly the counted values plus the earned bonuses, and the reason that I'm given
   for each element is true.
7. No stretch earns two bonuses. It gets the one that I listed by name, or else the largest of the
   rules that it fits.
8. A rule's bonus needs recognized elements performed back to back with no pause, and a repeat or a
   squeezed-out element still completes it.
9. Connection rules never change which elements count, and without any, my report is as before.
10. Choreography earns no value, and takes no place under a cap.
11. Every element number that I'm shown points to the right line of the report.
12. Without any choreography, my report is as before.
13. Stray quotes never hide a row that has a cell for each column, filled or empty.
14. Wherever consecutively numbered elements match a connection or a rule, I'm shown its bonus or
    the true reason that it wasn't earned.
15. A routine that was scored before, and still is, has the same totals.

## Other rules that a user would notice
- A skill has one group, and each name in the table is a different skill.
- `connections_pay` is the only repetition setting.
- An unrecognized attempt doesn't use a skill up, and a broken attempt doesn't use a connection up.
- A later performance of a skill is called a repeat even if a cap squeezed the first one out.
- If an element's group and the whole routine are both full, the group's cap is named.
- A skill worth 0 counts if there's room, and a cap of 0 lets nothing count.
- Connections may overlap, and each pays: with A + B and A + B + C both listed, A, B, C earns both.
  With `every_time`, A, A, A earns A + A twice.
- Bonuses have no cap. With `once`, the first unbroken performance is the one that pays.
- A connection is listed in the report wherever its skills have consecutive numbers. If it's broken,
  the first break is named: an element that's unrecognized, then a pause marked on that element,
  then choreography after it, and so on to the next element.
- A stretch is any run of consecutively numbered elements. It fits a connection rule if it has one
  element for each step, and they fit the steps in order. With `any_order`, it fits if there's any
  way to give each step its own element that fits it, and a rule of twenty steps is still answered
  at once. The same skill may be performed for several steps. A name outside the table fits no step.
- Of the rules that a stretch fits with the same, largest bonus, the one listed first is named. If
  its skills are listed in `connections`, in that order, it gets no rule, even a larger one.
- Stretches pay separately even if they overlap. With `once`, the same skills in the same order pay
  once, and other skills, or another order, pay again under the same rule.
- Each stretch that gets a rule has a row in the report, broken or not. Rows go by where they start.
  Of those that start together, connections listed by name come first, in the order listed, and then
  the others, shortest first.
- The last element may be marked as flowing, which has no effect.
- A routine spells skills exactly as the table does. A recognized element that isn't in the table is
  an error, and no score is printed. An unrecognized one may have any name, or none, unless it's
  misspelled choreography. Of these two mistakes, the one in the earlier row is reported, and a
  recognized row that's both is called misspelled choreography.
- A row is choreography if its name is in `choreography`, spelled exactly, whether or not it's
  marked as recognized. Its marks have to be filled in, as on any row.
- Choreography has no line in the report and no number. Elements are numbered from 1 without it, in
  both tables, in the reasons and in the message for a skill that isn't in the table. A message that
  gives a line of the file gives the real line. A routine of only choreography has an empty one's
  report.
- Choreography fits no step. A connection or a stretch across it earns nothing and uses nothing up,
  and a pause that's marked on the choreography itself is never named.
- The rules are refused if they list a group, a skill or a connection twice, name a group or a skill
  that isn't listed, have a connection of fewer than two skills, or have an unknown or repeated
  field. A skill's name can't be blank, or begin or end with a space. Groups' names are judged as
  skills' names are, which README.md describes.
- The rules are also refused if a connection rule has a blank name, a name that's listed twice
  (judged as skills' names are) or fewer than two steps, or if a step has a skill or a group that
  isn't listed, or a minimum above its maximum. The message gives the first mistake, with the rule's
  name and the unlisted skill or group. A rule that no skill fits is accepted, and so is a rule's
  name that begins or ends with a space.
- The rules are also refused if a name in `choreography` is blank, begins or ends with a space, is
  listed twice or is also a skill's (the last two judged as skills' names are). The message gives
  the name, unless it's blank. A connection or a step that names choreography is refused as for any
  unlisted skill.
- A routine is UTF-8, with commas between its cells. Its columns may come in any order, other
  columns are ignored, and spaces around a cell are dropped. A mark may also be true or false, Y or
  N, T or F, on or off, or 1 or 0, but not empty. A blank row is skipped, so the rows around it can
  connect.
- In a quoted cell, LF, CR LF and a CR on its own each count as a line break.
- Laying out a score may trust its caller to pass the rulebook and the routine that were scored.
