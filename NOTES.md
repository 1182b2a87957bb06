# Notes

## Rules that must always hold
1. No skill earns its value twice, and an element that the judges didn't recognize earns nothing.
2. No more elements count than my caps allow, overall or in any group.
3. No other choice of elements within my caps would be worth more.
4. A connection, whether it's listed by name or fits a rule, earns its bonus only if its skills were
   all recognized and performed back to back, with no pause and nothing between them.
5. A repeat, or an element that a cap squeezed out, still completes either kind of connection.
6. The score is exactly the counted values plus the earned bonuses, and the reason that I'm given
   for each element is true.
7. Wherever consecutively numbered elements match a connection or a rule, I'm shown their bonus or
   the true reason that it wasn't earned. They never earn two. They get the one that I listed by
   name, or else the largest of the rules that they fit.
8. Connection rules never change which elements count.
9. Choreography earns no value, and takes no place under a cap.
10. Every element number that I'm shown points to the right line of the report.
11. Stray quotes never hide a row, so long as none is in the headings, and every line would have
    just one cell for each column, filled or empty, were all the quotes ignored.

## Other rules that a user would notice
### Elements
- An unrecognized attempt doesn't use a skill up.
- A later performance of a skill is called a repeat even if a cap squeezed the first one out. It
  points to the first recognized performance.
- If an element's group and the whole routine are both full, the group's cap is named.
- A skill worth 0 counts if there's room, and a cap of 0 lets nothing count.

### Connections
- Connections of either kind may overlap, and each pays: with A + B and A + B + C both listed, A, B,
  C earns both. With `every_time`, A, A, A earns A + A twice. Bonuses have no cap.
- With `once`, the same skills in the same order pay at their first unbroken performance, so a
  broken attempt uses nothing up. Other skills, or another order, pay again under the same rule.
- With `any_order`, a stretch fits if there's any way to give each step its own element that fits
  it, and a rule of twenty steps is still answered at once.
- The same skill may be performed for several of a rule's steps. A name outside the table fits no
  step, and nor does choreography.
- Of the rules that a stretch fits with the same, largest bonus, the one listed first is named.
- A broken connection's first break is named: an element that's unrecognized, then a pause marked on
  that element, then choreography after it, and so on to the next element. A pause that's marked on
  the choreography itself is never named.
- The report's connections go by where they start. Of those that start together, the ones listed by
  name come first, in the order listed, and then the others, shortest first.
- The last element may be marked as flowing, which has no effect.

### The routine
- A recognized element that isn't in the table is an error, and no score is printed. An unrecognized
  one may have any name, or none, unless it's misspelled choreography. Of these two mistakes, the
  one in the earlier row is reported, and a recognized row that's both is called misspelled
  choreography.
- The message for a skill that isn't in the table gives its element number, which leaves
  choreography out. A message that gives a line of the file gives the real line.
- A routine of only choreography has an empty one's report.
- A routine is UTF-8, with commas between its cells. Its columns may come in any order, and spaces
  around a cell are dropped. A mark may also be true or false, Y or N, T or F, on or off, or 1 or 0,
  but not empty.
- In a quoted cell, LF, CR LF and a CR on its own each count as a line break.

### Mistakes in the rules
Besides a name that's listed twice, the rules are refused for any of these. The message is for the
first mistake that's found. It names any skill, group, rule or choreography that's at fault.
- A field is unknown or repeated.
- A skill, a connection or a step names a group or a skill that isn't listed. Choreography counts as
  an unlisted skill there.
- A connection is listed twice or has fewer than two skills, or a connection rule has fewer than two
  steps.
- A step's minimum is above its maximum. A rule that no skill fits is otherwise accepted.
- The name of a skill, a connection rule or choreography is blank.
- The name of a skill or of choreography begins or ends with a space. A rule's name may.
- A name is both a skill's and choreography's, in any spellings that count as the same.
