# Notes

## Open questions about the spec
- SPEC.md speaks of user-supplied "repetition rules", but also says that no skill earns its value
  twice. So the coach's one repetition setting is whether a connection pays again.
- Can a skill be in two groups, or can two variants count as one skill? SPEC.md doesn't say so. Here
  a skill has one group, and each name in the table is a different skill.
- Should a long connection and a shorter one inside it both pay? Here they do, so A + B and A + B +
  C pay twice for going from A to B. The alternative is to pay only the best that don't overlap.
- Is a blank row in a routine a pause? Here it's skipped, so the rows around it connect if the first
  is marked as flowing. The alternative is to refuse the routine in that case.
- Should a last element that's marked as flowing be refused? Here it isn't, though it may be the
  only sign that the routine's last rows are missing.
- Should a routine find a skill under another spelling? Here a recognized one is refused as not in
  the table, even if only a no-break space inside it, or the typing of an accent, differs. An
  unrecognized one is shown with no value, and its connections aren't listed as broken.

## Rules that must always hold
1. No skill earns its value twice, and an element that the judges didn't recognize earns nothing.
2. No more elements count than my caps allow, overall or in any group.
3. No other choice of elements within my caps would be worth more.
4. A connection earns its bonus only if its skills were all recognized and performed back to back,
   with no pause and nothing between them.
5. A repeat, or an element that a cap squeezed out, still completes a connection.
6. The score is exactly the counted values plus the earned bonuses, and the reason that I'm given
   for each element is true.

## Other rules that a user would notice
- An unrecognized attempt doesn't use a skill up, and a broken attempt doesn't use a connection up.
- A later performance of a skill is called a repeat even if a cap squeezed the first one out.
- If an element's group and the whole routine are both full, the group's cap is named.
- A skill worth 0 counts if there's room, and a cap of 0 lets nothing count.
- Connections may overlap, and each pays: with A + B and A + B + C both listed, A, B, C earns both.
  With `every_time`, A, A, A earns A + A twice.
- Bonuses have no cap. With `once`, the first unbroken performance is the one that pays.
- A connection is listed in the report wherever its skills come one after another. If it's broken,
  the first break is named, and an unrecognized element comes before a pause that follows it.
- The last element's `flows_into_next` has no effect.
- A recognized element that isn't in the table is an error, and no score is printed. An unrecognized
  one may have any name, or none.
- The rules are refused if they list a group, a skill or a connection twice, name a group or a skill
  that isn't listed, have a connection of fewer than two skills, or have an unknown or repeated
  field. A skill's name can't be blank, or begin or end with a space. Two skills' names, or two
  groups', count as one listed twice if they differ only in case, in the kind or number of spaces,
  in invisible characters or in how an accent was typed.
- A routine is UTF-8, with commas between its cells. Its columns may come in any order, other
  columns are ignored, and spaces around a cell are dropped. A mark may also be true or false, Y or
  N, T or F, on or off, or 1 or 0, but not empty. A blank row is skipped.
- A quoted cell may run over several lines. If it then has two commas, and two marks that stand
  alone between commas or line breaks, it's taken for a row that a stray quote swallowed, and the
  routine is refused.
