# Notes

## Open questions about the spec
- SPEC.md speaks of user-supplied "repetition rules", but also says that no skill earns its value
  twice. So the coach's one repetition setting is whether a connection pays again.
- Can a skill be in two groups, or can two variants count as one skill? SPEC.md doesn't say so. Here
  a skill has one group, and each name in the table is a different skill.

## Rules that must always hold
1. No skill earns its value twice, and an element that the judges didn't recognize earns nothing.
2. No more elements count than my caps allow, overall or in any group.
3. No other choice of elements within my caps would be worth more.
4. A connection earns its bonus only if its skills were all recognized and performed back to back,
   with no pause and nothing between them.
5. A repeat, or an element that a cap squeezed out, still completes a connection.
6. The score is exactly the counted values plus the earned bonuses, and the reason that I'm given
   for each element is true.
