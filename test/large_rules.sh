#!/bin/sh
# Scores 100,000 elements against 1,000 skills and three connection rules, two of which have twenty
# steps in any order.
set -eu
. "$(dirname "$0")/frame.sh"

# Skill i is worth i % 20 thousandths, so any twenty in a row have each value once. Step i of
# "ladder" takes a value of at least i, so there's just one way to fill it. "Too steep" can't quite
# be filled.
awk 'function ladder(name, bonus, lowest,  i) {
  printf "{\"name\": \"%s\", \"bonus\": %s, \"any_order\": true, \"steps\": [", name, bonus
  for (i = 0; i < 20; i++) printf "%s{\"min_value\": 0.%03d}", i ? "," : "", i < lowest ? lowest : i
  printf "]},"
}
BEGIN {
  printf "{\"overall_cap\": 1, \"groups\": [{\"name\": \"acro\"}], \"skills\": ["
  for (i = 0; i < 1000; i++)
    printf "%s{\"name\": \"s%d\", \"value\": 0.%03d, \"group\": \"acro\"}", i ? "," : "", i, i % 20
  printf "], \"connection_rules\": ["
  ladder("ladder", "0.1", 0)
  ladder("too steep", "0.5", 1)
  print "{\"name\": \"pair\", \"bonus\": 0.001, \"steps\": [{}, {\"group\": \"acro\"}]}]}"
}' > rules.json

score_rows 'for (i = 0; i < 100000; i++) print "s" i % 1000 ",yes,yes"'

# There are 1,000 different pairs and 1,000 different ladders, and each pays once.
expect_ending <<'END'
Elements       0.019
Connections  101.000
Difficulty   101.019
END
expect_lines 99999 '(pair)'
expect_lines 99981 '(ladder)'
