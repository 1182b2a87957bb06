#!/bin/sh
# Scores 100,000 elements against 1,000 skills and 999 connections, far more than any real routine.
set -eu
. "$(dirname "$0")/frame.sh"

# Skill i is worth i thousandths, its group is its last digit, and it connects to skill i + 1.
awk 'BEGIN {
  printf "{\"overall_cap\": 15, \"connections_pay\": \"every_time\", \"groups\": ["
  for (i = 0; i < 10; i++) printf "%s{\"name\": \"g%d\", \"cap\": %d}", i ? "," : "", i, i == 9 ? 1 : 2
  printf "], \"skills\": ["
  for (i = 0; i < 1000; i++)
    printf "%s{\"name\": \"s%d\", \"value\": 0.%03d, \"group\": \"g%d\"}", i ? "," : "", i, i, i % 10
  printf "], \"connections\": ["
  for (i = 0; i < 999; i++)
    printf "%s{\"skills\": [\"s%d\", \"s%d\"], \"bonus\": 0.001}", i ? "," : "", i, i + 1
  print "]}"
}' > rules.json

score_rows 'for (i = 0; i < 100000; i++) print "s" i % 1000 ",yes,yes"'

# Skills 984 to 999 count, apart from 989, whose group is full. Each connection pays 100 times.
expect_ending <<'END'
Elements      14.875
Connections   99.900
Difficulty   114.775
END
expect_lines 99000 'repeats element'
