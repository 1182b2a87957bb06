#!/bin/sh
# Scores 100,000 elements among 50,000 rows of choreography, which have 10,000 different names.
set -eu
. "$(dirname "$0")/frame.sh"

awk 'BEGIN {
  printf "{\"groups\": [{\"name\": \"acro\"}], \"skills\": ["
  printf "{\"name\": \"flic\", \"value\": 0.2, \"group\": \"acro\"},"
  printf "{\"name\": \"layout\", \"value\": 0.5, \"group\": \"acro\"}],"
  printf "\"connections_pay\": \"every_time\", \"connection_rules\": ["
  printf "{\"name\": \"pair\", \"bonus\": 0.001, \"steps\": [{}, {}]}], \"choreography\": ["
  for (i = 0; i < 10000; i++) printf "%s\"pose %d\"", i ? "," : "", i
  print "]}"
}' > rules.json

score_rows 'for (i = 0; i < 50000; i++) print "pose " i % 10000 ",yes,yes\nflic,yes,yes\nlayout,yes,yes"'

# Every row flows, but a pose breaks the connection from each layout to the next flic.
expect_ending <<'END'
 99998-99999  layout + flic (pair)  0.001  not earned: choreography after element 99998
99999-100000  flic + layout (pair)  0.001  earned

Elements      0.700
Connections  50.000
Difficulty   50.700
END
expect_lines 49999 'repeats element 2$'
expect_lines 49999 'choreography after element'
expect_lines 0 pose
