# What the large*.sh scripts share. Each writes rules.json, and then calls these.

# Scores the rows that this awk statement prints, and saves the report in the file out.
score_rows() {
  awk "BEGIN { print \"skill,recognized,flows_into_next\"; $1 }" > routine.csv
  "$PROGRAM" rules.json routine.csv > out
}

# The report has to end with the lines on standard input.
expect_ending() {
  cat > expected
  tail -n "$(grep -c '' expected)" out | diff expected -
}

# This many lines of the report have to match the pattern.
expect_lines() {
  found=$(grep -c -- "$2" out || true)
  [ "$found" = "$1" ] || { echo "expected $1 lines with '$2', but got $found"; exit 1; }
}
