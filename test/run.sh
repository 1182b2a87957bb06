#!/bin/sh
# Tests the output and exit codes of the built program, $PROGRAM. It runs in an empty folder.
set -eu

# Runs a command, saves what it prints in the files out and err, and checks its exit code.
expect_exit() {
  expected_code=$1
  shift
  code=0
  "$@" > out 2> err || code=$?
  if [ "$code" != "$expected_code" ]; then
    echo "$*: expected exit code $expected_code, but got $code: $(cat err)"
    exit 1
  fi
}

expect_text() {
  grep -qF -- "$2" "$1" || { echo "expected '$2' in $1, but got: $(cat "$1")"; exit 1; }
}

cat > rules.json <<'END'
{
  "groups": [{ "name": "acro", "cap": 1 }],
  "skills": [
    { "name": "flic", "value": 0.2, "group": "acro" },
    { "name": "layout", "value": 0.5, "group": "acro" }
  ],
  "connections": [{ "skills": ["flic", "layout"], "bonus": 0.1 }]
}
END
printf 'skill,recognized,flows_into_next\nflic,yes,yes\nlayout,yes,no\n' > routine.csv

expect_exit 0 "$PROGRAM" rules.json routine.csv
expect_text out "squeezed out by the acro group's cap"
expect_text out 'Difficulty   0.600'

cat routine.csv | "$PROGRAM" rules.json > piped
diff out piped

# Every write to /dev/full fails, on a system that has it.
if [ -c /dev/full ]; then
  expect_exit 3 sh -c '"$PROGRAM" rules.json routine.csv > /dev/full'
  expect_text err 'the output is incomplete'
fi

echo 'twist,yes,no' >> routine.csv
expect_exit 1 "$PROGRAM" rules.json routine.csv
expect_text err 'element 3, "twist"'

expect_exit 2 "$PROGRAM" missing
expect_text err 'no such file or folder'

expect_exit 0 "$PROGRAM" --help
expect_text out usage
