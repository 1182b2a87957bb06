#!/bin/sh
# Adds the library to another project, as a caller would, and scores a routine there.
set -eu

library=$(cd "$(dirname "$0")/.." && pwd)
stet new caller tool empty
cd caller
stet add "$library" gym/routine_credit

cp "$library/examples/beam.json" "$library/examples/routine.csv" src
cat > src/main.stet <<'END'
import gym/routine_credit

const rules_json: Str = embed "beam.json"
const routine_csv: Str = embed "routine.csv"

fn main() {
  rules = routine_credit.parse_rulebook(rules_json)
  performed = routine_credit.parse_routine(routine_csv)
  Console.print(routine_credit.render(rules, performed, routine_credit.score(rules, performed)))
}
END

stet run src/main.stet > out
grep -F 'Difficulty   2.300' out
