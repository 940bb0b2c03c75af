#!/bin/sh
# Tests the output and exit codes of the built program, $PROGRAM. It runs in an empty folder.
set -eu

# Runs a command, saves what it prints in the files out and err, and checks its exit code.
expect_exit() {
  expected_code=$1
  shift
  code=0
  "$@" > out 2> err || code=$?
  if [ "$code" != "$expected_code" ]; then
    echo "$*: expected exit code $expected_code, but got $code: $(cat err)"
    exit 1
  fi
}

expect_text() {
  grep -qF -- "$2" "$1" || { echo "expected '$2' in $1, but got: $(cat "$1")"; exit 1; }
}

example=$(dirname "$0")/../example

expect_exit 0 "$PROGRAM" "$example/show.json" "$example/festival.json" --out scenes.json
diff "$example/report.txt" out
diff "$example/scenes.json" scenes.json

# The two files the wrong way round.
expect_exit 1 "$PROGRAM" "$example/festival.json" "$example/show.json" --out scenes.json
expect_text err festival.json

# An input under another name.
cp "$example/show.json" show.json
ln -s show.json link.json
expect_exit 2 "$PROGRAM" show.json "$example/festival.json" --out link.json
expect_text err 'would overwrite show.json'
diff "$example/show.json" show.json

# A plan is read wherever it is, and isn't overwritten under another name either.
mkdir plans
echo '{"barred": ["Blinder"]}' > plans/plan.json
ln -s plans/plan.json plan-link.json
expect_exit 0 "$PROGRAM" show.json "$example/festival.json" --plan plans/plan.json --out scenes.json
expect_text out '(barred)  Blinder stays dark'
expect_exit 2 "$PROGRAM" show.json "$example/festival.json" --plan plans/plan.json --out plan-link.json
expect_text err 'would overwrite plans/plan.json'
expect_text plans/plan.json barred

expect_exit 3 "$PROGRAM" show.json "$example/festival.json" --out nowhere/scenes.json
expect_text err "couldn't save the scenes"

expect_exit 0 "$PROGRAM" --help
expect_text out usage
