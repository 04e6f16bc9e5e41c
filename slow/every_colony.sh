#!/bin/sh
# Makes all 999 colonies on each shore, and runs the checks that the tests only run on a sample.
# They go in 37 batches of 27, to keep within the limit on one case's steps.
set -eu
cd "$(dirname "$0")/.."

# Takes a file, a line to run against it, and the answer that every batch has to give.
check() {
  report=$(stet eval --for 20m "site/src/$1" "$2") || true
  echo "$report"
  echo "$report" | grep -qF "=> $3 (all 148 cases)"
}

check generate.stet 'ambiguous_among(each(Shore.all), 1 + 27 * each(0..37), 27)' '[]'
check fact_check.tests 'are_hints_true(each(Shore.all), 1 + 27 * each(0..37), 27)' true

# The page runs as JavaScript, and has to make the same colonies as the native tests do.
stet test --js --only 'every colony is the one that was published'
