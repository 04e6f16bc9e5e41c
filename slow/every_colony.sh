#!/bin/sh
# Makes all 999 colonies on each shore, and checks by brute force that each has just one answer.
# They go in 37 batches of 27, to keep within the limit on one case's steps.
set -eu
cd "$(dirname "$0")/.."

check='ambiguous_among(each(Shore.all), 1 + 27 * each(0..37), 27)'
report=$(stet eval --for 20m site/src/generate.stet "$check") || true
echo "$report"
echo "$report" | grep -qF '=> [] (all 148 cases)'
