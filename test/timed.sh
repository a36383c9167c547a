#!/bin/sh
# Runs the programs in test/timed/, one at a time. They can't be scripts themselves, since those
# aren't optimized, and their times then say nothing about a release's.
set -eu
folder=$(mktemp -d)
trap 'rm -rf "$folder"' EXIT

for program in test/timed/*.stet; do
  stet build "$program" -o "$folder/timed"
  "$folder/timed"
done
