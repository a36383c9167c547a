#!/bin/sh
# Runs the programs in test/answers/, which check the answers for a million rows. They can't be
# scripts themselves, since those aren't optimized, and would take over a minute.
set -eu
folder=$(mktemp -d)
trap 'rm -rf "$folder"' EXIT

for program in test/answers/*.stet; do
  stet build "$program" -o "$folder/answers"
  "$folder/answers"
done
