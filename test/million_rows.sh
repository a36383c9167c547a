#!/bin/sh
# Runs an optimized build of the replay, which would take over a minute as a script of its own.
set -eu
folder=$(mktemp -d)
trap 'rm -rf "$folder"' EXIT

stet build test/replay/million_rows.stet -o "$folder/replay"
"$folder/replay"
