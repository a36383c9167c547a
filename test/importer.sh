#!/bin/sh
# A program that imports the package mustn't be left to prove its claims again. It would be if a
# function with a `proved require` were `pub`, and not `internal`.
set -eu
package=$PWD
folder=$(mktemp -d)
trap 'rm -rf "$folder"' EXIT

cd "$folder"
stet new app tool empty > /dev/null
cd app
stet add "$package" local/reorder > /dev/null
cat > src/main.stet <<'END'
import local/reorder

fn main() {
  var workspace = List.filled(reorder.workspace_size(2), u32(0))
  reorder.each_step([1, 2], [2, 1], edit workspace, step => Console.print("{step}"))
  reorder.each_block([1, 2], [2, 1], edit workspace, block => Console.print("{block}"), limit: 1)
  Console.print("{reorder.list_steps([1, 2], [2, 1], edit workspace, dragged: 1)}")
}
END

if ! stet prove > report.txt 2>&1 || grep -q '^Proved' report.txt; then
  cat report.txt
  exit 1
fi
