#!/bin/sh
# Runs README.md's examples as a reader would, in a project of their own that adds this package.
set -eu

package=$PWD
project=$(mktemp -d)
trap 'rm -rf "$project"' EXIT
cd "$project"
stet new . tool empty
stet add "$package" acme/stretches

awk '/^```stet$/ { file = "src/example_" ++count ".tests"; next }
     /^```$/ { file = "" }
     file { print > file }' "$package/README.md"

# Each example is one test, and none may go missing.
examples=$(grep -c '^test "' "$package/README.md")
stet test > report 2>&1 || { cat report; exit 1; }
cat report
grep -q "^Tested  *$examples tests passed" report
