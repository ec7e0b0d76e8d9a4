#!/bin/sh
# Runs README.md's examples as a reader would, in a project of their own that adds this package.
set -eu

package=$PWD
project=$(mktemp -d)
trap 'rm -rf "$project"' EXIT
cd "$project"
stet new . tool empty
stet add "$package" acme/stretches

# The first example is a program, and the block of text is what it prints.
awk '/^```stet$/ { file = ++count == 1 ? "src/main.stet" : "src/example_" count ".tests"; next }
     /^```text$/ { file = "expected"; next }
     /^```$/ { file = "" }
     file { print > file }' "$package/README.md"

stet run > printed
diff expected printed

# Each of the others is one test, and none may go missing.
examples=$(grep -c '^test "' "$package/README.md")
stet test > report 2>&1 || { cat report; exit 1; }
cat report
grep -q "^Tested  *$examples tests passed" report
