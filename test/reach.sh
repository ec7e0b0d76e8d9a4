#!/bin/sh
# `reach` panics if no item is at its start. A test can't expect a panic, so this runs a program.
set -eu

mkdir -p tmp
cat > tmp/reach.stet <<'END'
import stretches

fn main() {
  [size, start] = Env.args().map(arg => arg.to_int() else panic("not a number")) else return
  found = stretches.find(List.filled(size, 1), stretches.total_at_most(2))
  Console.print(if found.reach(start) is some(stretch) { "{stretch}" } else { "none" })
}
END
stet build tmp/reach.stet --dev -o tmp/reach

expect_refusal() {
  if report=$(tmp/reach "$1" "$2" 2>&1); then
    echo "reach($2) of $1 items gave $report"
    exit 1
  fi

  # It has to be reach's own check, and not an index that happens to be out of range.
  echo "$report" | grep 'Stretches.reach: require'
}

test "$(tmp/reach 3 0)" = 0..2
test "$(tmp/reach 3 2)" = 2..3
expect_refusal 3 -1
expect_refusal 3 3
expect_refusal 0 0
