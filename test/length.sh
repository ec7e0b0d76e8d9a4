#!/bin/sh
# `length` panics if its stretch runs past the list. A test can't expect a panic, so this runs a
# program. It measures by items, where no index would be out of range.
set -eu

mkdir -p tmp
cat > tmp/length.stet <<'END'
import stretches { Stretch }

fn main() {
  [end] = Env.args().map(arg => arg.to_int() else panic("not a number")) else return
  by_items = stretches.find([1, 1, 1], stretches.total_at_most(2)).by_items()
  Console.print("{by_items.length(Stretch { start: 0, end })}")
}
END
stet build tmp/length.stet --dev -o tmp/length

test "$(tmp/length 3)" = 3
if report=$(tmp/length 4 2>&1); then
  echo "0..4 of 3 items has the length $report"
  exit 1
fi

echo "$report" | grep 'Ranking.length: require'
