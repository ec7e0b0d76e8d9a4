#!/bin/sh
# `reach` panics if no item is at its start, and `length` does if its stretch runs past the list. A
# panic would end a test, so this runs a program.
set -eu

mkdir -p tmp
cat > tmp/ask.stet <<'END'
import stretches { Stretch }

fn main() {
  [question, size_text, position_text] = Env.args() else panic("expected three arguments")
  size = size_text.to_int() else panic("not a number")
  position = position_text.to_int() else panic("not a number")
  found = stretches.find(List.filled(size, 1), stretches.total_at_most(2))
  if question == "reach" {
    Console.print(if found.reach(position) is some(stretch) { "{stretch}" } else { "none" })
  } else {
    // This measures by items, where no index would be out of range.
    Console.print("{found.by_items().length(Stretch { start: 0, end: position })}")
  }
}
END
stet build tmp/ask.stet --dev -o tmp/ask

# It has to be the named function's own check, and not an index that happens to be out of range.
expect_panic_in() {
  name=$1
  shift
  if report=$(tmp/ask "$@" 2>&1); then
    echo "$1 at $3, of $2 items, gave $report"
    exit 1
  fi

  echo "$report" | grep "$name: require"
}

test "$(tmp/ask reach 3 0)" = 0..2
test "$(tmp/ask reach 3 2)" = 2..3
expect_panic_in Stretches.reach reach 3 -1
expect_panic_in Stretches.reach reach 3 3
expect_panic_in Stretches.reach reach 0 0

test "$(tmp/ask length 3 3)" = 3
expect_panic_in Ranking.length length 3 4
