#!/bin/sh
# A condition that `find` can't empty mustn't compile. This one would count the 4 that's already in
# its total, and report stretches over 5 in a list that adds up to 4.
set -eu

mkdir -p tmp
cat > tmp/empty_window.stet <<'END'
import stretches { Condition, Direction, NegativeAmount, Total }

data Over { budget: Total }

Over is Condition {
  fn direction(self) -> Direction { :growing }
  fn enter(edit self, amount: Int) fails NegativeAmount { @budget.enter(amount) }
  fn leave(edit self, amount: Int) { @budget.leave(amount) }
  fn holds(self) -> Bool { not @budget.holds() }
}

fn main() {
  var budget = stretches.total_at_most(5)
  budget.enter(4)
  Console.print("{stretches.find([1, 1, 1, 1], Over { budget }).tightest()}")
}
END

if report=$(stet run tmp/empty_window.stet 2>&1); then
  echo "a condition without empty_window gave $report"
  exit 1
fi

# It has to be refused for that member, and not for some other mistake.
echo "$report" | grep 'unmet-trait.*`empty_window`'
