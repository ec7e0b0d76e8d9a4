#!/bin/sh
# An importer whose own claim rests on `find` proves this package's conditions again, at its own
# types and fields. That has to work even if its fields may panic, loop, borrow or give floats.
set -eu

package=$PWD
project=$(mktemp -d)
trap 'rm -rf "$project"' EXIT
cd "$project"
stet new . tool empty
stet add "$package" acme/stretches

cat > src/main.stet <<'END'
import acme/stretches { Condition, Direction, both, either, find, find_first }

data Order { town: Text, price: F64, boxes: List<Int> }

fn price(order: Order) -> F64 { order.price }
fn box_kilos(order: Order, box: Int) -> Int { order.boxes[box] * 25 }
fn route(order: Order) -> (Text, Int) { (order.town, order.boxes.size) }
fn word_size(word: Str) -> Int { word.size }

fn first_digit(number: Int) -> Int {
  var rest = number
  while rest >= 10 { rest /= 10 }
  rest
}

data FewCostly { costly: Int = 0 }

FewCostly is Condition {
  fn direction(self) -> Direction { :shrinking }
  fn empty_window(edit self) { @costly = 0 }
  fn enter(edit self, price: F64) { if price > 99.5 { @costly += 1 } }
  fn leave(edit self, price: F64) { if price > 99.5 { @costly -= 1 } }
  fn holds(self) -> Bool { @costly <= 1 }
}

fn searched_orders(orders: [Order]) -> Int {
  claim if succeeds { result == orders.size }

  light = stretches.total_at_most(100).of(box_kilos(_, 0))
  alike = stretches.spread_at_most(3).of(first_digit).of(box_kilos(_, 1))
  apart = stretches.all_distinct<(Text, Int)>().of(route)
  find(orders, either(both(light, alike), both(apart, FewCostly {}.of(price)))).item_count()
}

fn searched_words(words: [Str]) -> Int {
  claim if succeeds { result == words.size }

  find(words, stretches.total_at_most(9).of(word_size)).item_count()
}

// The package's claims say which stretches qualify, and not just how many items there were.
fn fit_one_line(words: [Str]) -> Bool {
  require words.size > 0
  claim if succeeds { result == (stretches.values_of(word_size, words).sum() <= 80) }

  find(words, stretches.total_at_most(80).of(word_size)).qualifies(0, words.size)
}

// They reach through a ranking too.
fn longest_loads(kilos: [Int]) -> List<stretches.Stretch> {
  claim if succeeds {
    every load in result { load.end <= kilos.size and kilos[load.start..load.end].sum() <= 80 }
  }

  find(kilos, stretches.total_at_most(80)).by_items().longest_few(3)
}

// The same goes for the first stretch, which may leave later fields unread.
fn first_orders(orders: [Order]) -> stretches.Stretch? {
  claim if succeeds and result is some(first) { first.end <= orders.size }

  light = stretches.total_at_most(100).of(box_kilos(_, 0))
  alike = stretches.spread_at_most(3).of(first_digit).of(box_kilos(_, 1))
  find_first(orders, either(both(light, alike), FewCostly {}.of(price)))
}

fn first_load(kilos: [Int]) -> stretches.Stretch? {
  claim if succeeds and result is some(load) { kilos[load.start..load.end].sum() <= 80 }

  find_first(kilos, stretches.total_at_most(80))
}

fn main() {
  orders = [Order { town: "Ely", price: 9.5, boxes: [1, 2] }]
  Console.print("{searched_orders(orders)} {searched_words(["a"])} {fit_one_line(["a"])}")
  Console.print("{longest_loads([1])} {first_orders(orders) is none} {first_load([1]) is none}")
}
END
stet prove --thorough
