#!/bin/sh
# A program that forbids all panics can be released, though it makes every call on unknown input.
set -eu
. test/support/caller.sh

in_new_caller release <<'END'
must not panic

import units/ladder { Ladder, Rung }

fn main() {
  numbers = Env.args().filter_map(arg => arg.to_int())
  [divisor, precision, limit, ..] = numbers else return
  ladder = Ladder.new(numbers.map(threshold => Rung { threshold, divisor, precision, phrase: `{n}` }))

  label = ladder.label(limit)
  Console.print("{label.text} {label.previous_change() else 0} {label.next_change() else 0}")
  Console.print("{ladder.column(numbers).rung} {ladder.column_within(numbers, limit).rung}")
}
END
