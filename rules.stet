// The package's rules, each proved for every ladder and every quantity.
part of ladder

// The number is the quantity, divided and rounded as its rung says. A quantity that spilled over is
// shown as the threshold. The sign is the quantity's, except on the label of 0.
pub proof fn number_is_the_rounded_quantity(ladder: Ladder, quantity: Int) {
  spec label = ladder.label(quantity)
  spec row = ladder.rungs()[label.rung]

  claim (label.digits is not none) == row.phrase.contains(`{n}`)
  claim if label.digits is some(digits) {
    digits == row.rounded(max(absolute(quantity), row.threshold))
  }

  claim label.is_negative == (quantity < 0 and (label.rung > 0 or (label.digits else 0) > 0))

  grid_rounds_as_specified(row, max(magnitude_of(quantity), row.threshold))
}

// A quantity is on a rung if it gets to that rung's threshold, and doesn't get to the next.
pub proof fn spills_exactly_when_it_rounds_up(ladder: Ladder, quantity: Int) {
  spec rungs = ladder.rungs()
  spec at = ladder.label(quantity).rung

  claim at == 0 or gets_to(rungs[at].threshold, rungs[at - 1], quantity)
  claim at == rungs.size - 1 or not gets_to(rungs[at + 1].threshold, rungs[at], quantity)

  magnitude = magnitude_of(quantity)
  grid_rounds_as_specified(rungs[at], magnitude)
  if at > 0 {
    grid_rounds_as_specified(rungs[at - 1], magnitude)
    spills_from_spill_point(ladder.spans[at - 1].grid, ladder.spans[at].threshold, magnitude)
  }

  if at < rungs.size - 1 {
    spills_from_spill_point(ladder.spans[at].grid, ladder.spans[at + 1].threshold, magnitude)
  }
}

// Whatever number is shown is less than the next rung's threshold.
pub proof fn never_a_thousand_thousands(ladder: Ladder, quantity: Int) {
  spec rungs = ladder.rungs()
  spec label = ladder.label(quantity)
  spec at = label.rung

  claim if label.digits is some(digits) and at + 1 < rungs.size {
    digits * rungs[at].divisor < rungs[at + 1].threshold * 10.power(rungs[at].precision)
  }

  if at + 1 < rungs.size {
    own = ladder.spans[at]
    spills_from_spill_point(
      own.grid,
      ladder.spans[at + 1].threshold,
      max(magnitude_of(quantity), own.threshold),
    )
    if label.digits is some(digits) { amount_below(rungs[at], digits, rungs[at + 1].threshold) }
  }
}

// Rungs are compared as well as amounts, since a phrase with no number has no amount.
pub proof fn larger_never_shows_as_smaller(ladder: Ladder, smaller: Int, larger: Int) {
  require smaller <= larger

  spec rungs = ladder.rungs()
  spec low = ladder.label(smaller)
  spec high = ladder.label(larger)

  claim signed(low, low.rung) <= signed(high, high.rung)
  claim if low.digits is some(low_digits) and high.digits is some(high_digits) {
    signed(low, rungs[low.rung].amount(low_digits))
      <= signed(high, rungs[high.rung].amount(high_digits))
  }

  amounts_rise(ladder, magnitude_of(smaller), magnitude_of(larger))
  amounts_rise(ladder, magnitude_of(larger), magnitude_of(smaller))
}

pub proof fn range_is_exact(ladder: Ladder, quantity: Int, other: Int) {
  spec label = ladder.label(quantity)

  claim (label.first <= other <= label.last) == ladder.label(other).is_same_as(label)

  span_range_is_exact(ladder.spans[label.rung], quantity, other)
}

spec fn absolute(quantity: Int) -> Int { max(quantity, -quantity) }

spec fn signed(label: Label, value: Int) -> Int {
  if label.is_negative { -value } else { value }
}

// Whether a quantity is at least a threshold, either as it is or as a rung would show it.
spec fn gets_to(threshold: Int, row: Rung, quantity: Int) -> Bool {
  require row.has_valid_numbers()

  absolute(quantity) >= threshold
    or row.amount(row.rounded(absolute(quantity))) >= threshold * ticks_per_whole
}

proof fn amounts_rise(ladder: Ladder, low: Magnitude, high: Magnitude) {
  spec lower = ladder.spans[ladder.position_of(low)]
  spec higher = ladder.spans[ladder.position_of(high)]

  claim if low <= high {
    lower.position <= higher.position and 0 <= lower.amount(low) <= higher.amount(high)
  }

  if low <= high {
    round_keeps_order(lower.grid, max(low, lower.threshold), max(high, lower.threshold))
    round_keeps_order(lower.grid, max(low, lower.threshold), lower.last)
    round_keeps_order(higher.grid, higher.threshold, max(high, higher.threshold))
  }
}

proof fn amount_below(row: Rung, digits: Int, threshold: Int) {
  require row.has_valid_numbers() and row.amount(digits) < threshold * ticks_per_whole
  claim digits * row.divisor < threshold * 10.power(row.precision) by { cases row.precision }
}
