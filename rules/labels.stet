// The rules for a single label, each proved for every ladder and every quantity.
part of ladder

// The number is the quantity, divided and rounded as its rung says. A quantity that spilled over is
// shown as the threshold. The sign is the quantity's, except on the label of 0.
pub proof fn number_is_the_rounded_quantity(ladder: Ladder, quantity: Int) {
  spec label = ladder.label(quantity)
  spec row = ladder.rungs()[label.rung]

  claim (label.digits is not none) == row.phrase.contains(`{n}`)
  claim if label.digits is some(digits) {
    digits == row.rounded(max(absolute(quantity), row.threshold))
  }

  claim label.is_negative
    == (quantity < 0 and (label.rung > 0 or (label.digits else 0) > 0 or label.is_trace))

  grid_rounds_as_specified(row, max(magnitude_of(quantity), row.threshold))
}

// The text is the rung's wording of the label's own sign and digits.
pub proof fn text_shows_the_number(ladder: Ladder, quantity: Int) {
  spec label = ladder.label(quantity)

  claim is_worded_by(label, ladder.rungs()[label.rung])
}

// A label is a trace just if its rung has a trace wording, and its number is zero though its
// quantity isn't.
pub proof fn trace_replaces_a_false_zero(ladder: Ladder, quantity: Int) {
  spec label = ladder.label(quantity)

  claim label.is_trace == is_false_zero(label, ladder.rungs()[label.rung], quantity)
}

// On a rung with a trace wording, 0 is the one quantity whose text is the phrase with a zero in it.
pub proof fn only_zero_reads_as_zero(ladder: Ladder, quantity: Int) {
  spec label = ladder.label(quantity)
  spec row = ladder.rungs()[label.rung]

  claim if row.trace is not none { row.reads_as_zero(label.text) == (quantity == 0) }

  zero_text_is_for_zero(ladder.spans[label.rung], quantity, label)
}

// A negative trace reads as the positive one after a minus sign. Anywhere inside a wording such as
// "<{n} MB", the sign would change what it says.
pub proof fn negative_trace_mirrors_the_positive(ladder: Ladder, negative: Int, positive: Int) {
  require negative < 0 < positive

  spec low = ladder.label(negative)
  spec high = ladder.label(positive)

  claim if low.is_trace and high.is_trace and low.rung == high.rung { low.text == "-" + high.text }
}

// A quantity is on a rung if it gets to that rung's threshold, and doesn't get to the next.
pub proof fn spills_exactly_when_it_rounds_up(ladder: Ladder, quantity: Int) {
  spec rungs = ladder.rungs()
  spec at = ladder.label(quantity).rung

  claim at == 0 or gets_to(rungs[at].threshold, rungs[at - 1], quantity)
  claim at == rungs.size - 1 or not gets_to(rungs[at + 1].threshold, rungs[at], quantity)

  magnitude = magnitude_of(quantity)
  grid_rounds_as_specified(rungs[at], magnitude)
  if at > 0 {
    grid_rounds_as_specified(rungs[at - 1], magnitude)
    spills_from_spill_point(ladder.spans[at - 1].grid, ladder.spans[at].threshold, magnitude)
  }

  if at < rungs.size - 1 {
    spills_from_spill_point(ladder.spans[at].grid, ladder.spans[at + 1].threshold, magnitude)
  }
}

// Whatever number is shown is less than the next rung's threshold.
pub proof fn never_a_thousand_thousands(ladder: Ladder, quantity: Int) {
  spec rungs = ladder.rungs()
  spec label = ladder.label(quantity)
  spec at = label.rung

  claim if label.digits is some(digits) and at + 1 < rungs.size {
    digits * rungs[at].divisor < rungs[at + 1].threshold * 10.power(rungs[at].precision)
  }

  if at + 1 < rungs.size {
    own = ladder.spans[at]
    spills_from_spill_point(
      own.grid,
      ladder.spans[at + 1].threshold,
      max(magnitude_of(quantity), own.threshold),
    )
    if label.digits is some(digits) { amount_below(rungs[at], digits, rungs[at + 1].threshold) }
  }
}

// A larger quantity never has a label of a smaller size, whichever rungs the two are on. Nor does
// it go back to an earlier rung. Below 0, the rungs run in reverse.
pub proof fn larger_never_shows_as_smaller(ladder: Ladder, smaller: Int, larger: Int) {
  require smaller <= larger

  spec rungs = ladder.rungs()
  spec low = ladder.label(smaller)
  spec high = ladder.label(larger)

  claim size_of_label(low, rungs[low.rung], smaller)
    <= size_of_label(high, rungs[high.rung], larger)
  claim signed(low, low.rung) <= signed(high, high.rung)

  label_has_its_shown_size(ladder, smaller)
  label_has_its_shown_size(ladder, larger)
  rungs_and_sizes_rise(ladder, magnitude_of(smaller), magnitude_of(larger))
  rungs_and_sizes_rise(ladder, magnitude_of(larger), magnitude_of(smaller))
}

// A range holds the quantities with the same rung, sign, digits and `is_trace`, and these are the
// ones with the same rung and text.
pub proof fn range_is_exact(ladder: Ladder, quantity: Int, other: Int) {
  spec label = ladder.label(quantity)
  spec others = ladder.label(other)

  claim (label.first <= other <= label.last) == others.is_same_as(label)
  claim (label.first <= other <= label.last)
    == (others.rung == label.rung and others.text == label.text)

  if others.rung == label.rung {
    text_tells_apart(ladder.spans[label.rung], quantity, label, other, others)
  }
}
