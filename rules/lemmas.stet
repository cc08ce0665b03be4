// Steps in the proofs of the rules and of `Ladder.new`. None of these is a promise to callers.
part of ladder

proof fn rungs_and_sizes_rise(ladder: Ladder, low: Magnitude, high: Magnitude) {
  spec lower = ladder.spans[ladder.position_of(low)]
  spec higher = ladder.spans[ladder.position_of(high)]

  claim if low <= high {
    lower.position <= higher.position and 0 <= lower.shown_size(low) <= higher.shown_size(high)
  }

  if low <= high {
    sizes_rise_in_a_span(lower, low, min(high, lower.last))
    sizes_rise_in_a_span(higher, higher.first, high)
  }
}

proof fn sizes_rise_in_a_span(own: Span, low: Magnitude, high: Magnitude) {
  require own.is_valid() and low <= high
  claim 0 <= own.shown_size(low) <= own.shown_size(high)
}

proof fn shown_size_as_specified(own: Span, magnitude: Magnitude) {
  require own.is_valid()
  claim own.shown_size(magnitude) == size_on_rung(own.rung, own.counted(magnitude))

  grid_rounds_as_specified(own.rung, own.counted(magnitude))
}

proof fn label_has_its_shown_size(ladder: Ladder, quantity: Int) {
  spec label = ladder.label(quantity)
  spec own = ladder.spans[ladder.position_of(magnitude_of(quantity))]
  spec size = own.shown_size(magnitude_of(quantity))

  claim size_of_label(label, ladder.rungs()[label.rung], quantity)
    == if quantity < 0 { -size } else { size }

  prove own.gives(quantity, label) and ladder.rungs()[label.rung] == own.rung
  prove own.counted(magnitude_of(quantity)) == max(absolute(quantity), own.rung.threshold)
  grid_rounds_as_specified(own.rung, own.counted(magnitude_of(quantity)))
}

proof fn amount_below(row: Rung, digits: Int, threshold: Int) {
  require row.can_round() and row.amount(digits) < threshold * ticks_per_whole
  claim digits * row.divisor < threshold * 10.power(row.precision) by { cases row.precision }
}

proof fn alike_share_digits(ladder: Ladder, at: Size, precision: Int, a: Int, b: Int) {
  require at < ladder.spans.size and ladder.spans[at].shows_number and 0 <= precision <= 18
  require absolute(a) <= max_magnitude and absolute(b) <= max_magnitude
  claim column.stretched(ladder.spans[at], precision).is_alike(a, b)
    == read_alike(ladder, at, precision, a, b)

  whole = column.stretched(ladder.spans[at], precision)
  grid_rounds_as_specified(whole.rung, whole.counted(absolute(a)))  // The grid gives a's digits,
  grid_rounds_as_specified(whole.rung, whole.counted(absolute(b)))  // and b's.
}

// Measuring the largest magnitude's cell is as good as measuring them all.
proof fn eligible_as_measured(
  ladder: Ladder,
  at: Size,
  precision: Int,
  quantities: [Int],
  limit: Int?,
  applied: column.Limit?,
) {
  require at < ladder.spans.size and 0 <= precision <= 18 and stands_for(applied, quantities, limit)

  spec own = ladder.spans[at]

  claim is_eligible(ladder, at, precision, quantities, limit)
    == (column.may_use(own, quantities)
      and allows(own.rung, precision)
      and column.is_within(own, precision, applied))

  if own.shows_number and applied is some(given) {
    prove every quantity in quantities {
      digits_in_cell(ladder, at, precision, quantity)
          == column.digit_count(column.stretched(own, precision), absolute(quantity))
        and column.digit_count(column.stretched(own, precision), absolute(quantity))
          <= column.digit_count(column.stretched(own, precision), given.largest)
    } by {
      cell_is_no_wider(ladder, at, precision, quantity, given.largest)
    }
  }
}

proof fn cell_is_no_wider(
  ladder: Ladder,
  at: Size,
  precision: Int,
  quantity: Int,
  largest: Magnitude,
) {
  require at < ladder.spans.size and ladder.spans[at].shows_number and 0 <= precision <= 18
  require absolute(quantity) <= largest

  spec whole = column.stretched(ladder.spans[at], precision)

  claim digits_in_cell(ladder, at, precision, quantity)
    == column.digit_count(whole, absolute(quantity))
  claim column.digit_count(whole, absolute(quantity)) <= column.digit_count(whole, largest)

  grid_rounds_as_specified(whole.rung, whole.counted(absolute(quantity)))

  // The largest magnitude has the largest number, and so the most digits.
  round_keeps_order(whole.grid, whole.counted(absolute(quantity)), whole.counted(largest))
  larger_has_no_fewer_digits(whole.rung, whole.mark(absolute(quantity)), whole.mark(largest))
}

proof fn offered_as_measured(
  ladder: Ladder,
  at: Size,
  precision: Int,
  quantities: [Int],
  limit: Int?,
  applied: column.Limit?,
) {
  require at < ladder.spans.size and 0 <= precision <= 18 and stands_for(applied, quantities, limit)

  spec own = ladder.spans[at]

  claim is_offered(ladder, at, precision, quantities, limit)
    == (column.may_use(own, quantities) and column.offers(own, precision, applied))

  prove every places in 0..=18 {
    is_eligible(ladder, at, places, quantities, limit)
      == (column.may_use(own, quantities)
        and allows(own.rung, places)
        and column.is_within(own, places, applied))
  } by {
    eligible_as_measured(ladder, at, places, quantities, limit, applied)
  }
}

proof fn has_column_as_measured(
  ladder: Ladder,
  quantities: [Int],
  limit: Int?,
  applied: column.Limit?,
) {
  require stands_for(applied, quantities, limit)
  claim has_column(ladder, quantities, limit)
    == any own in ladder.spans { column.has_offer(own, quantities, applied) }

  prove every at, own in ladder.spans {
    every places in 0..=18 {
      is_eligible(ladder, at, places, quantities, limit)
        == (column.may_use(own, quantities)
          and allows(own.rung, places)
          and column.is_within(own, places, applied))
    }
  } by {
    eligible_as_measured(ladder, at, places, quantities, limit, applied)
  }
}

proof fn text_tells_apart(own: Span, a: Int, a_label: Label, b: Int, b_label: Label) {
  require own.is_valid() and own.rung.has_clear_wording()
  require own.gives(a, a_label) and own.gives(b, b_label)
  claim (a_label.text == b_label.text) == own.is_alike(a, b)

  wordings_differ(
    own.rung,
    a_label.is_negative,
    own.mark(absolute(a)),
    b_label.is_negative,
    own.mark(absolute(b)),
  )

  if a_label.is_trace {
    trace_differs(own.rung, a_label.is_negative, b_label.is_negative, own.mark(absolute(b)))
  } else if b_label.is_trace {
    trace_differs(own.rung, b_label.is_negative, a_label.is_negative, own.mark(absolute(a)))
  }
}

proof fn zero_text_is_for_zero(own: Span, quantity: Int, label: Label) {
  require own.is_valid() and own.rung.has_clear_wording() and own.gives(quantity, label)
  claim if own.rung.trace is not none { own.rung.reads_as_zero(label.text) == (quantity == 0) }

  if label.is_trace {
    trace_differs(own.rung, label.is_negative, false, 0)
    trace_differs(own.rung, label.is_negative, true, 0)
  } else {
    wordings_differ(own.rung, label.is_negative, own.mark(absolute(quantity)), false, 0)
    wordings_differ(own.rung, label.is_negative, own.mark(absolute(quantity)), true, 0)
  }
}

proof fn keeps_rising(spans: [Span], next: Span) {
  require is_rising(spans) and every own in spans { own.is_valid() }
  require if spans.last() is some(before) {
    before.last < next.first and before.shown_size(before.last) <= next.shown_size(next.first)
  }

  claim is_rising(spans + [next])

  // Sizes rise within the last span too, so a span that's above it is above them all.
  if spans.last() is some(before) { sizes_rise_in_a_span(before, before.first, before.last) }
}

proof fn empty_span_is_never_used(rungs: [Rung], at: Size) {
  require is_checked(rungs) and at < rungs.size and start_of(rungs, at + 1) <= rungs[at].threshold
  claim at + 1 < rungs.size and is_never_used(rungs[at], rungs[at + 1].threshold)

  row = rungs[at]
  grid_rounds_as_specified(row, row.threshold)
  spills_from_spill_point(row.grid(), rungs[at + 1].threshold, row.threshold)
}

proof fn lower_start_steps_backward(before: Span, next: Span) {
  require before.is_valid() and before.threshold == before.rung.threshold
  require next.is_valid()
    and next.threshold == next.rung.threshold
    and next.first == next.spill_point
  require before.last + 1 == before.grid.spill_point(next.threshold)
  require next.shown_size(next.first) < before.shown_size(before.last)
  claim steps_backward(before.rung, next.rung)

  spills_from_spill_point(before.grid, next.threshold, before.last)
  shown_size_as_specified(before, before.last)
  shown_size_as_specified(next, next.first)
}
