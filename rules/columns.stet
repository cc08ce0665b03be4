// The rules for a column, each proved for every ladder, list of quantities and limit.
part of ladder

// These rules say that a quantity belongs on a rung if it would get that rung by itself.
pub proof fn belongs_on_its_own_rung(ladder: Ladder, quantity: Int, at: Size) {
  require at < ladder.rungs().size
  claim belongs_on(ladder, at, quantity) == (ladder.label(quantity).rung == at)
}

// A column only fails if no rung has a number, and its quantities don't all belong on one rung.
pub proof fn column_fails_only_without_a_rung(ladder: Ladder, quantities: [Int]) {
  claim (ladder.column(quantities) succeeds) == has_shared_rung(ladder, quantities)

  prove every own in ladder.spans {
    column.has_offer(own, quantities, none) == column.may_use(own, quantities)
  } by {
    prove column.is_within(own, own.rung.precision, none)
  }
}

// The rules below hold for both calls, with a limit and without one.
fn column_of(ladder: Ladder, quantities: [Int], limit: Int?) -> Column {
  spec applied = limit_for(quantities, limit)

  claim succeeds == any own in ladder.spans { column.has_offer(own, quantities, applied) }
  claim if succeeds {
    0 <= result.rung < ladder.spans.size
      and column.is_laid_out(result, ladder.spans[result.rung], quantities, applied)
  }

  claim if succeeds {
    result.is_distinct
      or every own in ladder.spans { not column.can_separate(own, quantities, applied) }
  }

  if limit is some(digits) {
    ladder.column_within(quantities, digits)
  } else {
    ladder.column(quantities)
  }
}

// A column is laid out just if some rung and precision fit, and it uses a pair that's on offer.
pub proof fn column_takes_an_offer(ladder: Ladder, quantities: [Int], limit: Int?) {
  claim (column_of(ladder, quantities, limit) succeeds) == has_column(ladder, quantities, limit)
  claim if column_of(ladder, quantities, limit) succeeds {
    laid_out = column_of(ladder, quantities, limit)
    is_offered(ladder, laid_out.rung, laid_out.precision, quantities, limit)
  }

  applied = limit_for(quantities, limit)
  has_column_as_measured(ladder, quantities, limit, applied)
  if column_of(ladder, quantities, limit) succeeds {
    laid_out = column_of(ladder, quantities, limit)
    offered_as_measured(ladder, laid_out.rung, laid_out.precision, quantities, limit, applied)
  }
}

// No cell's number, written out, has more digits than the limit. A trace's number is zero.
pub proof fn no_cell_exceeds_the_limit(ladder: Ladder, quantities: [Int], limit: Int, at: Size) {
  require at < quantities.size and (ladder.column_within(quantities, limit) succeeds)

  spec laid_out = ladder.column_within(quantities, limit)

  claim if laid_out.labels[at].digits is some(digits) {
    fixed_point_text(digits, laid_out.precision).count(byte => '0' <= byte <= '9') <= limit
  } else {
    0 <= limit
  }

  column_takes_an_offer(ladder, quantities, limit)
  number_is_the_rounded_quantity_in_a_column(ladder, quantities, limit, at)

  // The cell is the one that was measured against the limit.
  prove column_of(ladder, quantities, limit) == laid_out
  prove is_eligible(ladder, laid_out.rung, laid_out.precision, quantities, limit)
  prove digits_in_cell(ladder, laid_out.rung, laid_out.precision, quantities[at]) <= limit
  prove if laid_out.labels[at].digits is some(digits) {
    digits == absolute(signed_digits(ladder, laid_out.rung, laid_out.precision, quantities[at]))
  }
}

// A column with no shared rung fails that way whatever the limit, and no other column does.
pub proof fn limit_keeps_no_shared_rung(ladder: Ladder, quantities: [Int], limit: Int) {
  claim (ladder.column_within(quantities, limit) fails NoSharedRung {})
    == not has_shared_rung(ladder, quantities)
}

// If nothing fits, the limit that's given works, as does any larger one, and no smaller one does.
pub proof fn least_limit_is_exact(ladder: Ladder, quantities: [Int], limit: Int, other: Int) {
  claim if ladder.column_within(quantities, limit) fails NothingFits { least_limit } {
    (ladder.column_within(quantities, other) succeeds) == (other >= least_limit)
  }
}

// An empty column never fails. It has the first rung, at its own precision.
pub proof fn empty_column_has_the_first_rung(ladder: Ladder, quantities: [Int], limit: Int?) {
  require quantities.size == 0
  claim column_of(ladder, quantities, limit) succeeds

  spec laid_out = column_of(ladder, quantities, limit)

  claim laid_out.rung == 0 and laid_out.precision == ladder.rungs()[0].precision
  claim laid_out.is_distinct

  own = ladder.spans[0]
  prove column.offers(own, own.rung.precision, none) and column.has_offer(own, quantities, none)
}

// Each quantity has a cell, and every cell is on the column's rung, which allows its precision.
pub proof fn column_uses_one_rung(ladder: Ladder, quantities: [Int], limit: Int?, at: Size) {
  require at < quantities.size and (column_of(ladder, quantities, limit) succeeds)

  spec laid_out = column_of(ladder, quantities, limit)

  claim laid_out.labels.size == quantities.size and laid_out.labels[at].rung == laid_out.rung
  claim allows(ladder.rungs()[laid_out.rung], laid_out.precision)
}

// A cell has its quantity's number and sign at the column's rung and precision, and is never "-0".
// A phrase with no number only appears where the quantity would get it anyway.
pub proof fn number_is_the_rounded_quantity_in_a_column(
  ladder: Ladder,
  quantities: [Int],
  limit: Int?,
  at: Size,
) {
  require at < quantities.size and (column_of(ladder, quantities, limit) succeeds)

  spec laid_out = column_of(ladder, quantities, limit)
  spec label = laid_out.labels[at]

  claim if label.digits is some(digits) {
    signed(label, digits)
        == signed_digits(ladder, laid_out.rung, laid_out.precision, quantities[at])
      and if digits == 0 { label.is_negative == (label.is_trace and quantities[at] < 0) }
  } else {
    label.is_same_as(ladder.label(quantities[at]))
  }

  whole = span_of(ladder, laid_out)
  prove whole.gives(quantities[at], label)
  grid_rounds_as_specified(whole.rung, whole.counted(magnitude_of(quantities[at])))
  if not whole.shows_number {
    prove ladder.position_of(magnitude_of(quantities[at])) == laid_out.rung
  }
}

// A cell's text is the rung's wording of its own sign and digits, at the column's precision.
pub proof fn text_shows_the_number_in_a_column(
  ladder: Ladder,
  quantities: [Int],
  limit: Int?,
  at: Size,
) {
  require at < quantities.size and (column_of(ladder, quantities, limit) succeeds)

  spec laid_out = column_of(ladder, quantities, limit)
  spec label = laid_out.labels[at]
  spec row = ladder.rungs()[laid_out.rung]

  claim is_worded_by(label, row.with_precision(laid_out.precision))

  whole = span_of(ladder, laid_out)
  prove whole.gives(quantities[at], label)
  if not whole.shows_number {
    prove row.with_precision(row.precision).has_clear_wording()
    prove row.singular is none
  }
}

pub proof fn trace_replaces_a_false_zero_in_a_column(
  ladder: Ladder,
  quantities: [Int],
  limit: Int?,
  at: Size,
) {
  require at < quantities.size and (column_of(ladder, quantities, limit) succeeds)

  spec laid_out = column_of(ladder, quantities, limit)
  spec label = laid_out.labels[at]

  claim label.is_trace == is_false_zero(label, ladder.rungs()[laid_out.rung], quantities[at])
}

pub proof fn only_zero_reads_as_zero_in_a_column(
  ladder: Ladder,
  quantities: [Int],
  limit: Int?,
  at: Size,
) {
  require at < quantities.size and (column_of(ladder, quantities, limit) succeeds)

  spec laid_out = column_of(ladder, quantities, limit)
  spec row = ladder.rungs()[laid_out.rung].with_precision(laid_out.precision)

  claim if row.trace is not none {
    row.reads_as_zero(laid_out.labels[at].text) == (quantities[at] == 0)
  }

  zero_text_is_for_zero(span_of(ladder, laid_out), quantities[at], laid_out.labels[at])
}

pub proof fn negative_trace_mirrors_the_positive_in_a_column(
  ladder: Ladder,
  quantities: [Int],
  limit: Int?,
  i: Size,
  j: Size,
) {
  require i < quantities.size and j < quantities.size and quantities[i] < 0 < quantities[j]
  require column_of(ladder, quantities, limit) succeeds

  spec laid_out = column_of(ladder, quantities, limit)
  spec low = laid_out.labels[i]
  spec high = laid_out.labels[j]

  claim if low.is_trace and high.is_trace { low.text == "-" + high.text }

  whole = span_of(ladder, laid_out)
  prove whole.gives(quantities[i], low) and whole.gives(quantities[j], high)
}

// With fewer places, larger quantities become traces, so a bound that was written for the rung's
// own precision would be false. A trace that's shown there has its step filled in, or has no digit.
pub proof fn coarser_trace_has_no_stale_step(
  ladder: Ladder,
  quantities: [Int],
  limit: Int?,
  at: Size,
) {
  require at < quantities.size and (column_of(ladder, quantities, limit) succeeds)

  spec laid_out = column_of(ladder, quantities, limit)
  spec label = laid_out.labels[at]
  spec row = ladder.rungs()[laid_out.rung]

  claim if label.is_trace and laid_out.precision < row.precision {
    row.trace is some(trace)
      and (trace.contains(`{n}`) or every byte in label.text.bytes { not ('0' <= byte <= '9') })
  }

  prove span_of(ladder, laid_out).gives(quantities[at], label)
}

// At its own precision, a rung shows the same number for a quantity by itself and in a column.
pub proof fn column_agrees_with_label(ladder: Ladder, quantities: [Int], limit: Int?, at: Size) {
  require at < quantities.size and (column_of(ladder, quantities, limit) succeeds)

  spec laid_out = column_of(ladder, quantities, limit)
  spec cell = laid_out.labels[at]
  spec alone = ladder.label(quantities[at])

  claim if cell.rung == alone.rung and laid_out.precision == ladder.rungs()[cell.rung].precision {
    cell.digits == alone.digits and cell.is_trace == alone.is_trace
  }
}

pub proof fn column_keeps_order(ladder: Ladder, quantities: [Int], limit: Int?, i: Size, j: Size) {
  require i < quantities.size and j < quantities.size and quantities[i] <= quantities[j]
  require column_of(ladder, quantities, limit) succeeds

  spec laid_out = column_of(ladder, quantities, limit)
  spec low = laid_out.labels[i]
  spec high = laid_out.labels[j]

  // A phrase with no number counts as 1, so that its signs are compared.
  claim signed(low, low.digits else 1) <= signed(high, high.digits else 1)
  claim size_of_cell(low) <= size_of_cell(high)

  whole = span_of(ladder, laid_out)
  prove whole.gives(quantities[i], low) and whole.gives(quantities[j], high)
  a = whole.counted(absolute(quantities[i]))
  b = whole.counted(absolute(quantities[j]))
  round_keeps_order(whole.grid, min(a, b), max(a, b))
}

// In a column, a range holds the quantities that the column's rung and precision give the same
// number or trace, whether or not they're in the column. A phrase with no number has the range that
// it would have by itself.
pub proof fn column_range_is_exact(
  ladder: Ladder,
  quantities: [Int],
  limit: Int?,
  at: Size,
  other: Int,
) {
  require at < quantities.size and (column_of(ladder, quantities, limit) succeeds)

  spec laid_out = column_of(ladder, quantities, limit)
  spec label = laid_out.labels[at]
  spec row = ladder.rungs()[laid_out.rung]

  claim (label.first <= other <= label.last)
    == if row.phrase.contains(`{n}`) {
      read_alike(ladder, laid_out.rung, laid_out.precision, quantities[at], other)
    } else {
      ladder.label(other).is_same_as(label)
    }

  whole = span_of(ladder, laid_out)
  prove whole.gives(quantities[at], label)
  if whole.shows_number {
    alike_share_digits(ladder, laid_out.rung, laid_out.precision, quantities[at], other)
  }
}

// If a column is laid out again with the same rung and precision, a cell's text changes just if its
// new quantity is outside its old range.
pub proof fn column_text_changes_outside_range(
  ladder: Ladder,
  earlier: [Int],
  earlier_limit: Int?,
  i: Size,
  later: [Int],
  later_limit: Int?,
  j: Size,
) {
  require i < earlier.size and (column_of(ladder, earlier, earlier_limit) succeeds)
  require j < later.size and (column_of(ladder, later, later_limit) succeeds)

  spec before = column_of(ladder, earlier, earlier_limit)
  spec after = column_of(ladder, later, later_limit)
  spec was = before.labels[i]
  spec now = after.labels[j]

  claim if was.rung == now.rung and before.precision == after.precision {
    (was.first <= later[j] <= was.last) == (was.text == now.text)
  }

  if was.rung == now.rung and before.precision == after.precision {
    text_tells_apart(span_of(ladder, before), earlier[i], was, later[j], now)
  }
}

// Of all the offers, a column takes one that merges the fewest quantities. Among equals, it stays
// nearest to the rung of its largest magnitude, goes down before up, and takes the fewest places.
pub proof fn column_uses_the_best_rung(
  ladder: Ladder,
  quantities: [Int],
  limit: Int?,
  largest: Size,
) {
  require largest < quantities.size and (column_of(ladder, quantities, limit) succeeds)
  require every quantity in quantities { absolute(quantity) <= absolute(quantities[largest]) }

  spec usual = ladder.label(quantities[largest]).rung
  spec laid_out = column_of(ladder, quantities, limit)

  claim column.is_best(
    laid_out.rung,
    laid_out.precision,
    ladder.spans,
    usual,
    quantities.sorted(),
    limit_for(quantities, limit),
  )
}

// If an offer with a number has no two different quantities read alike, the column is distinct.
pub proof fn column_is_distinct_where_possible(
  ladder: Ladder,
  quantities: [Int],
  limit: Int?,
  at: Size,
  precision: Int,
) {
  require at < ladder.rungs().size and ladder.rungs()[at].phrase.contains(`{n}`)
  require is_offered(ladder, at, precision, quantities, limit)
  require every a in quantities {
    every b in quantities { a == b or not read_alike(ladder, at, precision, a, b) }
  }

  claim column_of(ladder, quantities, limit).is_distinct

  offered_as_measured(ladder, at, precision, quantities, limit, limit_for(quantities, limit))
  own = ladder.spans[at]
  prove every a in quantities {
    every b in quantities {
      b <= a or not column.stretched(own, precision).is_alike(a, b)
    }
  }

  prove column.can_separate(own, quantities, limit_for(quantities, limit))
}

// So it is if they all belong on a rung with no number, which can only keep them apart by its sign.
// The first rung can't, since it has the label of 0.
pub proof fn column_is_distinct_by_sign(ladder: Ladder, quantities: [Int], limit: Int?, at: Size) {
  require 0 < at < ladder.rungs().size and not ladder.rungs()[at].phrase.contains(`{n}`)
  require if limit is some(digits) { digits >= 0 }
  require every a in quantities {
    belongs_on(ladder, at, a) and every b in quantities { a == b or (a < 0) != (b < 0) }
  }

  claim column_of(ladder, quantities, limit).is_distinct

  own = ladder.spans[at]
  prove column.offers(own, own.rung.precision, limit_for(quantities, limit))
  prove column.separates(column.stretched(own, own.rung.precision), quantities)
}

// A column that isn't called distinct really does give two different quantities the same text.
pub proof fn indistinct_column_has_twins(ladder: Ladder, quantities: [Int], limit: Int?) {
  require column_of(ladder, quantities, limit) succeeds

  spec laid_out = column_of(ladder, quantities, limit)

  claim laid_out.is_distinct or any i, a in quantities {
    any j, b in quantities {
      a != b and laid_out.labels[i].text == laid_out.labels[j].text
    }
  }

  whole = span_of(ladder, laid_out)
  prove every i, a in quantities {
    every j, b in quantities {
      (laid_out.labels[i].text == laid_out.labels[j].text) == whole.is_alike(a, b)
    }
  } by {
    text_tells_apart(whole, a, laid_out.labels[i], b, laid_out.labels[j])
  }
}

// In a column that's called distinct, only equal quantities have the same label, or text.
pub proof fn distinct_column_has_no_twins(
  ladder: Ladder,
  quantities: [Int],
  limit: Int?,
  i: Size,
  j: Size,
) {
  require i < quantities.size and j < quantities.size and quantities[i] < quantities[j]
  require column_of(ladder, quantities, limit) succeeds

  spec laid_out = column_of(ladder, quantities, limit)

  claim not (laid_out.is_distinct and laid_out.labels[i].is_same_as(laid_out.labels[j]))
  claim not (laid_out.is_distinct and laid_out.labels[i].text == laid_out.labels[j].text)

  whole = span_of(ladder, laid_out)
  text_tells_apart(whole, quantities[i], laid_out.labels[i], quantities[j], laid_out.labels[j])
}
