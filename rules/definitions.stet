// The terms that the rules for labels, columns and refusals are stated in.
part of ladder

spec fn absolute(quantity: Int) -> Int { max(quantity, -quantity) }

spec fn signed(label: Label, value: Int) -> Int {
  if label.is_negative { -value } else { value }
}

// Whether a quantity is at least a threshold, either as it is or as a rung would show it.
spec fn gets_to(threshold: Int, row: Rung, quantity: Int) -> Bool {
  require row.can_round()

  absolute(quantity) >= threshold
    or row.amount(row.rounded(absolute(quantity))) >= threshold * ticks_per_whole
}

spec fn belongs_on(ladder: Ladder, at: Int, quantity: Int) -> Bool {
  require 0 <= at < ladder.spans.size

  ladder.spans[at].holds(quantity)
}

spec fn is_worded_by(label: Label, row: Rung) -> Bool {
  require row.can_round()

  if label.digits is some(digits) {
    label.text == row.wording(label.is_negative, digits, label.is_trace)
  } else {
    label.text == if label.is_negative { "-" + row.phrase } else { row.phrase }
  }
}

// Whether a label's number is zero for a quantity that isn't, on a rung that has words for that.
spec fn is_false_zero(label: Label, row: Rung, quantity: Int) -> Bool {
  row.trace is not none and quantity != 0 and label.digits == 0
}

// The order of labels.

// Labels are compared by size, in which every trace comes above zero and below any other amount.
// Amounts are whole numbers, so doubling them keeps their order and leaves 1 free for a trace.
spec fn size_of(amount: Int, is_trace: Bool) -> Int {
  if is_trace { 1 } else { 2 * amount }
}

// The size that a rung would show a magnitude as.
spec fn size_on_rung(row: Rung, magnitude: Int) -> Int {
  require row.can_round()

  digits = row.rounded(magnitude)
  size_of(row.amount(digits), row.trace is not none and magnitude != 0 and digits == 0)
}

// A phrase with no number counts as the amount that its rung would have shown.
spec fn size_of_label(label: Label, row: Rung, quantity: Int) -> Int {
  require row.can_round()

  if label.digits is some(digits) {
    return signed(label, size_of(row.amount(digits), label.is_trace))
  }

  hidden = size_of(row.amount(row.rounded(max(absolute(quantity), row.threshold))), false)
  if quantity < 0 { -hidden } else { hidden }
}

// A column's cells share a rung and a precision, so their digits can stand for their amounts. A
// phrase with no number counts as 1, so that its signs are compared.
spec fn size_of_cell(label: Label) -> Int {
  signed(label, size_of(label.digits else 1, label.is_trace))
}

// The rungs and precisions that a column may use, and what its cells then show.

// Whether some rung has a number, or is the one that all of the quantities belong on.
spec fn has_shared_rung(ladder: Ladder, quantities: [Int]) -> Bool {
  any at, own in ladder.spans {
    own.rung.phrase.contains(`{n}`)
      or every quantity in quantities { belongs_on(ladder, at, quantity) }
  }
}

// Whether a precision is within a rung's places. A phrase with no number only has its own.
spec fn allows(row: Rung, precision: Int) -> Bool {
  if not row.phrase.contains(`{n}`) { return precision == row.precision }

  (row.fewest_places else row.precision) <= precision <= (row.most_places else row.precision)
}

// A quantity's number in a column that uses a rung and a precision. It's the quantity, divided and
// rounded as that rung says. At the rung's own precision, one that spilled in is the threshold.
spec fn signed_digits(ladder: Ladder, at: Int, precision: Int, quantity: Int) -> Int {
  require 0 <= at < ladder.spans.size and 0 <= precision <= 18

  row = ladder.spans[at].rung
  has_spilled = precision == row.precision
    and belongs_on(ladder, at, quantity)
    and absolute(quantity) < row.threshold
  magnitude = if has_spilled { row.threshold } else { absolute(quantity) }
  digits = row.with_precision(precision).rounded(magnitude)
  if quantity < 0 { -digits } else { digits }
}

// Whether two quantities have the same number in a column. A trace wording splits zero in three,
// by the quantity's sign.
spec fn read_alike(ladder: Ladder, at: Int, precision: Int, a: Int, b: Int) -> Bool {
  require 0 <= at < ladder.spans.size and 0 <= precision <= 18

  digits = signed_digits(ladder, at, precision, a)
  digits == signed_digits(ladder, at, precision, b)
    and if digits == 0 and ladder.spans[at].rung.trace is not none {
      (a < 0) == (b < 0) and (a > 0) == (b > 0)
    }
}

spec fn digits_in_cell(ladder: Ladder, at: Int, precision: Int, quantity: Int) -> Int {
  require 0 <= at < ladder.spans.size and 0 <= precision <= 18

  row = ladder.spans[at].rung.with_precision(precision)
  if not row.phrase.contains(`{n}`) { return 0 }
  row.digit_count(absolute(signed_digits(ladder, at, precision, quantity)))
}

// Whether a column may use a rung and a precision, and no cell would then exceed the limit.
spec fn is_eligible(
  ladder: Ladder,
  at: Int,
  precision: Int,
  quantities: [Int],
  limit: Int?,
) -> Bool {
  require 0 <= at < ladder.spans.size

  row = ladder.spans[at].rung
  allows(row, precision) and every quantity in quantities {
    (row.phrase.contains(`{n}`) or belongs_on(ladder, at, quantity))
      and if limit is some(most) { digits_in_cell(ladder, at, precision, quantity) <= most }
  }
}

// Whether some rung and precision fit.
spec fn has_column(ladder: Ladder, quantities: [Int], limit: Int?) -> Bool {
  any at in 0..ladder.spans.size {
    any precision in 0..=18 { is_eligible(ladder, at, precision, quantities, limit) }
  }
}

// A rung offers each precision that fits from its own up, or else the greatest lower one that does.
spec fn is_offered(
  ladder: Ladder,
  at: Int,
  precision: Int,
  quantities: [Int],
  limit: Int?,
) -> Bool {
  require 0 <= at < ladder.spans.size

  is_eligible(ladder, at, precision, quantities, limit)
    and every higher in precision + 1..=ladder.spans[at].rung.precision {
      not is_eligible(ladder, at, higher, quantities, limit)
    }
}

// How the code goes about a column.

spec fn is_largest(magnitude: Int, quantities: [Int]) -> Bool {
  (every quantity in quantities { absolute(quantity) <= magnitude })
    and if quantities.size == 0 {
      magnitude == 0
    } else {
      any quantity in quantities { absolute(quantity) == magnitude }
    }
}

// The limit as the code applies it. An empty column has no cell to exceed it.
fn limit_for(quantities: [Int], limit: Int?) -> column.Limit? {
  claim stands_for(result, quantities, limit)

  digits = try limit
  if quantities.size == 0 { none } else { column.Limit { digits, largest: largest_of(quantities) } }
}

spec fn stands_for(applied: column.Limit?, quantities: [Int], limit: Int?) -> Bool {
  given = applied else return limit is none or quantities.size == 0
  quantities.size > 0 and limit == given.digits and is_largest(given.largest, quantities)
}

// The span that a column's labels come from.
spec fn span_of(ladder: Ladder, laid_out: Column) -> Span {
  require 0 <= laid_out.rung < ladder.spans.size and 0 <= laid_out.precision <= 18

  column.stretched(ladder.spans[laid_out.rung], laid_out.precision)
}
