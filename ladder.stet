// Picks the unit, precision and phrase for a quantity from a table of thresholds, to make labels
// such as "1.2 million", "3 hours ago" and "under a minute".

pub module

part rules/labels, rules/columns, rules/refusals, rules/definitions, rules/lemmas

// This has every guard in the package proved, including each plain `require`. A caller with the
// same line proves them again from fewer facts, which test/strict_caller.sh tries.
must not panic

import ./column
import ./grid {
  Magnitude, max_magnitude, round_keeps_order, spills_from_spill_point, ticks_per_whole,
}
import ./rung {
  grid_rounds_as_specified, larger_has_no_fewer_digits, trace_differs, wordings_differ,
}
import ./span { Span, magnitude_of }

pub type Rounding = grid.Rounding
pub type Rung = rung.Rung
pub type Flaw = rung.Flaw
pub type Label = span.Label
pub type Column = column.Column
pub type NoSharedRung = column.NoSharedRung
pub type NothingFits = column.NothingFits

// Says which rung of a table was refused, counting from 0, and why.
pub data InvalidRung { position: Int, flaw: Flaw }

InvalidRung is Shown {
  fn text(self) -> Text { "rung {@position}: {@flaw.explanation}" }
}

// A table of rungs that has been checked. Its spans are in order, and cover every magnitude. The
// size is in a `where`, since a caller's `must not panic` can't get it from a claim.
pub type Ladder { spans: List<Span> } where spans.size > 0
  claim @spans[@spans.size - 1].last == max_magnitude
  claim is_chain(@spans) and is_rising(@spans)
  claim every own in @spans { own.rung.is_acceptable() }

// The thresholds must rise from 0. Fails if a rung is malformed or could never be used, or if the
// table would show a larger quantity as a smaller one.
pub fn Ladder.new(rungs: [Rung]) -> Ladder fails InvalidRung {
  claim if succeeds { result.rungs() == rungs }
  claim if succeeds {
    every row in rungs { row.is_acceptable() }
  }

  claim if fails refusal { is_justified(refusal, rungs) }

  check_rungs(rungs)

  var spans = List<Span>()
  for position in 0..rungs.size {
    invariant spans.size == position and is_chain(spans) and is_rising(spans)
    invariant every i, done in spans { done.rung == rungs[i] }
    invariant position == 0 or spans[position - 1].last + 1 == start_of(rungs, position)

    next = span_at(rungs, position)
    if next.last < next.threshold {
      proof empty_span_is_never_used(rungs, position)
      fail InvalidRung { position, flaw: :never_used }
    }

    if spans.last() is some(before)
        and next.shown_size(next.first) < before.shown_size(before.last) {
      proof lower_start_steps_backward(before, next)
      fail InvalidRung { position, flaw: :steps_backward }
    }

    proof keeps_rising(spans, next)
    spans.push(next)
  }

  Ladder { spans }
}

// Labels a quantity with the rung that it belongs on after rounding. A negative quantity gets the
// label of its magnitude, with a minus sign unless that's also the label of 0.
pub fn Ladder.label(self, quantity: Int) -> Label {
  @spans[@position_of(magnitude_of(quantity))].label(quantity)
}

// Labels quantities with one rung and one precision, the pair that gives them the most different
// labels. Among equals, it's the rung that the largest magnitude belongs on, or else the nearest
// below, or else above, and on it the fewest places.
//
// At the rung's own precision, a quantity that belongs on it gets the number that `label` gives it.
// The rest are simply rounded, so a column may show "1200K" and "1240K". A rung with no number is
// only used if all of the quantities belong on it, so this can fail if the ladder has no numbers.
pub fn Ladder.column(self, quantities: [Int]) -> Column fails NoSharedRung {
  usual = @position_of(largest_of(quantities))
  column.lay_out(@spans, usual, quantities, none) else fail NoSharedRung {}
}

// Does as `column` does, with no more than `limit` digits in any cell, so three for "-0.25M". If a
// rung's own precision doesn't fit, it gives up as few places as it can, down to its fewest.
pub fn Ladder.column_within(self, quantities: [Int], limit: Int) -> Column
    fails NoSharedRung | NothingFits {
  if quantities.is_empty() { return @column(quantities) }

  largest = largest_of(quantities)
  within = column.Limit { digits: limit, largest }
  column.lay_out(@spans, @position_of(largest), quantities, within) else {
    least_limit = column.least_limit(@spans, quantities, largest) else fail NoSharedRung {}
    fail NothingFits { least_limit }
  }
}

fn largest_of(quantities: [Int]) -> Magnitude {
  claim is_largest(result, quantities)

  quantities.map(magnitude_of).max() else 0
}

fn Ladder.position_of(self, magnitude: Magnitude) -> Size {
  claim result < @spans.size and @spans[result].first <= magnitude <= @spans[result].last

  // Counts the later spans that it has reached.
  @spans[1..].partition_point(later => later.first <= magnitude)
}

// Makes the checks that don't depend on rounding.
fn check_rungs(rungs: [Rung]) fails InvalidRung {
  claim if succeeds { is_checked(rungs) }
  claim if succeeds {
    every row in rungs { row.is_acceptable() }
  }

  claim if fails refusal { is_justified(refusal, rungs) }

  if rungs.first()?.threshold != 0 { fail InvalidRung { position: 0, flaw: :not_from_zero } }

  for position, row in rungs {
    if row.flaw() is some(flaw) { fail InvalidRung { position, flaw } }
    if position > 0 and row.threshold <= rungs[position - 1].threshold {
      fail InvalidRung { position, flaw: :out_of_order }
    }
  }
}

// This is inline so that a caller's `must not panic` sees that `Ladder.new` has checked the rungs.
inline fn span_at(rungs: [Rung], position: Size) -> Span {
  proved require is_checked(rungs) and position < rungs.size

  row = rungs[position]
  first = start_of(rungs, position)
  Span {
    position,
    rung: row,
    grid: row.grid(),
    shows_number: row.shows_number(),
    first,
    spill_point: first,
    threshold: row.threshold,
    last: start_of(rungs, position + 1) - 1,
  }
}

// Returns the least magnitude that gets as far as a position, which may be one past the last rung.
// It's inline so that a caller's `must not panic` sees that the rungs have been checked.
inline fn start_of(rungs: [Rung], position: Size) -> i128 {
  proved require is_checked(rungs) and position <= rungs.size

  if position == 0 { return 0 }
  if position == rungs.size { return max_magnitude + 1 }
  rungs[position - 1].grid().spill_point(rungs[position].threshold)
}

// The part of what `check_rungs` finds that making spans relies on. It's kept short, so that a
// caller's `must not panic` can use it.
fn is_checked(rungs: [Rung]) -> Bool {
  rungs.size > 0
    and rungs[0].threshold == 0
    and rungs.all(row => row.is_safe_for_arithmetic())
    and rungs[1..].all(row => row.threshold > 0)
}

// The first span begins at 0, and each other one where the span before it spills over.
spec fn is_chain(spans: [Span]) -> Bool {
  every i, link in spans {
    link.is_valid()
      and link.position == i
      and link.threshold == link.rung.threshold
      and link.spill_point == link.first
      and if i == 0 {
        link.first == 0
      } else {
        link.first == spans[i - 1].last + 1
          and link.first == spans[i - 1].grid.spill_point(link.threshold)
      }
  }
}

// Both the magnitudes and the sizes shown for them rise from any span to any later one.
spec fn is_rising(spans: [Span]) -> Bool {
  every i, later in spans {
    every j in 0..i {
      spans[j].last < later.first
        and spans[j].shown_size(spans[j].last) <= later.shown_size(later.first)
    }
  }
}

// The table that the ladder was built from.
pub spec fn Ladder.rungs(self) -> [Rung] { @spans.map(own => own.rung) }
