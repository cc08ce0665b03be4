// Chooses one rung for several quantities.
import ./grid { max_magnitude }
import ./span { Label, Span, alike_in_between, magnitude_of }

pub data Column {
  // The position of the rung that every label uses.
  rung: Int,
  // One label for each quantity, in the order that they were given.
  labels: List<Label>,
  // Whether different quantities all have different labels.
  is_distinct: Bool,
}

// No rung has a number, and the quantities don't all belong on the same one.
pub data NoSharedRung {}

NoSharedRung is Shown {
  fn text(self) -> Text { "no one rung can describe every quantity in the column" }
}

data Choice { position: Size, merged: Size }

// Uses the rung that merges the fewest quantities. `usual` is the position to stay closest to.
pub fn lay_out(spans: [Span], usual: Size, quantities: [Int]) -> Column fails NoSharedRung {
  proved require usual < spans.size and every own in spans { own.is_valid() }
  claim fails == every own in spans { not fits(own, quantities) }
  claim if succeeds {
    0 <= result.rung < spans.size and is_laid_out(result, spans[result.rung], quantities)
  }

  claim if succeeds {
    result.is_distinct or every own in spans { not separates(own, quantities) }
  }

  claim if succeeds { is_best(result.rung, spans, usual, quantities.sorted()) }

  sorted = quantities.sorted()
  prove every own in spans {
    fits(own, sorted) == fits(own, quantities)
      and separates(own, sorted) == separates(own, quantities)
  }

  choice = choose(spans, usual, sorted) else fail NoSharedRung {}
  Column {
    rung: choice.position,
    labels: label_all(spans[choice.position], quantities),
    is_distinct: choice.merged == 0,
  }
}

fn choose(spans: [Span], usual: Size, sorted: [Int]) -> Choice? {
  proved require usual < spans.size and sorted.is_sorted() and every own in spans { own.is_valid() }
  claim if result is some(choice) {
    describes(choice, spans, sorted)
  } else {
    every own in spans { not fits(own, sorted) }
  }

  claim result?.merged == 0 or every own in spans { not separates(own, sorted) }
  claim if result is some(choice) { is_best(choice.position, spans, usual, sorted) }

  var best: Choice? = none
  for attempt in 0..spans.size {
    invariant if best is some(choice) {
      describes(choice, spans, sorted) and preference(choice.position, usual) < attempt
    }

    invariant every at, own in spans {
      if preference(at, usual) < attempt and fits(own, sorted) {
        best is some(choice)
          and not separates(own, sorted)
          and is_as_good(choice.position, at, spans, usual, sorted)
      }
    }

    position = preference(attempt, usual)
    if not can_label_all(spans[position], sorted) { continue }

    merged = merges(spans[position], sorted)
    if merged == 0 { return Choice { position, merged } }
    if best is some(choice) and choice.merged <= merged { continue }
    best = Choice { position, merged }
  }

  best
}

// Rungs are tried from the usual one downward, and only then upward, where numbers tend toward 0.
// This maps an attempt to a position, and also a position to its attempt.
fn preference(index: Size, usual: Size) -> Size {
  if index <= usual { usual - index } else { index }
}

// A rung with a number can state any quantity. One without is only true of its own, since 3 hours
// isn't "under a minute".
pub fn stretched(own: Span) -> Span {
  if own.shows_number { Span { ..own, first: 0, last: max_magnitude } } else { own }
}

fn can_label_all(own: Span, quantities: [Int]) -> Bool {
  claim result == fits(own, quantities)

  own.shows_number or quantities.all(quantity => own.first <= magnitude_of(quantity) <= own.last)
}

fn label_all(own: Span, quantities: [Int]) -> List<Label> {
  proved require own.is_valid() and fits(own, quantities)
  claim result.size == quantities.size
  claim every i, quantity in quantities { stretched(own).gives(quantity, result[i]) }

  whole = stretched(own)
  quantities.map(quantity => whole.label(quantity))
}

// Counts the quantities that differ from the one before, but would share its label.
fn merges(own: Span, sorted: [Int]) -> Size {
  proved require own.is_valid() and fits(own, sorted) and sorted.is_sorted()
  claim result == merged_count(own, sorted)
  claim (result == 0) == separates(own, sorted)

  whole = stretched(own)
  var count = 0
  for i in 1..sorted.size {
    invariant 0 <= count < i and (count == 0) == separates(own, sorted[..min(i, sorted.size)])
    invariant count == range_list(1, i).count(j => is_merged(own, sorted, j))

    prove every low in sorted[..i] {
      if whole.is_alike(low, sorted[i]) { whole.is_alike(sorted[i - 1], sorted[i]) }
    } by {
      alike_in_between(whole, low, sorted[i - 1], sorted[i])
    }

    if sorted[i - 1] < sorted[i] <= whole.range(sorted[i - 1]).1 { count += 1 }
  }

  count
}

// Whether a rung may be used for all of the quantities.
pub spec fn fits(own: Span, quantities: [Int]) -> Bool {
  own.shows_number or every quantity in quantities { own.holds(quantity) }
}

// Whether a rung may be used, and would give different quantities different labels.
pub spec fn separates(own: Span, quantities: [Int]) -> Bool {
  require own.is_valid()

  fits(own, quantities) and every low in quantities {
    every high in quantities { high <= low or not stretched(own).is_alike(low, high) }
  }
}

pub spec fn is_laid_out(column: Column, own: Span, quantities: [Int]) -> Bool {
  require own.is_valid()

  fits(own, quantities)
    and column.is_distinct == separates(own, quantities)
    and column.labels.size == quantities.size
    and every i, quantity in quantities { stretched(own).gives(quantity, column.labels[i]) }
}

// Whether a quantity differs from the one before it, but gets the same label.
spec fn is_merged(own: Span, sorted: [Int], i: Int) -> Bool {
  0 < i < sorted.size
    and sorted[i - 1] != sorted[i]
    and stretched(own).is_alike(sorted[i - 1], sorted[i])
}

spec fn merged_count(own: Span, sorted: [Int]) -> Int {
  range_list(1, max(sorted.size, 1)).count(j => is_merged(own, sorted, j))
}

// A rung is better if it merges fewer quantities. Among equals, the usual one is best, then the
// nearest below it, and then the nearest above.
spec fn is_as_good(at: Int, other: Int, spans: [Span], usual: Int, sorted: [Int]) -> Bool {
  require 0 <= at < spans.size and 0 <= other < spans.size

  here = merged_count(spans[at], sorted)
  there = merged_count(spans[other], sorted)
  is_nearer = if other <= usual { other <= at <= usual } else { at <= other }
  here < there or (here == there and is_nearer)
}

pub spec fn is_best(at: Int, spans: [Span], usual: Int, sorted: [Int]) -> Bool {
  0 <= at < spans.size and every other, own in spans {
    if fits(own, sorted) { is_as_good(at, other, spans, usual, sorted) }
  }
}

spec fn describes(choice: Choice, spans: [Span], sorted: [Int]) -> Bool {
  require every own in spans { own.is_valid() }

  choice.position < spans.size
    and fits(spans[choice.position], sorted)
    and choice.merged == merged_count(spans[choice.position], sorted)
    and (choice.merged == 0) == separates(spans[choice.position], sorted)
}
