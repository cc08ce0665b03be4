// Chooses one rung and one precision for several quantities.
import ./grid { Magnitude, max_magnitude, max_precision }
import ./span { Label, Span, alike_in_between, magnitude_of }

pub data Column {
  // The position of the rung that every label uses.
  rung: Int,
  // The decimal places that every label uses.
  precision: Int = 0,
  // One label for each quantity, in the order that they were given.
  labels: List<Label>,
  // Whether different quantities all have different labels.
  is_distinct: Bool,
}

// No rung has a number, and the quantities don't all belong on the same one.
pub data NoSharedRung {}

NoSharedRung is Shown {
  fn text(self) -> Text { "no one rung can describe every quantity in the column" }
}

// Every rung and precision that the column may use would give some cell too many digits.
pub data NothingFits {
  // The least limit that would have worked.
  least_limit: Int,
}

NothingFits is Shown {
  fn text(self) -> Text {
    "the column needs a limit of at least {@least_limit} on its digits"
  }
}

// No cell has more digits than that of the largest magnitude, so only that one is measured.
pub data Limit { digits: Int, largest: Magnitude }

// The `where` repeats a little of `describes`, which a caller's `must not panic` can't use.
data Choice { position: Size, precision: Int, merged: Size } where 0 <= precision <= max_precision

// Takes the offer that merges the fewest quantities. `usual` is the position to stay closest to.
pub fn lay_out(spans: [Span], usual: Size, quantities: [Int], limit: Limit?) -> Column? {
  // This is a plain `require`, since a caller's `must not panic` can't use a proved one.
  require usual < spans.size
  proved require every own in spans { can_make_offers(own) }
  claim (result is none) == every own in spans { not has_offer(own, quantities, limit) }
  claim if result is some(column) {
    0 <= column.rung < spans.size and is_laid_out(column, spans[column.rung], quantities, limit)
  }

  claim if result is some(column) {
    column.is_distinct or every own in spans { not can_separate(own, quantities, limit) }
  }

  claim if result is some(column) {
    is_best(column.rung, column.precision, spans, usual, quantities.sorted(), limit)
  }

  sorted = quantities.sorted()
  prove every own in spans { may_use(own, sorted) == may_use(own, quantities) }
  prove every own in spans {
    every precision in 0..=max_precision {
      separates(stretched(own, precision), sorted)
        == separates(stretched(own, precision), quantities)
    }
  }

  choice = try choose(spans, usual, sorted, limit)
  Column {
    rung: choice.position,
    precision: choice.precision,
    labels: label_all(stretched(spans[choice.position], choice.precision), quantities),
    is_distinct: choice.merged == 0,
  }
}

// Returns the least limit that some rung and precision fit, or none if no rung may be used.
pub fn least_limit(spans: [Span], quantities: [Int], largest: Magnitude) -> Int? {
  proved require every own in spans { can_make_offers(own) }
  claim (result is none) == every own in spans { not may_use(own, quantities) }
  claim if result is some(digits) {
    any own in spans { has_offer(own, quantities, Limit { digits, largest }) }
  }

  claim if result is some(digits) {
    every own in spans {
      if may_use(own, quantities) { needs(own, largest, digits) }
    }
  }

  var least: Int? = none
  for at, own in spans {
    invariant every done in spans[..at] {
      if may_use(done, quantities) { least is some(digits) and needs(done, largest, digits) }
    }

    if not can_label_all(own, quantities) { continue }

    digits = least_width(own, largest)
    least = min(least else digits, digits)
  }

  least
}

// A spilled value can make the rung's own precision the widest, so each one is measured.
fn least_width(own: Span, largest: Magnitude) -> Int {
  proved require can_make_offers(own)
  claim needs(own, largest, result)
  claim any precision in fewest_places(own)..=most_places(own) {
    digit_count(stretched(own, precision), largest) == result
  }

  var least = width(own, fewest_places(own), largest)
  for precision in fewest_places(own) + 1..most_places(own) + 1 {
    least = min(least, width(own, precision, largest))
  }

  least
}

fn choose(spans: [Span], usual: Size, sorted: [Int], limit: Limit?) -> Choice? {
  // This is a plain `require`, since a caller's `must not panic` can't use a proved one.
  require usual < spans.size
  proved require sorted.is_sorted() and every own in spans { can_make_offers(own) }

  // This stands alone so that it's short enough for a caller's `must not panic` to use.
  claim if result is some(choice) { choice.position < spans.size }
  claim if result is some(choice) {
    describes(choice, spans[choice.position], sorted, limit)
  } else {
    every own in spans { not has_offer(own, sorted, limit) }
  }

  claim result?.merged == 0 or every own in spans { not can_separate(own, sorted, limit) }
  claim if result is some(choice) {
    is_best(choice.position, choice.precision, spans, usual, sorted, limit)
  }

  var best: Choice? = none
  for attempt in 0..spans.size {
    // This stands alone for a caller's `must not panic`, as the first claim does.
    invariant if best is some(choice) { choice.position < spans.size }
    invariant if best is some(choice) {
      describes(choice, spans[choice.position], sorted, limit)
        and preference(choice.position, usual) < attempt
        and choice.merged > 0
    }

    invariant every at, own in spans {
      if preference(at, usual) < attempt and has_offer(own, sorted, limit) {
        best is some(choice)
          and not can_separate(own, sorted, limit)
          and beats(choice.position, choice.precision, choice.merged, at, own, usual, sorted, limit)
      }
    }

    position = preference(attempt, usual)
    if not can_label_all(spans[position], sorted) { continue }

    offer = best_offer(spans[position], position, sorted, limit) else continue
    if offer.merged == 0 { return offer }
    if best is some(choice) and choice.merged <= offer.merged { continue }
    best = offer
  }

  best
}

// Returns the precision that merges the fewest quantities on one rung, and among equals the lowest.
fn best_offer(own: Span, position: Size, sorted: [Int], limit: Limit?) -> Choice? {
  proved require can_make_offers(own) and may_use(own, sorted) and sorted.is_sorted()
  claim (result is none) == not has_offer(own, sorted, limit)
  claim if result is some(choice) { choice.position == position }
  claim if result is some(choice) { describes(choice, own, sorted, limit) }

  claim if result is some(choice) {
    every places in 0..=max_precision {
      if offers(own, places, limit) { is_as_good(choice, own, places, sorted) }
    }
  }

  claim result?.merged == 0 or not can_separate(own, sorted, limit)

  var best: Choice? = none
  lowest = lowest_to_try(own, limit)
  for precision in lowest..most_places(own) + 1 {
    invariant if best is some(choice) { choice.position == position }
    invariant if best is some(choice) {
      describes(choice, own, sorted, limit) and choice.precision < precision and choice.merged > 0
    }

    invariant every places in lowest..precision {
      if is_within(own, places, limit) {
        best is some(choice)
          and is_as_good(choice, own, places, sorted)
          and not separates(stretched(own, places), sorted)
      }
    }

    if not fits(own, precision, limit) { continue }

    merged = merges(stretched(own, precision), sorted)
    if merged == 0 { return Choice { position, precision, merged } }
    if best is some(choice) and choice.merged <= merged { continue }
    best = Choice { position, precision, merged }
  }

  best
}

// A rung only gives up as many places as it must to fit, and never does so to keep values apart.
fn lowest_to_try(own: Span, limit: Limit?) -> Int {
  proved require can_make_offers(own)

  // The second claim implies the first, but a caller's `must not panic` can only use the first.
  claim result >= 0
  claim fewest_places(own) <= result <= own.rung.precision
  claim result == fewest_places(own) or is_within(own, result, limit)
  claim every higher in result + 1..=own.rung.precision { not is_within(own, higher, limit) }

  var precision = own.rung.precision
  while precision > fewest_places(own) and not fits(own, precision, limit) { precision -= 1 }

  precision
}

fn fits(own: Span, precision: Int, limit: Limit?) -> Bool {
  // This is a plain `require`, since a caller's `must not panic` can't use a proved one.
  require 0 <= precision <= max_precision
  proved require own.is_valid()
  claim result == is_within(own, precision, limit)

  Limit { digits, largest } = limit else return true
  width(own, precision, largest) <= digits
}

// Returns how many digits a magnitude's cell would have.
fn width(own: Span, precision: Int, magnitude: Magnitude) -> Int {
  // This is a plain `require`, since a caller's `must not panic` can't use a proved one.
  require 0 <= precision <= max_precision
  proved require own.is_valid()
  claim result == digit_count(stretched(own, precision), magnitude)

  if not own.shows_number { return 0 }

  whole = stretched(own, precision)
  whole.rung.width(whole.mark(magnitude))
}

// A phrase with no number ignores its places, and only has its own precision.
pub fn fewest_places(own: Span) -> Int {
  if own.shows_number { own.rung.fewest() } else { own.rung.precision }
}

pub fn most_places(own: Span) -> Int {
  if own.shows_number { own.rung.most() } else { own.rung.precision }
}

// Rungs are tried from the usual one downward, and only then upward, where numbers tend toward 0.
// This maps an attempt to a position, and also a position to its attempt.
fn preference(index: Size, usual: Size) -> Size {
  if index <= usual { usual - index } else { index }
}

// A rung with a number can state any quantity. One without is only true of its own, since 3 hours
// isn't "under a minute". Nothing spills into a rung at any precision but its own.
pub fn stretched(own: Span, precision: Int) -> Span {
  require 0 <= precision <= max_precision
  claim if own.is_valid() { result.is_valid() }

  if not own.shows_number { return own }
  if precision == own.rung.precision { return Span { ..own, first: 0, last: max_magnitude } }

  rung = own.rung.with_precision(precision)
  Span {
    ..own,
    grid: rung.grid(),
    rung,
    first: 0,
    spill_point: 0,
    threshold: 0,
    last: max_magnitude,
  }
}

fn can_label_all(own: Span, quantities: [Int]) -> Bool {
  claim result == may_use(own, quantities)

  own.shows_number or quantities.all(quantity => own.first <= magnitude_of(quantity) <= own.last)
}

fn label_all(whole: Span, quantities: [Int]) -> List<Label> {
  proved require whole.is_valid() and every quantity in quantities { whole.holds(quantity) }
  claim result.size == quantities.size
  claim every i, quantity in quantities { whole.gives(quantity, result[i]) }

  quantities.map(quantity => whole.label(quantity))
}

// Counts the quantities that differ from the one before, but would share its label.
fn merges(whole: Span, sorted: [Int]) -> Size {
  proved require whole.is_valid() and sorted.is_sorted()
  proved require every quantity in sorted { whole.holds(quantity) }
  claim result == merged_count(whole, sorted)
  claim (result == 0) == separates(whole, sorted)

  var count = 0
  for i in 1..sorted.size {
    invariant 0 <= count < i and (count == 0) == separates(whole, sorted[..min(i, sorted.size)])
    invariant count == range_list(1, i).count(j => is_merged(whole, sorted, j))

    prove every low in sorted[..i] {
      if whole.is_alike(low, sorted[i]) { whole.is_alike(sorted[i - 1], sorted[i]) }
    } by {
      alike_in_between(whole, low, sorted[i - 1], sorted[i])
    }

    if sorted[i - 1] < sorted[i] <= whole.range(sorted[i - 1]).1 { count += 1 }
  }

  count
}

// All that a column needs of a span. Each of a Ladder's has this, since its rung is acceptable.
pub spec fn can_make_offers(own: Span) -> Bool {
  own.is_valid()
    and 0 <= own.rung.fewest() <= own.rung.precision <= own.rung.most() <= max_precision
}

// Whether a rung may be used for all of the quantities.
pub spec fn may_use(own: Span, quantities: [Int]) -> Bool {
  own.shows_number or every quantity in quantities { own.holds(quantity) }
}

pub spec fn digit_count(whole: Span, magnitude: Magnitude) -> Int {
  if whole.shows_number { whole.rung.digit_count(whole.mark(magnitude)) } else { 0 }
}

pub spec fn is_within(own: Span, precision: Int, limit: Limit?) -> Bool {
  require own.is_valid() and 0 <= precision <= max_precision

  if limit is some(given) {
    digit_count(stretched(own, precision), given.largest) <= given.digits
  }
}

// Whether a rung that may be used offers a precision. One below its own is only offered if none
// above that fits, up to its own.
pub spec fn offers(own: Span, precision: Int, limit: Limit?) -> Bool {
  require can_make_offers(own)

  fewest_places(own) <= precision <= most_places(own)
    and is_within(own, precision, limit)
    and every higher in precision + 1..=own.rung.precision { not is_within(own, higher, limit) }
}

// Whether a rung may be used, and fits at any of its precisions.
pub spec fn has_offer(own: Span, quantities: [Int], limit: Limit?) -> Bool {
  require can_make_offers(own)

  may_use(own, quantities)
    and any precision in fewest_places(own)..=most_places(own) { is_within(own, precision, limit) }
}

// Whether a magnitude has at least so many digits at each of a rung's precisions.
pub spec fn needs(own: Span, largest: Magnitude, digits: Int) -> Bool {
  require can_make_offers(own)

  every precision in fewest_places(own)..=most_places(own) {
    digit_count(stretched(own, precision), largest) >= digits
  }
}

// Whether a stretched span gives different quantities different labels.
pub spec fn separates(whole: Span, quantities: [Int]) -> Bool {
  every low in quantities {
    every high in quantities { high <= low or not whole.is_alike(low, high) }
  }
}

// Whether a rung may be used, and offers a precision that keeps the quantities apart.
pub spec fn can_separate(own: Span, quantities: [Int], limit: Limit?) -> Bool {
  require can_make_offers(own)

  may_use(own, quantities) and any precision in 0..=max_precision {
    offers(own, precision, limit) and separates(stretched(own, precision), quantities)
  }
}

pub spec fn is_laid_out(column: Column, own: Span, quantities: [Int], limit: Limit?) -> Bool {
  require can_make_offers(own)

  if not (may_use(own, quantities) and offers(own, column.precision, limit)) { return false }

  whole = stretched(own, column.precision)
  column.is_distinct == separates(whole, quantities)
    and column.labels.size == quantities.size
    and every i, quantity in quantities { whole.gives(quantity, column.labels[i]) }
}

// Whether a quantity differs from the one before it, but gets the same label.
spec fn is_merged(whole: Span, sorted: [Int], i: Int) -> Bool {
  0 < i < sorted.size and sorted[i - 1] != sorted[i] and whole.is_alike(sorted[i - 1], sorted[i])
}

spec fn merged_count(whole: Span, sorted: [Int]) -> Int {
  range_list(1, max(sorted.size, 1)).count(j => is_merged(whole, sorted, j))
}

// Among equal offers, the usual rung is best, then the nearest below it, and then the nearest
// above.
spec fn is_nearer(at: Int, other: Int, usual: Int) -> Bool {
  at != other and if other <= usual { other <= at <= usual } else { at <= other }
}

// Whether each offer merges more quantities than this one, or else as many and isn't preferred.
pub spec fn is_best(
  at: Int,
  precision: Int,
  spans: [Span],
  usual: Int,
  sorted: [Int],
  limit: Limit?,
) -> Bool {
  require every own in spans { can_make_offers(own) }

  if not (0 <= at < spans.size and 0 <= precision <= max_precision) { return false }

  here = merged_count(stretched(spans[at], precision), sorted)
  every other, own in spans {
    if may_use(own, sorted) { beats(at, precision, here, other, own, usual, sorted, limit) }
  }
}

spec fn beats(
  at: Int,
  precision: Int,
  here: Int,
  other: Int,
  own: Span,
  usual: Int,
  sorted: [Int],
  limit: Limit?,
) -> Bool {
  require can_make_offers(own)

  every places in 0..=max_precision {
    if offers(own, places, limit) {
      there = merged_count(stretched(own, places), sorted)
      is_preferred = is_nearer(at, other, usual) or (at == other and precision <= places)
      here < there or (here == there and is_preferred)
    }
  }
}

spec fn is_as_good(choice: Choice, own: Span, places: Int, sorted: [Int]) -> Bool {
  require own.is_valid() and 0 <= places <= max_precision

  there = merged_count(stretched(own, places), sorted)
  choice.merged < there or (choice.merged == there and choice.precision <= places)
}

spec fn describes(choice: Choice, own: Span, sorted: [Int], limit: Limit?) -> Bool {
  require can_make_offers(own)

  may_use(own, sorted)
    and offers(own, choice.precision, limit)
    and choice.merged == merged_count(stretched(own, choice.precision), sorted)
    and (choice.merged == 0) == separates(stretched(own, choice.precision), sorted)
}
