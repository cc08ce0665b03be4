// Chooses one rung for several quantities.
import ./grid { max_magnitude }
import ./span { Label, Span, magnitude_of }

pub data Column {
  // The position of the rung that every label uses.
  rung: Int,
  // One label for each quantity, in the order that they were given.
  labels: List<Label>,
  // Whether different quantities all have different labels.
  is_distinct: Bool,
}

// No rung has a number, and the quantities don't all belong on the same one.
pub data NoSharedRung {}

NoSharedRung is Shown {
  fn text(self) -> Text { "no one rung can describe every quantity in the column" }
}

// Uses the rung that merges the fewest quantities. `usual` is the position to stay closest to.
pub fn lay_out(spans: [Span], usual: Size, quantities: [Int]) -> Column fails NoSharedRung {
  proved require every own in spans { own.is_valid() }

  sorted = quantities.sorted()
  candidates = spans.map(stretched).filter(candidate => can_label_all(candidate, quantities))
  chosen = candidates.min_by(candidate => {
    (merges(candidate, sorted), distance(candidate.position, usual))
  }) else fail NoSharedRung {}

  Column {
    rung: chosen.position,
    labels: quantities.map(quantity => chosen.label(quantity)),
    is_distinct: merges(chosen, sorted) == 0,
  }
}

// A rung with a number can state any quantity. One without is only true of its own, since 3 hours
// isn't "under a minute".
fn stretched(own: Span) -> Span {
  if own.shows_number { Span { ..own, first: 0, threshold: 0, last: max_magnitude } } else { own }
}

fn can_label_all(candidate: Span, quantities: [Int]) -> Bool {
  quantities.all(quantity => candidate.first <= magnitude_of(quantity) <= candidate.last)
}

// Counts the quantities that differ from the one before, but would share its label.
fn merges(candidate: Span, sorted: [Int]) -> Int {
  proved require candidate.is_valid() and every quantity in sorted { candidate.holds(quantity) }

  var count = 0
  for i in 1..sorted.size {
    if sorted[i - 1] != sorted[i] and sorted[i] <= candidate.range(sorted[i - 1]).1 { count += 1 }
  }

  count
}

// Orders the rungs from the usual one downward, and only then upward, where numbers tend toward 0.
fn distance(position: Size, usual: Size) -> Int {
  if position <= usual { usual - position } else { position }
}
