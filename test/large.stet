// Runs a long ladder and columns of a million quantities through a built program.
import ladder { Ladder, NothingFits, Rung }

type Wrong { what: Text }

Wrong is Shown {
  fn text(self) -> Text { "{@what} is wrong" }
}

// One rung for each power of 1,000 that an Int reaches.
fn powers() -> Ladder {
  Ladder.new(List.filled_by(7, power => {
    unit = 1000.pow(power)
    Rung {
      threshold: if power == 0 { 0 } else { unit },
      divisor: unit,
      phrase: `{n}e` + "{3 * power}",
    }
  }))
}

// Goes from each label to the next, across all of Int.
fn count_labels(ladder: Ladder) -> Int {
  var label = ladder.label(Int.min_value()), count = 1
  while label.next_change() is some(next) {
    label = ladder.label(next)
    if label.first != next { fail Wrong { what: "the range of {label.text}" } }
    count += 1
  }

  count
}

// No offer keeps these quantities apart, so all twenty have to be tried in full.
fn check_places() {
  ladder = Ladder.new(List.filled_by(5, power => Rung {
    threshold: if power == 0 { 0 } else { 1000.pow(power + 2) },
    divisor: 1000.pow(power + 2),
    most_places: 3,
    phrase: `{n}e` + "{3 * power + 6}",
  }))

  quantities = List.filled_by(1_000_000, i => Int.min_value() + i * 7919 % 1_000_000 * 100)
  column = ladder.column_within(quantities, 16)
  if column.rung != 0 or column.precision != 3 or column.is_distinct {
    fail Wrong { what: "the column with places" }
  }

  _ = ladder.column_within(quantities, 0) catch NothingFits { least_limit: 1 } { return }
  fail Wrong { what: "a limit of 0" }
}

// At every precision, all of these but 0 and the last are traces, so each offer is tried in full.
fn check_traces() {
  row = Rung { threshold: 0, divisor: 10.pow(18), most_places: 9, phrase: `{n}`, trace: `<{n}` }
  small = List.filled_by(1_000_000, i => i * 7919 % 1_000_000 - 500_000)
  column = Ladder.new([row]).column_within(small + [Int.min_value()], 10)
  if column.labels.count(label => label.is_trace) != 999_999 or column.labels[0].text != "-<1" {
    fail Wrong { what: "the column of traces" }
  }
}

fn main() {
  // On each side of zero, six rungs show 1 to 999, and the last shows 1 to 9.
  if count_labels(powers()) != 1 + 2 * (6 * 999 + 9) { fail Wrong { what: "the count of labels" } }

  long =
    Ladder.new(List.filled_by(100_000, at => Rung { threshold: 10 * at, phrase: "level {at}" }))
  if count_labels(long) != 199_999 { fail Wrong { what: "the count of levels" } }

  // These are a million apart, and out of order.
  column = powers().column(List.filled_by(1_000_000, i => i * 7919 % 1_000_000 * 1_000_000))
  if column.rung != 2 or not column.is_distinct { fail Wrong { what: "the column's rung" } }

  check_places()
  check_traces()
}
