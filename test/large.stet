// Runs a long ladder and a column of a million quantities through a built program.
import ladder { Ladder, Rung }

type Wrong { what: Text }

Wrong is Shown {
  fn text(self) -> Text { "{@what} is wrong" }
}

// One rung for each power of 1,000 that an Int reaches.
fn powers() -> Ladder {
  Ladder.new(List.filled_by(7, power => {
    unit = 1000.pow(power)
    Rung {
      threshold: if power == 0 { 0 } else { unit },
      divisor: unit,
      phrase: `{n}e` + "{3 * power}",
    }
  }))
}

// Goes from each label to the next, across all of Int.
fn count_labels(ladder: Ladder) -> Int {
  var label = ladder.label(Int.min_value()), count = 1
  while label.next_change() is some(next) {
    label = ladder.label(next)
    if label.first != next { fail Wrong { what: "the range of {label.text}" } }
    count += 1
  }

  count
}

fn main() {
  // On each side of zero, six rungs show 1 to 999, and the last shows 1 to 9.
  if count_labels(powers()) != 1 + 2 * (6 * 999 + 9) { fail Wrong { what: "the count of labels" } }

  long =
    Ladder.new(List.filled_by(100_000, at => Rung { threshold: 10 * at, phrase: "level {at}" }))
  if count_labels(long) != 199_999 { fail Wrong { what: "the count of levels" } }

  // These are a million apart, and out of order.
  column = powers().column(List.filled_by(1_000_000, i => i * 7919 % 1_000_000 * 1_000_000))
  if column.rung != 2 or not column.is_distinct { fail Wrong { what: "the column's rung" } }
}
