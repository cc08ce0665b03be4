// Columns that have to fit a limit on their digits.
import ladder { Ladder, NoSharedRung, NothingFits, Rung }
import ./helpers { range, ranges, texts }
import ./tables {
  counts_with_places, distances, durations_with_places, few_or_many, minutes_with_trace,
  quintillions, sizes,
}

test "a limit outranks keeping values apart, and doesn't narrow a range" {
  close = [5_000_000_000, 5_000_000_001]
  expect texts(counts_with_places().column_within(close, each(10, Int.max_value())))
    == ["5000000000", "5000000001"]

  column = counts_with_places().column_within(close, 4)
  expect texts(column) == ["5.0B", "5.0B"] and column.precision == 1 and not column.is_distinct
  expect ranges(column).all(ends => ends == (4_950_000_000, 5_049_999_999))

  lowest = quintillions().column_within([Int.min_value(), Int.min_value() + 1], 18)
  expect texts(lowest) == ["-9", "-9"] and not lowest.is_distinct
}

test "a tighter limit takes away a place, and then changes the unit" {
  quantities = [123_400_000, -7_000_000]
  expect texts(counts_with_places().column_within(quantities, 4)) == ["123.4M", "-7.0M"]

  three = counts_with_places().column_within(quantities, 3)
  expect texts(three) == ["123M", "-7M"] and ranges(three)[1] == (-7_499_999, -6_500_000)

  two = counts_with_places().column_within(quantities, 2)
  expect texts(two) == ["0.1B", "0.0B"] and ranges(two)[1] == (-49_999_999, 49_999_999)
}

test "a lower precision isn't offered while the rung's own fits" {
  column = counts_with_places().column_within([1_490_000, 1_510_000], 2)
  expect texts(column) == ["1.5M", "1.5M"] and not column.is_distinct
}

test "only the greatest lower precision that fits is offered" {
  row = Rung { threshold: 0, divisor: 100, precision: 2, fewest_places: 0, phrase: `{n}` }
  expect texts(Ladder.new([row]).column_within([149, 151], 2)) == ["1.5", "1.5"]
}

test "if nothing fits, the failure gives the least limit that works" {
  huge = [12_000_000_000_000]
  expect counts_with_places().column_within(huge, each(4, 0, Int.min_value())) fails NothingFits {
    least_limit: 5,
  }

  expect texts(counts_with_places().column_within(huge, 5)) == ["12000B"]
  expect "{NothingFits { least_limit: 5 }}"
    == "the column needs a limit of at least 5 on its digits"
}

test "an empty column fits any limit" {
  column = counts_with_places().column_within([], -1)
  expect column.rung == 0 and column.precision == 0 and column.is_distinct

  row = Rung { threshold: 0, precision: 2, fewest_places: 0, most_places: 3, phrase: `{n}` }
  expect Ladder.new([row]).column_within([], each(-1, 1, 9)).precision == 2
}

test "a singular counts as its number, and a phrase with no number has no digits" {
  durations = durations_with_places()
  column = durations.column_within([3570, 3600], 1)
  expect texts(column) == ["an hour", "an hour"] and column.precision == 0
  expect not column.is_distinct
  expect durations.column_within([3600], 0) fails NothingFits { least_limit: 1 }

  expect texts(durations.column_within([20], 0)) == ["under a minute"]
  expect durations.column_within([20], -1) fails NothingFits { least_limit: 0 }
  expect durations.column_within([20, 90], 0) fails NothingFits { least_limit: 1 }
}

test "the zero before the point counts, but not the sign or a phrase's own digits" {
  ladder = Ladder.new([Rung { threshold: 0, divisor: 100, precision: 2, phrase: `{n} per 100` }])
  expect texts(ladder.column_within([-25], 3)) == ["-0.25 per 100"]
  expect ladder.column_within([-25], 2) fails NothingFits { least_limit: 3 }
}

test "a higher precision may fit where a spill makes the rung's own too wide" {
  ladder = Ladder.new([
    Rung { threshold: 0, divisor: 1000, rounding: :up, phrase: "none" },
    Rung { threshold: 1000, most_places: 1, phrase: `{n}` },
  ])

  expect texts(ladder.column([7])) == ["1000"]
  expect texts(ladder.column_within([7], 2)) == ["7.0"]
  expect ladder.column_within([7], 1) fails NothingFits { least_limit: 2 }
}

test "a column with no shared rung says so, whatever the limit" {
  expect few_or_many().column_within([1, 9], each(-1, 0, 9)) fails NoSharedRung {}
}

test "a small amount in a narrow column is a trace, with the digits 0" {
  bytes = [4000, 3_300_000, 32_100_000]
  column = sizes().column_within(bytes, 3)
  expect texts(column) == ["<0.1 MB", "3.3 MB", "32.1 MB"]
  expect column.labels.map(label => label.is_trace) == [true, false, false]
  expect column.labels[0].digits == 0 and range(column.labels[0]) == (1, 49_999)
  expect texts(sizes().column_within(bytes, 2)) == ["<1 MB", "3 MB", "32 MB"]
  expect sizes().label(4000).text == "4.0 kB"
}

test "toward a limit, a trace counts as the zero that it replaces" {
  expect minutes_with_trace("moments").column_within([29], 0) fails NothingFits { least_limit: 1 }
  expect texts(minutes_with_trace("under 30 seconds").column_within([29], 1))
    == ["under 30 seconds"]
  expect distances().column_within([20], 1) fails NothingFits { least_limit: 2 }
}

test "a sign keeps quantities apart even if no digit is allowed" {
  column = few_or_many().column_within([-7, 9], 0)
  expect texts(column) == ["-many", "many"] and column.is_distinct
}
