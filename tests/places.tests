// Columns that choose their decimal places, and fit a limit on their digits.
import ladder { Ladder, NoSharedRung, NothingFits, Rung }
import ./helpers { ranges, texts }
import ./tables { counts_with_places, durations_with_places, quintillions }

test "a column adds a place before it changes its unit" {
  column = counts_with_places().column([1_240_000, 1_200_000])
  expect texts(column) == ["1.24M", "1.20M"]
  expect column.rung == 2 and column.precision == 2 and column.is_distinct
  expect column.labels[0].digits == 124 and ranges(column)[0] == (1_235_000, 1_244_999)
  expect counts_with_places().label(1_240_000).text == "1.2M"
}

test "it steps down once the rung's places run out" {
  column = counts_with_places().column([1_200_000, 1_200_400])
  expect texts(column) == ["1200.0K", "1200.4K"] and column.rung == 1 and column.precision == 1
  expect texts(counts_with_places().column([5_000_000_000, 5_000_000_001]))
    == ["5000000000", "5000000001"]
}

test "it doesn't drop a place to keep values apart" {
  expect texts(counts_with_places().column([1_490_000, 1_510_000])) == ["1.49M", "1.51M"]
}

test "a value only spills at the rung's own precision, but the singular applies at any" {
  alone = durations_with_places().column([3570])
  expect texts(alone) == ["an hour"] and ranges(alone) == [(3570, 7199)]

  pair = durations_with_places().column([3570, 3600])
  expect texts(pair) == ["0.9 hours", "an hour"] and pair.precision == 1
  expect ranges(pair) == [(3240, 3599), (3600, 3959)]
}

test "a phrase with no number keeps its own precision" {
  row = Rung { threshold: 0, precision: 1, fewest_places: 0, most_places: 3, phrase: "some" }
  column = Ladder.new([row]).column([1, 2])
  expect texts(column) == ["some", "some"] and column.precision == 1
}

test "18 places tell the lowest Ints apart" {
  expect texts(quintillions().column([Int.min_value(), Int.min_value() + 1]))
    == ["-9.223372036854775808", "-9.223372036854775807"]
}

test "a limit outranks keeping values apart, and doesn't narrow a range" {
  close = [5_000_000_000, 5_000_000_001]
  expect texts(counts_with_places().column_within(close, each(10, Int.max_value())))
    == ["5000000000", "5000000001"]

  column = counts_with_places().column_within(close, 4)
  expect texts(column) == ["5.0B", "5.0B"] and column.precision == 1 and not column.is_distinct
  expect ranges(column).all(ends => ends == (4_950_000_000, 5_049_999_999))

  lowest = quintillions().column_within([Int.min_value(), Int.min_value() + 1], 18)
  expect texts(lowest) == ["-9", "-9"] and not lowest.is_distinct
}

test "a tighter limit takes away a place, and then changes the unit" {
  quantities = [123_400_000, -7_000_000]
  expect texts(counts_with_places().column_within(quantities, 4)) == ["123.4M", "-7.0M"]

  three = counts_with_places().column_within(quantities, 3)
  expect texts(three) == ["123M", "-7M"] and ranges(three)[1] == (-7_499_999, -6_500_000)

  two = counts_with_places().column_within(quantities, 2)
  expect texts(two) == ["0.1B", "0.0B"] and ranges(two)[1] == (-49_999_999, 49_999_999)
}

test "a lower precision isn't offered while the rung's own fits" {
  column = counts_with_places().column_within([1_490_000, 1_510_000], 2)
  expect texts(column) == ["1.5M", "1.5M"] and not column.is_distinct
}

test "only the greatest lower precision that fits is offered" {
  row = Rung { threshold: 0, divisor: 100, precision: 2, fewest_places: 0, phrase: `{n}` }
  expect texts(Ladder.new([row]).column_within([149, 151], 2)) == ["1.5", "1.5"]
}

test "if nothing fits, the failure gives the least limit that works" {
  huge = [12_000_000_000_000]
  expect counts_with_places().column_within(huge, each(4, 0, Int.min_value())) fails NothingFits {
    least_limit: 5,
  }

  expect texts(counts_with_places().column_within(huge, 5)) == ["12000B"]
  expect "{NothingFits { least_limit: 5 }}"
    == "the column needs a limit of at least 5 on its digits"
}

test "an empty column fits any limit" {
  column = counts_with_places().column_within([], -1)
  expect column.rung == 0 and column.precision == 0 and column.is_distinct

  row = Rung { threshold: 0, precision: 2, fewest_places: 0, most_places: 3, phrase: `{n}` }
  expect Ladder.new([row]).column_within([], each(-1, 1, 9)).precision == 2
}

test "a singular counts as its number, and a phrase with no number has no digits" {
  durations = durations_with_places()
  column = durations.column_within([3570, 3600], 1)
  expect texts(column) == ["an hour", "an hour"] and column.precision == 0
  expect not column.is_distinct
  expect durations.column_within([3600], 0) fails NothingFits { least_limit: 1 }

  expect texts(durations.column_within([20], 0)) == ["under a minute"]
  expect durations.column_within([20], -1) fails NothingFits { least_limit: 0 }
  expect durations.column_within([20, 90], 0) fails NothingFits { least_limit: 1 }
}

test "the zero before the point counts, but not the sign or a phrase's own digits" {
  ladder = Ladder.new([Rung { threshold: 0, divisor: 100, precision: 2, phrase: `{n} per 100` }])
  expect texts(ladder.column_within([-25], 3)) == ["-0.25 per 100"]
  expect ladder.column_within([-25], 2) fails NothingFits { least_limit: 3 }
}

test "a higher precision may fit where a spill makes the rung's own too wide" {
  ladder = Ladder.new([
    Rung { threshold: 0, divisor: 1000, rounding: :up, phrase: "none" },
    Rung { threshold: 1000, most_places: 1, phrase: `{n}` },
  ])

  expect texts(ladder.column([7])) == ["1000"]
  expect texts(ladder.column_within([7], 2)) == ["7.0"]
  expect ladder.column_within([7], 1) fails NothingFits { least_limit: 2 }
}

test "a column with no shared rung says so, whatever the limit" {
  words = Ladder.new([Rung { threshold: 0, phrase: "few" }, Rung { threshold: 5, phrase: "many" }])
  expect words.column_within([1, 9], each(-1, 0, 9)) fails NoSharedRung {}
}
