// The rung and precision that a column takes, and what its cells show.
import ladder { Ladder, NoSharedRung, Rung }
import ./helpers { range, ranges, texts }
import ./tables {
  ages, counts, counts_with_places, day, durations_with_places, few_or_many, hour, minute,
  quintillions, rung, short_counts, sizes,
}

test "a column uses the rung of its largest magnitude, and keeps its order" {
  expect texts(counts().column([300_000, -2_500_000, 300_000]))
    == ["0.3 million", "-2.5 million", "0.3 million"]
  expect texts(counts().column([999_500])) == ["1.0 million"]
}

test "a column doesn't round a spilled value back down" {
  times = Ladder.new([
    Rung { threshold: 0, divisor: minute, phrase: `{n} min` },
    Rung { threshold: hour, divisor: hour, rounding: :down, phrase: `{n} h` },
  ])

  expect texts(times.column([hour - 31])) == ["59 min"]
  expect texts(times.column([hour - 30])) == ["1 h"]
  expect texts(times.column([30 - hour, 2 * hour])) == ["-1 h", "2 h"]

  expect ranges(times.column([hour - 31, hour - 30]))
    == [(31 - hour, hour - 31), (hour - 30, 2 * hour - 1)]
}

test "it steps down only as far as it must to keep values apart" {
  expect texts(counts().column([1_200_000, 1_240_000])) == ["1200K", "1240K"]
  expect texts(counts().column([1_200_000, 1_200_001])) == ["1200000", "1200001"]
  expect counts().column([1_200_000, 1_200_001]).is_distinct
}

test "it steps up if only a higher rung keeps them apart" {
  expect texts(ages().column([10, 50])) == ["0 minutes ago", "a minute ago"]
}

test "if no rung keeps them all apart, it merges the fewest and says so" {
  quantities = [2 * hour, 2 * hour + 1, 2 * hour + 600]
  expect texts(ages().column(quantities))
    == ["120 minutes ago", "120 minutes ago", "130 minutes ago"]
  expect not ages().column(quantities).is_distinct
  expect texts(ages().column([2 * hour, 2 * hour + 1])) == ["2 hours ago", "2 hours ago"]
}

test "one merge fewer decides it, however many there are" {
  // In hours, these are all 2. In minutes, only the last is different.
  quantities = List.filled_by(1000, i => 2 * hour * 1000 + i) + [2 * hour * 1000 + minute * 1000]
  millis = Ladder.new([
    Rung { threshold: 0, divisor: minute * 1000, phrase: `{n} minutes` },
    Rung { threshold: hour * 1000, divisor: hour * 1000, phrase: `{n} hours` },
  ])

  expect millis.column(quantities).rung == 0
  expect millis.column(quantities[..1000]).rung == 1
}

test "a column adds a place before it changes its unit" {
  column = counts_with_places().column([1_240_000, 1_200_000])
  expect texts(column) == ["1.24M", "1.20M"]
  expect column.rung == 2 and column.precision == 2 and column.is_distinct
  expect column.labels[0].digits == 124 and ranges(column)[0] == (1_235_000, 1_244_999)
  expect counts_with_places().label(1_240_000).text == "1.2M"
}

test "it steps down once the rung's places run out" {
  column = counts_with_places().column([1_200_000, 1_200_400])
  expect texts(column) == ["1200.0K", "1200.4K"] and column.rung == 1 and column.precision == 1
  expect texts(counts_with_places().column([5_000_000_000, 5_000_000_001]))
    == ["5000000000", "5000000001"]
}

test "it doesn't drop a place to keep values apart" {
  expect texts(counts_with_places().column([1_490_000, 1_510_000])) == ["1.49M", "1.51M"]
}

test "a value only spills at the rung's own precision, but the singular applies at any" {
  alone = durations_with_places().column([3570])
  expect texts(alone) == ["an hour"] and ranges(alone) == [(3570, 7199)]

  pair = durations_with_places().column([3570, 3600])
  expect texts(pair) == ["0.9 hours", "an hour"] and pair.precision == 1
  expect ranges(pair) == [(3240, 3599), (3600, 3959)]
}

test "a phrase with no number keeps its own precision" {
  row = Rung { threshold: 0, precision: 1, fewest_places: 0, most_places: 3, phrase: "some" }
  column = Ladder.new([row]).column([1, 2])
  expect texts(column) == ["some", "some"] and column.precision == 1
}

test "18 places tell the lowest Ints apart" {
  expect texts(quintillions().column([Int.min_value(), Int.min_value() + 1]))
    == ["-9.223372036854775808", "-9.223372036854775807"]
}

test "a phrase with no number is only used where it's true" {
  expect texts(ages().column([5, 10])) == ["under a minute", "under a minute"]
  expect texts(ages().column([3 * hour, 2 * day])) == ["3 hours ago", "48 hours ago"]
  expect few_or_many().column([1, 9]) fails NoSharedRung {}
  expect "{NoSharedRung {}}" == "no one rung can describe every quantity in the column"
}

test "a label's range is for the column's rung" {
  label = counts().column([1_200_000, 1_240_000]).labels[0]
  expect label.first == 1_199_500 and label.last == 1_200_499
}

test "an empty column uses the first rung" {
  column = counts().column([])
  expect column.rung == 0 and column.labels.is_empty() and column.is_distinct
}

test "a trace shows the smallest step at the column's precision" {
  expect texts(sizes().column_within([4000, 3_300_000, 3_320_000], 3))
    == ["<0.01 MB", "3.30 MB", "3.32 MB"]
}

test "the sign goes in front of a whole trace wording, so that it doesn't look like the smaller" {
  column = sizes().column_within([-100_000, -4000, 0, 4000, 32_100_000], 3)
  expect texts(column) == ["-0.1 MB", "-<0.1 MB", "0.0 MB", "<0.1 MB", "32.1 MB"]

  cell = column.labels[1]
  expect cell.is_trace and cell.is_negative and cell.digits == 0 and range(cell) == (-49_999, -1)
}

test "a column tells traces from 0 and by their signs, but not from each other" {
  column = sizes().column([-4000, 0, 4000, 32_100_000])
  expect texts(column) == ["-<0.1 MB", "0.0 MB", "<0.1 MB", "32.1 MB"] and column.is_distinct
  expect not sizes().column_within([3000, 4000, 32_100_000], 3).is_distinct
}

test "a column shows the small numbers that a phrase hides, if that keeps them apart" {
  ladder = Ladder.new([Rung { threshold: 0, phrase: "fewer than 5" }, rung(5)])
  expect ladder.label(each(1, 3)).text == "fewer than 5"

  different = ladder.column([1, 3])
  expect texts(different) == ["1", "3"] and different.rung == 1

  equal = ladder.column([3, 3])
  expect texts(equal) == ["fewer than 5", "fewer than 5"] and equal.rung == 0
}

test "a column shows the large numbers that a phrase hides" {
  ladder = Ladder.new([rung(0), Rung { threshold: 100, phrase: "99+" }])
  expect ladder.label(500).text == "99+"

  column = ladder.column([500, 12_345])
  expect texts(column) == ["500", "12345"] and column.rung == 0
}

test "a column can change while every quantity stays in its range" {
  before = short_counts().column([1_200_000, 1_200_000])
  expect texts(before) == ["1.2M", "1.2M"]
  expect ranges(before).all(ends => ends == (1_150_000, 1_249_999))
  expect texts(short_counts().column([1_200_000, 1_240_000])) == ["1.20M", "1.24M"]
}

test "with no trace wording, a column can show a small quantity as zero" {
  column = short_counts().column([3, 40_000])
  expect texts(column) == ["0K", "40K"] and column.is_distinct
}

test "a phrase with no number keeps quantities apart by their signs, except on the first rung" {
  signed = few_or_many().column([-7, 9])
  expect texts(signed) == ["-many", "many"] and signed.is_distinct

  unsigned = few_or_many().column([-1, 1])
  expect texts(unsigned) == ["few", "few"] and not unsigned.is_distinct
}
