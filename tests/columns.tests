import ladder { Ladder, NoSharedRung, Rung }
import ./helpers { ranges, texts }
import ./tables { ages, counts, day, hour, minute }

test "a column uses the rung of its largest magnitude, and keeps its order" {
  expect texts(counts().column([300_000, -2_500_000, 300_000]))
    == ["0.3 million", "-2.5 million", "0.3 million"]
  expect texts(counts().column([999_500])) == ["1.0 million"]
}

test "a column doesn't round a spilled value back down" {
  times = Ladder.new([
    Rung { threshold: 0, divisor: minute, phrase: `{n} min` },
    Rung { threshold: hour, divisor: hour, rounding: :down, phrase: `{n} h` },
  ])

  expect texts(times.column([hour - 31])) == ["59 min"]
  expect texts(times.column([hour - 30])) == ["1 h"]
  expect texts(times.column([30 - hour, 2 * hour])) == ["-1 h", "2 h"]

  expect ranges(times.column([hour - 31, hour - 30]))
    == [(31 - hour, hour - 31), (hour - 30, 2 * hour - 1)]
}

test "it steps down only as far as it must to keep values apart" {
  expect texts(counts().column([1_200_000, 1_240_000])) == ["1200K", "1240K"]
  expect texts(counts().column([1_200_000, 1_200_001])) == ["1200000", "1200001"]
  expect counts().column([1_200_000, 1_200_001]).is_distinct
}

test "it steps up if only a higher rung keeps them apart" {
  expect texts(ages().column([10, 50])) == ["0 minutes ago", "a minute ago"]
}

test "if no rung keeps them all apart, it merges the fewest and says so" {
  quantities = [2 * hour, 2 * hour + 1, 2 * hour + 600]
  expect texts(ages().column(quantities))
    == ["120 minutes ago", "120 minutes ago", "130 minutes ago"]
  expect not ages().column(quantities).is_distinct
  expect texts(ages().column([2 * hour, 2 * hour + 1])) == ["2 hours ago", "2 hours ago"]
}

test "one merge fewer decides it, however many there are" {
  // In hours, these are all 2. In minutes, only the last is different.
  quantities = List.filled_by(1000, i => 2 * hour * 1000 + i) + [2 * hour * 1000 + minute * 1000]
  millis = Ladder.new([
    Rung { threshold: 0, divisor: minute * 1000, phrase: `{n} minutes` },
    Rung { threshold: hour * 1000, divisor: hour * 1000, phrase: `{n} hours` },
  ])

  expect millis.column(quantities).rung == 0
  expect millis.column(quantities[..1000]).rung == 1
}

test "a phrase with no number is only used where it's true" {
  expect texts(ages().column([5, 10])) == ["under a minute", "under a minute"]
  expect texts(ages().column([3 * hour, 2 * day])) == ["3 hours ago", "48 hours ago"]

  words = Ladder.new([Rung { threshold: 0, phrase: "few" }, Rung { threshold: 5, phrase: "many" }])
  expect words.column([1, 9]) fails NoSharedRung {}
}

test "a label's range is for the column's rung" {
  label = counts().column([1_200_000, 1_240_000]).labels[0]
  expect label.first == 1_199_500 and label.last == 1_200_499
}

test "an empty column uses the first rung" {
  column = counts().column([])
  expect column.rung == 0 and column.labels.is_empty() and column.is_distinct
}
