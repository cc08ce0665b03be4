// Columns that choose their decimal places.
import ladder { Column, Ladder, Rung }
import ./tables { counts_with_places, durations_with_places, quintillions }

fn texts(column: Column) -> List<Text> { column.labels.map(label => label.text) }

fn ranges(column: Column) -> List<(Int, Int)> {
  column.labels.map(label => (label.first, label.last))
}

test "a column adds a place before it changes its unit" {
  column = counts_with_places().column([1_240_000, 1_200_000])
  expect texts(column) == ["1.24M", "1.20M"]
  expect column.rung == 2 and column.precision == 2 and column.is_distinct
  expect column.labels[0].digits == 124 and ranges(column)[0] == (1_235_000, 1_244_999)
  expect counts_with_places().label(1_240_000).text == "1.2M"
}

test "it steps down once the rung's places run out" {
  column = counts_with_places().column([1_200_000, 1_200_400])
  expect texts(column) == ["1200.0K", "1200.4K"] and column.rung == 1 and column.precision == 1
  expect texts(counts_with_places().column([5_000_000_000, 5_000_000_001]))
    == ["5000000000", "5000000001"]
}

test "it doesn't drop a place to keep values apart" {
  expect texts(counts_with_places().column([1_490_000, 1_510_000])) == ["1.49M", "1.51M"]
}

test "a value only spills at the rung's own precision, but the singular applies at any" {
  alone = durations_with_places().column([3570])
  expect texts(alone) == ["an hour"] and ranges(alone) == [(3570, 7199)]

  pair = durations_with_places().column([3570, 3600])
  expect texts(pair) == ["0.9 hours", "an hour"] and pair.precision == 1
  expect ranges(pair) == [(3240, 3599), (3600, 3959)]
}

test "a phrase with no number keeps its own precision" {
  row = Rung { threshold: 0, precision: 1, fewest_places: 0, most_places: 3, phrase: "some" }
  column = Ladder.new([row]).column([1, 2])
  expect texts(column) == ["some", "some"] and column.precision == 1
}

test "18 places tell the lowest Ints apart" {
  expect texts(quintillions().column([Int.min_value(), Int.min_value() + 1]))
    == ["-9.223372036854775808", "-9.223372036854775807"]
}
