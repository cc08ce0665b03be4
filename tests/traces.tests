// Wording for a quantity that isn't 0, but whose number would be zero.
import ladder { Column, InvalidRung, Label, Ladder, NothingFits, Rounding, Rung }
import ./tables { sizes }

fn texts(column: Column) -> List<Text> { column.labels.map(label => label.text) }

fn range(label: Label) -> (Int, Int) { (label.first, label.last) }

fn distances(rounding: Rounding = :half_up) -> Ladder {
  row = Rung { threshold: 0, divisor: 1000, precision: 1, rounding, phrase: `{n} km` }
  Ladder.new([Rung { ..row, trace: `under {n} km` }])
}

fn minutes(trace: Str) -> Ladder {
  row = Rung { threshold: 0, divisor: 60, phrase: `{n} minutes`, singular: "a minute" }
  Ladder.new([Rung { ..row, trace }])
}

test "a small amount in a narrow column is a trace, with the digits 0" {
  bytes = [4000, 3_300_000, 32_100_000]
  column = sizes().column_within(bytes, 3)
  expect texts(column) == ["<0.1 MB", "3.3 MB", "32.1 MB"]
  expect column.labels.map(label => label.is_trace) == [true, false, false]
  expect column.labels[0].digits == 0 and range(column.labels[0]) == (1, 49_999)
  expect texts(sizes().column_within(bytes, 2)) == ["<1 MB", "3 MB", "32 MB"]
  expect sizes().label(4000).text == "4.0 kB"
}

test "a trace shows the smallest step at the column's precision" {
  expect texts(sizes().column_within([4000, 3_300_000, 3_320_000], 3))
    == ["<0.01 MB", "3.30 MB", "3.32 MB"]
}

test "0 is no trace, and has a range to itself" {
  column = sizes().column([0, 32_100_000])
  expect texts(column) == ["0.0 MB", "32.1 MB"] and not column.labels.any(label => label.is_trace)
  expect range(column.labels[0]) == (0, 0) and range(distances().label(0)) == (0, 0)
}

test "the rounding decides where a single label stops being a trace" {
  expect [20, 49, 50].map(n => distances().label(n).text)
    == ["under 0.1 km", "under 0.1 km", "0.1 km"]
  expect distances(:down).label(99).text == "under 0.1 km"
  expect distances(:up).label(1).text == "0.1 km"
}

test "the singular plays no part in a trace" {
  expect [29, 30].map(n => minutes("moments").label(n).text) == ["moments", "a minute"]
  expect minutes(`<{n} min`).label(29).text == "<1 min"
}

test "toward a limit, a trace counts as the zero that it replaces" {
  expect minutes("moments").column_within([29], 0) fails NothingFits { least_limit: 1 }
  expect texts(minutes("under 30 seconds").column_within([29], 1)) == ["under 30 seconds"]
  expect distances().column_within([20], 1) fails NothingFits { least_limit: 2 }
}

test "a negative trace has a sign, so that its range has no hole at 0" {
  label = distances().label(-20)
  expect label.text == "under -0.1 km" and label.is_negative and range(label) == (-49, -1)
  expect minutes("moments").label(-29).text == "-moments"
}

test "a column tells traces from 0 and by their signs, but not from each other" {
  column = sizes().column([-4000, 0, 4000, 32_100_000])
  expect texts(column) == ["<-0.1 MB", "0.0 MB", "<0.1 MB", "32.1 MB"] and column.is_distinct
  expect not sizes().column_within([3000, 4000, 32_100_000], 3).is_distinct
}

test "on a later rung, traces begin where the rung does, but at 1 in a column" {
  ladder = Ladder.new([
    Rung { threshold: 0, rounding: :down, divisor: 10, phrase: "none" },
    Rung { threshold: 5, divisor: 1000, phrase: `{n}K`, trace: `<{n}K` },
  ])

  expect [4, 5, 500].map(n => ladder.label(n).text) == ["none", "<1K", "1K"]
  expect range(ladder.label(5)) == (5, 499) and range(ladder.column([5]).labels[0]) == (1, 499)
}

test "a trace wording can't have two numbers, or go with a phrase that has none" {
  twice = Rung { threshold: 0, phrase: `{n} km`, trace: `{n} to {n} km` }
  expect Ladder.new([twice]) fails InvalidRung { position: 0, flaw: :repeated_number }

  wordy = Rung { threshold: 0, phrase: "nearby", trace: "very near" }
  expect Ladder.new([wordy]) fails InvalidRung { position: 0, flaw: :trace_without_number }
}
