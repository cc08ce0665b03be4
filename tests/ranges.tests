// The range of quantities that share a label.
import ladder { Ladder, Rung }
import ./helpers { range, texts }
import ./tables { ages, counts, day, distances, minutes_with_trace, sizes }

test "a range is the quantities that round to the same number" {
  expect range(counts().label(999)) == (999, 999)
  expect range(counts().label(1_234_567)) == (1_150_000, 1_249_999)
  expect range(counts().label(-1_234_567)) == (-1_249_999, -1_150_000)
}

test "a range stops where its rung does, and includes what spilled in" {
  expect range(counts().label(1000)) == (1000, 1499)
  expect range(counts().label(999_000)) == (998_500, 999_499)
  expect range(counts().label(each(999_500, 1_000_000))) == (999_500, 1_049_999)
}

test "a phrase with no number lasts for its whole rung" {
  expect range(ages().label(each(-59, 0, 30))) == (-59, 59)
  expect range(ages().label(day)) == (84_600, Int.max_value())
  expect range(ages().label(-day)) == (Int.min_value(), -84_600)
}

test "the same text from another rung has a range of its own" {
  ladder = Ladder.new([Rung { threshold: 0, phrase: "few" }, Rung { threshold: 5, phrase: "few" }])
  expect range(ladder.label(4)) == (-4, 4)
}

test "a zero on a later rung keeps its sign, so that its range has no hole" {
  ladder = Ladder.new([
    Rung { threshold: 0, phrase: "none" },
    Rung { threshold: 1, divisor: 1000, precision: 1, phrase: `{n}K` },
  ])

  expect [-1, 0, 1].map(n => ladder.label(n).text) == ["-0.0K", "none", "0.0K"]
  expect range(ladder.label(-1)) == (-49, -1)
  expect ladder.column([-1]).labels[0].text == "0.0K"
}

test "a label says when it changes, in each direction" {
  label = ages().label(100)
  expect label.text == "2 minutes ago"
  expect label.next_change() == 150 and label.previous_change() == 89
  expect ages().label(day).next_change() is none
  expect ages().label(-day).previous_change() is none
}

test "0 is no trace, and has a range to itself" {
  column = sizes().column([0, 32_100_000])
  expect texts(column) == ["0.0 MB", "32.1 MB"] and not column.labels.any(label => label.is_trace)
  expect range(column.labels[0]) == (0, 0) and range(distances().label(0)) == (0, 0)
}

test "a negative trace has a sign, so that its range has no hole at 0" {
  label = distances().label(-20)
  expect label.text == "-under 0.1 km" and label.is_negative and range(label) == (-49, -1)
  expect minutes_with_trace("moments").label(-29).text == "-moments"
}

test "on a later rung, traces begin where the rung does, but at 1 in a column" {
  ladder = Ladder.new([
    Rung { threshold: 0, rounding: :down, divisor: 10, phrase: "none" },
    Rung { threshold: 5, divisor: 1000, phrase: `{n}K`, trace: `<{n}K` },
  ])

  expect [4, 5, 500].map(n => ladder.label(n).text) == ["none", "<1K", "1K"]
  expect range(ladder.label(5)) == (5, 499) and range(ladder.column([5]).labels[0]) == (1, 499)
}

test "a phrase with no number spills by its own divisor" {
  under = Rung { threshold: 0, phrase: "under a minute" }
  minutes = Rung { threshold: 60, divisor: 60, phrase: `{n} min` }

  early = Ladder.new([Rung { ..under, divisor: 60 }, minutes])
  expect early.label(29).text == "under a minute" and range(early.label(29)) == (-29, 29)
  expect early.label(30).text == "1 min" and range(early.label(30)) == (30, 89)

  exact = Ladder.new([under, minutes])
  expect exact.label(30).text == "under a minute" and range(exact.label(30)) == (-59, 59)
}
