import ladder { Ladder, Rung }
import ./helpers { range }
import ./tables { ages, counts, day }

test "a range is the quantities that round to the same number" {
  expect range(counts().label(999)) == (999, 999)
  expect range(counts().label(1_234_567)) == (1_150_000, 1_249_999)
  expect range(counts().label(-1_234_567)) == (-1_249_999, -1_150_000)
}

test "a range stops where its rung does, and includes what spilled in" {
  expect range(counts().label(1000)) == (1000, 1499)
  expect range(counts().label(999_000)) == (998_500, 999_499)
  expect range(counts().label(each(999_500, 1_000_000))) == (999_500, 1_049_999)
}

test "a phrase with no number lasts for its whole rung" {
  expect range(ages().label(each(-59, 0, 30))) == (-59, 59)
  expect range(ages().label(day)) == (84_600, Int.max_value())
  expect range(ages().label(-day)) == (Int.min_value(), -84_600)
}

test "the same text from another rung has a range of its own" {
  ladder = Ladder.new([Rung { threshold: 0, phrase: "few" }, Rung { threshold: 5, phrase: "few" }])
  expect range(ladder.label(4)) == (-4, 4)
}

test "a zero on a later rung keeps its sign, so that its range has no hole" {
  ladder = Ladder.new([
    Rung { threshold: 0, phrase: "none" },
    Rung { threshold: 1, divisor: 1000, precision: 1, phrase: `{n}K` },
  ])

  expect [-1, 0, 1].map(n => ladder.label(n).text) == ["-0.0K", "none", "0.0K"]
  expect range(ladder.label(-1)) == (-49, -1)
  expect ladder.column([-1]).labels[0].text == "0.0K"
}

test "a label says when it changes, in each direction" {
  label = ages().label(100)
  expect label.text == "2 minutes ago"
  expect label.next_change() == 150 and label.previous_change() == 89
  expect ages().label(day).next_change() is none
  expect ages().label(-day).previous_change() is none
}
