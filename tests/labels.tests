import ladder { Ladder, Rung }
import ./tables { ages, counts, day, hour, minute }

test "the labels that the specification mentions" {
  expect counts().label(1_234_567).text == "1.2 million"
  expect ages().label(3 * hour + 5 * minute).text == "3 hours ago"
  expect ages().label(59).text == "under a minute"
}

test "a label gives its parts, for callers that word it themselves" {
  label = counts().label(-1_234_567)
  expect label.rung == 2 and label.is_negative and label.digits == 12
  expect ages().label(59).digits is none
}

test "a value that rounds up to the next threshold uses the next rung" {
  expect counts().label(999_499).text == "999K"
  expect counts().label(999_500).text == "1.0 million"
  expect counts(:up).label(999_001).text == "1.0 million"
  expect counts(:down).label(999_999).text == "999K"
  expect ages().label(59 * minute + 30).text == "an hour ago"
  expect ages().label(day - 30 * minute).text == "over a day ago"
}

test "the next rung doesn't round a spilled value back down" {
  ladder = Ladder.new([
    Rung { threshold: 0, divisor: 1000, phrase: `{n}K` },
    Rung {
      threshold: 1_000_000,
      divisor: 1_000_000,
      precision: 1,
      rounding: :down,
      phrase: `{n}M`,
    },
  ])

  expect ladder.label(999_500).text == "1.0M"
}

test "negative quantities mirror positive ones, and zero has no sign" {
  expect counts().label(-999_499).text == "-999K"
  expect counts().label(-999_500).text == "-1.0 million"
  expect ages().label(-59).text == "under a minute"
  expect ages().label(-2 * day).text == "-over a day ago"

  thousands = Ladder.new([Rung { threshold: 0, divisor: 1000, phrase: `{n}K` }])
  expect thousands.label(-499).text == "0K"
}

test "the ends of Int are labeled exactly" {
  expect counts().label(Int.max_value()).text == "9223372036854.8 million"

  finest = Ladder.new([Rung { threshold: 0, precision: 18, phrase: `{n}` }])
  expect finest.label(Int.min_value()).text == "-9223372036854775808.000000000000000000"

  coarsest =
    Ladder.new([Rung { threshold: 0, divisor: Int.max_value(), rounding: :up, phrase: `{n}` }])
  expect coarsest.label(Int.min_value()).text == "-2"
}
