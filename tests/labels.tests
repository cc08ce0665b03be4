// The label that a quantity gets by itself.
import ladder { Ladder, Rung }
import ./tables { ages, counts, day, distances, hour, minute, minutes_with_trace }

test "the labels that the specification mentions" {
  expect counts().label(1_234_567).text == "1.2 million"
  expect ages().label(3 * hour + 5 * minute).text == "3 hours ago"
  expect ages().label(59).text == "under a minute"
}

test "a label gives its parts, for callers that word it themselves" {
  label = counts().label(-1_234_567)
  expect label.rung == 2 and label.is_negative and label.digits == 12
  expect ages().label(59).digits is none
}

test "a value that rounds up to the next threshold uses the next rung" {
  expect counts().label(999_499).text == "999K"
  expect counts().label(999_500).text == "1.0 million"
  expect counts(:up).label(999_001).text == "1.0 million"
  expect counts(:down).label(999_999).text == "999K"
  expect ages().label(59 * minute + 30).text == "an hour ago"
  expect ages().label(day - 30 * minute).text == "over a day ago"
}

test "the next rung doesn't round a spilled value back down" {
  ladder = Ladder.new([
    Rung { threshold: 0, divisor: 1000, phrase: `{n}K` },
    Rung {
      threshold: 1_000_000,
      divisor: 1_000_000,
      precision: 1,
      rounding: :down,
      phrase: `{n}M`,
    },
  ])

  expect ladder.label(999_500).text == "1.0M"
}

test "negative quantities mirror positive ones, and zero has no sign" {
  expect counts().label(-999_499).text == "-999K"
  expect counts().label(-999_500).text == "-1.0 million"
  expect ages().label(-59).text == "under a minute"
  expect ages().label(-2 * day).text == "-over a day ago"

  thousands = Ladder.new([Rung { threshold: 0, divisor: 1000, phrase: `{n}K` }])
  expect thousands.label(-499).text == "0K"
}

test "the ends of Int are labeled exactly" {
  expect counts().label(Int.max_value()).text == "9223372036854.8 million"

  finest = Ladder.new([Rung { threshold: 0, precision: 18, phrase: `{n}` }])
  expect finest.label(Int.min_value()).text == "-9223372036854775808.000000000000000000"

  coarsest =
    Ladder.new([Rung { threshold: 0, divisor: Int.max_value(), rounding: :up, phrase: `{n}` }])
  expect coarsest.label(Int.min_value()).text == "-2"
}

test "either of the places may be given alone, and neither changes a single label" {
  row = Rung { threshold: 0, divisor: 1000, precision: 1, phrase: `{n} km` }
  label = Ladder.new([row]).label(1240)
  expect Ladder.new([Rung { ..row, fewest_places: each(0, 1) }]).label(1240) == label
  expect Ladder.new([Rung { ..row, most_places: each(1, 18) }]).label(1240) == label
}

test "the rounding decides where a single label stops being a trace" {
  expect [20, 49, 50].map(n => distances().label(n).text)
    == ["under 0.1 km", "under 0.1 km", "0.1 km"]
  expect distances(:down).label(99).text == "under 0.1 km"
  expect distances(:up).label(1).text == "0.1 km"
}

test "the singular plays no part in a trace" {
  expect [29, 30].map(n => minutes_with_trace("moments").label(n).text) == ["moments", "a minute"]
  expect minutes_with_trace(`<{n} min`).label(29).text == "<1 min"
}

test "any label but a trace has its sign just before its number" {
  row = Rung { threshold: 0, divisor: 1000, precision: 1, phrase: `about {n} km` }
  ladder = Ladder.new([Rung { ..row, trace: `under {n} km` }])
  expect [-20, -50].map(n => ladder.label(n).text) == ["-under 0.1 km", "about -0.1 km"]
}
