fn worded(phrase: Str, singular: Str? = none, precision: Int = 0) -> Rung {
  Rung { threshold: 0, precision, phrase, singular }
}

test "the number goes in the phrase, with all of its decimal places" {
  expect worded(`{n} million`, precision: 1).text(false, 12, is_trace: false) == "1.2 million"
  expect worded(`≈ {n} µs`, precision: 3).text(false, 40, is_trace: false) == "≈ 0.040 µs"
  expect worded(`{n}K`).text(true, 7, is_trace: false) == "-7K"
}

test "the singular is for exactly one" {
  hours = worded(`{n} hours ago`, "an hour ago")
  expect [0, 1, 2].map(n => hours.text(false, n, is_trace: false))
    == ["0 hours ago", "an hour ago", "2 hours ago"]

  miles = worded(`{n} miles`, `{n} mile`, precision: 1)
  expect [1, 10, 11].map(n => miles.text(false, n, is_trace: false))
    == ["0.1 miles", "1.0 mile", "1.1 miles"]
}

test "a phrase with no number has its sign in front" {
  expect worded("over a year").text(false, 3, is_trace: false) == "over a year"
  expect worded("over a year").text(true, 3, is_trace: false) == "-over a year"
  expect worded(`{n} hours`, "an hour").text(true, 1, is_trace: false) == "-an hour"
}

test "numbers that can't be used are flaws" {
  expect Rung { ..worded(`{n}`), divisor: each(0, -1) }.flaw() == :divisor_not_positive
  expect worded(`{n}`, precision: each(-1, 19)).flaw() == :precision_out_of_range
  expect worded(`{n}`, precision: each(0, 18)).flaw() is none
}

test "wording that would make a range wrong is a flaw" {
  expect worded(`{n} of {n}`).flaw() == :repeated_number
  expect worded(`{n}`, `{n}{n}`).flaw() == :repeated_number
  expect worded("a while", "a moment").flaw() == :singular_without_number
  expect worded(`{n} days`, "7 days").flaw() == :ambiguous_singular
  expect worded(`{n}0`, `{n}00`).flaw() == :ambiguous_singular
  expect worded(`{n} days`, `-{n} days`).flaw() == :ambiguous_singular
}

test "ordinary singulars are accepted" {
  expect worded(`{n} days`, each("a day", "1 day", `{n} day`, `{n} days`, "24 hours")).flaw()
    is none
}
