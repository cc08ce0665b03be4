// Which trace wordings are accepted. One mustn't read like a number, or be false in a column.
import ladder { InvalidRung, Ladder, Rung }
import ./helpers { texts }
import ./tables { minutes_with_trace }

const ambiguous = InvalidRung { position: 0, flaw: :ambiguous_trace }

const megabytes = Rung {
  threshold: 0,
  divisor: 1_000_000,
  precision: 1,
  fewest_places: 0,
  most_places: 2,
  phrase: `{n} MB`,
}

test "a trace wording can't have two numbers, or go with a phrase that has none" {
  twice = Rung { threshold: 0, phrase: `{n} km`, trace: `{n} to {n} km` }
  expect Ladder.new([twice]) fails InvalidRung { position: 0, flaw: :repeated_number }

  wordy = Rung { threshold: 0, phrase: "nearby", trace: "very near" }
  expect Ladder.new([wordy]) fails InvalidRung { position: 0, flaw: :trace_without_number }
}

test "a trace wording can't read like the phrase with a number, least of all zero" {
  row = Rung { threshold: 0, divisor: 1000, precision: 1, phrase: `{n} km` }
  trace = each(`{n} km`, `-{n} km`, `+{n} km`, "0.0 km", "0 km", "1 km", "7.5 km")
  expect Ladder.new([Rung { ..row, trace }]) fails ambiguous

  // For a negative trace, this would be "-2 points", which is also for 2.
  expect Ladder.new([Rung { ..row, phrase: `-{n} points`, trace: "2 points" }]) fails ambiguous
}

test "a negative trace is compared with other labels as it's shown, with its sign in front" {
  row = Rung { threshold: 0, divisor: 1000, precision: 1, phrase: "", trace: `<{n} km` }

  // Both -20 and 100 would be "-<0.1 km".
  expect Ladder.new([Rung { ..row, phrase: `-<{n} km` }]) fails ambiguous
  expect Ladder.new([Rung { ..row, phrase: `{n} km`, singular: "-<0.1 km" }]) fails ambiguous

  ladder = Ladder.new([Rung { ..row, phrase: `<-{n} km` }])
  expect [-20, 100].map(n => ladder.label(n).text) == ["-<0.1 km", "<-0.1 km"]
}

test "nor can it be the singular, with either sign, at any precision that a column may use" {
  expect minutes_with_trace(each("a minute", "-a minute")) fails ambiguous

  row = Rung { threshold: 0, divisor: 100, precision: 1, phrase: `{n} miles`, singular: `{n} mile` }
  expect Ladder.new([Rung { ..row, trace: `{n} mile` }]).label(1).text == "0.1 mile"
  expect Ladder.new([Rung { ..row, trace: `{n} mile`, fewest_places: 0 }]) fails ambiguous
  expect Ladder.new([Rung { ..row, trace: "1.00 mile", most_places: 2 }]) fails ambiguous
}

test "it may have the phrase's words around anything that's no number" {
  trace = each("<1 minutes", "~0 minutes", "0+ minutes", "0-1 minutes", "no minutes", "-", "")
  expect minutes_with_trace(trace).label(1).text == trace
}

test "whatever trace wording is accepted, no text has two ranges" {
  phrase = each(`{n}`, `{n}x`, `x{n}`, `-{n}`, `{n}0`)
  precision = each(0, 1)

  // Only 1 and -1 are traces here, so each has a range to itself.
  row = Rung { threshold: 0, divisor: 3 * 10.pow(precision), precision, phrase, singular: `x{n}x` }
  pieces = ["", `{n}`, "x", "-", "0", "1", "."]
  for a in pieces {
    for b in pieces {
      for c in pieces {
        ladder = Ladder.new([Rung { ..row, trace: "{a}{b}{c}" }]) catch _ { continue }
        for tiny in [1, -1] {
          text = ladder.label(tiny).text
          for other in -333..=333 { expect other == tiny or ladder.label(other).text != text }
        }
      }
    }
  }
}

test "a trace wording can't write out its step if a column may drop places" {
  _ = Ladder.new([Rung { ..megabytes, trace: each("<0.1 MB", "0.0MB") }]) catch refusal {
    expect refusal == InvalidRung { position: 0, flaw: :digit_in_trace }
    expect "{refusal}" == `rung 0: a column may drop its places, so its trace wording must use {n}`
    return
  }

  panic("a step that's written out was accepted")
}

test "whatever bound is accepted at a rung's own precision, no column shows it for more" {
  (precision, bound, bytes) = each((0, "1", 1_000_000), (1, "0.1", 100_000), (2, "0.01", 10_000))
  fewest_places = each(0..=2)
  row = Rung { ..megabytes, precision, fewest_places, rounding: :down, trace: "<{bound} MB" }
  ladder = Ladder.new([row]) catch _ {
    expect fewest_places != precision
    return
  }

  for limit in 0..=5 {
    column = ladder.column_within([bytes, 32_100_000], limit) catch _ { continue }
    expect not column.labels[0].is_trace
  }
}

test "a wording with a digit keeps any other flaw that it has" {
  expect Ladder.new([Rung { ..megabytes, trace: "0.0 MB" }]) fails ambiguous
  expect Ladder.new([Rung { ..megabytes, singular: "1.00MB", trace: "1.00MB" }]) fails ambiguous
  expect Ladder.new([Rung { ..megabytes, phrase: "small", trace: "<0.1 MB" }]) fails InvalidRung {
    position: 0,
    flaw: :trace_without_number,
  }
}

test "a wording with a slot for its step, or with no digit, may lose places" {
  (trace, text) = each((`<{n} MB`, "<1 MB"), ("a trace", "a trace"), ("<½ MB", "<½ MB"))
  ladder = Ladder.new([Rung { ..megabytes, trace }])
  expect texts(ladder.column_within([400_000, 32_100_000], 2)) == [text, "32 MB"]
}

test "a wording may have a digit if it keeps its places, or also has a slot" {
  fixed = Rung { ..megabytes, fewest_places: each(some(1), none), trace: "<0.1 MB" }
  expect Ladder.new([fixed]).label(4000).text == "<0.1 MB"

  areas = Rung { ..megabytes, phrase: `{n} m2`, trace: `<{n} m2` }
  expect Ladder.new([areas]).label(4000).text == "<0.1 m2"
}

test "a float counts as a number, unless it's too large to be one" {
  row = Rung { threshold: 0, divisor: 1_000_000, precision: 1, phrase: `{n} MB` }
  expect Ladder.new([Rung { ..row, trace: "1e3 MB" }]) fails ambiguous
  expect Ladder.new([Rung { ..row, trace: "1e999 MB" }]).label(4000).text == "1e999 MB"
}

test "a step that's written out is found before a flaw in a later rung" {
  gigabytes = Rung { threshold: 1_000_000_000, divisor: 0, phrase: `{n} GB` }
  expect Ladder.new([Rung { ..megabytes, trace: "<0.1 MB" }, gigabytes]) fails InvalidRung {
    position: 0,
    flaw: :digit_in_trace,
  }
}
