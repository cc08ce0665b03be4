// Which rungs may follow each other, so that a larger quantity never shows as a smaller one.
import ladder { InvalidRung, Ladder, Rung }
import ./tables { rung }

const backward = InvalidRung { position: 1, flaw: :steps_backward }

const by_minute = Rung {
  threshold: 0,
  divisor: 60,
  rounding: :down,
  phrase: `{n} min`,
  trace: `<{n} min`,
}

const by_hour = Rung { threshold: 60, divisor: 3600, phrase: `{n} h` }

// The last text of one rung, and the first of the next.
fn boundary(before: Rung, row: Rung) -> List<Text> {
  ladder = Ladder.new([before, row])
  [row.threshold - 1, row.threshold].map(n => ladder.label(n).text)
}

test "99 days can't be followed by 3 months, but 90 days can" {
  expect Ladder.new([rung(0), rung(100, 30)]) fails backward
  expect Ladder.new([rung(0), rung(91, 30)]).label(91).text == "3"
}

test "a phrase with no number is compared by its own divisor and rounding" {
  minutes = rung(90, 60, :down)
  expect Ladder.new([Rung { ..rung(0), phrase: "just now" }, minutes]) fails backward

  ladder = Ladder.new([Rung { ..rung(0, 60, :down), phrase: "just now" }, minutes])
  expect [89, 90].map(seconds => ladder.label(seconds).text) == ["just now", "1"]
}

test "a later rung may be as precise as the one before" {
  lengths = Ladder.new([
    Rung { threshold: 0, phrase: `{n} m` },
    Rung { threshold: 1000, divisor: 1000, precision: 3, phrase: `{n} km` },
  ])

  expect [999, 1000, 1001].map(n => lengths.label(n).text) == ["999 m", "1.000 km", "1.001 km"]
}

test "a trace can't be followed by a zero, or by a phrase that stands for one" {
  expect Ladder.new([
    by_minute,
    Rung { ..by_hour, phrase: each(`{n} h`, "a while") },
  ]) fails backward
}

test "a trace may be followed by any other trace, or any amount above zero" {
  traced = Rung { ..by_hour, trace: `<{n} h` }
  expect boundary(by_minute, traced) == ["<1 min", "<1 h"]
  expect boundary(by_minute, Rung { ..by_hour, rounding: :up }) == ["<1 min", "1 h"]

  // All traces count as equal, even if the later one has the smaller step.
  expect boundary(by_minute, Rung { ..traced, threshold: 2, precision: 2 }) == ["<1 min", "<0.01 h"]
  expect boundary(by_minute, Rung { threshold: 2, phrase: `{n} s` }) == ["<1 min", "2 s"]
}

test "a zero may follow a rung that never shows a trace" {
  expect boundary(Rung { ..by_minute, trace: none }, by_hour) == ["0 min", "0 h"]
  expect boundary(by_minute, Rung { ..by_hour, threshold: 1 }) == ["0 min", "0 h"]
}

test "a trace can't follow an amount above zero" {
  large = Rung { threshold: 1000, divisor: 1_000_000, precision: 1, phrase: `{n} MB` }
  rungs = [Rung { threshold: 0, phrase: `{n} B` }, Rung { ..large, trace: `<{n} MB` }]
  expect Ladder.new(rungs) fails backward
}
