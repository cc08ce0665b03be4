import ladder { InvalidRung, Ladder, Rounding, Rung }

fn rung(threshold: Int, divisor: Int = 1, rounding: Rounding = :half_up) -> Rung {
  Rung { threshold, divisor, rounding, phrase: `{n}` }
}

test "a ladder begins at zero" {
  expect Ladder.new([]) fails InvalidRung { position: 0, flaw: :not_from_zero }
  expect Ladder.new([rung(each(-1, 1))]) fails InvalidRung { position: 0, flaw: :not_from_zero }
}

test "thresholds rise" {
  expect Ladder.new([rung(0), rung(10), rung(each(-1, 9, 10))]) fails InvalidRung {
    position: 2,
    flaw: :out_of_order,
  }
}

test "a rung that everything would spill out of is refused" {
  expect Ladder.new([rung(0), rung(10, 100, :up), rung(100, 100)]) fails InvalidRung {
    position: 1,
    flaw: :never_used,
  }
}

test "99 days can't be followed by 3 months, but 90 days can" {
  expect Ladder.new([rung(0), rung(100, 30)]) fails InvalidRung {
    position: 1,
    flaw: :steps_backward,
  }

  expect Ladder.new([rung(0), rung(91, 30)]).label(91).text == "3"
}

test "a phrase with no number is compared by its own divisor and rounding" {
  minutes = rung(90, 60, :down)
  expect Ladder.new([Rung { ..rung(0), phrase: "just now" }, minutes]) fails InvalidRung {
    position: 1,
    flaw: :steps_backward,
  }

  ladder = Ladder.new([Rung { ..rung(0, 60, :down), phrase: "just now" }, minutes])
  expect [89, 90].map(seconds => ladder.label(seconds).text) == ["just now", "1"]
}

test "a later rung may be as precise as the one before" {
  lengths = Ladder.new([
    Rung { threshold: 0, phrase: `{n} m` },
    Rung { threshold: 1000, divisor: 1000, precision: 3, phrase: `{n} km` },
  ])

  expect [999, 1000, 1001].map(n => lengths.label(n).text) == ["999 m", "1.000 km", "1.001 km"]
}

test "a refusal says which rung is wrong, and why" {
  _ = Ladder.new([rung(0), rung(10, 0)]) catch refusal {
    expect "{refusal}" == "rung 1: its divisor must be at least 1"
    return
  }

  panic("a divisor of 0 was accepted")
}

test "the precision must lie between the fewest and the most places, and those from 0 to 18" {
  (fewest_places, most_places) = each((1, 0), (1, 19), (-1, 1), (2, 1), (2, 3))
  row = Rung { threshold: 0, precision: 1, phrase: each(`{n} km`, "near") }
  expect Ladder.new([Rung { ..row, fewest_places, most_places }]) fails InvalidRung {
    position: 0,
    flaw: :places_out_of_range,
  }
}

test "one of the places is enough to be refused for, and the message names them" {
  row = Rung { threshold: 0, precision: 1, phrase: `{n} km` }
  refusal = InvalidRung { position: 0, flaw: :places_out_of_range }
  expect Ladder.new([Rung { ..row, most_places: each(0, 19) }]) fails refusal
  expect Ladder.new([Rung { ..row, fewest_places: each(-1, 2) }]) fails refusal
  expect "{refusal}" == "rung 0: it must have 0 <= fewest places <= precision <= most places <= 18"
}

test "a precision that's out of range is the flaw, whatever the places are" {
  row = Rung { threshold: 0, precision: each(-1, 19), phrase: `{n} km` }
  refusal = InvalidRung { position: 0, flaw: :precision_out_of_range }
  expect Ladder.new([row]) fails refusal
  expect Ladder.new([Rung { ..row, most_places: 2 }]) fails refusal
  expect "{refusal}" == "rung 0: its precision must be from 0 to 18"
}
