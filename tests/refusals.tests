// Tables that are refused for their thresholds or their numbers, and what a refusal says.
import ladder { InvalidRung, Ladder, Rung }
import ./tables { rung }

test "a ladder begins at zero" {
  expect Ladder.new([]) fails InvalidRung { position: 0, flaw: :not_from_zero }
  expect Ladder.new([rung(each(-1, 1))]) fails InvalidRung { position: 0, flaw: :not_from_zero }
}

test "thresholds rise" {
  expect Ladder.new([rung(0), rung(10), rung(each(-1, 9, 10))]) fails InvalidRung {
    position: 2,
    flaw: :out_of_order,
  }
}

test "a rung that everything would spill out of is refused" {
  expect Ladder.new([rung(0), rung(10, 100, :up), rung(100, 100)]) fails InvalidRung {
    position: 1,
    flaw: :never_used,
  }
}

test "a refusal says which rung is wrong, and why" {
  _ = Ladder.new([rung(0), rung(10, 0)]) catch refusal {
    expect "{refusal}" == "rung 1: its divisor must be at least 1"
    return
  }

  panic("a divisor of 0 was accepted")
}

test "the precision must lie between the fewest and the most places, and those from 0 to 18" {
  (fewest_places, most_places) = each((1, 0), (1, 19), (-1, 1), (2, 1), (2, 3))
  row = Rung { threshold: 0, precision: 1, phrase: each(`{n} km`, "near") }
  expect Ladder.new([Rung { ..row, fewest_places, most_places }]) fails InvalidRung {
    position: 0,
    flaw: :places_out_of_range,
  }
}

test "one of the places is enough to be refused for, and the message names them" {
  row = Rung { threshold: 0, precision: 1, phrase: `{n} km` }
  refusal = InvalidRung { position: 0, flaw: :places_out_of_range }
  expect Ladder.new([Rung { ..row, most_places: each(0, 19) }]) fails refusal
  expect Ladder.new([Rung { ..row, fewest_places: each(-1, 2) }]) fails refusal
  expect "{refusal}" == "rung 0: it must have 0 <= fewest places <= precision <= most places <= 18"
}

test "a precision that's out of range is the flaw, whatever the places are" {
  row = Rung { threshold: 0, precision: each(-1, 19), phrase: `{n} km` }
  refusal = InvalidRung { position: 0, flaw: :precision_out_of_range }
  expect Ladder.new([row]) fails refusal
  expect Ladder.new([Rung { ..row, most_places: 2 }]) fails refusal
  expect "{refusal}" == "rung 0: its precision must be from 0 to 18"
}

test "a malformed rung is named before an earlier one that steps backward" {
  days = Rung { threshold: 0, phrase: `{n} days` }
  months = Rung { threshold: 100, divisor: 30, phrase: `{n} months` }
  years = Rung { threshold: 365, divisor: 365, phrase: `{n} years` }
  expect Ladder.new([days, months, years]) fails InvalidRung { position: 1, flaw: :steps_backward }
  expect Ladder.new([days, months, Rung { ..years, divisor: 0 }]) fails InvalidRung {
    position: 2,
    flaw: :divisor_not_positive,
  }
}
