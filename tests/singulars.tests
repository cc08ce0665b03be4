// Which singulars are accepted. One that read like another number would give two quantities one
// text and two ranges.
import ladder { InvalidRung, Ladder, Rung }
import ./generated { Places }
import ./model

const ambiguous = InvalidRung { position: 0, flaw: :ambiguous_singular }

// Each quantity is its own digits, so at a precision of 1, 10 is shown with the singular.
fn with_singular(phrase: Str, singular: Str, precision: Int = 0) -> Rung {
  Rung { threshold: 0, divisor: 10.pow(precision), precision, phrase, singular }
}

test "a singular can't be the phrase with another number, whatever is around that number" {
  expect Ladder.new([with_singular(`{n} days`, "7.0 days", 1)]) fails ambiguous
  expect Ladder.new([with_singular(`in {n} days`, "in 7 days")]) fails ambiguous
  expect Ladder.new([with_singular(`≈{n}µs`, "≈-0.25µs", 2)]) fails ambiguous
}

test "nor can it become that by its minus sign, or by the digits beside its own number" {
  // For -1, these would be "-2 points" and "a-10", which are also for 2 and -10.
  expect Ladder.new([with_singular(`-{n} points`, "2 points")]) fails ambiguous
  expect Ladder.new([with_singular(`a{n}`, `a{n}0`)]) fails ambiguous
  expect Ladder.new([with_singular(`{n} days`, `1{n} days`, 1)]) fails ambiguous
}

test "a number that the rung would spell differently still reads like one" {
  number = each("7", "07.0", "7.00", "+7", "7.", ".5", "1e3")
  expect Ladder.new([with_singular(`in {n} days`, "in {number} days", 1)]) fails ambiguous
}

test "so does a number that's too large for a float" {
  expect Ladder.new([with_singular(`{n}`, "9".repeat(400))]) fails ambiguous
}

test "a singular is accepted if its words differ, or what's between them is no number" {
  singular = each("in a day", "in 24 hours", "on 7 days", "in no days", "in 1-2 days", "in  days")
  expect Ladder.new([with_singular(`in {n} days`, singular)]).label(1).text == singular
}

test "a singular may leave out the zeros after its 1" {
  ladder = Ladder.new([with_singular(`{n} km`, "1 km", 1)])
  expect [9, 10, 11, -10].map(n => ladder.label(n).text) == ["0.9 km", "1 km", "1.1 km", "-1 km"]
  expect Ladder.new([with_singular(`{n} km`, "-1 km", 1)]) fails ambiguous
}

test "a singular has to be clear at every precision that a column may use" {
  padded = with_singular(`{n} km`, "1.0 km", 1)
  expect Ladder.new([padded]).label(10).text == "1.0 km"
  expect Ladder.new([Rung { ..padded, most_places: 2 }]) fails ambiguous
  expect Ladder.new([Rung { ..padded, fewest_places: 0 }]) fails ambiguous

  bare = Rung { ..padded, singular: "1 km", fewest_places: 0, most_places: 2 }
  expect Ladder.new([bare]).label(10).text == "1 km"
}

test "the text of any other quantity is refused as a singular" (quantity: Int, precision: Places) {
  if quantity == 1 { return }

  for phrase in [`{n}`, `{n} days`, `in {n} days`, `≈{n}`, `1{n}.5`] {
    plain = Rung { threshold: 0, precision, phrase }
    singular = model.reading([plain], quantity).text
    expect Ladder.new([Rung { ..plain, singular }]) fails ambiguous
  }
}

test "whatever singular is accepted, no text has two ranges" {
  phrase = each(`{n}`, `{n}x`, `x{n}`, `-{n}`, `{n}0`, `1{n}`, `{n}.0`)
  precision = each(0, 1)
  pieces = ["", `{n}`, "x", "-", "0", "1", "2", "."]
  for a in pieces {
    for b in pieces {
      for c in pieces {
        ladder = Ladder.new([with_singular(phrase, "{a}{b}{c}", precision)]) catch _ { continue }

        // Each quantity here has a range to itself, and only these two use the singular.
        for one in [10.pow(precision), -(10.pow(precision))] {
          text = ladder.label(one).text
          for other in -222..=222 { expect other == one or ladder.label(other).text != text }
        }
      }
    }
  }
}
