// One row of the user's table. Its parts check it, and word its numbers.

part rung/flaws, rung/text, rung/matching, rung/definitions, rung/lemmas

import ./grid { Grid, Magnitude, Rounding, max_precision, round_reaches }

const slot = `{n}`

pub data Rung {
  // The magnitude at which this rung takes over, if rounding hasn't already spilled into it.
  threshold: Int,
  // How much of the quantity makes one of this rung's unit.
  divisor: Int = 1,
  // How many decimal places are shown, from 0 to 18.
  precision: Int = 0,
  // The fewest and the most decimal places that a column may use. Each defaults to the precision.
  fewest_places: Int? = none,
  most_places: Int? = none,
  rounding: Rounding = :half_up,
  // The wording, with {n} for the number. Without {n}, the whole rung has one label.
  phrase: Text,
  // The wording when the number is exactly one, as in "an hour ago". It may have an {n} too.
  singular: Text? = none,
  // The wording when the quantity isn't 0 but its number would be zero, as in "<{n} MB" or "a
  // trace". Its {n} is the smallest step at the precision in use.
  trace: Text? = none,
}

internal fn Rung.fewest(self) -> Int { @fewest_places else @precision }

internal fn Rung.most(self) -> Int { @most_places else @precision }

// Whether each number is in its own range. Unlike `is_acceptable`, this still holds when a column
// gives the rung any other precision from 0 to 18.
internal fn Rung.is_safe_for_arithmetic(self) -> Bool {
  @divisor >= 1
    and 0 <= @precision <= max_precision
    and 0 <= (@fewest_places else 0) <= max_precision
    and 0 <= (@most_places else 0) <= max_precision
}

internal fn Rung.with_precision(self, precision: Int) -> Rung { Rung { ..self, precision } }

internal fn Rung.grid(self) -> Grid {
  require @divisor >= 1, 0 <= @precision <= max_precision

  Grid.new(@divisor, @precision, @rounding)
}

internal fn Rung.shows_number(self) -> Bool { @phrase.contains(slot) }
