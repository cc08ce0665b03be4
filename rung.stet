// One row of the user's table. Its parts check it, and word its numbers.

part rung/flaws, rung/text, rung/matching, wording

import ./grid { Grid, Magnitude, Rounding, max_precision, round_reaches }

const slot = `{n}`

pub data Rung {
  // The magnitude at which this rung takes over, if rounding hasn't already spilled into it.
  threshold: Int,
  // How much of the quantity makes one of this rung's unit.
  divisor: Int = 1,
  // How many decimal places are shown, from 0 to 18.
  precision: Int = 0,
  // The fewest and the most decimal places that a column may use. Each defaults to the precision.
  fewest_places: Int? = none,
  most_places: Int? = none,
  rounding: Rounding = :half_up,
  // The wording, with {n} for the number. Without {n}, the whole rung has one label.
  phrase: Text,
  // The wording when the number is exactly one, as in "an hour ago". It may have an {n} too.
  singular: Text? = none,
  // The wording when the quantity isn't 0 but its number would be zero, as in "<{n} MB" or "a
  // trace". Its {n} is the smallest step at the precision in use.
  trace: Text? = none,
}

internal fn Rung.fewest(self) -> Int { @fewest_places else @precision }

internal fn Rung.most(self) -> Int { @most_places else @precision }

// What arithmetic on a rung relies on. Unlike `has_usable_places`, it still holds at any other
// precision from 0 to 18.
internal fn Rung.is_in_range(self) -> Bool {
  @divisor >= 1
    and 0 <= @precision <= max_precision
    and 0 <= (@fewest_places else 0) <= max_precision
    and 0 <= (@most_places else 0) <= max_precision
}

internal fn Rung.with_precision(self, precision: Int) -> Rung { Rung { ..self, precision } }

internal fn Rung.grid(self) -> Grid {
  require @divisor >= 1, 0 <= @precision <= max_precision

  Grid.new(@divisor, @precision, @rounding)
}

internal fn Rung.shows_number(self) -> Bool { @phrase.contains(slot) }

// The package's rules are stated with these definitions, which use no grid.

pub spec fn Rung.has_valid_numbers(self) -> Bool {
  @divisor >= 1 and 0 <= @precision <= max_precision
}

// Whether the places are in range, and the wording is clear at each precision that they allow.
pub spec fn Rung.has_usable_places(self) -> Bool {
  0 <= @fewest() <= @precision <= @most() <= max_precision
    and every precision in @fewest()..=@most() { @with_precision(precision).has_clear_wording() }
}

// Whether this rung has a flaw by itself. For a singular or a trace wording, this leaves out
// whether what it has in place of {n} reads as a number.
pub spec fn Rung.has_flaw(self, flaw: Flaw) -> Bool {
  match flaw {
    :divisor_not_positive => @divisor < 1
    :precision_out_of_range => @precision < 0 or @precision > 18
    :places_out_of_range => 0 <= @precision <= 18
      and ((@fewest_places is some(fewest) and (fewest < 0 or fewest > @precision))
        or (@most_places is some(most) and (most < @precision or most > 18)))
    :repeated_number => @phrase.count(`{n}`) > 1
      or (@singular is some(singular) and singular.count(`{n}`) > 1)
      or (@trace is some(trace) and trace.count(`{n}`) > 1)
    :trace_without_number => @trace is not none and not @phrase.contains(`{n}`)
    :singular_without_number => @singular is not none and not @phrase.contains(`{n}`)
    :ambiguous_singular => @singular is some(singular) and any precision in @fewest()..=@most() {
      @with_precision(precision).differs_only_in_slot(singular, "")
        or @with_precision(precision).differs_only_in_slot(singular, "-")
    }
    :ambiguous_trace => @trace is not none and any precision in @fewest()..=@most() {
      @with_precision(precision).trace_resembles_a_number(false)
        or @with_precision(precision).trace_resembles_a_number(true)
    }
    :digit_in_trace => @fewest_places is some(fewest)
      and fewest < @precision
      and @trace is some(trace)
      and not trace.contains(`{n}`)
      and any byte in trace.bytes { '0' <= byte <= '9' }
    :not_from_zero | :out_of_order | :never_used | :steps_backward => false
  }
}

// The digits of a magnitude that's divided and rounded as this rung says.
pub spec fn Rung.rounded(self, magnitude: Int) -> Int {
  require @has_valid_numbers()

  scaled = magnitude * 10.power(@precision)
  whole = scaled / @divisor
  left = scaled % @divisor
  goes_up = match @rounding {
    :down => false
    :up => left > 0
    :half_up => 2 * left >= @divisor
    :half_down => 2 * left > @divisor
    :half_even => 2 * left > @divisor or (2 * left == @divisor and whole % 2 == 1)
  }

  if goes_up { whole + 1 } else { whole }
}

// The amount that some digits stand for on this rung, in ticks.
pub spec fn Rung.amount(self, digits: Int) -> Int {
  require @has_valid_numbers()

  digits * (@divisor * 10.power(max_precision - @precision))
}

pub proof fn grid_rounds_as_specified(rung: Rung, magnitude: Magnitude) {
  require rung.has_valid_numbers()
  claim rung.grid().round(magnitude) == rung.rounded(magnitude)

  grid = rung.grid()
  digits = rung.rounded(magnitude)
  prove grid.reaches(magnitude, digits) and not grid.reaches(magnitude, digits + 1) by {
    cases rung.precision
  }
}
