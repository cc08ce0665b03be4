// One row of the user's table: what makes it unusable, and how it words a number.

part wording

import ./grid { Grid, Magnitude, Rounding, max_precision, round_reaches }

const slot = `{n}`

pub data Rung {
  // The magnitude at which this rung takes over, if rounding hasn't already spilled into it.
  threshold: Int,
  // How much of the quantity makes one of this rung's unit.
  divisor: Int = 1,
  // How many decimal places are shown, from 0 to 18.
  precision: Int = 0,
  // The fewest and the most decimal places that a column may use. Each defaults to the precision.
  fewest_places: Int? = none,
  most_places: Int? = none,
  rounding: Rounding = :half_up,
  // The wording, with {n} for the number. Without {n}, the whole rung has one label.
  phrase: Text,
  // The wording when the number is exactly one, as in "an hour ago". It may have an {n} too.
  singular: Text? = none,
  // The wording when the quantity isn't 0 but its number would be zero, as in "<{n} MB" or "a
  // trace". Its {n} is the smallest step at the precision in use.
  trace: Text? = none,
}

// Why a rung was refused. The four from `not_from_zero` are about its place in the ladder. A new
// flaw goes at the end, so that the others keep their numbers.
pub table Flaw            | explanation: Str {
  divisor_not_positive    | "its divisor must be at least 1"
  precision_out_of_range  | "its precision must be from 0 to 18"
  repeated_number         | `a phrase can have only one {n}`
  singular_without_number | `it has a singular, but its phrase has no {n}`
  ambiguous_singular      | "its singular reads like its phrase with another number"
  not_from_zero           | "a ladder must begin with a rung whose threshold is 0"
  out_of_order            | "its threshold must be above the one before"
  never_used              | "even its own threshold rounds up to the next rung"
  steps_backward          | "its first label would show less than the last label of the rung before"
  places_out_of_range     | "it must have 0 <= fewest places <= precision <= most places <= 18"
  trace_without_number    | `it has a trace wording, but its phrase has no {n}`
  ambiguous_trace         | "its trace wording reads like its singular, or its phrase with a number"
  digit_in_trace          | `a column may drop its places, so its trace wording must use {n}`
}

// Returns what's wrong with this rung by itself, if anything.
internal fn Rung.flaw(self) -> Flaw? {
  claim if result is none { @is_in_range() }
  claim if result is none { @has_usable_places() }
  claim if result is none {
    not @has_flaw(:repeated_number)
      and not @has_flaw(:trace_without_number)
      and not @has_flaw(:digit_in_trace)
  }

  claim if result is some(flaw) { @has_flaw(flaw) }

  if @divisor < 1 { return :divisor_not_positive }
  if not (0 <= @precision <= max_precision) { return :precision_out_of_range }
  if not (0 <= @fewest() <= @precision <= @most() <= max_precision) { return :places_out_of_range }

  if @phrase.count(slot) > 1 { return :repeated_number }

  @singular_flaw() else @trace_flaw()
}

fn Rung.singular_flaw(self) -> Flaw? {
  require 0 <= @fewest() <= @most() <= max_precision
  claim if result is some(flaw) { @has_flaw(flaw) }
  claim if result is none {
    (if @singular is some(singular) { singular.count(slot) <= 1 })
      and every precision in @fewest()..=@most() { @with_precision(precision).has_clear_singular() }
  }

  singular = try @singular
  if singular.count(slot) > 1 { return :repeated_number }

  // In both of these cases, a label's range wouldn't be the quantities that share its text.
  if not @shows_number() { return :singular_without_number }
  for precision in @fewest()..@most() + 1 {
    if @is_ambiguous(singular, "", precision) or @is_ambiguous(singular, "-", precision) {
      return :ambiguous_singular
    }
  }

  none
}

fn Rung.trace_flaw(self) -> Flaw? {
  require 0 <= @fewest() <= @most() <= max_precision
  claim if result is some(flaw) { @has_flaw(flaw) }
  claim if result is none {
    (if @trace is some(trace) { trace.count(slot) <= 1 and @shows_number() })
      and not @has_flaw(:digit_in_trace)
      and every precision in @fewest()..=@most() { @with_precision(precision).has_clear_trace() }
  }

  trace = try @trace
  if trace.count(slot) > 1 { return :repeated_number }
  if not @shows_number() { return :trace_without_number }
  for precision in @fewest()..@most() + 1 {
    if @reads_as_a_number(fill_trace(trace, "", precision), precision)
        or @reads_as_a_number(fill_trace(trace, "-", precision), precision) {
      return :ambiguous_trace
    }
  }

  // With no decimal place, 0.4 MB is a trace, and "<0.1 MB" would be false of it.
  has_own_number = trace.bytes.any(byte => byte.is_digit()) and not trace.contains(slot)
  if @fewest() < @precision and has_own_number { return :digit_in_trace }

  none
}

internal fn Rung.fewest(self) -> Int { @fewest_places else @precision }

internal fn Rung.most(self) -> Int { @most_places else @precision }

// What arithmetic on a rung relies on. Unlike `has_usable_places`, it still holds at any other
// precision from 0 to 18.
internal fn Rung.is_in_range(self) -> Bool {
  @divisor >= 1
    and 0 <= @precision <= max_precision
    and 0 <= (@fewest_places else 0) <= max_precision
    and 0 <= (@most_places else 0) <= max_precision
}

internal fn Rung.with_precision(self, precision: Int) -> Rung { Rung { ..self, precision } }

internal fn Rung.grid(self) -> Grid {
  require @divisor >= 1, 0 <= @precision <= max_precision

  Grid.new(@divisor, @precision, @rounding)
}

internal fn Rung.shows_number(self) -> Bool { @phrase.contains(slot) }

// Words a number that's given without its decimal point, so that 12 is 1.2 at a precision of 1.
// The caller says whether it's a trace, since that depends on the quantity.
internal fn Rung.text(self, is_negative: Bool, digits: i128, is_trace: Bool = false) -> Text {
  require 0 <= @precision <= max_precision, digits >= 0
  claim result == @wording(is_negative, digits, is_trace)

  sign = if is_negative { "-" } else { "" }
  if is_trace and @trace is some(trace) { return fill_trace(trace, sign, @precision) }

  number = decimal(digits, @precision)
  if @singular is some(singular) and digits == 10.pow(@precision) {
    fill(singular, sign, number)
  } else {
    fill(@phrase, sign, number)
  }
}

// Counts a number's digits on both sides of its point, even if other wording stands in for it.
internal fn Rung.width(self, digits: i128) -> Int {
  require 0 <= @precision <= max_precision, digits >= 0
  claim result == @digit_count(digits)

  decimal(digits, @precision).bytes.count(byte => byte.is_digit())
}

// Whether the singular could be taken for the phrase with some other number in it.
fn Rung.is_ambiguous(self, singular: Str, sign: Str, precision: Int) -> Bool {
  require 0 <= precision <= max_precision
  claim if @with_precision(precision).spells_another_number(singular, sign) { result }
  claim if result {
    @with_precision(precision).differs_only_in_slot(singular, sign)
  }

  one = decimal(10.pow(precision), precision)
  text = fill(singular, sign, one)
  number = match_slot(@phrase, text) else return false
  is_number(number) and number != "{sign}{one}" and number != "{sign}1"
}

// Whether a text could be taken for the phrase with any number in it, or is that of the singular.
fn Rung.reads_as_a_number(self, text: Str, precision: Int) -> Bool {
  require 0 <= precision <= max_precision
  claim if @with_precision(precision).could_be_a_number(text) { result }
  claim if result {
    in_slot(@phrase, text) is not none or @with_precision(precision).is_singular_text(text)
  }

  if match_slot(@phrase, text) is some(number) and is_number(number) { return true }

  singular = @singular else return false
  one = decimal(10.pow(precision), precision)
  text == fill(singular, "", one) or text == fill(singular, "-", one)
}

// Returns what a text has in place of the phrase's {n}, or none if their other words differ. It
// compares bytes, since a proof about where characters begin is too hard for callers to repeat.
fn match_slot(phrase: Str, text: [u8]) -> [u8]? {
  claim result == in_slot(phrase, text)

  (before, after) = phrase.cut_text(slot)
  text.strip_prefix(before)?.strip_suffix(try after)
}

// A float covers other spellings, such as "+.5" and "1e3". The kind that a label has is looked for
// directly, since that can be proved for any number of digits.
fn is_number(text: [u8]) -> Bool {
  claim if is_numeral(text) { result }

  (whole, fraction) = (text.strip_prefix("-") else text).cut('.')
  (is_digits(whole) and is_digits(fraction else "0")) or text.to_float() is not none
}

fn is_digits(text: [u8]) -> Bool { not text.is_empty() and text.all(byte => byte.is_digit()) }

// A phrase with no number still gets the sign, or -2 years would read the same as 2 years.
fn fill(phrase: Str, sign: Str, number: Str) -> Text {
  claim result == filled(phrase, sign, number)

  (before, after) = phrase.cut_text(slot)
  if after is some(suffix) { "{before}{sign}{number}{suffix}" } else { "{sign}{phrase}" }
}

// The sign goes in front of the whole wording, since "<-0.1" would say that it's below -0.1.
fn fill_trace(trace: Str, sign: Str, precision: Int) -> Text {
  require 0 <= precision <= max_precision
  claim result == trace_text(trace, sign, precision)

  (before, after) = trace.cut_text(slot)
  suffix = after else return "{sign}{trace}"
  "{sign}{before}{decimal(1, precision)}{suffix}"
}

fn decimal(digits: i128, precision: Int) -> Text {
  require 0 <= precision <= max_precision, digits >= 0
  claim result == fixed_point_text(digits, precision)

  if precision == 0 { return "{digits}" }
  one = 10.pow(precision)
  "{digits / one}.{Int(digits % one).zero_pad(precision)}"
}

// The package's rules are stated with these definitions, which use no grid.

pub spec fn Rung.has_valid_numbers(self) -> Bool {
  @divisor >= 1 and 0 <= @precision <= max_precision
}

// Whether the places are in range, and the wording is clear at each precision that they allow.
pub spec fn Rung.has_usable_places(self) -> Bool {
  0 <= @fewest() <= @precision <= @most() <= max_precision
    and every precision in @fewest()..=@most() { @with_precision(precision).has_clear_wording() }
}

// Whether this rung has a flaw by itself. For a singular or a trace wording, this leaves out
// whether what it has in place of {n} reads as a number.
pub spec fn Rung.has_flaw(self, flaw: Flaw) -> Bool {
  match flaw {
    :divisor_not_positive => @divisor < 1
    :precision_out_of_range => @precision < 0 or @precision > 18
    :places_out_of_range => 0 <= @precision <= 18
      and ((@fewest_places is some(fewest) and (fewest < 0 or fewest > @precision))
        or (@most_places is some(most) and (most < @precision or most > 18)))
    :repeated_number => @phrase.count(`{n}`) > 1
      or (@singular is some(singular) and singular.count(`{n}`) > 1)
      or (@trace is some(trace) and trace.count(`{n}`) > 1)
    :trace_without_number => @trace is not none and not @phrase.contains(`{n}`)
    :singular_without_number => @singular is not none and not @phrase.contains(`{n}`)
    :ambiguous_singular => @singular is some(singular) and any precision in @fewest()..=@most() {
      @with_precision(precision).differs_only_in_slot(singular, "")
        or @with_precision(precision).differs_only_in_slot(singular, "-")
    }
    :ambiguous_trace => @trace is not none and any precision in @fewest()..=@most() {
      @with_precision(precision).trace_resembles_a_number(false)
        or @with_precision(precision).trace_resembles_a_number(true)
    }
    :digit_in_trace => @fewest_places is some(fewest)
      and fewest < @precision
      and @trace is some(trace)
      and not trace.contains(`{n}`)
      and any byte in trace.bytes { '0' <= byte <= '9' }
    :not_from_zero | :out_of_order | :never_used | :steps_backward => false
  }
}

// The digits of a magnitude that's divided and rounded as this rung says.
pub spec fn Rung.rounded(self, magnitude: Int) -> Int {
  require @has_valid_numbers()

  scaled = magnitude * 10.power(@precision)
  whole = scaled / @divisor
  left = scaled % @divisor
  goes_up = match @rounding {
    :down => false
    :up => left > 0
    :half_up => 2 * left >= @divisor
    :half_down => 2 * left > @divisor
    :half_even => 2 * left > @divisor or (2 * left == @divisor and whole % 2 == 1)
  }

  if goes_up { whole + 1 } else { whole }
}

// The amount that some digits stand for on this rung, in ticks.
pub spec fn Rung.amount(self, digits: Int) -> Int {
  require @has_valid_numbers()

  digits * (@divisor * 10.power(max_precision - @precision))
}

pub proof fn grid_rounds_as_specified(rung: Rung, magnitude: Magnitude) {
  require rung.has_valid_numbers()
  claim rung.grid().round(magnitude) == rung.rounded(magnitude)

  grid = rung.grid()
  digits = rung.rounded(magnitude)
  prove grid.reaches(magnitude, digits) and not grid.reaches(magnitude, digits + 1) by {
    cases rung.precision
  }
}
