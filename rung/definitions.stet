// Says what a rung should do. The package's rules are stated in these terms, which use no grid.
part of rung

// What makes a rung acceptable.

// All that's known of a rung that has passed its checks, and so of each rung in a Ladder. Clear
// wording stands in for the two ambiguous flaws, which `has_flaw` only describes in part.
pub spec fn Rung.is_acceptable(self) -> Bool {
  not @has_flaw(:divisor_not_positive)
    and not @has_flaw(:precision_out_of_range)
    and not @has_flaw(:places_out_of_range)
    and not @has_flaw(:repeated_number)
    and not @has_flaw(:singular_without_number)
    and not @has_flaw(:trace_without_number)
    and not @has_flaw(:digit_in_trace)
    and every precision in @fewest()..=@most() { @with_precision(precision).has_clear_wording() }
}

// Whether this rung has a flaw by itself. For a singular or a trace wording, this leaves out
// whether what it has in place of {n} reads as a number.
pub spec fn Rung.has_flaw(self, flaw: Flaw) -> Bool {
  match flaw {
    :divisor_not_positive => @divisor < 1
    :precision_out_of_range => @precision < 0 or @precision > 18
    :places_out_of_range => 0 <= @precision <= 18
      and ((@fewest_places is some(fewest) and (fewest < 0 or fewest > @precision))
        or (@most_places is some(most) and (most < @precision or most > 18)))
    :repeated_number => @phrase.count(`{n}`) > 1
      or (@singular is some(singular) and singular.count(`{n}`) > 1)
      or (@trace is some(trace) and trace.count(`{n}`) > 1)
    :trace_without_number => @trace is not none and not @phrase.contains(`{n}`)
    :singular_without_number => @singular is not none and not @phrase.contains(`{n}`)
    :ambiguous_singular => @singular is some(singular) and any precision in @fewest()..=@most() {
      @with_precision(precision).differs_only_in_slot(singular, "")
        or @with_precision(precision).differs_only_in_slot(singular, "-")
    }
    :ambiguous_trace => @trace is not none and any precision in @fewest()..=@most() {
      @with_precision(precision).trace_resembles_a_number(false)
        or @with_precision(precision).trace_resembles_a_number(true)
    }
    :digit_in_trace => @fewest_places is some(fewest)
      and fewest < @precision
      and @trace is some(trace)
      and not trace.contains(`{n}`)
      and any byte in trace.bytes { '0' <= byte <= '9' }
    :not_from_zero | :out_of_order | :never_used | :steps_backward => false
  }
}

// The number that it shows.

// Whether the divisor and the precision give a number, whatever else is wrong with the rung.
pub spec fn Rung.can_round(self) -> Bool { @divisor >= 1 and 0 <= @precision <= max_precision }

// The digits of a magnitude that's divided and rounded as this rung says.
pub spec fn Rung.rounded(self, magnitude: Int) -> Int {
  require @can_round()

  scaled = magnitude * 10.power(@precision)
  whole = scaled / @divisor
  left = scaled % @divisor
  goes_up = match @rounding {
    :down => false
    :up => left > 0
    :half_up => 2 * left >= @divisor
    :half_down => 2 * left > @divisor
    :half_even => 2 * left > @divisor or (2 * left == @divisor and whole % 2 == 1)
  }

  if goes_up { whole + 1 } else { whole }
}

// The amount that some digits stand for on this rung, in ticks.
pub spec fn Rung.amount(self, digits: Int) -> Int {
  require @can_round()

  digits * (@divisor * 10.power(max_precision - @precision))
}

// The text that it gives.

// The text for a sign and some digits: the number to this rung's precision, in the singular if it's
// exactly one, and otherwise in the phrase. A trace has the smallest step in its own wording.
pub spec fn Rung.wording(self, is_negative: Bool, digits: Int, is_trace: Bool) -> [u8] {
  require 0 <= @precision <= max_precision

  if is_trace and @trace is some(trace) {
    return trace_text(trace, sign_text(is_negative), @precision)
  }

  number = fixed_point_text(digits, @precision)
  if @singular is some(singular) and digits == 10.power(@precision) {
    filled(singular, sign_text(is_negative), number)
  } else {
    filled(@phrase, sign_text(is_negative), number)
  }
}

// Whether a text is the phrase with a zero in it, of either sign.
pub spec fn Rung.reads_as_zero(self, text: [u8]) -> Bool {
  zero = fixed_point_text(0, @precision)
  text == filled(@phrase, "", zero) or text == filled(@phrase, "-", zero)
}

// How many digits are in the text of a number, at this rung's precision.
pub spec fn Rung.digit_count(self, digits: Int) -> Int {
  fixed_point_text(digits, @precision).count(byte => '0' <= byte <= '9')
}

spec fn sign_text(is_negative: Bool) -> [u8] {
  if is_negative { "-" } else { "" }
}

spec fn number_text(is_negative: Bool, digits: Int, precision: Int) -> [u8] {
  sign_text(is_negative) + fixed_point_text(digits, precision)
}

// The signed number takes the place of the first {n}. If there's none, the sign goes in front.
spec fn filled(phrase: [u8], sign: [u8], number: [u8]) -> [u8] {
  at = phrase.find_bytes(`{n}`) else return sign + phrase
  phrase[..at] + sign + number + phrase[at + 3..]
}

spec fn trace_text(trace: [u8], sign: [u8], precision: Int) -> [u8] {
  sign + filled(trace, "", fixed_point_text(1, precision))
}

// Whether its singular or its trace wording could be taken for another label.

pub spec fn Rung.has_clear_wording(self) -> Bool { @has_clear_singular() and @has_clear_trace() }

// Whether the singular, if there is one, stands for a number and is never the text of another.
spec fn Rung.has_clear_singular(self) -> Bool {
  opaque

  claim if result { @singular is none or @phrase.contains(`{n}`) }

  singular = @singular else return true
  @phrase.contains(`{n}`)
    and not @spells_another_number(singular, "")
    and not @spells_another_number(singular, "-")
}

// What the singular has in place of the phrase's {n}, if it has the phrase's other words, and that
// isn't just its own number.
spec fn Rung.stand_in(self, singular: [u8], sign: [u8]) -> [u8]? {
  one = fixed_point_text(pow10(@precision), @precision)
  found = try in_slot(@phrase, filled(singular, sign, one))
  if found == sign + one or found == sign + "1" { none } else { found }
}

spec fn Rung.differs_only_in_slot(self, singular: [u8], sign: [u8]) -> Bool {
  @stand_in(singular, sign) is not none
}

spec fn Rung.spells_another_number(self, singular: [u8], sign: [u8]) -> Bool {
  @stand_in(singular, sign) is some(found) and is_numeral(found)
}

// Whether the trace wording, if there is one, stands for a number and is never the text of one.
spec fn Rung.has_clear_trace(self) -> Bool {
  opaque

  claim if result { @trace is none or @phrase.contains(`{n}`) }

  trace = @trace else return true
  @phrase.contains(`{n}`)
    and not @could_be_a_number(trace_text(trace, "", @precision))
    and not @could_be_a_number(trace_text(trace, "-", @precision))
}

spec fn Rung.could_be_a_number(self, text: [u8]) -> Bool {
  (in_slot(@phrase, text) is some(found) and is_numeral(found)) or @is_singular_text(text)
}

// Whether a trace's text has the phrase's other words, or is the singular's.
spec fn Rung.trace_resembles_a_number(self, is_negative: Bool) -> Bool {
  trace = @trace else return false
  text = trace_text(trace, sign_text(is_negative), @precision)
  in_slot(@phrase, text) is not none or @is_singular_text(text)
}

spec fn Rung.is_singular_text(self, text: [u8]) -> Bool {
  singular = @singular else return false
  one = fixed_point_text(pow10(@precision), @precision)
  text == filled(singular, "", one) or text == filled(singular, "-", one)
}

// What a text has in place of the phrase's {n}, if it has the phrase's other words.
spec fn in_slot(phrase: [u8], text: [u8]) -> [u8]? {
  at = try phrase.find_bytes(`{n}`)
  after = phrase[at + 3..]
  if text.starts_with(phrase[..at]) and text[at..].ends_with(after) {
    text[at..text.size - after.size]
  } else {
    none
  }
}

spec fn all_digits(text: [u8]) -> Bool {
  text.size > 0 and every byte in text { '0' <= byte <= '9' }
}

// Whether a text is written as a label's number is, like "7" or "-0.25".
spec fn is_numeral(text: [u8]) -> Bool {
  (whole, fraction) = (if text.starts_with("-") { text[1..] } else { text }).cut('.')
  all_digits(whole) and if fraction is some(places) { all_digits(places) }
}
