// Says what text a rung should give, and proves that different numbers get different texts.
part of rung

// The text for a sign and some digits: the number to this rung's precision, in the singular if it's
// exactly one, and otherwise in the phrase. A trace has the smallest step in its own wording.
pub spec fn Rung.wording(self, is_negative: Bool, digits: Int, is_trace: Bool) -> [u8] {
  require 0 <= @precision <= max_precision

  if is_trace and @trace is some(trace) {
    return trace_text(trace, sign_text(is_negative), @precision)
  }

  number = fixed_point_text(digits, @precision)
  if @singular is some(singular) and digits == 10.power(@precision) {
    filled(singular, sign_text(is_negative), number)
  } else {
    filled(@phrase, sign_text(is_negative), number)
  }
}

// Whether a text is the phrase with a zero in it, of either sign.
pub spec fn Rung.reads_as_zero(self, text: [u8]) -> Bool {
  zero = fixed_point_text(0, @precision)
  text == filled(@phrase, "", zero) or text == filled(@phrase, "-", zero)
}

// How many digits are in the text of a number, at this rung's precision.
pub spec fn Rung.digit_count(self, digits: Int) -> Int {
  fixed_point_text(digits, @precision).count(byte => '0' <= byte <= '9')
}

spec fn sign_text(is_negative: Bool) -> [u8] {
  if is_negative { "-" } else { "" }
}

// The signed number takes the place of the first {n}. If there's none, the sign goes in front.
spec fn filled(phrase: [u8], sign: [u8], number: [u8]) -> [u8] {
  at = phrase.find_bytes(`{n}`) else return sign + phrase
  phrase[..at] + sign + number + phrase[at + 3..]
}

spec fn trace_text(trace: [u8], sign: [u8], precision: Int) -> [u8] {
  sign + filled(trace, "", fixed_point_text(1, precision))
}

pub spec fn Rung.has_clear_wording(self) -> Bool { @has_clear_singular() and @has_clear_trace() }

// Whether the singular, if there is one, stands for a number and is never the text of another.
spec fn Rung.has_clear_singular(self) -> Bool {
  opaque

  claim if result { @singular is none or @phrase.contains(`{n}`) }

  singular = @singular else return true
  @phrase.contains(`{n}`)
    and not @spells_another_number(singular, "")
    and not @spells_another_number(singular, "-")
}

// What the singular has in place of the phrase's {n}, if it has the phrase's other words, and that
// isn't just its own number.
spec fn Rung.stand_in(self, singular: [u8], sign: [u8]) -> [u8]? {
  one = fixed_point_text(pow10(@precision), @precision)
  found = try in_slot(@phrase, filled(singular, sign, one))
  if found == sign + one or found == sign + "1" { none } else { found }
}

spec fn Rung.differs_only_in_slot(self, singular: [u8], sign: [u8]) -> Bool {
  @stand_in(singular, sign) is not none
}

spec fn Rung.spells_another_number(self, singular: [u8], sign: [u8]) -> Bool {
  @stand_in(singular, sign) is some(found) and is_numeral(found)
}

// Whether the trace wording, if there is one, stands for a number and is never the text of one.
spec fn Rung.has_clear_trace(self) -> Bool {
  opaque

  claim if result { @trace is none or @phrase.contains(`{n}`) }

  trace = @trace else return true
  @phrase.contains(`{n}`)
    and not @could_be_a_number(trace_text(trace, "", @precision))
    and not @could_be_a_number(trace_text(trace, "-", @precision))
}

spec fn Rung.could_be_a_number(self, text: [u8]) -> Bool {
  (in_slot(@phrase, text) is some(found) and is_numeral(found)) or @is_singular_text(text)
}

// Whether a trace's text has the phrase's other words, or is the singular's.
spec fn Rung.trace_resembles_a_number(self, is_negative: Bool) -> Bool {
  trace = @trace else return false
  text = trace_text(trace, sign_text(is_negative), @precision)
  in_slot(@phrase, text) is not none or @is_singular_text(text)
}

spec fn Rung.is_singular_text(self, text: [u8]) -> Bool {
  singular = @singular else return false
  one = fixed_point_text(pow10(@precision), @precision)
  text == filled(singular, "", one) or text == filled(singular, "-", one)
}

// What a text has in place of the phrase's {n}, if it has the phrase's other words.
spec fn in_slot(phrase: [u8], text: [u8]) -> [u8]? {
  at = try phrase.find_bytes(`{n}`)
  after = phrase[at + 3..]
  if text.starts_with(phrase[..at]) and text[at..].ends_with(after) {
    text[at..text.size - after.size]
  } else {
    none
  }
}

spec fn all_digits(text: [u8]) -> Bool {
  text.size > 0 and every byte in text { '0' <= byte <= '9' }
}

// Whether a text is written as a label's number is, like "7" or "-0.25".
spec fn is_numeral(text: [u8]) -> Bool {
  (whole, fraction) = (if text.starts_with("-") { text[1..] } else { text }).cut('.')
  all_digits(whole) and if fraction is some(places) { all_digits(places) }
}

pub proof fn wordings_differ(rung: Rung, a_negative: Bool, a: Int, b_negative: Bool, b: Int) {
  require rung.has_valid_numbers() and rung.has_clear_wording() and a >= 0 and b >= 0
  claim (rung.wording(a_negative, a, false) == rung.wording(b_negative, b, false))
    == (a_negative == b_negative and (a == b or not rung.phrase.contains(`{n}`)))

  one = 10.power(rung.precision)
  if rung.singular is not none and a == one and b != one {
    singular_differs(rung, a_negative, b_negative, b)
  } else if rung.singular is not none and a != one and b == one {
    singular_differs(rung, b_negative, a_negative, a)
  }
}

// A trace's text is never that of a number, or of the trace with the other sign.
pub proof fn trace_differs(rung: Rung, sign: Bool, is_negative: Bool, digits: Int) {
  require rung.has_valid_numbers() and rung.has_clear_wording() and rung.trace is not none
  require digits >= 0
  claim rung.wording(sign, 0, true) != rung.wording(is_negative, digits, false)
  claim rung.wording(sign, 0, true) != rung.wording(not sign, 0, true)

  prove pow10(rung.precision) == 10.power(rung.precision)

  slot_reads_back(rung.phrase, sign_text(is_negative), fixed_point_text(digits, rung.precision))
  number_is_numeral(is_negative, digits, rung.precision)
}

spec fn number_text(is_negative: Bool, digits: Int, precision: Int) -> [u8] {
  sign_text(is_negative) + fixed_point_text(digits, precision)
}

proof fn number_is_numeral(is_negative: Bool, digits: Int, precision: Int) {
  require digits >= 0, 0 <= precision <= max_precision
  claim is_numeral(number_text(is_negative, digits, precision))
}

proof fn numbers_differ(a_negative: Bool, a: Int, b_negative: Bool, b: Int, precision: Int) {
  require a >= 0, b >= 0, 0 <= precision <= max_precision
  claim if number_text(a_negative, a, precision) == number_text(b_negative, b, precision) {
    a_negative == b_negative and a == b
  }
}

proof fn slot_reads_back(phrase: [u8], sign: [u8], number: [u8]) {
  require phrase.contains(`{n}`)
  claim in_slot(phrase, filled(phrase, sign, number)) == some(sign + number)
}

// If the two texts were the same, the singular would spell that number in the phrase's slot.
proof fn singular_differs(rung: Rung, sign: Bool, is_negative: Bool, digits: Int) {
  require rung.has_valid_numbers() and rung.has_clear_wording() and rung.singular is not none
  require digits >= 0 and digits != 10.power(rung.precision)
  claim rung.wording(sign, 10.power(rung.precision), false)
    != rung.wording(is_negative, digits, false)

  prove pow10(rung.precision) == 10.power(rung.precision)

  slot_reads_back(rung.phrase, sign_text(is_negative), fixed_point_text(digits, rung.precision))
  number_is_numeral(is_negative, digits, rung.precision)
  numbers_differ(is_negative, digits, sign, pow10(rung.precision), rung.precision)
}

pub proof fn larger_has_no_fewer_digits(rung: Rung, low: Int, high: Int) {
  require rung.has_valid_numbers() and 0 <= low <= high
  claim rung.digit_count(low) <= rung.digit_count(high)

  digits_are_whole_and_places(rung, low)   // Both have the same places,
  digits_are_whole_and_places(rung, high)  // so only their whole parts are compared.
  larger_prints_no_shorter(low / pow10(rung.precision), high / pow10(rung.precision))
}

proof fn digits_are_whole_and_places(rung: Rung, digits: Int) {
  require rung.has_valid_numbers() and digits >= 0
  claim rung.digit_count(digits)
    == signed_decimal(digits / pow10(rung.precision)).size + rung.precision
}

proof fn larger_prints_no_shorter(low: Int, high: Int) {
  require 0 <= low <= high
  claim signed_decimal(low).size <= signed_decimal(high).size

  if low >= 10 { larger_prints_no_shorter(low / 10, high / 10) }
}
