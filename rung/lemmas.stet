// Proves that a rung's grid rounds as specified, and that different numbers get different texts.
part of rung

pub proof fn grid_rounds_as_specified(rung: Rung, magnitude: Magnitude) {
  require rung.can_round()
  claim rung.grid().round(magnitude) == rung.rounded(magnitude)

  grid = rung.grid()
  digits = rung.rounded(magnitude)
  prove grid.reaches(magnitude, digits) and not grid.reaches(magnitude, digits + 1) by {
    cases rung.precision
  }
}

pub proof fn wordings_differ(rung: Rung, a_negative: Bool, a: Int, b_negative: Bool, b: Int) {
  require rung.can_round() and rung.has_clear_wording() and a >= 0 and b >= 0
  claim (rung.wording(a_negative, a, false) == rung.wording(b_negative, b, false))
    == (a_negative == b_negative and (a == b or not rung.phrase.contains(`{n}`)))

  one = 10.power(rung.precision)
  if rung.singular is not none and a == one and b != one {
    singular_differs(rung, a_negative, b_negative, b)
  } else if rung.singular is not none and a != one and b == one {
    singular_differs(rung, b_negative, a_negative, a)
  }
}

// A trace's text is never that of a number, or of the trace with the other sign.
pub proof fn trace_differs(rung: Rung, sign: Bool, is_negative: Bool, digits: Int) {
  require rung.can_round() and rung.has_clear_wording() and rung.trace is not none
  require digits >= 0
  claim rung.wording(sign, 0, true) != rung.wording(is_negative, digits, false)
  claim rung.wording(sign, 0, true) != rung.wording(not sign, 0, true)

  prove pow10(rung.precision) == 10.power(rung.precision)

  slot_reads_back(rung.phrase, sign_text(is_negative), fixed_point_text(digits, rung.precision))
  number_is_numeral(is_negative, digits, rung.precision)
}

pub proof fn larger_has_no_fewer_digits(rung: Rung, low: Int, high: Int) {
  require rung.can_round() and 0 <= low <= high
  claim rung.digit_count(low) <= rung.digit_count(high)

  digits_are_whole_and_places(rung, low)   // Both have the same places,
  digits_are_whole_and_places(rung, high)  // so only their whole parts are compared.
  larger_prints_no_shorter(low / pow10(rung.precision), high / pow10(rung.precision))
}

proof fn number_is_numeral(is_negative: Bool, digits: Int, precision: Int) {
  require digits >= 0, 0 <= precision <= max_precision
  claim is_numeral(number_text(is_negative, digits, precision))
}

proof fn numbers_differ(a_negative: Bool, a: Int, b_negative: Bool, b: Int, precision: Int) {
  require a >= 0, b >= 0, 0 <= precision <= max_precision
  claim if number_text(a_negative, a, precision) == number_text(b_negative, b, precision) {
    a_negative == b_negative and a == b
  }
}

proof fn slot_reads_back(phrase: [u8], sign: [u8], number: [u8]) {
  require phrase.contains(`{n}`)
  claim in_slot(phrase, filled(phrase, sign, number)) == some(sign + number)
}

// If the two texts were the same, the singular would spell that number in the phrase's slot.
proof fn singular_differs(rung: Rung, sign: Bool, is_negative: Bool, digits: Int) {
  require rung.can_round() and rung.has_clear_wording() and rung.singular is not none
  require digits >= 0 and digits != 10.power(rung.precision)
  claim rung.wording(sign, 10.power(rung.precision), false)
    != rung.wording(is_negative, digits, false)

  prove pow10(rung.precision) == 10.power(rung.precision)

  slot_reads_back(rung.phrase, sign_text(is_negative), fixed_point_text(digits, rung.precision))
  number_is_numeral(is_negative, digits, rung.precision)
  numbers_differ(is_negative, digits, sign, pow10(rung.precision), rung.precision)
}

proof fn digits_are_whole_and_places(rung: Rung, digits: Int) {
  require rung.can_round() and digits >= 0
  claim rung.digit_count(digits)
    == signed_decimal(digits / pow10(rung.precision)).size + rung.precision
}

proof fn larger_prints_no_shorter(low: Int, high: Int) {
  require 0 <= low <= high
  claim signed_decimal(low).size <= signed_decimal(high).size

  if low >= 10 { larger_prints_no_shorter(low / 10, high / 10) }
}
