// Finds wording that could be mistaken for a rung's phrase with a number in it.
part of rung

// Whether the singular could be taken for the phrase with some other number in it.
fn Rung.is_ambiguous_singular(self, singular: Str, sign: Str, precision: Int) -> Bool {
  require 0 <= precision <= max_precision
  claim if @with_precision(precision).spells_another_number(singular, sign) { result }
  claim if result {
    @with_precision(precision).differs_only_in_slot(singular, sign)
  }

  one = decimal(10.pow(precision), precision)
  text = fill(singular, sign, one)
  number = match_slot(@phrase, text) else return false
  is_number(number) and number != "{sign}{one}" and number != "{sign}1"
}

// Whether a trace's text could be taken for the phrase with any number in it, or is the singular's.
fn Rung.is_ambiguous_trace(self, text: Str, precision: Int) -> Bool {
  require 0 <= precision <= max_precision
  claim if @with_precision(precision).could_be_a_number(text) { result }
  claim if result {
    in_slot(@phrase, text) is not none or @with_precision(precision).is_singular_text(text)
  }

  if match_slot(@phrase, text) is some(number) and is_number(number) { return true }

  singular = @singular else return false
  one = decimal(10.pow(precision), precision)
  text == fill(singular, "", one) or text == fill(singular, "-", one)
}

// Returns what a text has in place of the phrase's {n}, or none if their other words differ. It
// compares bytes, since a proof about where characters begin is too hard for callers to repeat.
fn match_slot(phrase: Str, text: [u8]) -> [u8]? {
  claim result == in_slot(phrase, text)

  (before, after) = phrase.cut_text(slot)
  text.strip_prefix(before)?.strip_suffix(try after)
}

// A float covers other spellings, such as "+.5" and "1e3". The kind that a label has is looked for
// directly, since that can be proved for any number of digits.
fn is_number(text: [u8]) -> Bool {
  claim if is_numeral(text) { result }

  (whole, fraction) = (text.strip_prefix("-") else text).cut('.')
  (is_digits(whole) and is_digits(fraction else "0")) or text.to_float() is not none
}

fn is_digits(text: [u8]) -> Bool { not text.is_empty() and text.all(byte => byte.is_digit()) }
