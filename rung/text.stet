// Makes a label's text from a rung's wording and a number.
part of rung

// Words a number that's given without its decimal point, so that 12 is 1.2 at a precision of 1.
// The caller says whether it's a trace, since that depends on the quantity.
internal fn Rung.text(self, is_negative: Bool, digits: i128, is_trace: Bool) -> Text {
  require 0 <= @precision <= max_precision, digits >= 0
  claim result == @wording(is_negative, digits, is_trace)

  sign = if is_negative { "-" } else { "" }
  if is_trace and @trace is some(trace) { return fill_trace(trace, sign, @precision) }

  number = decimal(digits, @precision)
  if @singular is some(singular) and digits == 10.pow(@precision) {
    fill(singular, sign, number)
  } else {
    fill(@phrase, sign, number)
  }
}

// Counts a number's digits on both sides of its point, even if other wording stands in for it.
internal fn Rung.width(self, digits: i128) -> Int {
  require 0 <= @precision <= max_precision, digits >= 0
  claim result == @digit_count(digits)

  decimal(digits, @precision).bytes.count(byte => byte.is_digit())
}

// A phrase with no number still gets the sign, or -2 years would read the same as 2 years.
fn fill(phrase: Str, sign: Str, number: Str) -> Text {
  claim result == filled(phrase, sign, number)

  (before, after) = phrase.cut_text(slot)
  if after is some(suffix) { "{before}{sign}{number}{suffix}" } else { "{sign}{phrase}" }
}

// The sign goes in front of the whole wording, since "<-0.1" would say that it's below -0.1.
fn fill_trace(trace: Str, sign: Str, precision: Int) -> Text {
  require 0 <= precision <= max_precision
  claim result == trace_text(trace, sign, precision)

  (before, after) = trace.cut_text(slot)
  suffix = after else return "{sign}{trace}"
  "{sign}{before}{decimal(1, precision)}{suffix}"
}

fn decimal(digits: i128, precision: Int) -> Text {
  require 0 <= precision <= max_precision, digits >= 0
  claim result == fixed_point_text(digits, precision)

  if precision == 0 { return "{digits}" }
  one = 10.pow(precision)
  "{digits / one}.{Int(digits % one).zero_pad(precision)}"
}
