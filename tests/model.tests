// A slow version of the specification, which shares no code with the package. It rounds by looking
// at remainders, and climbs the ladder one rung at a time.
import ladder { InvalidRung, Rung }

pub data Reading { rung: Int, text: Text }

pub fn rounded(rung: Rung, magnitude: i128) -> i128 {
  scaled = magnitude * 10.pow(rung.precision)
  whole = scaled / rung.divisor
  twice_left = 2 * (scaled % rung.divisor)
  goes_up = match rung.rounding {
    :down => false
    :up => twice_left > 0
    :half_up => twice_left >= rung.divisor
    :half_down => twice_left > rung.divisor
    :half_even => twice_left > rung.divisor or (twice_left == rung.divisor and whole % 2 == 1)
  }

  if goes_up { whole + 1 } else { whole }
}

// Returns the rung that a quantity ends on, and the magnitude that it's shown from.
pub fn climb(rungs: [Rung], quantity: Int) -> (Int, i128) {
  var at = 0, magnitude = i128(quantity).abs()
  while at + 1 < rungs.size {
    rung = rungs[at]
    next = i128(rungs[at + 1].threshold)
    rounds_up_to_next = rounded(rung, magnitude) * rung.divisor >= next * 10.pow(rung.precision)
    if magnitude < next and not rounds_up_to_next { break }
    magnitude = max(magnitude, next)
    at += 1
  }

  (at, magnitude)
}

pub fn reading(rungs: [Rung], quantity: Int) -> Reading {
  (at, magnitude) = climb(rungs, quantity)
  looks_like_zero = at == 0 and wording(rungs[0], "", magnitude) == wording(rungs[0], "", 0)
  sign = if quantity < 0 and not looks_like_zero { "-" } else { "" }
  Reading { rung: at, text: wording(rungs[at], sign, magnitude) }
}

fn is_trace(rung: Rung, magnitude: i128) -> Bool {
  rung.trace is not none and magnitude != 0 and rounded(rung, magnitude) == 0
}

pub fn wording(rung: Rung, sign: Str, magnitude: i128) -> Text {
  digits = if is_trace(rung, magnitude) { 1 } else { rounded(rung, magnitude) }
  var number = "{digits}".pad_start(rung.precision + 1, '0')
  if rung.precision > 0 { number.insert(number.size - rung.precision, ".") }

  if rung.trace is some(trace) and is_trace(rung, magnitude) {
    return sign + trace.replace(`{n}`, number)
  }

  phrase = if digits == 10.pow(rung.precision) {
    rung.singular else rung.phrase
  } else {
    rung.phrase
  }

  if phrase.contains(`{n}`) { phrase.replace(`{n}`, sign + number) } else { sign + phrase }
}

// Whether every rung is used, no amount is less than the one before and no zero follows a trace,
// going by the quantities up to the last threshold. Beyond it there's only one rung.
pub fn is_sound(rungs: [Rung]) -> Bool {
  var used = Set<Int>(), numerator = i128(0), denominator = 1, was_trace = false
  for quantity in 0..=rungs[rungs.size - 1].threshold {
    (at, magnitude) = climb(rungs, quantity)
    used.add(at)
    amount = rounded(rungs[at], magnitude) * rungs[at].divisor
    scale = 10.pow(rungs[at].precision)
    if amount * denominator < numerator * scale { return false }
    if was_trace and amount == 0 and not is_trace(rungs[at], magnitude) { return false }
    was_trace = is_trace(rungs[at], magnitude)
    numerator = amount
    denominator = scale
  }

  used.size == rungs.size
}

// Returns the first reason to refuse a table of well-formed rungs. Unlike `is_sound`, it only looks
// at the two sides of each boundary, so its thresholds can be huge.
pub fn refusal(rungs: [Rung]) -> InvalidRung? {
  for position, rung in rungs {
    if climb(rungs[position..], rung.threshold).0 > 0 {
      return InvalidRung { position, flaw: :never_used }
    }

    if position == 0 { continue }

    // Bisects for the last quantity that stays on the rung before.
    before = rungs[position - 1]
    var stays = before.threshold, leaves = rung.threshold
    while leaves - stays > 1 {
      middle = stays + (leaves - stays) / 2
      if climb([before, rung], middle).0 == 0 { stays = middle } else { leaves = middle }
    }

    if shown_amount(rung, rung.threshold) < shown_amount(before, stays) {
      return InvalidRung { position, flaw: :steps_backward }
    }
  }

  none
}

// The amount that a magnitude is shown as, times 10^18, and then whether it's a trace above that.
fn shown_amount(rung: Rung, magnitude: Int) -> (i128, Bool) {
  (rounded(rung, magnitude) * rung.divisor * 10.pow(18 - rung.precision), is_trace(rung, magnitude))
}

pub data Offer { rung: Int, precision: Int }

// Returns a quantity's text in a column, or none if the offer's rung would be untrue of it.
pub fn column_text(rungs: [Rung], offer: Offer, quantity: Int) -> Text? {
  rung = Rung { ..rungs[offer.rung], precision: offer.precision }
  (own, climbed) = climb(rungs, quantity)
  if not rung.phrase.contains(`{n}`) {
    return if own == offer.rung { reading(rungs, quantity).text } else { none }
  }

  is_as_alone = own == offer.rung and offer.precision == rungs[own].precision
  magnitude = if is_as_alone { climbed } else { i128(quantity).abs() }
  looks_like_zero = wording(rung, "", magnitude) == wording(rung, "", 0)
  wording(rung, if quantity < 0 and not looks_like_zero { "-" } else { "" }, magnitude)
}

// Whether no cell has more digits than the limit. The phrases in generated tables have no digits
// of their own, so those in a text are its number's, once the other wordings are taken away.
fn fits(rungs: [Rung], offer: Offer, quantities: [Int], limit: Int?) -> Bool {
  most = limit else return true
  plain = rungs.map(rung => Rung { ..rung, singular: none, trace: none })
  texts = quantities.filter_map(quantity => column_text(plain, offer, quantity))
  texts.all(text => text.bytes.count(byte => byte.is_digit()) <= most)
}

// Returns the precisions that a rung offers, from the lowest.
fn precisions(rungs: [Rung], at: Int, quantities: [Int], limit: Int?) -> List<Int> {
  rung = rungs[at]
  own = rung.precision
  (fewest, most) = if rung.phrase.contains(`{n}`) {
    (rung.fewest_places else own, rung.most_places else own)
  } else {
    (own, own)
  }

  fitting = List
    .filled_by(most - fewest + 1, i => fewest + i)
    .filter(precision => fits(rungs, Offer { rung: at, precision }, quantities, limit))
  lower = if fitting.has(own) { none } else { fitting.filter(precision => precision < own).max() }
  fitting.filter(precision => precision >= own or precision == lower)
}

// Tries every offer in order of preference, and keeps the first with the most different texts.
pub fn column_offer(rungs: [Rung], quantities: [Int], limit: Int?) -> Offer? {
  usual = quantities.map(quantity => climb(rungs, quantity).0).max() else 0
  var order = List<Int>()
  for at in reverse 0..=usual { order.push(at) }
  for at in usual + 1..rungs.size { order.push(at) }

  var best: Offer? = none
  var most = -1
  for at in order {
    for precision in precisions(rungs, at, quantities, limit) {
      offer = Offer { rung: at, precision }
      texts = quantities.filter_map(quantity => column_text(rungs, offer, quantity))
      if texts.size == quantities.size and Set.of(texts).size > most {
        best = offer
        most = Set.of(texts).size
      }
    }
  }

  best
}
