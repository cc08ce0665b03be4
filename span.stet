// A rung together with the magnitudes that it labels.
import ./grid { Grid, Magnitude }
import ./rung { Rung }

pub data Label {
  text: Text,
  // The rung's position in the ladder's table, from 0.
  rung: Int,
  // Whether the text has a minus sign. The label of 0 never has one.
  is_negative: Bool,
  // The number without its sign or decimal point, so 12 for "1.2 million". It's none if the rung's
  // phrase has no number.
  digits: i128?,
  // The least and the greatest quantity that this rung gives this label.
  first: Int,
  last: Int,
}

// Returns the quantity at which a rising count gets another label, or none if no Int does.
pub fn Label.next_change(self) -> Int? { @last.checked_add(1) }

// Returns the quantity at which a falling count gets another label, or none if no Int does.
pub fn Label.previous_change(self) -> Int? { @first.checked_sub(1) }

// The magnitudes from `first` up to `threshold` have spilled over from the rung before.
pub data Span {
  position: Int,
  rung: Rung,
  grid: Grid,
  first: Magnitude,
  threshold: Magnitude,
  last: Magnitude,
}

pub fn magnitude_of(quantity: Int) -> Magnitude { i128(quantity).abs() }

// A magnitude that spilled over counts as the threshold. Otherwise this rung could round it back
// down, and show 0.9M for a quantity that's larger than one shown as 999K.
pub fn Span.mark(self, magnitude: Magnitude) -> i128 { @grid.round(max(magnitude, @threshold)) }

// Returns the amount that a magnitude is shown as, in ticks.
pub fn Span.amount(self, magnitude: Magnitude) -> i128 { @mark(magnitude) * @grid.step }

pub fn Span.label(self, quantity: Int) -> Label {
  mark = @mark(magnitude_of(quantity))
  shows_number = @rung.shows_number()
  (least, greatest) = if shows_number { @magnitudes_at(mark) } else { (@first, @last) }

  // The label of 0 reaches both ways, so that there's no "-0".
  is_negative = quantity < 0 and least > 0
  first = if is_negative or least == 0 { -greatest } else { least }
  last = if is_negative { -least } else { greatest }

  Label {
    text: @rung.text(is_negative, mark),
    rung: @position,
    is_negative,
    digits: if shows_number { mark } else { none },
    first: Int(first),
    // The greatest magnitude is only an Int when it's negative.
    last: Int(min(last, Int.max_value())),
  }
}

// Returns the least and the greatest of this span's magnitudes that have a mark.
fn Span.magnitudes_at(self, mark: i128) -> (i128, i128) {
  start = @grid.first_reaching(mark)
  least = if start <= @threshold { @first } else { start }
  (least, min(@grid.first_reaching(mark + 1) - 1, @last))
}
