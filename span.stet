// A rung together with the magnitudes that it labels.
import ./grid { Grid, Magnitude, round_reaches }
import ./rung { Rung }

pub data Label {
  text: Text,
  // The rung's position in the ladder's table, from 0.
  rung: Int,
  // Whether the text has a minus sign. The label of 0 never has one.
  is_negative: Bool,
  // The number without its sign or decimal point, so 12 for "1.2 million". It's none if the rung's
  // phrase has no number.
  digits: i128?,
  // Whether the text is the rung's trace wording. If so, the digits are 0 and the quantity isn't.
  is_trace: Bool = false,
  // The least and the greatest quantity that this rung gives this label.
  first: Int,
  last: Int,
}

// Returns the quantity at which a rising count gets another label, or none if no Int does.
pub fn Label.next_change(self) -> Int? {
  claim if @last < Int.max_value() { result == @last + 1 } else { result is none }

  @last.checked_add(1)
}

// Returns the quantity at which a falling count gets another label, or none if no Int does.
pub fn Label.previous_change(self) -> Int? {
  claim if @first > Int.min_value() { result == @first - 1 } else { result is none }

  @first.checked_sub(1)
}

// The magnitudes from `spill_point` up to `threshold` have spilled over from the rung before. A
// span begins with those, unless it has been stretched for a column. The `where` repeats a little
// of `is_valid`, which a caller's `must not panic` can't use.
pub data Span {
  position: Size,
  rung: Rung,
  grid: Grid,
  shows_number: Bool,
  first: Magnitude,
  spill_point: Magnitude,
  threshold: Magnitude,
  last: Magnitude,
} where rung.is_safe_for_arithmetic() and first <= rung.threshold

pub fn magnitude_of(quantity: Int) -> Magnitude { i128(quantity).abs() }

// A magnitude that spilled over counts as the threshold. Otherwise this rung could round it back
// down, and show 0.9M for a quantity that's larger than one shown as 999K.
pub fn Span.counted(self, magnitude: Magnitude) -> Magnitude {
  if @spill_point <= magnitude < @threshold { @threshold } else { magnitude }
}

pub fn Span.mark(self, magnitude: Magnitude) -> i128 { @grid.round(@counted(magnitude)) }

// Returns the amount that a magnitude is shown as, in ticks.
pub fn Span.amount(self, magnitude: Magnitude) -> i128 { @mark(magnitude) * @grid.step }

// Orders the labels of all rungs. A trace comes above zero and below any other amount, whatever its
// step. Amounts are whole numbers of ticks, so doubling them leaves 1 free for it.
pub fn Span.shown_size(self, magnitude: Magnitude) -> i128 {
  amount = @amount(magnitude)
  if amount == 0 and magnitude > 0 and @rung.trace is not none { 1 } else { 2 * amount }
}

pub fn Span.label(self, quantity: Int) -> Label {
  proved require @is_valid() and @holds(quantity)
  claim @gives(quantity, result)

  mark = @mark(magnitude_of(quantity))
  (first, last) = @range_at(quantity, mark)
  is_negative = last < 0
  is_trace = @has_traces_at(mark) and quantity != 0
  Label {
    text: @rung.text(is_negative, mark, is_trace),
    rung: @position,
    is_negative,
    digits: if @shows_number { mark } else { none },
    is_trace,
    first,
    last,
  }
}

// Returns the least and the greatest quantity that have the same label as this one.
pub fn Span.range(self, quantity: Int) -> (Int, Int) {
  proved require @is_valid() and @holds(quantity)

  @range_at(quantity, if @shows_number { @mark(magnitude_of(quantity)) } else { 0 })
}

// Does as `range` does, without rounding the quantity again. A phrase with no number needs no mark.
// It's inline so that a caller's `must not panic` sees where the mark came from.
inline fn Span.range_at(self, quantity: Int, mark: i128) -> (Int, Int) {
  proved require @is_valid() and @holds(quantity)
  proved require if @shows_number { mark == @mark(magnitude_of(quantity)) }
  claim result.0 <= quantity <= result.1 and (result.1 < 0) == @shows_minus(quantity)
  claim every other: Int {
    (result.0 <= other <= result.1) == @is_alike(quantity, other)
  } by {
    round_reaches(@grid, @counted(magnitude_of(other)), @mark(magnitude_of(quantity)))
    round_reaches(@grid, @counted(magnitude_of(other)), @mark(magnitude_of(quantity)) + 1)
  }

  (least, greatest) = @magnitudes_like(magnitude_of(quantity), mark)
  if quantity < 0 and least > 0 { return (Int(-greatest), Int(-least)) }

  // The label of 0 reaches both ways, so it's never "-0". The greatest magnitude is only an
  // Int when it's negative.
  (Int(if least == 0 { -greatest } else { least }), Int(min(greatest, Int.max_value())))
}

// Returns the least and the greatest magnitude that have the same label as this one. It's inline so
// that a caller's `must not panic` sees where the mark came from.
inline fn Span.magnitudes_like(self, magnitude: Magnitude, mark: i128) -> (i128, i128) {
  proved require @is_valid() and @first <= magnitude <= @last
  proved require if @shows_number { mark == @mark(magnitude) }
  claim @first <= result.0 <= magnitude <= result.1 <= @last

  if not @shows_number { return (@first, @last) }

  least = @first_counted_as(@grid.first_reaching(mark))
  beyond = @first_counted_as(@grid.first_reaching(mark + 1))
  if @has_traces_at(mark) {
    return if magnitude == 0 { (0, 0) } else { (max(@first, 1), min(beyond - 1, @last)) }
  }

  (max(least, @first), min(beyond - 1, @last))
}

// Whether the magnitudes at a mark are traces, apart from 0 itself.
fn Span.has_traces_at(self, mark: i128) -> Bool { @rung.trace is not none and mark == 0 }

// Returns the least whole number that counts as `target` or more.
fn Span.first_counted_as(self, target: i128) -> i128 {
  if @spill_point < target <= @threshold { @spill_point } else { target }
}

pub spec fn Span.is_valid(self) -> Bool {
  @rung.can_round()
    and @grid == @rung.grid()
    and @shows_number == @rung.shows_number()
    and (@shows_number or @rung.trace is none)
    and @first <= @spill_point <= @threshold <= @last
    and (@spill_point > 0 or @threshold == 0)
}

pub spec fn Span.holds(self, quantity: Int) -> Bool { @first <= max(quantity, -quantity) <= @last }

pub spec fn Span.shows_trace(self, quantity: Int) -> Bool {
  require @holds(quantity)

  @rung.trace is not none and quantity != 0 and @mark(max(quantity, -quantity)) == 0
}

// A negative quantity has a minus sign, unless its label is that of 0.
pub spec fn Span.shows_minus(self, quantity: Int) -> Bool {
  require @holds(quantity)

  quantity < 0
    and (@first > 0 or (@shows_number and @mark(-quantity) > 0) or @shows_trace(quantity))
}

pub spec fn Span.digits(self, quantity: Int) -> Int? {
  require @holds(quantity)

  if @shows_number { @mark(max(quantity, -quantity)) } else { none }
}

// Whether this span gives two quantities the same sign and digits, and both or neither a trace.
pub spec fn Span.is_alike(self, quantity: Int, other: Int) -> Bool {
  @holds(quantity)
    and @holds(other)
    and @shows_minus(quantity) == @shows_minus(other)
    and @digits(quantity) == @digits(other)
    and @shows_trace(quantity) == @shows_trace(other)
}

// Whether a label is the right one for a quantity. Claims about a column use this and not `label`,
// so that they needn't assume that a call returns.
pub spec fn Span.gives(self, quantity: Int, label: Label) -> Bool {
  require @rung.can_round()

  @holds(quantity)
    and label.rung == @position
    and label.is_negative == @shows_minus(quantity)
    and label.digits == @digits(quantity)
    and label.is_trace == @shows_trace(quantity)
    and label.text
      == @rung.wording(label.is_negative, @mark(max(quantity, -quantity)), label.is_trace)
    and every other: Int {
      (label.first <= other <= label.last) == @is_alike(quantity, other)
    }
}

// Whether two labels have the same parts, from which their text is made.
pub spec fn Label.is_same_as(self, other: Label) -> Bool {
  @rung == other.rung
    and @is_negative == other.is_negative
    and @digits == other.digits
    and @is_trace == other.is_trace
}

pub proof fn alike_in_between(own: Span, low: Int, middle: Int, high: Int) {
  require own.is_valid()
  claim if low <= middle <= high and own.is_alike(low, high) { own.is_alike(middle, high) }
}
