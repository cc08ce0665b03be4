// Rounds magnitudes to evenly spaced marks, and finds where the rounding moves to the next mark.
//
// Marks can fall between whole numbers, so they're measured in ticks, of which there are 10^18 to
// a whole number. That makes every precision exact, and lets the marks of two grids be compared.

// Each mode treats a negative quantity as it does the positive one, so `down` is toward zero.
pub type Rounding = down | up | half_up | half_down | half_even

// The most decimal places for which any Int's ticks fit in an i128, with room to round up.
pub const max_precision = 18

pub const ticks_per_whole: i128 = 1_000_000_000_000_000_000

// The magnitude of the most negative Int, which doesn't fit in one.
pub const max_magnitude: i128 = 1 << 63

pub type Magnitude = i128 where 0 <= it <= max_magnitude

// Mark n lies at n * step ticks.
pub data Grid { step: i128, rounding: Rounding } where 1 <= step <= max_magnitude * ticks_per_whole

// The grid of a number that's divided by `divisor` and shown to `precision` decimal places.
pub fn Grid.new(divisor: Int, precision: Int, rounding: Rounding) -> Grid {
  require divisor >= 1, 0 <= precision <= max_precision

  Grid { step: i128(divisor) * 10.pow(max_precision - precision), rounding }
}

// Returns the mark that a magnitude rounds to.
pub fn Grid.round(self, magnitude: Magnitude) -> i128 {
  claim result >= 0 and result * @step < magnitude * ticks_per_whole + @step
  claim @reaches(magnitude, result) and not @reaches(magnitude, result + 1)

  ticks = magnitude * ticks_per_whole
  below = ticks / @step
  if ticks >= @boundary(below + 1) { below + 1 } else { below }
}

// Returns the least whole number that rounds to `mark` or beyond. For mark 0, it may be negative.
pub fn Grid.first_reaching(self, mark: i128) -> i128 {
  require @has_mark(mark)
  claim @reaches(result, mark) and not @reaches(result - 1, mark)

  (@boundary(mark) + ticks_per_whole - 1).floor_div(ticks_per_whole)
}

// Returns the least magnitude that either is the threshold or rounds to at least as much.
pub fn Grid.spill_point(self, threshold: Magnitude) -> i128 {
  claim result <= threshold and (threshold == 0 or result >= 1)

  mark = (threshold * ticks_per_whole + @step - 1) / @step
  min(threshold, @first_reaching(mark))
}

// Returns the first tick that rounds to `mark`.
fn Grid.boundary(self, mark: i128) -> i128 {
  require @has_mark(mark)

  takes_tie = @step / 2
  leaves_tie = (@step - 1) / 2
  reach = match @rounding {
    :down => 0
    :up => @step - 1
    :half_up => takes_tie
    :half_down => leaves_tie
    :half_even => if mark % 2 == 0 { takes_tie } else { leaves_tie }
  }

  mark * @step - reach
}

// The grid ends where no magnitude rounds to a later mark, or needs the boundary of one.
fn Grid.has_mark(self, mark: i128) -> Bool {
  0 <= mark <= max_magnitude * ticks_per_whole / @step + 2
}

// Whether a magnitude rounds to `mark` or beyond.
pub spec fn Grid.reaches(self, magnitude: Int, mark: Int) -> Bool {
  shortfall = mark * @step - magnitude * ticks_per_whole
  match @rounding {
    :down => shortfall <= 0
    :up => shortfall < @step
    :half_up => 2 * shortfall <= @step
    :half_down => 2 * shortfall < @step
    :half_even => 2 * shortfall < @step or (2 * shortfall == @step and mark % 2 == 0)
  }
}

// Rounding and `reaches` agree about every mark, and not just the nearest.
pub proof fn round_reaches(grid: Grid, magnitude: Magnitude, mark: Int) {
  claim grid.reaches(magnitude, mark) == (grid.round(magnitude) >= mark)
}

pub proof fn round_keeps_order(grid: Grid, low: Magnitude, high: Magnitude) {
  require low <= high
  claim grid.round(low) <= grid.round(high)
  claim grid.round(low) * grid.step <= grid.round(high) * grid.step
}

pub proof fn spills_from_spill_point(grid: Grid, threshold: Magnitude, magnitude: Magnitude) {
  claim (magnitude >= grid.spill_point(threshold))
    == (magnitude >= threshold or grid.round(magnitude) * grid.step >= threshold * ticks_per_whole)
}
