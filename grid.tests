fn marks(rounding: Rounding, magnitudes: [Int]) -> List<i128> {
  magnitudes.map(magnitude => Grid.new(10, 0, rounding).round(magnitude))
}

test "each mode rounds ties and their neighbors its own way" {
  magnitudes = [0, 10, 11, 14, 15, 16, 19, 25]
  expect marks(:down, magnitudes) == [0, 1, 1, 1, 1, 1, 1, 2]
  expect marks(:up, magnitudes) == [0, 1, 2, 2, 2, 2, 2, 3]
  expect marks(:half_up, magnitudes) == [0, 1, 1, 1, 2, 2, 2, 3]
  expect marks(:half_down, magnitudes) == [0, 1, 1, 1, 1, 2, 2, 2]
  expect marks(:half_even, magnitudes) == [0, 1, 1, 1, 2, 2, 2, 2]
}

test "precision adds decimal places, even beyond what an Int holds" {
  expect Grid.new(3, 2, :half_up).round(2) == 67
  expect Grid.new(1, 18, :up).round(max_magnitude) == max_magnitude * ticks_per_whole
}

test "first_reaching is where the rounding changes" {
  grid = Grid.new(each(1, 2, 7, 40), each(0, 1), each(Rounding.all))
  for mark in 1..30 {
    first = grid.first_reaching(mark)
    expect grid.round(first - 1) < mark <= grid.round(first)
  }
}

test "values spill from where they round up to the threshold" {
  expect Grid.new(1000, 0, :half_up).spill_point(1_000_000) == 999_500
  expect Grid.new(1000, 1, :half_up).spill_point(1_000_000) == 999_950
  expect Grid.new(1000, 0, :up).spill_point(1_000_000) == 999_001
  expect Grid.new(1000, 0, :down).spill_point(1_000_000) == 1_000_000
}

test "a threshold between two marks can be passed by rounding" {
  expect Grid.new(10, 0, :half_up).spill_point(98) == 95
  expect Grid.new(10, 0, :half_up).spill_point(92) == 92
}
