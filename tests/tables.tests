// Ladders and rungs that several tests use.
import ladder { Ladder, Rounding, Rung }

pub const minute = 60
pub const hour = 60 * minute
pub const day = 24 * hour

pub fn counts(rounding: Rounding = :half_up) -> Ladder {
  Ladder.new([
    Rung { threshold: 0, phrase: `{n}` },
    Rung { threshold: 1000, divisor: 1000, rounding, phrase: `{n}K` },
    Rung {
      threshold: 1_000_000,
      divisor: 1_000_000,
      precision: 1,
      rounding,
      phrase: `{n} million`,
    },
  ])
}

pub fn ages() -> Ladder {
  Ladder.new([
    Rung { threshold: 0, phrase: "under a minute" },
    Rung {
      threshold: minute,
      divisor: minute,
      phrase: `{n} minutes ago`,
      singular: "a minute ago",
    },
    Rung { threshold: hour, divisor: hour, phrase: `{n} hours ago`, singular: "an hour ago" },
    Rung { threshold: day, phrase: "over a day ago" },
  ])
}

// The ladder in the README's example.
pub fn short_counts() -> Ladder {
  Ladder.new([
    Rung { threshold: 0, phrase: `{n}` },
    Rung { threshold: 1000, divisor: 1000, phrase: `{n}K` },
    Rung { threshold: 1_000_000, divisor: 1_000_000, precision: 1, most_places: 3, phrase: `{n}M` },
  ])
}

pub fn counts_with_places() -> Ladder {
  fine = Rung { threshold: 0, precision: 1, fewest_places: 0, most_places: 3, phrase: "" }
  Ladder.new([
    Rung { threshold: 0, phrase: `{n}` },
    Rung { threshold: 1000, divisor: 1000, most_places: 2, phrase: `{n}K` },
    Rung { ..fine, threshold: 1_000_000, divisor: 1_000_000, phrase: `{n}M` },
    Rung { ..fine, threshold: 1_000_000_000, divisor: 1_000_000_000, phrase: `{n}B` },
  ])
}

pub fn durations_with_places() -> Ladder {
  Ladder.new([
    Rung { threshold: 0, phrase: "under a minute" },
    Rung { threshold: minute, divisor: minute, phrase: `{n} minutes` },
    Rung {
      threshold: hour,
      divisor: hour,
      most_places: 2,
      rounding: :down,
      phrase: `{n} hours`,
      singular: "an hour",
    },
  ])
}

pub fn sizes() -> Ladder {
  Ladder.new([
    Rung { threshold: 0, phrase: `{n} B` },
    Rung { threshold: 1000, divisor: 1000, precision: 1, phrase: `{n} kB` },
    Rung {
      threshold: 1_000_000,
      divisor: 1_000_000,
      precision: 1,
      fewest_places: 0,
      most_places: 2,
      phrase: `{n} MB`,
      trace: `<{n} MB`,
    },
  ])
}

pub fn quintillions() -> Ladder {
  Ladder.new([Rung { threshold: 0, divisor: 10.pow(18), most_places: 18, phrase: `{n}` }])
}

pub fn few_or_many() -> Ladder {
  Ladder.new([Rung { threshold: 0, phrase: "few" }, Rung { threshold: 5, phrase: "many" }])
}

pub fn distances(rounding: Rounding = :half_up) -> Ladder {
  row = Rung { threshold: 0, divisor: 1000, precision: 1, rounding, phrase: `{n} km` }
  Ladder.new([Rung { ..row, trace: `under {n} km` }])
}

pub fn minutes_with_trace(trace: Str) -> Ladder {
  row = Rung { threshold: 0, divisor: 60, phrase: `{n} minutes`, singular: "a minute" }
  Ladder.new([Rung { ..row, trace }])
}

// A rung that shows just its number.
pub fn rung(threshold: Int, divisor: Int = 1, rounding: Rounding = :half_up) -> Rung {
  Rung { threshold, divisor, rounding, phrase: `{n}` }
}
