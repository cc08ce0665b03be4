// Makes tables of well-formed rungs from a test's generated values.
import ladder { Rounding, Rung }

pub type Wording = plain | with_singular | no_number
pub type Trace = absent | with_step | in_words
pub type Small = Int where 1 <= it <= 40
pub type FewPlaces = Int where 0 <= it <= 2
pub type Positive = Int where it >= 1
pub type Places = Int where 0 <= it <= 18

// `width` is the distance to the next threshold. `fewer` and `more` are counted from the precision.
pub data SmallRow {
  width: Small,
  divisor: Small,
  precision: FewPlaces,
  fewer: FewPlaces?,
  more: FewPlaces?,
  rounding: Rounding,
  wording: Wording,
  trace: Trace,
}

pub data HugeRow {
  width: Positive,
  divisor: Positive,
  precision: Places,
  fewer: Places?,
  more: Places?,
  rounding: Rounding,
  wording: Wording,
  trace: Trace,
}

pub fn small_table(first: SmallRow, rest: [SmallRow]) -> List<Rung> {
  rows = [first] + rest.first_items(3)
  huge_table(rows.map(row => HugeRow {
    width: row.width,
    divisor: row.divisor,
    precision: row.precision,
    fewer: row.fewer.map(places => places),
    more: row.more.map(places => places),
    rounding: row.rounding,
    wording: row.wording,
    trace: row.trace,
  }))
}

// The table ends where its thresholds would no longer be Ints.
pub fn huge_table(rows: [HugeRow]) -> List<Rung> {
  var rungs = List<Rung>(), threshold = 0
  for row in rows {
    rungs.push(Rung {
      threshold,
      divisor: row.divisor,
      precision: row.precision,
      fewest_places: row.fewer.map(places => max(row.precision - places, 0)),
      most_places: row.more.map(places => min(row.precision + places, 18)),
      rounding: row.rounding,
      phrase: if row.wording is :no_number { "some units" } else { `about {n} units` },
      singular: if row.wording is :with_singular { "one unit" } else { none },
      trace: match row.trace {
        :with_step if row.wording is not :no_number => `a trace, under {n} units`
        :in_words if row.wording is not :no_number => "a trace"
        else => none
      },
    })

    threshold = threshold.checked_add(row.width) else break
  }

  rungs
}
