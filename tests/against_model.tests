// Compares labels, ranges, columns and refusals with the slow model's.
import ladder { Column, Label, Ladder, NoSharedRung, NothingFits, Rounding, Rung }
import ./generated { HugeRow, SmallRow, huge_table, small_table }
import ./helpers { range, texts }
import ./model { Offer, Reading }

// In generated tables, only a trace wording has the word "trace".
fn check_trace(label: Label) {
  expect label.is_trace == label.text.contains("trace")
  if label.is_trace { expect label.digits == 0 }
}

// Checks a quantity's label, and that it's the label at both ends of its range and not beyond them.
fn check_label(rungs: [Rung], ladder: Ladder, quantity: Int) {
  label = ladder.label(quantity)
  reading = Reading { rung: label.rung, text: label.text }
  expect reading == model.reading(rungs, quantity)
  check_trace(label)
  expect label.first <= quantity <= label.last
  expect reading == model.reading(rungs, label.first)
  expect reading == model.reading(rungs, label.last)
  if label.next_change() is some(next) { expect reading != model.reading(rungs, next) }
  if label.previous_change() is some(before) { expect reading != model.reading(rungs, before) }
}

// Checks that a table is accepted just if it's sound, and that each range then holds all of the
// quantities with its label and no others.
fn check_table(rungs: [Rung], reach: Int) {
  ladder = Ladder.new(rungs) catch refusal {
    expect not model.is_sound(rungs) and refusal == model.refusal(rungs)
    return
  }

  expect model.is_sound(rungs) and model.refusal(rungs) is none

  var ranges = Map<Reading, (Int, Int)>()
  for quantity in -reach..=reach {
    check_label(rungs, ladder, quantity)
    label = ladder.label(quantity)
    reading = Reading { rung: label.rung, text: label.text }
    expect ranges.get_or_insert(reading, range(label)) == range(label)
  }
}

test "small tables agree with the model on every quantity" (first: SmallRow, rest: List<SmallRow>) {
  check_table(small_table(first, rest), 170)
}

test "every pair of rounding modes agrees with the model at a boundary" {
  low = each(Rounding.all)
  high = each(Rounding.all)
  for divisor in [1, 4, 5] {
    for threshold in 9..=12 {
      rungs = [
        Rung { threshold: 0, divisor, rounding: low, phrase: `{n} low` },
        Rung { threshold, divisor: 8, rounding: high, phrase: `{n} high` },
      ]

      check_table(rungs, 30)
      for quantity in -15..=15 {
        check_column(rungs, [quantity])
        check_column(rungs, [quantity, 30])
      }
    }
  }
}

// Generated tables seldom have a value that spills into a rung and is a trace there.
test "traces agree with the model on both sides of a boundary" {
  low = Rung { threshold: 0, divisor: 8, rounding: each(Rounding.all), phrase: `{n} low` }
  high = Rung { threshold: 8, divisor: 40, rounding: each(Rounding.all), phrase: `{n} high` }
  rungs = [Rung { ..low, trace: "a trace" }, Rung { ..high, most_places: 1, trace: `trace <{n}` }]
  check_table(rungs, 50)
  for quantity in -10..=10 {
    check_column(rungs, [quantity])
    check_column(rungs, [0, quantity, 40])
  }
}

test "any zero, trace or amount may meet any other just where the model allows it" {
  low_trace: Text? = each(none, "a trace")
  (phrase, trace) = each((`{n} high`, some("a trace")), (`{n} high`, none), ("high", none))
  for low in Rounding.all {
    for high in Rounding.all {
      for threshold in [1, 2, 3, 4, 5] {
        check_table(
          [
            Rung { threshold: 0, divisor: 4, rounding: low, phrase: `{n} low`, trace: low_trace },
            Rung {
              threshold,
              divisor: 8,
              rounding: high,
              phrase,
              trace: trace.map(text => "{text}"),
            },
          ],
          10,
        )
      }
    }
  }
}

test "huge tables agree with the model" (first: HugeRow, rest: List<HugeRow>, quantity: Int) {
  // Few long tables are sound, so each shorter one is tried too.
  all_rungs = huge_table([first] + rest)
  for size in 1..=all_rungs.size {
    rungs = all_rungs[..size]
    ladder = Ladder.new(rungs) catch refusal {
      expect refusal == model.refusal(rungs)
      return
    }

    expect model.refusal(rungs) is none

    threshold = rungs[size - 1].threshold
    for probe in [
      quantity,
      threshold - 1,
      threshold,
      -threshold,
      Int.min_value(),
      Int.max_value(),
    ] {
      check_label(rungs, ladder, probe)
    }
  }
}

// Generated tables are seldom sound where two fine precisions meet, and these always are.
test "a unit that begins at 1 is accepted at any precision, after any other" {
  rounding = each(Rounding.all)
  for low in 0..=18 {
    for high in 0..=18 {
      rungs = [
        Rung { threshold: 0, phrase: `{n} m` },
        Rung { threshold: 1000, divisor: 1000, precision: low, rounding, phrase: `{n} km` },
        Rung { threshold: 1_000_000, divisor: 1_000_000, precision: high, phrase: `{n} Mm` },
      ]

      ladder = Ladder.new(rungs)
      for probe in [999, 1000, 999_499, 999_999, 1_000_000] { check_label(rungs, ladder, probe) }
    }
  }
}

fn check_column(rungs: [Rung], quantities: [Int], most_with_limits: Size = 200) {
  ladder = Ladder.new(rungs) catch _ { return }
  if model.column_offer(rungs, quantities, none) is some(offer) {
    check_cells(rungs, quantities, ladder.column(quantities), offer)
  } else {
    expect ladder.column(quantities) fails NoSharedRung {}
  }

  check_limits(rungs, ladder, quantities.first_items(most_with_limits))
}

// Checks the least limit that works, and a few on either side of it.
fn check_limits(rungs: [Rung], ladder: Ladder, quantities: [Int]) {
  if model.column_offer(rungs, quantities, none) is none {
    for limit in [-1, 0, 99] {
      expect ladder.column_within(quantities, limit) fails NoSharedRung {}
    }

    return
  }

  // No number has more than 19 digits before its point and 18 after it.
  least = List
    .filled_by(19 + 18, limit => limit)
    .partition_point(limit => model.column_offer(rungs, quantities, limit) is none)
  for limit in least - 1..=least + 3 {
    if model.column_offer(rungs, quantities, limit) is some(limited) {
      check_cells(rungs, quantities, ladder.column_within(quantities, limit), limited)
    } else {
      expect ladder.column_within(quantities, limit) fails NothingFits { least_limit: least }
    }
  }
}

fn check_cells(rungs: [Rung], quantities: [Int], column: Column, offer: Offer) {
  expect column.rung == offer.rung and column.precision == offer.precision
  expect texts(column)
    == quantities.filter_map(quantity => model.column_text(rungs, offer, quantity))
  expect column.is_distinct == (Set.of(texts(column)).size == Set.of(quantities).size)

  for label in column.labels {
    expect label.rung == offer.rung
    check_trace(label)
    for edge in [label.first, label.last] {
      expect model.column_text(rungs, offer, edge) == label.text
    }

    for outside in [label.previous_change(), label.next_change()] {
      if outside is some(other) { expect model.column_text(rungs, offer, other) != label.text }
    }
  }
}

test "small columns agree with the model" (
  first: SmallRow,
  rest: List<SmallRow>,
  quantities: List<i8>,
) {
  check_column(small_table(first, rest), quantities.map(quantity => Int(quantity)))
}

// Generated columns are short, so their rungs never merge more than a few quantities.
test "crowded columns agree with the model" (first: SmallRow, rest: List<SmallRow>) {
  check_column(small_table(first, rest), List.filled_by(200, i => i * 7 % 200 - 50))
}

test "huge columns agree with the model" (
  first: HugeRow,
  rest: List<HugeRow>,
  quantities: List<Int>,
) {
  set_time_limit(120s)
  rungs = huge_table([first] + rest)
  for size in 1..=rungs.size { check_column(rungs[..size], quantities, most_with_limits: 8) }
}
