# ladder
This Stet package turns a whole number into a label such as "1.2 million", "3 hours ago" or "under a minute". You give it a *ladder*, which is a table with one *rung* for each unit. It picks the rung after allowing for rounding, so 999,500 becomes "1.0M" and not "1000K". It also tells you when a label will change, and it can pick one unit and precision for a whole column of numbers.

## Getting started
Add it to your project with `stet add DIR units/ladder`, where DIR is this folder. Then make a ladder once, and ask it for labels.

```stet
import units/ladder { Ladder, Rung }

fn main() {
  counts = Ladder.new([
    Rung { threshold: 0, phrase: `{n}` },
    Rung { threshold: 1000, divisor: 1000, phrase: `{n}K` },
    Rung { threshold: 1_000_000, divisor: 1_000_000, precision: 1, most_places: 3, phrase: `{n}M` },
  ])

  // The second of these rounds up to a million, so it uses the next rung.
  Console.print(counts.label(999_499).text)
  Console.print(counts.label(999_500).text)

  // A label knows which quantities share it.
  label = counts.label(1_234_567)
  Console.print("{label.text} is for {label.first} to {label.last}")

  // By themselves, both of these would be "1.2M", so the column adds a place.
  column = counts.column([1_200_000, 1_240_000])
  Console.print(column.labels.map(cell => cell.text).join(", "))

  // These can't be told apart in 4 digits. With no limit, they'd be written out in full.
  narrow = counts.column_within([5_000_000, 5_000_001], 4)
  Console.print(narrow.labels.map(cell => cell.text).join(", "))
}
```

That program prints:

```text
999K
1.0M
1.2M is for 1150000 to 1249999
1.20M, 1.24M
5.0M, 5.0M
```

For a longer example, with relative times and file sizes, run `stet run demo/main.stet` in this folder.

## Using it
**To make a ladder,** call `Ladder.new(rungs)`. If the table has a mistake, this fails with an `InvalidRung`, which says which rung is wrong, counting from 0, and why. Each rung has these fields.

| Field | Default | Meaning |
|-|-|-|
| `threshold` | | The quantity at which the rung takes over. The first is 0, and they rise. |
| `divisor` | 1 | How much of the quantity makes one unit. |
| `precision` | 0 | How many decimal places are shown, from 0 to 18. Trailing zeros are kept. |
| `fewest_places` | `precision` | The fewest decimal places that a column may use to fit a limit. |
| `most_places` | `precision` | The most decimal places that a column may use. |
| `rounding` | `:half_up` | How the number is rounded. The other modes are `:down` (toward zero), `:up` (away from it), `:half_down` and `:half_even`. |
| `phrase` | | The wording, with `{n}` for the number. Write it in backticks, so that Stet leaves the braces alone. With no `{n}`, the whole rung has one label. |
| `singular` | none | The wording when the number is exactly one, such as "an hour ago". |
| `trace` | none | The wording when the quantity isn't 0 but its number would be zero, such as `<{n} MB` or "a trace". Its `{n}` is the smallest step at the precision in use: 1, 0.1, 0.01 and so on. |

**To label one quantity,** call `ladder.label(quantity)` with any Int, and show the `text` of the `Label` that it returns. The quantities from `first` to `last`, both included, share that label. `next_change()` and `previous_change()` return the quantities just outside that range, so a clock can sleep until its label changes.

**To label a column,** call `ladder.column(quantities)`. The `Column` that it returns has your `labels` in the order that you gave them. They all use one `rung` and one `precision`, which are chosen to keep different quantities apart, and `is_distinct` says whether they all were. On a ladder in which no phrase has a number, it fails with `NoSharedRung` unless the quantities all belong on one rung.

**To keep a column narrow,** call `ladder.column_within(quantities, limit)`, which allows no more than `limit` digits in any cell. If that's impossible, it fails with `NothingFits`, whose `least_limit` is the least limit that would have worked.

## What to watch out for
- **A column shows the numbers that a phrase hides.** If your ladder has "fewer than 5" and then "{n}", a column of 1 and 3 is "1" and "3". If it ends with "99+", a column of 500 and 12,345 is "500" and "12345". So if a phrase is there to keep a number private, call `label` for each quantity.
- **A phrase with no number spills over by its own divisor.** If "under a minute" has a divisor of 60, then 30 seconds rounds up to a minute, and is "1 min". Leave its divisor at 1 to have it last until 59.
- **Without a trace wording, a column can show a small quantity as zero.** On the ladder above, a column of 3 and 40,000 is "0K" and "40K". A column may put any quantity on any rung, so give a `trace`, such as `<{n}K`, to each rung that rounds. The demo's file sizes do that.
- **A column can change while every quantity stays in its range.** On the ladder above, 1,200,000 twice is "1.2M" twice. If one becomes 1,240,000, which is in the same range, the column becomes "1.20M" and "1.24M". So lay a column out again whenever a quantity changes.

## The details
### Labels
- A negative quantity is labeled as its magnitude, with a minus sign unless that's the label of 0.
- A label that has its rung's trace wording is called a *trace*. It has the digits 0, but doesn't share its label with 0. So a negative one has a minus sign, which goes in front of the whole wording, as in "-<0.1 MB".
- To word a label yourself, as for another locale, use its `rung`, `is_negative`, `digits` (12 for 1.2) and `is_trace`.
- `fewest_places` and `most_places` have no effect on a single label, or on a phrase with no number.

### How a column is chosen
- Each rung *offers* every precision from its own up to its most, and the column takes the offer that gives the most different labels. Among equals, it takes the largest magnitude's own rung, or else the nearest below, or else the nearest above, and on it the fewest places.
- A phrase with no number is only used if every quantity belongs on that rung.
- Each label's text, digits and range are for the column's rung and precision. At the rung's own precision, a quantity that belongs on that rung gets the number that it has by itself, even if it spilled into it. Everything else is simply rounded, so nothing spills out of the rung.
- To choose, it sorts the quantities, and at worst then goes through them once for each offer.

### Limits
- A limit counts all the digits of a cell's number, so "-0.25M" has three. A singular counts as its number, a trace counts as the zero that it replaces, and a phrase with no number has none.
- A rung only offers the precisions that fit. If its own doesn't, it also offers the greatest lower one that does, down to its fewest.
- `column_within` fails with `NoSharedRung` wherever `column` would, whatever the limit.
- Any Int is a valid limit, and an empty column never fails. The limit doesn't narrow a label's range.

### Why a table is refused
| The `InvalidRung`'s `flaw` | What's wrong with the rung |
|-|-|
| `not_from_zero` | The table is empty, or its first threshold isn't 0. |
| `out_of_order` | Its threshold isn't above the one before. |
| `divisor_not_positive` | Its divisor is less than 1. |
| `precision_out_of_range` | Its precision isn't from 0 to 18. |
| `places_out_of_range` | Its precision is in range, but it doesn't have 0 ≤ `fewest_places` ≤ `precision` ≤ `most_places` ≤ 18. |
| `repeated_number` | One of its wordings has `{n}` twice. |
| `singular_without_number`, `trace_without_number` | It has a singular or a trace wording, but its phrase has no `{n}`. |
| `ambiguous_singular` | Its singular reads like its phrase with another number, as "7 days" does for "{n} days". |
| `ambiguous_trace` | Its trace wording reads like its singular, or like its phrase with a number, as "0 MB" does for "{n} MB". |
| `digit_in_trace` | Its `fewest_places` is below its `precision`, and its trace wording has a digit from 0 to 9 but no `{n}`. Any other flaw in its wording comes first. |
| `never_used` | Even its own threshold rounds up to the next rung. |
| `steps_backward` | Its first label would look smaller than the label before, as when "99 days" is followed by "3 months". |

- A singular or a trace wording has to be clear at every precision that its rung allows, with a minus sign or without. So if a column may change the places of "{n} km", the singular "1 km" will do where "1.0 km" won't.
- `digit_in_trace` is there because a column with no decimal place would show 0.4 MB as "<0.1 MB". Write `<{n} MB` in its place. A step that's spelled in words, as in "under a tenth", isn't caught.
- Between rungs, a trace counts as more than zero, and less than any amount above zero. So "<1 min" can't be followed by "0 h", nor "999 B" by "<0.1 MB". All traces count as equal, whatever their steps, so nothing stops "<1 min" from being followed by "<0.01 h", which says less.
- Between rungs, a phrase with no number counts as the amount that its rung would have shown. So for "just now" to last until "1 minute" at 90 seconds, give both rungs `divisor: 60, rounding: :down`.

## What's proved
Stet's prover checks these rules for every accepted table and every Int. They're stated in rules/labels.stet and rules/columns.stet, and those for a table on `Ladder.new`.

### A label
- A quantity moves to the next rung just when it reaches that rung's threshold, or rounds up to it. So the amount shown is always under the next threshold. That's only for single labels: a column may show "1000K".
- Its number is the quantity, divided and rounded as its rung says. For a quantity that spilled over, it's the threshold that is divided and rounded.
- Its text is the rung's phrase, or its singular for exactly one, with the sign and that number, to the rung's precision, in place of `{n}`. With no `{n}`, it's the phrase after any minus sign.
- It's a trace just if its rung has a trace wording, and its number is zero though its quantity isn't. Its text is then any minus sign, followed by that wording with the smallest step. So a negative trace reads as the positive one after a minus sign. On such a rung, only 0 has the text of the phrase with a zero at that precision, and on any other rung nothing is a trace.
- A larger quantity never shows a smaller amount, and never goes back to an earlier rung. Below 0, the rungs run in reverse. A phrase with no number counts as the amount that its rung would have shown.
- On one rung, a trace comes between 0 and the smallest step. Between rungs, it comes between zero and every other amount, and all traces of one sign count as equal.
- Its range holds exactly the quantities with the same rung and text, which are also those with the same rung, sign, digits and `is_trace`. So an accepted singular or trace wording is never the text of another label on its rung.
- `next_change()` and `previous_change()` are the quantities just outside that range, and none only at the ends of Int.

### A column, with a limit or without
- It fails with `NoSharedRung` just if no rung has a number and the quantities don't all belong on one rung. Otherwise it fails just if no rung and precision fit the limit. An empty one never fails, and has the first rung at its own precision.
- No cell's number has more digits than the limit, where a trace's number is zero. If nothing fits, the `least_limit` works, as does any larger limit, and no smaller one does.
- It uses one rung and one precision, which are on offer. A phrase with no number is only given to quantities that would get it anyway.
- At the rung's own precision, a quantity that belongs on that rung shows the number that it has by itself. Any other number is the quantity, divided and rounded to the column's precision as that rung says.
- Each text is made from its number as a single label's is, with the same rules for traces and zero. A larger quantity never shows as a smaller one.
- With fewer places than its rung's own, a trace has its step in place of `{n}`, or else has no digit.
- No other offer gives more different labels. Among equals, it takes the largest magnitude's own rung, or else the nearest below, or else the nearest above, and on it the fewest places.
- Each label's range holds exactly the quantities that the column's rung and precision give that label, whether or not they're in the column or fit the limit. It doesn't say when the column would choose another rung or precision, which can happen while every quantity stays in its range.
- `is_distinct` is true just if different quantities all have different texts. It is true if any offer keeps them apart.

### A table
- If it's refused, the rung that's named really has that flaw. For `steps_backward`, a trace counts as just above zero. For that and `never_used`, a phrase with no number counts as the amount that its rung would have shown.
- If a singular or a trace wording is refused for reading like the phrase with a number, it does match the phrase's words around `{n}`. That it has a number between them is only tested.
- It's always refused if a divisor is less than 1, if a wording has `{n}` twice, if a phrase with no number has a singular or a trace wording, if a trace wording has a digit but no `{n}` on a rung that may drop places, or if a precision or places are out of range. The places are only blamed if that rung's precision is in range.
- No table or quantity makes the package panic or overflow.

### Where the proofs stop
The proofs are about calls that return, so they assume that memory doesn't run out, as it could while a label's text is built, and they say nothing of time. They rely on the claims of Stet's standard library, as for printing an integer. Amounts go by the divisors, so nothing checks that your phrases name the right units, or that a trace wording doesn't say "nothing" in other words. No rule is left to a check at run time, other than those that `Ladder.new` makes of your table.

## What's only tested
Tests check the following, but nothing proves them.
- The example above prints what's shown.
- A program that imports and calls the package can be released with an empty cache, even if it begins with `must not panic`. test/readme_caller.sh and test/strict_caller.sh each release one, and slow/callers.sh also tries `release --fresh` and `prove --thorough`.
- If a table has several flaws, the right one is named. A malformed rung comes before one that's never used or steps backward, and among those the earliest is named. Any other flaw in a rung's wording comes before `digit_in_trace`.
- A singular or a trace wording is refused if it has a number that no label would spell that way, such as "+7 days", or "0 km" at a precision of 1.
- A singular or a trace wording such as "in no days" is accepted for "in {n} days".
- Only an empty file reads as zero on the demo's ladder of file sizes.

A slow model in tests/ also checks labels, ranges, columns, limits, traces and refusals on generated tables, both small and huge. test/large.stet runs a ladder of 100,000 rungs and columns of a million quantities, with and without places, a limit and traces.
