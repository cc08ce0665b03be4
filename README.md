# ladder
A Stet package that turns a whole number into a label such as "1.2 million", "3 hours ago" or "under a minute", from a table that you supply. It allows for rounding that spills over a threshold, says when the label will change, and can pick one unit and precision for a whole column, within a limit on its digits.

Add it to a project with `stet add DIR units/ladder`, where DIR is this folder. Then:

```stet
import units/ladder { Ladder, Rung }

fn main() {
  counts = Ladder.new([
    Rung { threshold: 0, phrase: `{n}` },
    Rung { threshold: 1000, divisor: 1000, phrase: `{n}K` },
    Rung { threshold: 1_000_000, divisor: 1_000_000, precision: 1, most_places: 3, phrase: `{n}M` },
  ])

  Console.print(counts.label(999_499).text)  // 999K
  Console.print(counts.label(999_500).text)  // 1.0M, and not 1000K

  label = counts.label(1_234_567)
  Console.print("{label.text}: {label.first} to {label.last}")  // 1.2M: 1150000 to 1249999

  // Both would be "1.2M", so the column adds a place: 1.20M, 1.24M
  column = counts.column([1_200_000, 1_240_000])
  Console.print(column.labels.map(cell => cell.text).join(", "))

  // With no limit, these would be written out in full. In 4 digits, both are 5.0M.
  narrow = counts.column_within([5_000_000, 5_000_001], 4)
  Console.print(narrow.labels.map(cell => cell.text).join(", "))
}
```

demo/main.stet also shows relative times, and file sizes where only an empty file reads as zero: a small one is "<0.1 KiB" and not "0.0 KiB".

## A rung
| Field | Default | Meaning |
|-|-|-|
| `threshold` | | Where the rung takes over. The first is 0, and they rise. |
| `divisor` | 1 | How much of the quantity makes one unit. |
| `precision` | 0 | Decimal places, from 0 to 18. Trailing zeros are kept. |
| `fewest_places` | `precision` | The fewest decimal places that a column may use to fit a limit. |
| `most_places` | `precision` | The most decimal places that a column may use. |
| `rounding` | `:half_up` | Or `:down` (toward zero), `:up` (away from it), `:half_down` or `:half_even`. |
| `phrase` | | The wording, with `{n}` for the number. Write it in backticks, so that Stet leaves the braces alone. With no `{n}`, the whole rung has one label. |
| `singular` | none | The wording when the number is exactly one, such as "an hour ago". |
| `trace` | none | The wording when the quantity isn't 0 but its number would be zero, such as `<{n} MB` or "a trace". Its `{n}` is the smallest step at the precision in use: 1, 0.1, 0.01 and so on. |

## The calls
- **`Ladder.new(rungs)`** checks the table. It fails with an `InvalidRung`, which says which rung and why, if a rung is malformed or could never be used, or if a larger quantity would look smaller, as when "99 days" is followed by "3 months".
  - Unless 0 ≤ `fewest_places` ≤ `precision` ≤ `most_places` ≤ 18, the flaw is `places_out_of_range`, or `precision_out_of_range` if the precision itself isn't from 0 to 18. A singular has to be clear at every precision in that range, so "1 km" will do where "1.0 km" won't. Otherwise the places have no effect on single labels, or on a phrase with no number.
  - A trace wording is refused if it has `{n}` twice (`repeated_number`), if the phrase has no number (`trace_without_number`), or if at any of those precisions, with or without a minus sign in front, it reads like the singular or like the phrase with a number, as "0 MB" does for "{n} MB" (`ambiguous_trace`).
  - Failing those, it's refused if `fewest_places` is below `precision`, and it has a digit from 0 to 9 but no `{n}` (`digit_in_trace`). A column with no decimal place would show 0.4 MB as "<0.1 MB", so write `<{n} MB`. A step that's spelled in words, as in "under a tenth", isn't caught.
  - Between rungs, a trace counts as more than zero, and less than any amount above zero. So "<1 min" can't be followed by "0 h", nor "999 B" by "<0.1 MB". All traces count as equal, whatever their steps, so nothing stops "<1 min" from being followed by "<0.01 h", which says less.
  - A phrase with no number counts as the amount that its rung would have shown. So for "just now" to last until "1 minute" at 90 seconds, give both rungs `divisor: 60, rounding: :down`.
- **`ladder.label(quantity)`** returns a `Label` for any Int. A negative quantity is labeled as its magnitude, with a minus sign unless that's the label of 0.
  - `text` is what to show. To word it yourself, as for another locale, use `rung`, `is_negative`, `digits` (12 for 1.2) and `is_trace`.
  - A trace has the digits 0. It doesn't share its label with 0, so a negative one has a minus sign, which goes in front of the whole wording: "-<0.1 MB".
  - `first` and `last` are the ends of the range that shares the label, both included. `next_change()` and `previous_change()` are the quantities just outside it, or none at the ends of Int.
- **`ladder.column(quantities)`** returns a `Column`, with its `rung` and `precision`, its `labels` in your order, and `is_distinct`, which says whether different quantities all got different labels. Each label's text, digits and range are for that rung and precision.
  - Each rung offers every precision from its own up to its most, and the column takes the offer that gives the most different labels. Among equals, that's the largest magnitude's own rung, or else the nearest below, or else the nearest above, and on it the fewest places.
  - At the rung's own precision, a quantity that belongs on that rung gets the number that it has by itself, even if it spilled into it. Everything else is simply rounded, so nothing spills out of the rung.
  - A phrase with no number is only used if every quantity belongs on that rung. So on a ladder with no numbers at all, it can fail with `NoSharedRung`.
  - It sorts the quantities, and at worst then goes through them once for each offer.
- **`ladder.column_within(quantities, limit)`** does the same, with no more than `limit` digits in any cell. "-0.25M" has three, a singular counts as its number, a trace as the zero that it replaces, and a phrase with no number has none.
  - A rung only offers the precisions that fit. If its own doesn't, it also offers the greatest lower one that does, down to its fewest.
  - It fails with `NoSharedRung` wherever `column` would. Otherwise, if there's no offer, it fails with `NothingFits`, whose `least_limit` is the least that would have worked.
  - Any Int is a valid limit, and an empty column never fails. The limit doesn't narrow a label's range.

## What's proved
These hold for every accepted table and every Int (rules/).

**A label**
- A quantity moves to the next rung just when it reaches that rung's threshold, or rounds up to it. So the amount shown is always under the next threshold. That's only for single labels: a column may show "1000K".
- Its number is the quantity, divided and rounded as its rung says. For a quantity that spilled over, it's the threshold that is divided and rounded.
- Its text is the rung's phrase, or its singular for exactly one, with the sign and that number, to the rung's precision, in place of `{n}`. With no `{n}`, it's the phrase after any minus sign.
- It's a trace just if its rung has a trace wording, and its number is zero though its quantity isn't. Its text is then any minus sign, followed by that wording with the smallest step. So a negative trace reads as the positive one after a minus sign. On such a rung, only 0 has the text of the phrase with a zero at that precision, and on any other rung nothing is a trace.
- A larger quantity never shows a smaller amount, and never goes back to an earlier rung. Below 0, the rungs run in reverse. A phrase with no number counts as the amount that its rung would have shown.
- On one rung, a trace comes between 0 and the smallest step. Between rungs, it comes between zero and every other amount, and all traces of one sign count as equal.
- Its range holds exactly the quantities with the same rung and text, which are also those with the same rung, sign, digits and `is_trace`. So an accepted singular or trace wording is never the text of another label on its rung.
- `next_change()` and `previous_change()` are the quantities just outside that range, and none only at the ends of Int.

**A column, with a limit or without**
- It fails with `NoSharedRung` just if no rung has a number and the quantities don't all belong on one rung. Otherwise it fails just if no rung and precision fit the limit. An empty one never fails, and has the first rung at its own precision.
- No cell's number has more digits than the limit, where a trace's number is zero. If nothing fits, the `least_limit` works, as does any larger limit, and no smaller one does.
- It uses one rung and one precision, which are on offer. A phrase with no number is only given to quantities that would get it anyway.
- At the rung's own precision, a quantity that belongs on that rung shows the number that it has by itself. Any other number is the quantity, divided and rounded to the column's precision as that rung says.
- Each text is made from its number as a single label's is, with the same rules for traces and zero. A larger quantity never shows as a smaller one.
- With fewer places than its rung's own, a trace has its step in place of `{n}`, or else has no digit.
- No other offer gives more different labels. Among equals, it takes the largest magnitude's own rung, or else the nearest below, or else the nearest above, and on it the fewest places.
- Each label's range holds exactly the quantities that the column's rung and precision give that label, whether or not they're in the column or fit the limit. It doesn't say when the column would choose another rung or precision, which can happen while every quantity stays in its range.
- `is_distinct` is true just if different quantities all have different texts. It is true if any offer keeps them apart.

**A table**
- If it's refused, the rung that's named really has that flaw. For `steps_backward`, a trace counts as just above zero. For that and `never_used`, a phrase with no number counts as the amount that its rung would have shown.
- If a singular or a trace wording is refused for reading like the phrase with a number, it does match the phrase's words around `{n}`. That it has a number between them is only tested.
- It's always refused if a wording has `{n}` twice, if a phrase with no number has a trace wording, if a trace wording has a digit but no `{n}` on a rung that may drop places, or if a precision or places are out of range. The places are only blamed if that rung's precision is in range.
- No table or quantity makes the package panic or overflow.

**Where the proofs stop.** They're about calls that return, so they assume that memory doesn't run out, as it could while a label's text is built, and they say nothing of time. They rely on the claims of Stet's standard library, as for printing an integer. Amounts go by the divisors, so nothing checks that your phrases name the right units, or that a trace wording doesn't say "nothing" in other words. No rule is left to a check at run time, other than those that `Ladder.new` makes of your table.

## What's only tested
- That a trace wording with a digit keeps any older flaw that it has, in place of `digit_in_trace`.
- That only an empty file reads as zero on the demo's ladder of file sizes.
- That a program which imports and calls the package can be released with an empty cache, even if it begins with `must not panic`. test/readme_caller.sh and test/strict_caller.sh each release one, and slow/callers.sh also tries `release --fresh` and `prove --thorough`.
- That the earliest rung is the one named, if several are never used or step backward.
- That a singular or a trace wording is refused if it has a number that no label would spell that way, such as "+7 days", or "0 km" at a precision of 1.
- That a singular or a trace wording such as "in no days" is accepted for "in {n} days".

A slow model in tests/ also checks labels, ranges, columns, limits, traces and refusals on generated tables, both small and huge. test/large.stet runs a ladder of 100,000 rungs and columns of a million quantities, with and without places, a limit and traces.
