# Notes

## Open questions
None.

## Rules that always hold
1. I never see a thousand thousands in a single label: a value that rounds up to the next threshold uses the next rung, and no other value does so early.
2. A larger quantity never displays as a smaller one, by itself or in a column at any precision, traces and negatives included.
3. The range that I'm given holds exactly the quantities that get that label from that rung at that precision, so I redraw neither late nor for nothing.
4. The number that I see is my quantity, divided and rounded as its rung says. At the rung's own precision, one that spilled over is shown as the threshold that it reached, in a column too. A trace has the digits 0, and shows the smallest step in their place.
5. A column uses one rung and one precision, and if any pair on offer keeps its different values apart, they're kept apart.
6. Once my table is accepted, every Int gets a label, with no overflow or panic.
7. My table is only refused for a flaw that it really has.
8. No cell ever has more digits than my limit. If I'm told that nothing fits, the limit that I'm given works, and no smaller one does.
9. On a rung with a trace wording, only 0 reads as zero.
10. If my ladder has no trace wording, traces change none of its labels or columns, and don't slow it down.
11. If my program only imports and calls the package, I can release it from a clean checkout with an empty cache, even under `must not panic`.

## Other rules
- Negatives are labeled, as their magnitude with a minus sign. For other wording, as in "in 3 hours", a caller keeps a second ladder.
- A column may show a thousand thousands, as in "999K" and "1000K".
- A table that steps backward is refused, even from a phrase with no number.
- With no trace wording, a label may read "-0.0K", as -1 does if the first rung is "none" and the next begins at 1. Without the sign, its range would have a hole.
- A rung is refused unless 0 ≤ fewest places ≤ precision ≤ most places ≤ 18, or if its singular would be refused at any precision in that range. Both default to the precision. Otherwise they have no effect on single labels, or on a phrase with no number.
- A precision outside 0 to 18 is `precision_out_of_range`, whatever the places are. Otherwise, places that are out of range are `places_out_of_range`, whose message names the fewest and the most places.
- A rung's trace wording replaces its phrase when the quantity isn't 0 but its number would be zero, by itself or in a column. Its `{n}` is the smallest step at the precision in use, and the singular plays no part in it. The label has the digits 0, and says that it's a trace.
- On such a rung, 0, the positive traces and the negative traces are three labels with a range each, so a column counts them as kept apart.
- Between rungs, a trace counts as more than zero, and less than any amount above zero. All traces count as equal, whatever their steps.
- A trace wording is refused if it has `{n}` twice, or if the phrase has no number. So is one that, with or without a minus sign in front and at any precision that the rung allows, reads like the phrase with a number or has the singular's text. A number here is any decimal or float, even 1.
- A rung whose fewest places are below its precision is refused if its trace wording has a digit from 0 to 9 but no `{n}`. That's `digit_in_trace`, and any other flaw in its wording comes first. Like those, it's found before any fault in a later rung, and before `never_used` or `steps_backward`.
- In a column, each rung offers every precision that fits, from its own up to its most. Only if its own doesn't fit does it also offer the greatest lower one that does, down to its fewest. The column takes the offer with the most different labels, and among equals the usual rung, and on it the fewest places.
- At any precision but the rung's own, a column simply divides and rounds every quantity, so nothing spills.
- A limit counts all the digits of a cell's number, so "-0.25M" has three. A singular counts as the number that it stands for, a trace as the zero that it replaces, and a phrase with no number has none. Any integer is a valid limit, and it doesn't narrow a range.
- A column with no shared rung fails that way whatever the limit.
- A phrase with no number still has a divisor, precision and rounding. They decide when it spills over, and the amount that the next rung's first label mustn't fall below.
- The minus sign goes just before the number, or in front of a phrase that has none: "about -3K", "-an hour ago". It goes in front of the whole of a trace wording: "-<0.1 MB".
- Numbers have a "." for the decimal point, and no separators between thousands.
- The singular also applies at a precision above 0, as in "1.0 mile".
- A rung is refused if a phrase has `{n}` twice, if it has a singular but no `{n}` in its phrase, or if its singular reads like its phrase with another number. "1 km" may be the singular of "{n} km" at any precision, as may "1.0 km" at a precision of 1. Any other decimal or float counts as another number, even "+1 km", or "1.0 km" at a precision of 2. "1,000 km" doesn't count as a number.
- Two rungs may give the same text. Each has its own range.
- In a column, a quantity that's too small to spill into the rung is simply rounded, so it may show as "0.0 million", or as a trace.
- An empty column never fails, whatever the limit. It uses the first rung at its own precision, and is distinct.
- On the demo's ladder of file sizes, only an empty file reads as zero, in any column.
- A caller who lists every flaw, or every field of a record, may have to allow for a new one in any later version.
