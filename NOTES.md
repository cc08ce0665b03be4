# Notes

## Open questions
None.

## Rules that always hold
1. I never see a thousand thousands in a single label: a value that rounds up to the next threshold uses the next rung, and no other value does so early.
2. A larger quantity never displays as a smaller one, by itself or in a column at any precision, traces and negatives included.
3. The range that I'm given holds exactly the quantities that get that label from that rung at that precision. So I redraw a single label neither late nor for nothing. A column may still change its rung or precision while every quantity stays in its range.
4. The number that I see is my quantity, divided and rounded as its rung says. At the rung's own precision, one that spilled over is shown as the threshold that it reached, in a column too. A trace has the digits 0, and shows the smallest step in their place.
5. A column uses one rung and one precision, and if any pair on offer keeps its different values apart, they're kept apart.
6. Once my table is accepted, every Int gets a label, with no overflow or panic.
7. My table is only refused for a flaw that it really has.
8. No cell ever has more digits than my limit. If I'm told that nothing fits, the limit that I'm given works, and no smaller one does.
9. On a rung with a trace wording, only 0 reads as zero.
10. If my program only imports and calls the package, I can release it from a clean checkout with an empty cache, even under `must not panic`.

## Other rules
- Numbers have a "." for the decimal point, and no separators between thousands.
- The minus sign goes just before the number, or in front of a phrase that has none: "about -3K", "-an hour ago". For other wording, as in "in 3 hours", a caller keeps a second ladder.
- With no trace wording, a label may read "-0.0K", as -1 does if the first rung is "none" and the next begins at 1. Without the sign, its range would have a hole.
- Two rungs may give the same text. Each has its own range.
- The singular also applies at a precision above 0, as in "1.0 mile", but plays no part in a trace.
- On a rung with a trace wording, 0, the positive traces and the negative traces are three labels with a range each, so a column counts them as kept apart.
- When a singular or a trace wording is compared with the phrase, a number is a plain decimal of any length, or anything else that can be read as a float, such as "+1" or "1e3". "1,000" isn't one, and nor is "1e999", which is too large for a float. A singular may have its own number, as "1" or written to the precision in use. A trace wording may have none, not even 1.
- A table's rungs are checked in order, and every flaw but `never_used` and `steps_backward` is looked for in the whole table before those two are.
- The message for `places_out_of_range` names both the fewest and the most places.
- A caller who lists every flaw, or every field of a record, may have to allow for a new one in any later version.
