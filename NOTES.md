# Notes

## Open questions
- **Does "whole number" include negatives?** Taken as yes. A negative quantity is labeled as its magnitude with a minus sign. For other wording, as in "in 3 hours", a caller keeps a second ladder.
- **May a column show a thousand thousands?** One rung for a whole column can't also keep each value under the next threshold, so a column may show "1200K" and "1240K", or "999K" and "1000K". Rule 1 is about single labels. The alternative is never to step down, which would make each pair read alike.
- **Should a column show a spilled value as the threshold, even on a rung that's fine enough to show it better?** Taken as yes, so that a rung has one number for each quantity. If whole minutes are followed by hours to 3 places, 3575 s and 3590 s are both "1.000 hours". Simply rounding would tell them apart, as "0.993" and "0.997", but on other tables it makes "59 min" rise to "0 h".
- **What if the table itself would make a larger quantity look smaller,** as when "99 days" is followed by "3 months"? It's refused when the ladder is built, since any repair would show a number that the table didn't ask for.
- **Should that also go for a phrase with no number?** Taken as yes, since it may say "about 2 months" before "1 month". But it also refuses a harmless "just now" up to 89 s before "1 minute", until that rung is given the minute's divisor and rounding. The alternative is to compare only rungs with numbers.
- **May a label read "-0.0K"?** It does for -1 if the first rung is "none" and the next begins at 1. Without the sign, "0.0K" would cover both sides of "none", which no one range can describe. The alternative is to refuse such a table.

## Rules that always hold
1. I never see a thousand thousands: a value that rounds up to the next threshold uses the next rung, and no other value does so early.
2. A larger quantity never displays as a smaller one.
3. The range that I'm given holds exactly the quantities that get that label from that rung, so I redraw neither late nor for nothing.
4. The number that I see is my quantity, divided and rounded as its rung says. One that spilled over is shown as the threshold that it reached.
5. A column uses one rung, and if any rung that it may use keeps its different values apart, they're kept apart.
6. Once my table is accepted, every Int gets a label, with no overflow or panic.
7. My table is only refused for a flaw that it really has.

## Other rules
- A phrase with no number still has a divisor, precision and rounding. They decide when it spills over, and the amount that the next rung's first label mustn't fall below.
- The minus sign goes just before the number, or in front of a phrase that has none: "-3K", "-an hour ago".
- Numbers have a "." for the decimal point, and no separators between thousands.
- The singular also applies at a precision above 0, as in "1.0 mile".
- A rung is refused if a phrase has `{n}` twice, if it has a singular but no `{n}` in its phrase, or if its singular reads like its phrase with another number. "1 km" may be the singular of "{n} km" at any precision, as may "1.0 km" at a precision of 1. Any other decimal or float counts as another number, even "+1 km", or "1.0 km" at a precision of 2. "1,000 km" doesn't count as a number.
- Two rungs may give the same text. Each has its own range.
- In a column, a quantity that's too small to spill into the rung is simply rounded, so it may show as "0.0 million".
- An empty column uses the first rung, and is distinct.
