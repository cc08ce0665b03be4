# Reviews

## 2027-01-06, at 7577a42
**No bug found.**

### What I tried
All of it ran through a separate program that added the package by `stet add`, apart from the demo.
- The README's example, the demo, and about 70 calls by hand: traces under limits, traces beside other rungs, odd wordings, malformed tables and both ends of Int.
- 12,000 drawn tables, against a model that I wrote in Python with exact arithmetic. They had every rounding mode, up to 18 places, singulars, traces, and empty or non-ASCII wordings. Quantities were drawn near thresholds, ties and the ends of Int. The two agreed on all 1,697 refusals (`never_used` and `steps_backward`), 103,030 labels and 51,515 column calls, ranges and least limits included.
- Columns of a million quantities on six rungs: sorted, reversed, rising then falling, all equal, two values and random, with and without limits. None took over 3.4 s. A ladder of 100,000 rungs with no numbers, and a phrase of 2 MB, each took under a second. The slowest was 9.5 s, for 100,000 quantities that none of 1,000 rungs keeps apart, which is the README's worst case.

### For the owner to decide
Each of these follows NOTES.md or README.md, but could hurt a user. Fields that aren't given have their defaults.
1. **A trace can be followed by a zero.** Rung 0 is "{n} min", with divisor 60, rounded down, and the trace wording "<{n} min". Rung 1 is "{n} h" from 60, with divisor 3,600. The table is accepted: 59 is "<1 min", and 60 is "0 h". A reader would take the larger as the smaller, though NOTES.md counts both as zero. Should it be refused as `steps_backward`?
2. **A negative trace reads as a false inequality.** In the ticket's Sizes, a column of -4,000, 0, 4,000 and 32,100,000 begins with "<-0.1 MB", though -0.004 is above -0.1. This is already an open question in NOTES.md.
3. **A trace can't follow an amount above zero.** "{n} B", and then "{n} MB" from 1,000 with divisor 1,000,000, precision 1 and the trace wording "<{n} MB", is refused as `steps_backward`. Yet "999 B" and then "<0.1 MB" reads in order. Should it be accepted?
4. **The demo's ladder can still show a small file as empty.** Only its MiB rung has a trace wording, so a column of 40 and 400,000 is "0.0 KiB" and "390.6 KiB". Callers are likely to copy that ladder.
5. **A column can change while every quantity stays in its cell's range.** In the README's `counts`, 1,200,000 twice is "1.2M" twice, with the range 1,150,000 to 1,249,999. If one becomes 1,240,000, the column is "1.20M" and "1.24M". A caller who waits for `next_change()` redraws late, which the end of rule 3 in NOTES.md seems to rule out.
