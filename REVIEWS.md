# Reviews

## 2027-01-06, at 7577a42
**No bug found.**

### What I tried
All of it ran through a separate program that added the package by `stet add`, apart from the demo.
- The README's example, the demo, and about 70 calls by hand: traces under limits, traces beside other rungs, odd wordings, malformed tables and both ends of Int.
- 12,000 drawn tables, against a model that I wrote in Python with exact arithmetic. They had every rounding mode, up to 18 places, singulars, traces, and empty or non-ASCII wordings. Quantities were drawn near thresholds, ties and the ends of Int. The two agreed on all 1,697 refusals (`never_used` and `steps_backward`), 103,030 labels and 51,515 column calls, ranges and least limits included.
- Columns of a million quantities on six rungs: sorted, reversed, rising then falling, all equal, two values and random, with and without limits. None took over 3.4 s. A ladder of 100,000 rungs with no numbers, and a phrase of 2 MB, each took under a second. The slowest was 9.5 s, for 100,000 quantities that none of 1,000 rungs keeps apart, which is the README's worst case.

### For the owner to decide
Each of these follows NOTES.md or README.md, but could hurt a user. Fields that aren't given have their defaults.
1. **A trace can be followed by a zero.** Rung 0 is "{n} min", with divisor 60, rounded down, and the trace wording "<{n} min". Rung 1 is "{n} h" from 60, with divisor 3,600. The table is accepted: 59 is "<1 min", and 60 is "0 h". A reader would take the larger as the smaller, though NOTES.md counts both as zero. Should it be refused as `steps_backward`?
2. **A negative trace reads as a false inequality.** In the ticket's Sizes, a column of -4,000, 0, 4,000 and 32,100,000 begins with "<-0.1 MB", though -0.004 is above -0.1. This is already an open question in NOTES.md.
3. **A trace can't follow an amount above zero.** "{n} B", and then "{n} MB" from 1,000 with divisor 1,000,000, precision 1 and the trace wording "<{n} MB", is refused as `steps_backward`. Yet "999 B" and then "<0.1 MB" reads in order. Should it be accepted?
4. **The demo's ladder can still show a small file as empty.** Only its MiB rung has a trace wording, so a column of 40 and 400,000 is "0.0 KiB" and "390.6 KiB". Callers are likely to copy that ladder.
5. **A column can change while every quantity stays in its cell's range.** In the README's `counts`, 1,200,000 twice is "1.2M" twice, with the range 1,150,000 to 1,249,999. If one becomes 1,240,000, the column is "1.20M" and "1.24M". A caller who waits for `next_change()` redraws late, which the end of rule 3 in NOTES.md seems to rule out.

## 2027-01-06, at b7b72cd
**One bug found, in shipping a program that imports the package.** I found no wrong label, range or column.

### Bug: a program that imports the package can't be released from a clean checkout
**Input.** With DIR as this folder:
1. Run `stet new caller tool empty`, and in it `stet add DIR units/ladder`.
2. Put the README's example in src/main.stet, and run `stet release`. It passes.
3. Run `stet release --fresh`. Or commit everything, proofs/found/ included, and run `stet release` in a clone with `STET_CACHE` set to an empty folder, as on a teammate's machine or in CI.

**The right answer** is that it's released. SPEC.md asks for a package that other programs import, and this caller is the README's own, with no claims or `must` line.

**What it did.** No release is built:
```
release: FAILED: the claim at deps/units.ladder/rung.stet:168 isn't proved.
```
- In the clone, `stet prove` fails at the same line. `stet prove deps` passes, but the release still fails after it.
- With the first cache, `stet prove --thorough` fails there too. From then on so does the plain release that had passed, and deleting proofs/found/ doesn't help.
- With `must not panic` at the top of the caller, even the first release fails, saying that `new`, `label`, `column` and `column_within` may panic. With `--thorough`, it fails at line 168 instead. I saw no panic.
- `stet build` works. The package's own `stet prove --thorough` passes with an empty cache, so the gate doesn't notice.
- It isn't new: a caller's `stet prove --thorough` also fails in rung.stet at 3a9c47d and d11b174. I didn't settle whether the package or the toolchain is at fault.

### What else I tried
- The same caller against the versions before traces (3a9c47d) and before places (d11b174): 200,000 drawn tables, ten million labels, a million small columns, one column of a million, and 300,000 columns with limits where the version has them. Hashes of the answers matched, and the times were the same within noise.
- Ladders from real interfaces, at their thresholds: relative times that change at 45 s, 45 min and 22 h, weeks and months, lakh and crore, 万 and 億, KiB from 1,000, sizes rounded up, feet and miles, and "99+". A development build, a plain build and a release printed the same.
- One ladder shared by 64 tasks, one as a constant, a table edited after `Ladder.new`, and a call from Python through a wrapper.
- 100,000 rungs with singulars, traces and 0 to 18 places, a million quantities that fail with `NothingFits` or `NoSharedRung` on that many rungs, and wordings of 2 MB that nearly match `{n}`. The slowest took about a second.

### For the owner to decide
Fields that aren't given have their defaults.
1. **A trace wording with its step written out can be false.** Take "{n} MB" with divisor 1,000,000, precision 1, places from 0 to 2, and the trace wording "<0.1 MB", as in the ticket's title. With a limit of 2, a column of 400,000 and 32,100,000 is "<0.1 MB" and "32 MB", though the first is 0.4 MB. Should README.md warn of it?
2. **A column shows the numbers that a phrase hides.** With "fewer than 5" and then "{n}" from 5, a column of 1 and 3 is "1" and "3". That would hurt a caller who hides small counts for privacy. Likewise, with "{n}" and then "99+" from 100, a column of 500 and 12,345 is "500" and "12345".
3. **"Under a minute" can end at 30 seconds.** If it has divisor 60, like the "{n} min" from 60 that follows it, then 30 is "1 min". With divisor 1, it lasts until 60.
4. **A near miss passes the check on trace wordings.** On the rung in case 1, "0.0MB" and "0.0 MB " are accepted, so 4,000 reads as zero. So is "1e999 MB", though NOTES.md counts "any decimal or float" as a number.
5. **A caller's `export fn` can't return a `Label` or fail with an `InvalidRung`.** A build for Python refuses both as `not-exportable`, so a wrapper needs types of its own.
