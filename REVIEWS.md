# Reviews

## 2027-01-09, at 582d5d8
No wrong answer turned up. There are two bugs, both of time, and both in `plan`.

**What I tried,** from a program of its own that added the package as README.md says:
- About 12,000 random jobs against a model of my own, with up to six needs, up to a million copies,
  many ties and equal entries. Totals, distances and the failing need all agreed.
- The same jobs with one thing changed: the order of the needs, the copies, the limit, the promises
  or `extra_table_size`. Also long stacks, up to 20,000 needs, and the gaps that README.md names.
- bench/main.stet, whose times match README.md's.

All times are for a built program, with every true promise made.

### Bug 1: values that are each needed twice take minutes and many GB, if the list has them apart
**Input.** The 144 E24 resistors from 10 to 9,100,000, one of each, with README.md's series, parallel
and distance in ppm. The targets are every third value: 10, 13, 18, 24, 33, 43, 56, 75, 100, 130,
180, 240, 330, 430, 560, 750, 1000, 1300, 1800 and 2400. Each has limit 1 and tolerance 120,000. The
job lists all twenty, and then all twenty again, as for a left and a right channel.

**Right answer.** 40 parts, at once. The first of each pair gets its own value, and the second the
nearest neighbor. No resistor suits two different targets, so these are twenty separate choices.
Listed in pairs (10, 10, 13, 13, …), the same needs take under 0.01 s and 14 MB.

**What it did.** It returned 40 parts after 80 s, and took 14 GB. The first 16 targets take 5 s and
0.9 GB, and the first 18 take 19 s and 3.5 GB, so each pair doubles both.

It comes sooner with an everyday tolerance. Take 180, 240, 330, 430, 560, 750, 1000, 1300, 1800,
2400, 3300 and 4300, each with limit 3 and tolerance 10,000. In pairs, that's 36 parts in 0.03 s. As
one channel after the other, I stopped it at 90 s and 11 GB. Without 4300 it takes 32 s and 4.2 GB.

README.md warns of many needs that want the same scarce parts. In the first job no part is wanted by
more than two, and nothing says that the order of the list matters to the time. `copies: 2` is no way
out, since there's only one of each part.

### Bug 2: one long stack takes over ten times as long in a job as in `closest`
**Input.** Spacers of 10, 25, 80, 125 and 318, a hundred of each, with adding as the only operation
and the absolute difference as the distance. There's one need: 43,935, with tolerance 0 and limit 200.

**Right answer.** 198 parts, in about the 11 s that `closest` takes for that kit, target and limit.
README.md says that a long recipe "costs about as much as `closest` does for that many parts, each
time that the need is tried with other parts", and here there's no other need.

**What it did.** It returned 198 parts after 157 s. With fifty of each, 21,785 and limit 100, it's
9 s against 0.8 s. With a thousand of each, so that nothing is scarce, 88,235 and limit 300 take 34 s
against 2.7 s.

### For the owner to decide
README.md names both of these. They use the 87 gauge blocks of bench/main.stet, with tolerance 0.
- **Copies can make a job slow, with as few as 24.** This is the open question in NOTES.md. With 24
  of each block, ask for one 1005 and 24 copies of 11,005, each with limit 87. It takes 268 s to find
  1005 and 1001 + 1004 + 9000. With 8 copies and 8 of each block it takes 1 s, and with 2 and 2 it
  takes 0.01 s. Limit 6 gives the same plan in 0.04 s. The ticket says that copies alone shouldn't
  make a job slow, and README.md's example of a million makes it sound rare.
- **A mistyped target can look like a hang.** With one of each block, 700 can't be made, since only
  the 500 is smaller. It's refused in 1 s with limit 8, and 12 s with limit 10. With limit 20 I
  stopped it after five minutes. A caller gets no sign of progress, and can't bound the work but by
  the limit.

## 2027-01-09, a second look, at df54b64
The review above was mostly of `plan`, so this one is mostly of `closest`, and of the caller's own
types. With true promises, no wrong answer turned up. There's one bug of time, and one way to get a
wrong answer by a promise that README.md seems to allow.

**What I tried,** from programs of their own that added the package:
- 16,000 random kits against a model of my own, with 400,000 calls of `closest` and 80,000 jobs. All
  agreed. The values were Ints, bytes, F32s with 0 and infinity, texts and fractions. The operations
  included ones that tie a lot (max, gcd, a capped sum) or ignore an operand, and the distances
  included one-sided and flat ones. Most targets were built from a known recipe.
- Times with one thing changed: the limit, each promise, or `extra_table_size`. The kits were gears,
  shims, weights, gauge blocks, up to 2,000 equal washers, and resistors with a 0-ohm link.
- Decimals and Durations as values, a target of 0, and a distance that's NaN for some values.

Times are for a built program, with up to four running at once on four cores.

### Bug 3: a higher limit makes `closest` take a minute to reach the same exact hit
**Input.** Shims of 1 to 40, one of each, as F64s. The operations are adding (commutative,
associative and monotonic) and subtracting (monotonic). The distance is the absolute difference, and
is promised to be monotonic. The target is 240, and the limit is 12.

**Right answer.** Seven recipes, ending with 15 + 35 + 36 + 37 + 38 + 39 + 40, in about a second.
That's the time with limit 7, and README.md says that the search "stops at an exact hit", so nothing
longer has to be tried. `plan` finds that recipe in 1 s, whether its limit is 7, 12 or 40.

**What it did.** It ended with that recipe after 64 s. Limits of 9, 10, 16 and 40 take 10, 27, 35
and 24 s. With adding alone, not promised to be associative, as README.md advises for floats, it's
0.2 s for limit 7 and 48 s for limit 12. README.md does say that the work grows with `max_parts`,
but here every one of these searches ends at seven parts.

### For the owner to decide
- **Exact fractions get a wrong answer, with no warning, from promises that sound true.** Take
  `data Ratio { top: Int, bottom: Int }`, in lowest terms, with `Ratio is Ordered`. The stock is one
  each of 1/16, 1/8, 3/16, 1/4, 3/8, 1/2 and 3/4. The operation is `+`, and the distance is the
  absolute difference, with every promise made. For a target of 1 and limit 2, `closest` lists 1/2
  and 3/8 + 1/2, where 3/4 and 1/4 + 3/4 are right. `plan`, with tolerance 0, says that the need is
  out of reach. With neither monotonic promise, both are right. Strictly those promises are false,
  since a record's `<` goes field by field, and puts 1/2 before 1/16. But README.md says that any
  type with `<` will do, and that `+` is monotonic. It never says that "grows" and "moves away" mean
  by that `<`. A fraction is the natural type for inch sizes, and for SPEC.md's gear ratios.
- **Equal parts listed one by one cost far more than README.md's "seconds into minutes" suggests.**
  Take twelve 100-ohm resistors, with README.md's series, parallel and distance in ppm, a target of
  314.159265 and limit 12. As one `Part` they take 0.001 s, and as twelve they take 56 s. Twenty, at
  limit 15, take 0.06 s as one `Part`, and I stopped them after five minutes as twenty. A stock
  that's read from a file with a row for each part would meet this.
- **Six gears out of 40 are slow, as README.md says.** With the operations and target of
  demo/gears.stet, and 20 to 99 teeth, they took 59 s, where six out of 25 took 0.4 s. For gears the
  monotonic promises can also cost time, though README.md says that each promise makes it faster:
  those 25 take 0.2 s without them.
