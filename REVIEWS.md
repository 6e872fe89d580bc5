# Reviews

## 2027-01-09, at 582d5d8
No wrong answer turned up. There are two bugs, both of time, and both in `plan`.

**What I tried,** from a program of its own that added the package as README.md says:
- About 12,000 random jobs against a model of my own, with up to six needs, up to a million copies,
  many ties and equal entries. Totals, distances and the failing need all agreed.
- The same jobs with one thing changed: the order of the needs, the copies, the limit, the promises
  or `extra_table_size`. Also long stacks, up to 20,000 needs, and the gaps that README.md names.
- bench/main.stet, whose times match README.md's.

All times are for a built program, with every true promise made.

### Bug 1: values that are each needed twice take minutes and many GB, if the list has them apart
**Input.** The 144 E24 resistors from 10 to 9,100,000, one of each, with README.md's series, parallel
and distance in ppm. The targets are every third value: 10, 13, 18, 24, 33, 43, 56, 75, 100, 130,
180, 240, 330, 430, 560, 750, 1000, 1300, 1800 and 2400. Each has limit 1 and tolerance 120,000. The
job lists all twenty, and then all twenty again, as for a left and a right channel.

**Right answer.** 40 parts, at once. The first of each pair gets its own value, and the second the
nearest neighbor. No resistor suits two different targets, so these are twenty separate choices.
Listed in pairs (10, 10, 13, 13, …), the same needs take under 0.01 s and 14 MB.

**What it did.** It returned 40 parts after 80 s, and took 14 GB. The first 16 targets take 5 s and
0.9 GB, and the first 18 take 19 s and 3.5 GB, so each pair doubles both.

It comes sooner with an everyday tolerance. Take 180, 240, 330, 430, 560, 750, 1000, 1300, 1800,
2400, 3300 and 4300, each with limit 3 and tolerance 10,000. In pairs, that's 36 parts in 0.03 s. As
one channel after the other, I stopped it at 90 s and 11 GB. Without 4300 it takes 32 s and 4.2 GB.

README.md warns of many needs that want the same scarce parts. In the first job no part is wanted by
more than two, and nothing says that the order of the list matters to the time. `copies: 2` is no way
out, since there's only one of each part.

### Bug 2: one long stack takes over ten times as long in a job as in `closest`
**Input.** Spacers of 10, 25, 80, 125 and 318, a hundred of each, with adding as the only operation
and the absolute difference as the distance. There's one need: 43,935, with tolerance 0 and limit 200.

**Right answer.** 198 parts, in about the 11 s that `closest` takes for that kit, target and limit.
README.md says that a long recipe "costs about as much as `closest` does for that many parts, each
time that the need is tried with other parts", and here there's no other need.

**What it did.** It returned 198 parts after 157 s. With fifty of each, 21,785 and limit 100, it's
9 s against 0.8 s. With a thousand of each, so that nothing is scarce, 88,235 and limit 300 take 34 s
against 2.7 s.

### For the owner to decide
README.md names both of these. They use the 87 gauge blocks of bench/main.stet, with tolerance 0.
- **Copies can make a job slow, with as few as 24.** This is the open question in NOTES.md. With 24
  of each block, ask for one 1005 and 24 copies of 11,005, each with limit 87. It takes 268 s to find
  1005 and 1001 + 1004 + 9000. With 8 copies and 8 of each block it takes 1 s, and with 2 and 2 it
  takes 0.01 s. Limit 6 gives the same plan in 0.04 s. The ticket says that copies alone shouldn't
  make a job slow, and README.md's example of a million makes it sound rare.
- **A mistyped target can look like a hang.** With one of each block, 700 can't be made, since only
  the 500 is smaller. It's refused in 1 s with limit 8, and 12 s with limit 10. With limit 20 I
  stopped it after five minutes. A caller gets no sign of progress, and can't bound the work but by
  the limit.
