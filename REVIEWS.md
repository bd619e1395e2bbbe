# Reviews

## 2027-01-07, at f319a60

One bug, in speed. No wrong answer was found.

### Bug: a nearby plan takes minutes for sorted options, and under a second for the same ones reversed

**Input.** 3,000 servers of weight 1 give way to 3,000 others, and both sets are listed from the smallest to the largest. A move to a smaller server costs 1000, and any other costs 1.

```stet
n = 3000
before = Weights<Int>.new(List.filled_by(n, i => (i, 1)))
after = Weights<Int>.new(List.filled_by(n, j => (n + j, 1)))
plan = Plan.nearby(before, after, (from, to) => if to - n < from { 1000 } else { 1 })
```

**Right answer.** Old i goes to new i, in seconds. The README gives 1.7 s for this size with similar weights, and said that sorted options don't slow a nearby plan down. It warns only of uneven weights and of bars, and this has neither.

**What it did.** It gave the right plan after 92 s. These times are from `stet build`:

| Options | As above | With `before` listed in reverse |
|-|-|-|
| 3,000 to 3,000 | 92 s | 0.22 s |
| 4,000 to 4,000 | 213 s | 0.35 s |
| 3,000 to 3,000, with a bar in place of 1000 | 91 s | 0.17 s |
| 100 to 100,000, with old i barred from new j if j / 1000 < i | 95 s | 1.5 s |

A caller can't avoid it by shuffling both lists: 2,000 to 2,000 then took 14 s, against 26 s sorted and 0.11 s with both reversed. It's older than bars, since the first row takes 87 s at 0c73a46.

### For the owner to decide

README.md or NOTES.md names each of these gaps, or allows it.

- **A refusal can hide the option that's at fault.** With 1,000 options going to 1,000, and every route into one new option barred, `NoWayOut` names the other 1,999 and not that one. Should it also say which options can't be filled?
- **Bars are refused even if a detour exists.** With a 1, b 1 becoming b 1, c 1, and only a to c barred, the call fails and names a. This is the first open question in NOTES.md.
- **Two plans can carry a member around a bar.** With a to c barred in both, a member went from a to b, and then from b to c. To keep data in a region, every route out of the region has to be barred.

These were settled in an earlier ticket, and still behave as described:

- With a 32-bit source or a source of zeros, none of 10,000 members moved where half should have, and there was no error.
- After 100 balanced redraws with small changes, which ended at equal weights, 12 servers held from 16 to 24 of 240 shards.
- A nearby plan from a million options to a million stops the program for lack of memory, with no failure to catch.

### What else was tried

All of it was run from a separate program that imports the package.

- 12,080 random changes of up to 40 options, checked in Python with exact fractions. They had zero weights, totals up to 2^63 - 1, many ties, the largest and smallest distances, and up to 80% of the routes barred. Every plan was the shortest and avoided its bars, and all 5,153 refusals named the group that a separate maximum flow found. The distances asked for, the fractions and the balanced counts were all right.
- Each member's odds in both redraws and the first draw, over 5,000 draws for each of the plans among 80 of those changes. None of 1,566 frequencies was more than 3.6 standard deviations off.
- Times for 21 patterns of distances and bars with 4 kinds of weights, from 1,000 options to 1,000, from 10 to 100,000 and the reverse. All took under 4 s. A million options to 3 took 9 to 34 s, and 95 s with the very uneven weights that the README warns of. Balanced redraws of a million members over 200,000 options took at most 1.4 s.
- The README's two programs, and 12 more with options such as texts, records, tuples and optionals, and distances that loop, fail, use floats or are random. All ran as expected, and passed `stet prove`.
- Bad weights, stuck bits, scaled weights, and a distance that fails with another plan's `NoWayOut`.
