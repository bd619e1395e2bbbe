# Reviews

## 2027-01-07, at f319a60

One bug, in speed. No wrong answer was found.

### Bug: a nearby plan takes minutes for sorted options, and under a second for the same ones reversed

**Input.** 3,000 servers of weight 1 give way to 3,000 others, and both sets are listed from the smallest to the largest. A move to a smaller server costs 1000, and any other costs 1.

```stet
n = 3000
before = Weights<Int>.new(List.filled_by(n, i => (i, 1)))
after = Weights<Int>.new(List.filled_by(n, j => (n + j, 1)))
plan = Plan.nearby(before, after, (from, to) => if to - n < from { 1000 } else { 1 })
```

**Right answer.** Old i goes to new i, in seconds. The README gives 1.7 s for this size with similar weights, and said that sorted options don't slow a nearby plan down. It warns only of uneven weights and of bars, and this has neither.

**What it did.** It gave the right plan after 92 s. These times are from `stet build`:

| Options | As above | With `before` listed in reverse |
|-|-|-|
| 3,000 to 3,000 | 92 s | 0.22 s |
| 4,000 to 4,000 | 213 s | 0.35 s |
| 3,000 to 3,000, with a bar in place of 1000 | 91 s | 0.17 s |
| 100 to 100,000, with old i barred from new j if j / 1000 < i | 95 s | 1.5 s |

A caller can't avoid it by shuffling both lists: 2,000 to 2,000 then took 14 s, against 26 s sorted and 0.11 s with both reversed. It's older than bars, since the first row takes 87 s at 0c73a46.

### For the owner to decide

README.md or NOTES.md names each of these gaps, or allows it.

- **A refusal can hide the option that's at fault.** With 1,000 options going to 1,000, and every route into one new option barred, `NoWayOut` names the other 1,999 and not that one. Should it also say which options can't be filled?
- **Bars are refused even if a detour exists.** With a 1, b 1 becoming b 1, c 1, and only a to c barred, the call fails and names a. This is the first open question in NOTES.md.
- **Two plans can carry a member around a bar.** With a to c barred in both, a member went from a to b, and then from b to c. To keep data in a region, every route out of the region has to be barred.

These were settled in an earlier ticket, and still behave as described:

- With a 32-bit source or a source of zeros, none of 10,000 members moved where half should have, and there was no error.
- After 100 balanced redraws with small changes, which ended at equal weights, 12 servers held from 16 to 24 of 240 shards.
- A nearby plan from a million options to a million stops the program for lack of memory, with no failure to catch.

### What else was tried

All of it was run from a separate program that imports the package.

- 12,080 random changes of up to 40 options, checked in Python with exact fractions. They had zero weights, totals up to 2^63 - 1, many ties, the largest and smallest distances, and up to 80% of the routes barred. Every plan was the shortest and avoided its bars, and all 5,153 refusals named the group that a separate maximum flow found. The distances asked for, the fractions and the balanced counts were all right.
- Each member's odds in both redraws and the first draw, over 5,000 draws for each of the plans among 80 of those changes. None of 1,566 frequencies was more than 3.6 standard deviations off.
- Times for 21 patterns of distances and bars with 4 kinds of weights, from 1,000 options to 1,000, from 10 to 100,000 and the reverse. All took under 4 s. A million options to 3 took 9 to 34 s, and 95 s with the very uneven weights that the README warns of. Balanced redraws of a million members over 200,000 options took at most 1.4 s.
- The README's two programs, and 12 more with options such as texts, records, tuples and optionals, and distances that loop, fail, use floats or are random. All ran as expected, and passed `stet prove`.
- Bad weights, stuck bits, scaled weights, and a distance that fails with another plan's `NoWayOut`.

## 2027-01-07, at 5923161

One more bug, in speed. No wrong answer was found. The code is as it was for the review above, so that review's bug is still open.

### Bug: with tied distances, a nearby plan that removes 100 of a million options takes 6 to 9 minutes

**Input.** 100 of 1,000,100 equal options are removed. There are two zones, and a move costs 0 within a zone and 1 across.

```stet
n = 1_000_000
before = Weights<Int>.new(List.filled_by(n + 100, i => (i, 1)))
after = Weights<Int>.new(List.filled_by(n, i => (i, 1)))
plan = Plan.nearby(before, after, (from, to) => if from % 2 == to % 2 { 0 } else { 1 })
```

**Right answer.** Each removed option spreads over its own zone, in under a minute. The README gives 4.5 s for 100 options to 100,000, and this has ten times the pairs. It has none of the uneven weights or bars that the README warns of, and it fits in about 1 GB. The same change takes 51 s once its ties are broken at random, and that plan crosses no zone either.

**What it did.** It gave the right plan after 360 s. These times are from `stet build`, with up to three runs at once on four cores:

| Distance | n = 100,000 | n = 1,000,000 |
|-|-|-|
| 0 within a zone, and 1 across | 9.4 s | 360 s |
| That times a million, plus a random 0 to 999 | 2.5 s | 51 s |
| Always 1 | 15.5 s | 547 s |
| A million, plus a random 0 to 999 | 2.3 s | 49 s |

Where the distance is always 1, the plain `Plan(before, after)` is a right answer, and takes 0.18 s. The order of the options can't matter there, so this isn't the bug above. It's older than bars, since 0c73a46 also takes 15 s for n = 100,000.

The time is hard to foresee. With a constant distance, 100 options to 500,000 took 14 s, 99 to 500,000 took 81 s, and a million to 100 took 565 s. From 100 to a million, distances along a line took 250 s, and around a ring 32 s.

### For the owner to decide

- **`expected_moves` is slow for ordinary weights too.** The README warns of this for unrelated weights. But take a million options with one member each, and reverse their weights of 1 to a million. It hadn't finished when stopped after about 90 s, while the balanced redraw of those members took 8 s.

### What else was tried

All of it was run from separate programs that import the package.

- 20,000 random changes of up to 300 options, with zero weights, ties and extreme distances. `Plan.nearby` at 0c73a46, `Plan.nearby` today and `nearby_with_bars` with no bars gave the same routes and the same redraws. On large changes they took about the same time and memory.
- 40 chains of a first draw and four changes, mixing plain and nearby plans and both redraws, run 40,000 times each. None of 563 frequencies was more than 2.9 standard deviations from the last weights.
- 30,000 sums and products of fractions with parts of up to 126 bits, printed and turned into floats. All matched Python exactly.
- Balanced redraws of 15 shapes, mostly over a million options, with up to 14 million members. They took at most 14 s.
- Times for 26 patterns of distances and bars with 3 kinds of weights, at 2,000 options to 2,000, 30 to 100,000 and 500 to 10,000. All took under 14 s. Distances that are a size times a price took 30 to 44 s at 100 to 100,000.
- 14 types of option, a million options that are multiples of 2^32 or 2^42, and texts of 200 bytes as options.
- Bits that run out at each word, a source of bits that itself redraws, a distance that caches or builds another plan, eight tasks that share a plan, and empty lists of members.
