# Notes

## Open questions
- **Which "expected turnover" is meant?** It could be the share of members who move when the assignments follow the old weights, or the number of moves to expect from the very assignments that were given. A redraw returns the first, and `Plan.expected_moves` gives the second.
- **What about a member on an option that had no old weight?** The old weights can't have put them there. If the option has a new weight, its share grew, so they stay. If it has none, "level" says stay and "removed" says leave, so the call is refused.
- **How large can weights be?** The spec gives no limit. Each set's total has to fit in an Int (2^63 - 1), and a larger one is refused.
- **How large can a nearby plan be?** The spec gives no size. It's exact at every size, so very uneven weights can take a minute at 3,000 options to 3,000, and 100,000 to 100,000 needs 80 GB and stops the program. Going further would take either a plan that's only nearly the shortest, or a short list of candidates for each option from the caller.
- **Does `expected_moves` have to be exact for very many options?** It is, so 100,000 options with unrelated 40-bit weights take 23 s, and give a fraction of 750,000 digits. A float would be quick. The turnover that a redraw returns doesn't have this cost.
- **Should the package defend against poor bits?** It trusts them, since the spec has the user supply them, and it only notices a source that's stuck on unusable words. So a reused seed, a 32-bit source or a source of zeros gives wrong odds with no error. Hashing the bits together with the weights would hide most of that, but the odds would no longer be exact.

## What must always hold
1. If my assignments followed the old weights, they follow the new weights exactly.
2. Nobody leaves an option whose share stayed level or grew. So scaling all weights by the same factor moves nobody.
3. Everybody leaves an option that was removed, and nobody is sent to one.
4. No plan could move fewer people, and the turnover that I'm told is exact.
5. Preferring nearby destinations never moves more people, and no plan that moves as few has a shorter expected distance.
6. The list of moves is exactly the difference between the old assignments and the new ones.
7. A weight of 0 gives the same plan as leaving the option out.

## Other rules
- A redraw takes bits only for members whose next option is in doubt, in their order. So the same plan, assignments and bits give the same result, in one call or in batches.
- `Plan.nearby` asks for each distance once, in no promised order, and only from an option that shrank to one that grew. A distance may be negative, or differ by direction.
- An option that's listed twice is refused, even if one of its weights is 0. `Weights.by_option` has only the options whose weight is positive.
- If several nearby plans are equally short, any of them may be built. The same weights, listed in the same order, with the same distances, always give the same one.
