# Notes

## Open questions
- **Is it all right that a pattern has to mention the new group?** Programs that read `refusal.options`, or build a `NoWayOut`, compile as they did. But Stet has a record pattern list every field, so `NoWayOut { options }` has to become `NoWayOut { options, .. }`. Any refusal that holds both groups has that cost, and the printed one needs both.

## What must always hold
1. If my assignments followed the old weights, they follow the new weights exactly.
2. Nobody leaves an option whose share stayed level or grew. So scaling all weights by the same factor moves nobody.
3. Everybody leaves an option that was removed, and nobody is sent to one.
4. No plan could move fewer people, and the turnover that I'm told is exact.
5. Preferring nearby destinations never moves more people, and no plan that moves as few and uses no barred route has a shorter expected distance.
6. The list of moves is exactly the difference between the old assignments and the new ones.
7. A weight of 0 gives the same plan as leaving the option out.
8. Whatever the bits are, a balanced redraw gives each of these counts its expected value for my very assignments, rounded down or up: the members who take each route, the members who end on each option, and the moves in all. A first draw gives each option its share of the members, rounded down or up.
9. Balancing changes nobody's odds at all, wherever they stand in the list. So rules 1 to 6 hold for a balanced redraw too, and in a first draw each member's chance of an option is exactly its share.
10. Given the counts, every way of choosing which of an option's members take which route is equally likely, and so is every order of a first draw.
11. Whatever the bits are, nobody is moved along a barred route, by either redraw, and `routes` doesn't list one. No saving elsewhere outweighs a bar.
12. The same weights in the same order, with the same distances and bars, always give the same plan. With nothing barred, both calls for a nearby plan give the same one.
13. In every refusal, the shut-out group's share really grows, and every way into it is really barred.

## Other rules
- `redraw` takes bits only for members whose next option is in doubt, in their order. So the same plan, assignments and bits give the same result, in one call or in batches.
- A nearby plan asks for each distance once, in no promised order, and only from an option that shrank to one that grew. A distance may be any Int, or differ by direction.
- A bar is for one direction, and staying put is never barred. It covers one plan, so a later plan has to be given it again.
- Bars are refused just when every plan with the fewest moves would use one, even if extra moves would get around them. The options that the refusal names depend on the weights and the bars, and not on the distances.
- An option that's listed twice is refused, even if one of its weights is 0. `Weights.by_option` has only the options whose weight is positive.
- If several nearby plans are equally short, any of them may be built, and a later version of the package may pick another.
- "Expected turnover" has two readings, and both are given. A redraw returns the share of members who move if the assignments follow the old weights, and `Plan.expected_moves` gives the number of moves to expect from the very assignments.
- A member on an option with no old weight stays if it has a new weight. If it has neither, the call is refused, with the first such position. A balanced redraw refuses before it takes any bits.
- Each set's total has to fit in an Int (2^63 - 1), and a larger one is refused.
- Nearby plans and `expected_moves` are exact at every size, whatever that costs. The README gives the costs.
- The bits are trusted. Every draw, balanced or not, only notices a source that's stuck on unusable words, and no word is unusable in a choice among a power of two. A reused seed, a 32-bit source or a source of zeros gives wrong odds with no error.
- A balanced redraw moves nobody just to even things out, and balances within one call, so batches needn't give the same result as one call. The same plan, assignments and bits do give the same result.
- A balanced redraw takes no bits if no member's next option is in doubt. A first draw takes none if there are no members, or only one option has weight.
- A balanced redraw's work goes by its members and the routes from their options, and not by the rest of the plan.
