# Notes

## What must always hold
1. If my assignments followed the old weights, they follow the new weights exactly.
2. Nobody leaves an option whose share stayed level or grew. So scaling all weights by the same factor moves nobody.
3. Everybody leaves an option that was removed, and nobody is sent to one.
4. No plan could move fewer people, even if mine prefers nearby destinations, and the turnover that I'm told is exact.
5. Of the plans that move as few people and use no barred route, none has a shorter expected distance than my nearby plan.
6. The list of moves is exactly the difference between the old assignments and the new ones.
7. A weight of 0 gives the same plan as leaving the option out.
8. Whatever the bits are, a balanced redraw gives each of these counts its expected value for my very assignments, rounded down or up: the members who take each route, the members who end on each option, and the moves in all. A first draw gives each option its share of the members, rounded down or up.
9. Balancing changes nobody's odds at all, wherever they stand in the list. So rules 1 to 6 hold for a balanced redraw too, and in a first draw each member's chance of an option is exactly its share. Given the counts, every way of choosing which of an option's members take which route is equally likely, and so is every order of a first draw.
10. Whatever the bits are, nobody is moved along a barred route, by either redraw, and `routes` doesn't list one. No saving elsewhere outweighs a bar.
11. The same weights in the same order, with the same distances and bars, always give the same plan. With nothing barred, both calls for a nearby plan give the same one.
12. In every refusal, the shut-out group's share really grows, and every way into it is really barred.

## Other rules
- The same plan, assignments and bits give the same result, in either redraw.
- `redraw` goes through the members in order. So it may take bits, or fail for the lack of them, before it reaches a member that it would refuse.
- A member on an option with no old weight stays if it has a new weight. Of several members whose options have neither, a refusal gives the first.
- Weights with several faults are refused for the first position that has one. A weight that's both negative and repeated is refused as negative.
- `Weights.by_option` has only the options whose weight is positive.
- A nearby plan asks for distances in no promised order, and only from an option that shrank to one that grew. A distance may differ by direction.
- If several nearby plans are equally short, any of them may be built, and a later version of the package may pick another.
- A stuck source of bits is only noticed if its words are unusable, and no word is unusable in a choice among a power of two. A source of zeros gives wrong odds with no error.
