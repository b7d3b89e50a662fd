# Notes

## Open questions about the spec
- **Does the last weighing end the case?** The spec says to find the source "before your weighings run out". Here it doesn't: you may go on reading the books, and then make your one accusation.
- **Must the promised sequence of weighings be one that a player could find?** The spec would allow one that only works if you know the answer. Here it's worked out from the books alone, and singles out whichever source is guilty.
- **What can be a source?** The spec doesn't say. Here it's one shed, one supplier, one season or one cart, and never a combination.

## Rules that must always hold
1. A group weighs exactly the sum of its sacks.
2. No sack changes during a case.
3. Browsing is free. Only a weighing costs a weighing, and I never get more or fewer than my allowance.
4. Every case can be solved within its allowance, without luck.
5. Drying never frames anyone. Once the table's drying is taken off, a group is short only if it has sacks from the source, and sound reasoning never clears the source.
6. I win if I name the source, and only then, and nothing but the scales gives it away beforehand.
