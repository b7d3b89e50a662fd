# Notes

## Open questions about the spec
- **Do whole hundredths count as evidence?** True drying comes in whole hundredths of a kg, so with three or four overlapping weighings an odd last digit could, very rarely, rule out a name that the ranges leave. The game doesn't tell the player that, so the clerk and the stars allow any drying within the ranges.

## Rules that must always hold
1. A group weighs exactly the sum of its sacks.
2. No sack changes during a case.
3. Browsing is free. Only a weighing costs a weighing, and I never get more or fewer than my allowance.
4. Every case can be solved within its allowance, without luck: whoever is guilty, however much they took and however the grain dried. The sequence that does it comes from the books alone.
5. Drying never frames anyone, even in a damp year. However the sacks dried within their ranges, sound reasoning never clears the source, and the true theft in a weighed group is within the clerk's range.
6. I win if I name the source, and only then. Before the verdict, nothing but the scales tells me the source or the true drying.
7. A rank and a number deal the same case in every version, since players pass them on.

## Other rules
- A receipt is one delivery, kept as one stack of 2 to 12 sacks. Each sack is booked at 45 to 55 kg, and each shed has six stacks.
- Below the Assessor's rank, drying is exact, and the same in every case: 6% of the booked weight for spring's grain, 5% for summer's, 3% for autumn's and 1% for winter's.
- The Assessor's year is damp. Each sack has lost 4 to 8%, 4 to 6%, 3 to 4% or exactly 1%, ends included, in whole hundredths of a kg.
- In a damp year each season has a lean of its own, anywhere from low to high, whoever is guilty. Its sacks are within a tenth of the range of that lean.
- The source is one shed, one supplier, one season or one cart, and never a combination. Every suspect is equally likely. Within a case, the thefts are within 0.2 kg of each other.
- A selection could hide one robbed sack for each whole kg between its least and its most drying, and no more than it has sacks.
- Short runs from the loss less the most drying, but never below zero, to the loss less the least. A range whose ends are equal is shown as one figure.
- The clerk gives the fewest and the most robbed sacks that fit a weighing, and never more than the group holds. If the fewest is zero, drying could explain it all. The group's names are called innocent only if the most is zero too.
- A column with no ticks selects everything. Changing a tick closes any open stack or sack.
- Weighing an empty group, or exactly the sacks of an earlier weighing, is refused and costs nothing.
- A name is cleared when no drying within the ranges, with thefts of 1 to 2 kg from its sacks, would give all the readings together. A sack dried the same in every weighing. The clerk, the stars and the model solution all go by that.
- The thief's habit isn't evidence, and nor is a season's lean.
- You may go on reading the books after the last weighing, and then accuse.
- A right answer earns one star if the player's weighings left other suspects, two if they left none, and three if there was also a weighing to spare.
- Once a case is closed, every rank has the clerk, and the picture marks the short stacks. The model solution stops as soon as one suspect is left.
- Once an Assessor's case is closed, selecting a weighed group shows how much of its loss really was drying, and how much was theft. The notebook keeps its ranges.
- `--case` without `--rank` starts an Apprentice case. A random case has a number from 1 to 9999.
- Nothing is saved. Leaving an open case asks first, but Ctrl-C doesn't, and exits with 130.
- On a terminal that's too small, the case waits, and `q` quits the program.
- Among the stacks or sacks, `a` turns back to the names, since only a name can be accused.
