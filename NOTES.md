# Notes

## Open questions about the spec
- **Does the last weighing end the case?** The spec says to find the source "before your weighings run out". Here it doesn't: you may go on reading the books, and then make your one accusation.
- **Must the promised sequence of weighings be one that a player could find?** The spec would allow one that only works if you know the answer. Here it's worked out from the books alone, and singles out whichever source is guilty.
- **What can be a source?** The spec doesn't say. Here it's one shed, one supplier, one season or one cart, and never a combination.
- **Does the thief's habit count as evidence?** A case's thefts are within 0.2 kg of each other, which README.md says and the game doesn't. Here the clerk and the stars use only the game's "1 to 2 kg", so an answer that relies on the habit may count as a guess. The game could tell the habit and reason from it, which would make the cases easier.

## Rules that must always hold
1. A group weighs exactly the sum of its sacks.
2. No sack changes during a case.
3. Browsing is free. Only a weighing costs a weighing, and I never get more or fewer than my allowance.
4. Every case can be solved within its allowance, without luck.
5. Drying never frames anyone. Once the table's drying is taken off, a group is short only if it has sacks from the source, and sound reasoning never clears the source.
6. I win if I name the source, and only then, and nothing but the scales gives it away beforehand.

## Other rules
- A receipt is one delivery, kept as one stack of 2 to 12 sacks. Each sack is booked at 45 to 55 kg, and each shed has six stacks.
- Drying is exact, and the same in every case: 6% of the booked weight for spring's grain, 5% for summer's, 3% for autumn's and 1% for winter's.
- Every suspect is equally likely to be the source. Within a case, the thefts are within 0.2 kg of each other.
- A column with no ticks selects everything. Changing a tick closes any open stack or sack.
- Weighing an empty group, or exactly the sacks of an earlier weighing, is refused and costs nothing.
- A name is cleared when no thefts of 1 to 2 kg from its sacks would give all the readings together. The clerk, the stars and the model solution all go by that.
- A right answer earns one star if the player's weighings left other suspects, two if they left none, and three if there was also a weighing to spare.
- Once a case is closed, every rank has the clerk, and the picture marks the short stacks. The model solution stops as soon as one suspect is left.
- `--case` without `--rank` starts an Apprentice case. A random case has a number from 1 to 9999.
- A rank and a number deal the same case in every version, since players pass them on.
- Nothing is saved. Leaving an open case asks first, but Ctrl-C doesn't, and exits with 130.
- On a terminal that's too small, the case waits, and `q` quits the program.
- Among the stacks or sacks, `a` turns back to the names, since only a name can be accused.
