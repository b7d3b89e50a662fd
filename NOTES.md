# Notes

## Open questions about the spec
None.

## Rules that must always hold
1. A group weighs exactly the sum of its sacks.
2. No sack changes during a case.
3. Browsing is free. Only a weighing costs a weighing, and I never get more or fewer than my allowance.
4. Every case can be solved within its allowance, without luck: whoever is guilty, however much they took and however the grain dried. The sequence that does it comes from the books alone.
5. Drying never frames anyone, even in a damp year. However the sacks dried within their ranges, sound reasoning never clears the source, and the true theft in a weighed group is within the clerk's range.
6. I win if I name the source, and only then. Before the verdict, nothing but the scales tells me the source or the true drying.
7. A rank and a number deal the same case in every version, since players pass them on.
8. A weighing that would clear a name is never held up by a warning.
9. A warning costs nothing, and pressing `w` again weighs just the selected sacks, for one weighing.
10. If I play a model solution afresh, I'm never warned or refused, and only the source is left.
11. Nothing but a `y` to the question, or Ctrl-C, gives up an open case by a key, whatever the terminal's size.

## Other rules
- A receipt is one delivery, kept as one stack of 2 to 12 sacks. Each sack is booked at 45 to 55 kg, and each shed has six stacks.
- Below the Assessor's rank, drying is exact, and the same in every case: 6% of the booked weight for spring's grain, 5% for summer's, 3% for autumn's and 1% for winter's.
- The Assessor's year is damp. Each sack has lost 4 to 8%, 4 to 6%, 3 to 4% or exactly 1%, ends included, in whole hundredths of a kg.
- In a damp year each season has a lean of its own, anywhere from low to high, whoever is guilty. Its sacks are within a tenth of the range of that lean.
- The source is one shed, one supplier, one season or one cart, and never a combination. Every suspect is equally likely. Within a case, the thefts are within 0.2 kg of each other.
- A selection could hide one robbed sack for each whole kg between its least and its most drying, and no more than it has sacks.
- Short runs from the loss less the most drying, but never below zero, to the loss less the least. A range whose ends are equal is shown as one figure.
- The clerk gives the fewest and the most robbed sacks that fit a weighing, and never more than the group holds. If the fewest is zero, drying could explain it all. The group's names are called innocent only if the most is zero too.
- A column with no ticks selects everything. Changing a tick closes any open stack or sack.
- Where notebook lines, the model solution's too, would be cut to the same name, each shows `…` and then its name from the last whole ticked name in the opening that it shares with the most similar of them. That's done once, and what still doesn't fit is cut off. Other lines are only cut off.
- Weighing an empty group, or exactly the sacks of an earlier weighing, is refused and costs nothing.
- At every rank but the Inspector's, the first `w` only warns if the weighing is sure to clear nobody, whatever the scales say. The clerk goes by the books and the readings so far, and not by names struck out by hand. Every refusal comes before the warning.
- A weighing that could have cleared a name, and happens not to, is spent with no warning, since nothing but the scales may tell me the source. That holds even though most of an Assessor's wasted weighings then get no warning.
- The warning lasts for one key. If that's `w`, the group is weighed. Any other key drops the warning and does its usual job, unless the terminal is too small.
- A name is cleared when no drying within the ranges, with thefts of 1 to 2 kg from its sacks, would give all the readings together. A sack dried the same in every weighing. The clerk, the warning, the stars and the model solution all go by that.
- The thief's habit isn't evidence. Nor is a season's lean, or that drying comes in whole hundredths.
- You may go on reading the books after the last weighing, and then accuse.
- A right answer earns one star if the player's weighings left other suspects, two if they left none, and three if there was also a weighing to spare.
- Once a case is closed, every rank has the clerk, and the picture marks the short stacks.
- At every rank, the model solution is the sequence of rule 4, in order, without each weighing that's sure to clear nobody given those shown above it. So it stops as soon as one suspect is left. A weighing that only turns out to clear nobody stays.
- Once an Assessor's case is closed, selecting a weighed group shows how much of its loss really was drying, and how much was theft. The notebook keeps its ranges.
- `--case` without `--rank` starts an Apprentice case. A random case has a number from 1 to 9999.
- Nothing is saved. Leaving an open case asks first, but Ctrl-C doesn't, and exits with 130.
- On a terminal that's too small, the case waits, with any warning or open box, and only `q` does anything. With a case open it asks first, and `y` quits the program. `n`, Escape or enlarging the terminal to 80 by 24 or more drops the question, and other keys leave it showing. On the title screen or with a closed case, `q` quits at once.
- The advice to press Enter is only given over a list that has a line to open. An open sack's advice is to press Escape, and an empty list's is Tab or `c`. A refusal, a warning, the last suspect, the clerk's reading, a closed case and a spent allowance each come before any of those.
- Among the stacks or sacks, `a` turns back to the names, since only a name can be accused.
