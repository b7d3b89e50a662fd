# Notes

## Open questions about the spec
None.

## Rules that must always hold
1. A group weighs exactly the sum of its sacks, and no sack changes during a case.
2. Browsing is free. Only a weighing costs a weighing, and I never get more or fewer than my allowance.
3. Every case can be solved within its allowance, without luck: whoever is guilty, however much they took and however the grain dried. The method that does it comes from the books alone.
4. Drying never frames anyone, even in a damp year. However the sacks dried within their ranges, sound reasoning never clears the source, and the true theft in a weighed group is within the clerk's range.
5. I win if I name the source, and only then. Before the verdict, nothing but the scales tells me the source or the true drying.
6. A rank and a number deal the same case in every version, since players pass them on.
7. A warning costs nothing, and never holds up a weighing that would clear a name. Pressing `w` again weighs just the selected sacks, for one weighing. By rule 5, it goes only by the books and my readings, even though most of an Assessor's wasted weighings then get no warning.
8. If I play a model solution afresh, I'm never warned or refused, and only the source is left.
9. Nothing but a `y` to the question, or Ctrl-C, gives up an open case by a key, whatever the terminal's size.

## Other rules
These are the ones that neither SPEC.md nor README.md gives.
- A receipt is one delivery, kept as one stack. Each sack is booked at 45 to 55 kg.
- In a damp year, a sack's drying is in whole hundredths of a kg, and may be at either end of its range. It's within a tenth of the range of its season's lean.
- A name is cleared when no drying within the ranges, with thefts of 1 to 2 kg from its sacks, would give all the readings together. A sack dried the same in every weighing. The thief's habit isn't evidence, and nor is a season's lean, a name that's struck out by hand, or that drying comes in whole hundredths. The clerk, the warning, the stars and the model solution all go by that.
- The clerk says that drying could explain it all if the fewest robbed sacks that fit a weighing is zero, and calls the group's names innocent only if the most is zero too. A range whose ends are equal is shown as one figure.
- Changing a tick closes any open stack or sack. Among the stacks or sacks, `a` turns back to the names, since only a name can be accused.
- A notebook line that would be cut to the same name as others, in the model solution too, starts at the last whole ticked name in the opening that it shares with the most similar of them. That's done only once.
- The advice is the first of these that applies: a refusal or a warning, an Apprentice's last suspect, the reading of a weighed group, a closed case, a spent allowance, and what to do on this page. It only says to press Enter over a list that has a line to open. In an open sack it says Escape, and over an empty list Tab or `c`.
- Once a case is closed, every rank has the clerk, and the picture marks the short stacks.
- At every rank, the model solution is the method's weighings in order, without each that's sure to clear nobody given those shown above it. One that only turns out to clear nobody stays.
- `--case` without `--rank` starts an Apprentice case. A random case has a number from 1 to 9999.
- Nothing is saved. Ctrl-C quits without asking, and exits with 130.
- On a terminal that's too small, the case waits, with any warning or open box, and only `q` does anything. With a case open it asks first, and `y` quits the program. `n`, Escape or enlarging the terminal to 80 by 24 or more drops the question, and other keys leave it showing. On the title screen or with a closed case, `q` quits at once.
