# Reviews

## 2027-01-08, after the clerk's warning (853debe)
**No bug was found.**

### For the owner to decide
Both look deliberate.
1. **Most of an Assessor's wasted weighings get no warning.** In `--rank assessor --case 8`, press `w`. The whole depot is weighed at once, at 7,188.90 kg, and all 16 names are left. The ticket asks for a warning on any weighing that would clear nobody. The clerk warns only if no reading could clear a name, so as not to give the source away (the open question in NOTES.md). In the games below, the clerk warned of 38 of an Assessor's 118 wasted weighings, 105 of an Auditor's 114, and 132 of an Apprentice's 142.
2. **A terminal that's too small changes what two keys do.** There `q` quits an open case without asking, so the case is lost, though the screen does say "press q to quit". And other keys don't drop a warning: in `--case 2`, weigh North, select only Winter and press `w`, shrink to 70 columns, press `j`, and enlarge it again. The warning still shows, and one `w` weighs.

### What was tried
All of it was in the built program.
- 100 games at each rank, with random ticks, against a separate model that reads the receipts from the screen and solves for the drying and thefts exactly. It agreed on 1,500 weighings: the warnings, the refusals, the names left and the stars. Each model solution left just the source.
- After a warning, among the names and among the stacks: every ASCII key but Ctrl-C and Ctrl-Z, the arrows, function and paging keys, and a paste. Only `w` weighed. Alt-w, the keypad's center key and a stray byte leave the warning showing, and spend nothing.
- 80 runs of 400 random keys, with an accusation among them, and resizing from 1 by 1 to 300 by 100. Nothing panicked. In 40 of them, sending all the keys at once was checked to give the same screen.
- Dealing cases 1 to 9999 and the largest number, at every rank. The slowest took 0.14 s. Numbers out of range are refused.
- Cases 1 to 250 of each rank against three earlier versions (e413303, 6b6dab2 and 4ca9d02, where they have the rank). The names' counts, the depot's weight and the source were the same.
- At 80 by 24: the help, the drying table, the longest group names, and drilling to the last sack of the last stack, weighing it and selecting it again.
