# Reviews

## 2027-01-08, after the clerk's warning (853debe)
**No bug was found.**

### For the owner to decide
Both look deliberate.
1. **Most of an Assessor's wasted weighings get no warning.** In `--rank assessor --case 8`, press `w`. The whole depot is weighed at once, at 7,188.90 kg, and all 16 names are left. The ticket asks for a warning on any weighing that would clear nobody. The clerk warns only if no reading could clear a name, so as not to give the source away (the open question in NOTES.md). In the games below, the clerk warned of 38 of an Assessor's 118 wasted weighings, 105 of an Auditor's 114, and 132 of an Apprentice's 142.
2. **A terminal that's too small changes what two keys do.** There `q` quits an open case without asking, so the case is lost, though the screen does say "press q to quit". And other keys don't drop a warning: in `--case 2`, weigh North, select only Winter and press `w`, shrink to 70 columns, press `j`, and enlarge it again. The warning still shows, and one `w` weighs.

### What was tried
All of it was in the built program.
- 100 games at each rank, with random ticks, against a separate model that reads the receipts from the screen and solves for the drying and thefts exactly. It agreed on 1,500 weighings: the warnings, the refusals, the names left and the stars. Each model solution left just the source.
- After a warning, among the names and among the stacks: every ASCII key but Ctrl-C and Ctrl-Z, the arrows, function and paging keys, and a paste. Only `w` weighed. Alt-w, the keypad's center key and a stray byte leave the warning showing, and spend nothing.
- 80 runs of 400 random keys, with an accusation among them, and resizing from 1 by 1 to 300 by 100. Nothing panicked. In 40 of them, sending all the keys at once was checked to give the same screen.
- Dealing cases 1 to 9999 and the largest number, at every rank. The slowest took 0.14 s. Numbers out of range are refused.
- Cases 1 to 250 of each rank against three earlier versions (e413303, 6b6dab2 and 4ca9d02, where they have the rank). The names' counts, the depot's weight and the source were the same.
- At 80 by 24: the help, the drying table, the longest group names, and drilling to the last sack of the last stack, weighing it and selecting it again.

## 2027-01-08, a second look (b529578)
**No bug was found.**

### For the owner to decide
Neither breaks a rule, and the two points above are still open.
1. **The model solution can waste weighings that the clerk warns against.** In `--case 8`, accuse anyone, close the verdict and press `s`. It shows four weighings. Play them in a fresh `--case 8`: the clerk says that the second (River, Crane) and the third (River, Abbot, Autumn) would clear nobody, and accusing North earns two stars. The first and the fourth alone earn three. In cases 1 to 200, the solution meets a warning in 12 of an Apprentice's, 7 of an Auditor's and 24 of an Assessor's. In 35 of those 43, it costs the third star. README.md allows it ("You may have to pass a warning on the way"), but a player may take the model for good play.
2. **At 80 columns, two groups can have the same name in the notebook.** In `--rank assessor --case 7`, tick North, River, Mill and Summer, and weigh. Change Summer to Autumn, and weigh. Both lines read `North/River/Mill,…`. Their figures are right, and `1` or `2` shows the ticks.

### What was tried
All of it was in the built program.
- 25 games of random keys at each rank (cases 501 to 525), against a separate model that first reads every sack's receipt. It agreed on about 25,000 screens at 80 by 24, before and after the verdict: the cursor, ticks, counts, struck names, scrolled receipts, lit and marked stacks, the notebook's figures, the clerk's range of sacks, the drying table and the verdict's remark. An Assessor's true drying and theft always added up, and were in range. Of the 276 weighings, 64 were of one stack and 40 of one sack.
- In those games, about 2,900 dialogs were sent keys that are meant for the desk behind them. None got through.
- The model solutions of those 100 cases, and of the 600 above, were played again in fresh games. Each won with at least two stars.
- 100 new cases in a row, by `n`. No tick, strike, weighing or solution carried over. Memory stayed at about 4 MB over a further 20,000 keys. The slowest screen that I timed, an Inspector's solution, took 28 ms a key.
- With an accusation open: Ctrl-Z and `fg`, Ctrl-C, `y` on a terminal that's too small, and SIGTERM, SIGINT, SIGHUP and SIGQUIT, each of which put the terminal back. Closing the terminal ends the program.
- Piped input or output, and piping the game into itself, are refused with a message. `NO_COLOR`, the C locale and four other values of `TERM` all start a game that takes keys.
- Escape twice at once or just before another key, unfinished escape sequences, capitals, non-ASCII keys, and odd options such as `--case 010`, `--case 1,000` and `--rank Inspector`.
