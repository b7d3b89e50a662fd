# The Short Sacks

This is a game of deduction for the terminal. You're auditing a grain depot, where the books say one weight and the scales say another. One shed, supplier, season or cart is the *source* of the trouble, and each of its sacks is 1 to 2 kg short. Honest grain gets lighter too as it dries, so old stacks look guilty. Reading the books is free, but you have only a few weighings, and one accusation.

    stet build
    tmp/main                             # choose a rank, and take a random case
    tmp/main --rank inspector --case 12  # play one case again, or pass it to a friend

It needs a terminal of at least 80 by 24.

## A first game
Run `tmp/main --case 1`. The books list 13 names, each with its number of sacks, and the cursor is on the North shed.

1. Press Space to tick North, and `w` to weigh its 49 sacks. The screen says:

       These sacks have lost 99.70 kg, and all of that is drying. Every name that has
       a sack here is innocent.

   Every supplier, season and cart has a sack in that shed, so the clerk strikes them all out with a `×`. That leaves River and Mill.
2. Press `c` to clear the tick, `j` to move down to River, Space to tick it, and `w` to weigh it. The notebook shows that River is 36.97 kg short after drying:

         Group                       Books    Scales     Lost        Drying   Short
       1 North                       2,494  2,394.30    99.70  4.0%   99.70    none
       2▸River                       1,377  1,278.60    98.40  7.1%   61.43   36.97

   Below that, the screen says:

       Only the River shed is left. Put the cursor on that name, and press a to
       accuse it.

3. The cursor is there already, so press `a`, and then `y` to confirm. The verdict begins and ends with these lines:

       You're right. It was the River shed.
       ★★★  Proved beyond doubt, with 2 weighings to spare.

4. Press Enter to close the verdict, `q` to leave the case, and `q` again to quit.

## How to play
Tick names to select a group of sacks. More ticks in one column widen the group, ticks in another column narrow it, and a column with no ticks selects everything. You can also open the list of stacks, and select one stack or one sack.

Weigh the group, and take off the drying. Spring's grain has lost exactly 6% of its booked weight, summer's 5%, autumn's 3% and winter's 1%. If nothing more is missing, every name in the group is innocent. If 20 kg is missing, the source has 10 to 20 sacks in the group, and the books show who does. You can compare weighings too: what the depot lacks, less what one shed lacks, is missing from the other sheds. A name is *cleared* once its guilt couldn't explain your weighings.

Accuse a name whenever you like, even after the last weighing. A wrong answer earns no stars. A right one earns one star if your weighings left other suspects, two if they left none, and three if you also had a weighing to spare. You can then see a *model solution*, which shows one way to find the source.

| Key | What it does |
|-|-|
| arrows, or `h` `j` `k` `l` | Move |
| Space, `c` | Tick a name, or clear the ticks |
| Tab, Enter, Escape | List the stacks, open a stack or a sack, and go back up |
| `w`, `1` to `4` | Weigh the selected sacks, or select a weighed group again |
| `d` | Read the drying table |
| `x`, `a` | Strike out the name at the cursor, or accuse it |
| `s`, `n` | After the verdict, see a model solution or take a new case |
| `?`, `q` | Read the rules, or leave |

| Rank | Suspects | Weighings | The clerk |
|-|-|-|-|
| Apprentice | 13 | 4 | works out the drying, and strikes out cleared names |
| Auditor | 19 | 4 | works out the drying |
| Inspector | 25 | 3 | stays home |
| Assessor | 16 | 4 | works out the drying, which is only known as a range |

### Refusals and warnings
A weighing is refused, at no cost, if the group is empty, the case is closed, you've already weighed those very sacks, or you have no weighings left. You're told the first of those reasons that applies.

Otherwise, if the weighing is sure to clear nobody, the clerk warns you, and nothing is spent. Press `w` again to weigh it anyway. Any other key drops the warning and does its usual job. The clerk knows only the books and your readings, so a weighing that could clear a name gets no warning, and may still turn out to clear nobody. An Inspector is never warned.

### The Assessor's damp year
At `--rank assessor`, spring's sacks have lost 4 to 8% of their booked weight, summer's 4 to 6%, autumn's 3 to 4% and winter's exactly 1%. A season's sacks lean the same way, so a big group doesn't average out. Each kg between a group's least and most drying could hide a robbed sack, so old grain hides a theft and young grain shows it. The line under the selection says how many it could hide, and `d` says so by season.

The notebook gives Drying and Short as ranges. If a group is 0 to 8 kg short, drying could explain it all, and that only clears the names with more than 8 sacks in it. After the verdict, press a weighing's number to see how much of its loss really was drying, and how much was theft.

### Long names
Long names are cut to fit the notebook. Lines that would then read the same start with `…` and the last name that they have in common, as in `…Mill, Summer` and `…Mill, Autumn`. That may be cut too, and two such pairs can still read alike, so press a weighing's number to see its ticks, or widen the terminal.

## What's proved
`stet prove` proves the following for every case and every way of playing it. The proofs cover the game's actions and figures, and not how they're drawn, so they don't rule out a crash on a screen. In them, a name is cleared if drying, with thefts from its sacks, couldn't explain one of the shortages, or a sum or difference of them in which each counts up to twice.

**The scales are honest.**
- A weighing gives exactly the sum of the selected sacks, and no sack changes during a case. A sack is selected if its name is ticked in each column that has ticks, and it's within any open stack or sack.
- Each sack has dried as the table says. Beyond that, it lacks 1 to 2 kg if it came through the source, and otherwise nothing.
- Each shed has six stacks of 2 to 12 sacks, and a case's thefts are within 0.2 kg of each other.

**Every case can be won.**
- Each case has a *method*, which is a fixed list of groups that fits its allowance. You can tick and weigh them all, though you may have to pass a warning. Only the source is then left, whoever is guilty, however much they took and however the grain dried.
- The model solution has true weights, leaves just the source, and stops as soon as it does. None of its weighings is sure to clear nobody, and if you play it afresh you're never warned or refused.

**The clerk is right.**
- However the sacks dried, the weighings never clear the source, and a weighed group's true drying and theft are within the clerk's ranges.
- Short runs from Lost less the most Drying, but not below zero, to Lost less the least. The clerk's range of robbed sacks never exceeds the group, and a name's count is outside it exactly when that weighing, by itself, clears the name.
- The names that the clerk strikes out are just those that the notebook's weighings clear.
- A group could hide one robbed sack for each whole kg between its least and most drying, and no more than it has sacks.

**You only spend what you ask to.**
- A weighing is refused exactly when one of the four reasons above applies. Unless it's refused or you're warned, it takes just the selected sacks, and costs one from your allowance.
- If it isn't refused, the clerk warns you exactly when no reading that's still possible would clear a name, unless you're an Inspector or the warning is already showing. So a weighing that would clear a name is never held up, and a warning gives nothing away. Neither a warning nor a refusal costs anything.
- During a case, only `w` spends a weighing, only `y` makes an accusation, and neither can be taken back. At any size of terminal, no key but `y` or Ctrl-C ends an open case, deals it afresh or quits the program.

**The verdict is fair.**
- The name that you confirm is the one that's accused. Only the first accusation counts, it wins exactly when it names the source, and it earns the stars given above.
- The verdict, the model solution and a group's true drying and theft are given out only after an accusation. That drying and theft add up to the group's loss.

## What's checked on every deal
A search proposes each case's method, from the books alone. The case is dealt only if the method fits the allowance and tells every pair of suspects apart however the grain dried, and its groups are tickable, not empty and all different. It's proved that no case skips this check.

## What's only tested
`stet test --scripts` tries the following, on chosen cases and random ones.
- **The screen doesn't give away the source or the true drying.** Culprits and dryings that give the same readings give the same screen, colors included. That's tried at every rank, by random keys and by a tour of the pages. The limits in package.stet also say which modules may weigh, accuse or read the true drying.
- **No deduction is missed.** On small depots, in usual years and damp ones, a name is left exactly when a slow search finds drying, and thefts from its sacks, that give all the readings.
- **The keys and the screen are enough to win.** A test player solves eight cases of each rank by real keys, with its own sums on the figures that it reads from the screen.
- **Dealing finishes, and is fair.** Every suspect is about equally likely to be the source. A damp season's sacks lean the same way, anywhere from low to high, whoever is guilty. Four cases are pinned, to notice a change in what a number deals.
- **The model solution follows the method.** It keeps the method's order, and leaves out only the weighings that the clerk would warn against.
- **The keys do what this page says.** A second `w` passes a warning, any other key drops it, and a `y` only counts as the answer to a question on the screen. Every key that the advice names does something.
- **The ranks match their table,** in their suspects, their weighings and the help that the clerk gives.
- **The screens read as they should.** That covers the first game above, the order of the refusals, the receipts, the picture, the notebook's shortened names and the wording.

## The code
| In src/ | What it has |
|-|-|
| sources, books | What the player may read for free, and the filters |
| depot, audit | The true weights, the allowance, the refusals and the verdict |
| weighing, comparisons | What one weighing shows, and what several show together |
| evidence | Who is cleared, and who a further weighing could clear |
| methods, planner, cases | The checks on a method, the search for one, and dealing |
| solution | The model solution, which is trimmed from the method |
| desk | What's selected, and what the player can do |
| main, app, view | The command line, the title screen, and the layout of a case |
| advice, notebook, browser and the rest | The parts of the screen, with their keys and words |
| walkthrough | The proofs that any case can be won at the desk, and its model solution played there. The game doesn't call it |
| proofs/ | The lemmas that the module of the same name needs |

Each module's tests are beside it, in a .tests file. Two subjects that span modules have their own, which are warning.tests and fair_play.tests. The tests share playing.tests, which presses keys and reads the screen, and samples.tests, which has depots that are small enough to work out by hand. The script test/run.stet plays the built program on a real terminal. NOTES.md has the rules that must always hold, and the finer ones that this page leaves out.
