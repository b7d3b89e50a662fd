# The Short Sacks

A game for the terminal. The books at a grain depot say one weight, and the scales say another. One shed, supplier, season or cart is to blame, and each of its sacks is 1 to 2 kg short. Honest grain gets lighter too as it dries, so old stacks look guilty. Find the source with only a few weighings.

    stet build
    tmp/main                             # choose a rank, and take a random case
    tmp/main --rank inspector --case 12  # play one case again, or pass it to a friend

It needs a terminal of at least 80 by 24.

## Playing
Tick names to select a group of sacks, and weigh it. Then take off the drying. If nothing is missing, every name in the group is innocent. If 20 kg is missing, the source has 10 to 20 sacks in the group, and the books show who does. Weighings can be compared too: what the depot lacks, less what one shed lacks, is missing from the other sheds. You get one accusation.

| Key | What it does |
|-|-|
| arrows, or `h` `j` `k` `l` | Move |
| Space, `c` | Tick a name, or clear the ticks |
| Tab, Enter, Escape | List the stacks, open a stack or a sack, and go back up |
| `w`, `1` to `4` | Weigh the selected sacks, or select a weighed group again |
| `d` | Read the drying table |
| `x`, `a` | Strike out the name at the cursor, or accuse it |
| `s`, `n` | After the verdict, see a model solution or take a new case |
| `?`, `q` | Read the rules, or leave |

| Rank | Suspects | Weighings | The clerk |
|-|-|-|-|
| Apprentice | 13 | 4 | works out the drying, and strikes out cleared names |
| Auditor | 19 | 4 | works out the drying |
| Inspector | 25 | 3 | stays home |
| Assessor | 16 | 4 | works out the drying, which is only known as a range |

If a weighing is sure to clear nobody, the clerk warns you, and nothing is spent. Press `w` again to weigh it anyway, or any other key to carry on. The clerk knows only the books and your readings, so a weighing that could clear a name gets no warning, and may still turn out to clear nobody. An Inspector is never warned.

Long names are cut to fit the notebook. Lines that would then read the same start with `…` and the last name that they have in common, as in `…Mill, Summer` and `…Mill, Autumn`. That may be cut too, and two such pairs can still read alike, so press a weighing's number to see its ticks, or widen the terminal.

### The Assessor's damp year
At `--rank assessor`, spring's sacks have lost 4 to 8% of their booked weight, summer's 4 to 6%, autumn's 3 to 4% and winter's exactly 1%. A season's sacks lean the same way, so a big group doesn't average out. Each kg between a group's least and most drying could hide a robbed sack, so old grain hides a theft and young grain shows it. The line under the selection says how many it could hide, and `d` says so by season.

The notebook gives Drying and Short as ranges. If a group is 0 to 8 kg short, drying could explain it all, and that only clears the names with more than 8 sacks in it. After the verdict, press a weighing's number to see how much of its loss really was drying, and how much was theft.

## What's proved
The proofs cover the game's actions and figures, and not how they're drawn. Of the keys, they say only what's below, and they don't rule out a crash on a screen.

A name is *cleared* if drying, with thefts from its sacks, couldn't explain one of the shortages, or some sum or difference of them. Each shortage may count up to twice in such a sum. That no other reasoning would clear more is only tested.

**The sacks**
- A weighing gives exactly the sum of the selected sacks, and no sack changes during a case. A sack is selected if its name is ticked in each column that has ticks, and it's within the open stack or sack, if there is one.
- A sack has dried by exactly 6, 5, 3 or 1% of its booked weight, by its season, or at the Assessor's rank by an amount within its season's range. Beyond that, it lacks 1 to 2 kg if it came through the source, and otherwise nothing.
- However the sacks dried, the weighings never clear the source, and a weighed group's true drying and theft are within the clerk's ranges.
- Each shed has six stacks of 2 to 12 sacks, and a case's thefts are within 0.2 kg of each other.

**Weighing and accusing**
- Unless it's refused or you're warned, a weighing takes just the selected sacks, and costs one from your allowance.
- A weighing is refused, at no cost, exactly when the case is closed, the allowance is spent, the group is empty, or those very sacks have been weighed.
- If it isn't refused, the clerk warns you exactly when no reading that's still possible would clear a name, unless you're an Inspector or the warning is already showing. So a weighing that would clear a name is never held up.
- A warning costs nothing, and gives nothing away, since it depends only on the books and your readings. While it shows, asking again weighs the group. That a second `w` asks again, and any other key drops the warning, is only tested.
- During a case, only `w` spends a weighing, and only the `y` that confirms an accusation makes one. Neither can be taken back. At any size of terminal, no key but `y` or Ctrl-C ends an open case, deals it afresh or quits the program while it's open. That the `y` has to answer a question on the screen is only tested.
- The name that you confirm is the one that's accused. Only the first accusation counts, there's no verdict before it, and it wins exactly when it names the source.
- A group's true drying and theft are given out only after an accusation, and they add up to its loss.
- A wrong answer earns no stars. A right one earns one if your weighings left other suspects, two if they left none, and three if there was also a weighing to spare.

**Solving a case**
- Every case that's dealt can be won within its allowance, whoever is guilty, however much they took and however the grain dried. Each has a fixed list of groups that you can tick and weigh, none of them refused, after which only the source is left. You may have to pass a warning on the way.
- The model solution has true weights, leaves just the source, and stops as soon as it does. None of its weighings is sure to clear nobody, given those above it, and if you play it afresh you're never warned or refused. That it keeps the list's other weighings, in their order, is only tested.
- The clerk's Short runs from Lost less the most Drying, but not below zero, to Lost less the least.
- The clerk's range of robbed sacks never exceeds the group. A name's count of sacks is outside it exactly when that weighing, by itself, clears the name.
- When the clerk strikes out names, they're just those that the notebook's weighings clear. Which ranks get that help is only tested.
- The robbed sacks that a group could hide are the whole kg between its least and most drying, and no more than it has sacks.

## What's checked on every deal
A case is dealt only if its list of groups has been found, from the books alone. The list has to fit the allowance and tell every pair of suspects apart however the grain dried, and its groups have to be tickable, not empty and all different. It's proved that no case skips this check. That dealing finds a list, and so finishes, is only tested.

## What's only tested
- **The screen doesn't give away the source or the true drying.** Culprits and dryings that give the same readings give the same screen, colors included, before and after weighings. That's tried at every rank, by random keys and by a tour of the pages. The limits in package.stet also say which modules may weigh, accuse or read the true drying.
- **No deduction is missed.** On small depots, a name is left exactly when a slow search finds drying, and thefts from its sacks, that give all the readings. That's tried in usual years and in damp ones.
- **The keys and the screen are enough to win.** A test player solves eight cases of each rank by real keys, with its own sums on the figures that it reads from the screen.
- **Dealing is fair.** Every suspect is about equally likely to be the source. A damp season's sacks lean the same way, anywhere from low to high, whoever is guilty. Four cases are pinned, to notice a change in what a number deals.
- **The advice can be followed.** On random walks through the books at each rank, every key that it names does something.
- Each rank's number of suspects and of weighings.
- What each key does, drilling down, the receipts, the picture, the notebook's shortened names and all the wording.

## The code
| In src/ | What it has |
|-|-|
| sources, books | What the player may read for free, and the filters |
| depot, audit | The true weights, the allowance and the verdict |
| evidence, comparisons | What the weighings show, one by one and together, and what a further one could |
| planner, cases | The search for a solution, and dealing |
| desk | What's selected, and what the player can do |
| walkthrough | The proofs that any case can be won at the desk, and its model solution played there. The game doesn't call it |
| main, app, view and the rest | The screens and their keys |
