# The Short Sacks

A game for the terminal. The books at a grain depot say one weight, and the scales say another. One shed, supplier, season or cart is to blame, and each of its sacks is 1 to 2 kg short. Honest grain gets lighter too as it dries, so old stacks look guilty. Find the source with only a few weighings.

    stet build
    tmp/main                             # choose a rank, and take a random case
    tmp/main --rank inspector --case 12  # play one case again, or pass it to a friend

It needs a terminal of at least 80 by 24.

## Playing
Tick names to select a group of sacks, and weigh it. Then take off the drying. If nothing is missing, every name in the group is innocent. If 20 kg is missing, the source has 10 to 20 sacks in the group, and the books show who does. You get one accusation.

| Key | What it does |
|-|-|
| arrows, or `h` `j` `k` `l` | Move |
| Space, `c` | Tick a name, or clear the ticks |
| Tab, Enter, Escape | List the stacks, open a stack or a sack, and go back up |
| `w`, `1` to `4` | Weigh the selected sacks, or select a weighed group again |
| `d` | Read the drying table |
| `x`, `a` | Strike out the name at the cursor, or accuse it |
| `s`, `n` | After the verdict, see a model solution or take a new case |
| `?`, `q` | Read the rules, or leave |

| Rank | Suspects | Weighings | The clerk |
|-|-|-|-|
| Apprentice | 13 | 4 | works out the drying, and strikes out cleared names |
| Auditor | 19 | 4 | works out the drying |
| Inspector | 25 | 3 | stays home |

## What's proved
- A weighing gives exactly the sum of the selected sacks, and no sack changes during a case.
- Once drying is taken off, a group lacks 1 to 2 kg for each of its sacks that came through the source, and nothing else. So the weighings never clear the source.
- The scales take one weighing from the allowance each time, and refuse only when it's spent or the case is closed. Moving, ticking, drilling down, striking out and seeing the solution cost nothing.
- Only the first accusation counts, and it wins exactly when it names the source.
- If a list of weighings tells every pair of suspects apart, it leaves just the source, whoever that is and however much they took.

## What's checked on every deal
A case is dealt only if such a list has been found within its allowance, from the books alone. It's proved that no case skips this check. That dealing finds one, and so finishes, is only tested.

## What's only tested
Which sacks a filter selects, the drying arithmetic, which key does what, and everything on the screen, including that it doesn't give the source away. So is the refusal to spend a weighing on an empty group or on the same sacks twice.

## The code
| In src/ | What it has |
|-|-|
| sources, books | What the player may read for free, and the filters |
| depot, audit | The true weights, the allowance and the verdict |
| evidence, planner, cases | What a weighing shows, the search for a solution, and dealing |
| desk | What's selected, and what the player can do |
| main, app, view and the rest | The screens and their keys |
