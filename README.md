# Railway up the Cliff

A game for the terminal, in which you build and run a mountain railway. You have £2,000 and 24
seasons to take a line from the harbour to a plateau 1,200 ft up, and to earn all you can from it.
Steep grades and short spurs are quick and cheap, but they limit every train that passes, for good.

Build it with `stet build`, and run `tmp/main`. For another cliff, run `tmp/main --cliff 7`.

## Playing
Type one command on each line. `rules` explains the game, and `help` lists the commands. This opening
joins the sawmill, and then reaches the quarry by a switchback:

```
survey 2
to sawmill
buy mogul
next
survey 3
survey 5
survey 6
to P 380
spur 3
to quarry
plan
next 2
map
```

`plan` shows what the line would allow before you pay for it, and each season's report names the
stretch that limited each train:

```
  Trains to  Hours  Engine  Wagons  Limited by the
  Sawmill       11  Tank         7  3% grade from B 0 ft to C 30 ft
                    Mogul       12  3% grade from B 0 ft to C 30 ft
                    Mallet      18  3% grade from B 0 ft to C 30 ft
  Quarry        22  Tank         5  4% grade from I 150 ft to K 230 ft
                    Mogul        9  4% grade from I 150 ft to K 230 ft
                    Mallet      11  15-place spur at P 380 ft
```

## What's proved
- Every train fits each spur on its route, and its engine can pull it up each grade.
- The piece that's found to limit a train is on its route, and one more wagon couldn't pass it.
- Each piece of track starts exactly where the last one ends, and a route to a town or the plateau
  ends at exactly its height.
- All the supplies in a finished piece were hauled to that piece, over finished track.
- Planning, dropping plans and unloading supplies never change a line's finished track.
- The trips in an engine's shift, for supplies and freight together, fit in the shift's hours.
- The cash always agrees with the books, and nothing is spent on track in a season that ends in debt.

## What's only tested
Generated games are audited each season, to see that freight runs only on finished track to its own
town, that each engine gets the season's hours, and that the right amounts go in the books. Example
tests cover where a piece ends, what it costs and needs, and how long a trip takes, as well as the
map, the wording of the reports, the commands and the endings.
