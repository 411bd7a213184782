# Railway up the Cliff

A game for the terminal, in which you build and run a mountain railway. You have £2,000 and 24
seasons to take a line from the harbour to a plateau 1,200 ft up, and to earn all you can from it.
Steep grades and short spurs are quick and cheap, but they limit every train that passes, for good.

Build it with `stet build`, and run `tmp/main`. For another cliff, run `tmp/main --cliff 7`.

## Playing
Type one command on each line. `rules` explains the game, and `help` lists the commands. This opening
joins the sawmill, and then reaches the quarry by a switchback:

```
survey 2
to sawmill
buy mogul
next
survey 3
survey 5
survey 6
to P 380
spur 3
to quarry
plan
next
next
map
```

`plan` shows what the line would allow before you pay for it, and each season's report names the
stretch that limited each train:

```
  Trains to  Hours  Engine  Wagons  Limited by the
  Sawmill       11  Tank         7  3% grade from B 0 ft to C 30 ft
                    Mogul       12  3% grade from B 0 ft to C 30 ft
                    Mallet      18  3% grade from B 0 ft to C 30 ft
  Quarry        22  Tank         5  4% grade from I 150 ft to K 230 ft
                    Mogul        9  4% grade from I 150 ft to K 230 ft
                    Mallet      11  15-place spur at P 380 ft
```

A supply train brings only what one piece needs. After `fill on`, a train that completes a piece also
brings all it can for those that follow, which saves hours but commits money sooner. It runs on over
the pieces that it finishes, so their grades and spurs limit it too. `fill off` turns that off again.

Eleven contracts pay for loads that can't be split, and so reward a gentle line with long spurs.
`contracts` lists their terms, and says which engines could take each over your plan:

```
A Mogul or a Mallet could take contract 2, at 22 hours a trip.
None could take contract 3: the Mallet takes 11, set by the 15-place spur at P 380 ft.
```

`accept 2` pays a quarter of the fee at once, and the last train brings the rest. A contract that's
still short after its last season forfeits half its fee.

The game warns you when the coming season would forfeit a contract, end the concession short of the
plateau, or ruin you, and `next COUNT` stops before that season. You can still play it with `next`.

```
Warning: as things stand, contract 1 will fail this season, and forfeit £300.
```

## What's proved
**Trains.** Every train fits each spur on its route, and its engine can pull it up each grade. Each
of a season's trains runs from the harbour over finished track, and skips none of it. Freight runs to
its own town, on track that was finished before the season began.

**Track.** Each piece starts exactly where the last one ends, and the line turns back only on a spur.
It never goes down, and a route to a town or the plateau ends at exactly its height. Each piece is
on surveyed ground, and records the ground that's really there. For a length, that's the ground where
it ends, and the plateau needs no survey. No command changes or takes up a piece that's finished or
begun.

**Supplies.** All the supplies in a finished piece were hauled to that piece, over finished track. The
crew receives exactly what the season's supply trains carried. No piece gets more than it needs, and
nothing is stockpiled. Each supply train counts once, as a train to the last piece that it supplies,
and all of its wagons can get there.

**Hours.** An engine's trips, for supplies, contracts and freight together, fit in the season's hours.

**Money.** The cash always agrees with the books. Each piece that's begun is paid for once, at the
price of its ground, and no other piece is. Surveys, engines and bills cost their set prices. Freight
earns just its fares, and no town sends more than it offers. Nothing is spent on track in a season
that ends in debt. A game is won just when the concession ends with no debt and with finished track
at the plateau.

**Contracts.** A contract can be accepted just when it's open, and only once. It's fulfilled just when
it has run its full count of trains. Each train that's counted carried exactly the load to the
contract's town, after acceptance and in time, on track that was finished before the season began.
Accepting pays a quarter of the fee, and each accepted contract that comes due has either been paid
in full or forfeited half, exactly once. Until one is accepted, they move no wagons or money.

**Choosing trains.** Three rules are proved, but only for choosing a single train:
- The freight trip that's chosen earns most for each hour, of those that an engine has time for.
- A contract's load goes to the engine with least pull that can take it and has the hours. A tie goes
  to the first in the shed.
- With filling off, a supply train serves just the piece at the railhead. With it on, the train brings
  all that the track allows, unless the plan, the hours or the money run out first.

That a season follows these rules, and runs every train that it should, is only tested. So is how a
filled train decides that its hours or money have run out.

**Limits.** An engine can take its limit of wagons over the whole route. All of the stretch that's
blamed is on that route, and one more wagon couldn't pass it. In a season's report, the limit and the
stretch that are worked out for a row are true of every train in it. Which routes `report` and `plan`
describe is only tested.

**Commands.** A command that's understood but refused changes nothing. Only `next` passes time, hauls
supplies, finishes track or counts a contract's trains. Only `accept` takes on a contract, and nothing
cancels one. `fill` is free, and no other command changes the setting. A survey uncovers just the
slope that was paid for. After many commands, the game tries out the coming season to see whether to
warn of a loss. That this trial leaves the real game alone is only tested.

**Where the proofs stop.** They cover what the game works out, but not how it reads what you type, or
the words, figures and map that it prints. They take its tables of prices, engines, contracts and
seasons as they are, along with its sums for a trip's hours and a piece's supplies. They don't show
that the game never crashes.

## What's only tested
Whole games are compared each season with a plain model, src/model.tests, which has its own numbers.
That covers those tables and sums, and which trains run: full ones, in the right order, within each
engine's share for supplies, and for as long as the hours and the money last. It also covers the
tables of trains that `report`, `plan`, `forecast` and `next` print. Games with contracts are
compared too, on cliff 1, for the forfeit that the crew keeps back and each contract's line in the
report. Those without show that contracts make no difference until one is accepted. Both kinds of
game are compared with filling off, and with it turned on and off between seasons.

The spots that `to` can reach, and the warning that a plan misses a town, are compared with searches
of all the track that could be laid.

In generated games that start close to a loss, on cliff 1, each reply's warnings about forfeits, the
concession and money are compared with what `next` then brings. Those games also check that
`next COUNT` stops before a loss, and leaves the game as the same seasons would with no warnings.

Maps of generated cliffs are read back, for each town and each unsurveyed slope's number.

Example tests cover the rest of the map and the reports, the reasons for refusals, the warning about
loads, where else `next COUNT` stops, and that each command does what was typed. Generated commands
look for crashes.

## What's checked as it runs
No season is played after the game has ended.
