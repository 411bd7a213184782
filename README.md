# Railway up the Cliff

This is a game for the terminal, in which you build and run a mountain railway. You have £2,000 to
take a line from the harbour to a plateau 1,200 ft up. Steep, tight track is quick and cheap to
build, but it limits every train that passes, for good.

Your *concession*, which is your right to run the railway, lasts 24 seasons. You lose if the money
runs out, or if the concession ends before the line reaches the plateau. Otherwise you win when it
ends, and your score is your cash.

Build the game with `stet build`, and run `tmp/main`. For another cliff, run `tmp/main --cliff 7`.

## How to play
Type one command on each line. `help` lists the commands, `rules` gives the prices and the main
rules, and `map` shows the cliff.

You survey slopes, plan track across them, and type `next` to play a season. The crew builds your
plan a piece at a time, from supplies that your engines haul to the *railhead*, which is the far end
of the finished track. The same engines earn your money, by carrying freight from the towns that the
line has joined, so building and earning compete for their hours.

The cliff is too steep to climb in one run. To turn back, you lay a *spur*, a level dead end on which
trains reverse. A train has to fit the shortest spur on its way, engine and all, and its engine has
to pull it up the steepest grade.

The examples below make up one game, so type them in order after you start `tmp/main`.

### Joining a town
These commands survey a slope, plan a line to the sawmill, buy a second engine and play a season.

```input
survey 2
to sawmill
buy mogul
next
```

The season's report shows the trains that ran, and names the stretch of track that limited each.
`forecast` shows the same report beforehand, without playing the season.

```output
== Spring of year 1 ==
  Engine  Cargo     Trains  Wagons  Hours  Earned  Limit  Set by the
  1 Tank  supplies       1      10      4             28  level quay
  1 Tank  supplies      12      60     94              7  3% grade from B 0 ft to C 30 ft
The crew finished 7 pieces of track. Nothing more is planned.
The line has reached the Sawmill! Its freight starts next season.
Freight earned £0. Track cost £140 and bills £200, which leaves £1,220.
```

A supply train brings only what one piece needs. After `fill on`, a train that completes a piece also
brings all it can for those that follow, which saves hours but commits your money sooner. It runs on
over the pieces that it finishes, so they limit it too. `fill off` turns that off again.

### Planning a switchback
The next commands climb to 380 ft in column P, turn back on a spur, and go on to the quarry.

```input
survey 3
survey 5
survey 6
to P 380
spur 3
to quarry
plan
```

The reply to `plan` ends with the longest train that each kind of engine could take to each town. If
you don't like it, `undo` drops pieces that the crew hasn't begun.

```output
  Trains to  Hours  Engine  Wagons  Limited by the
  Sawmill       11  Tank         7  3% grade from B 0 ft to C 30 ft
                    Mogul       12  3% grade from B 0 ft to C 30 ft
                    Mallet      18  3% grade from B 0 ft to C 30 ft
  Quarry        22  Tank         5  4% grade from I 150 ft to K 230 ft
                    Mogul        9  4% grade from I 150 ft to K 230 ft
                    Mallet      11  15-place spur at P 380 ft
```

### Taking a contract
Every cliff offers the same eleven contracts. They pay for loads that can't be split, and so reward a
gentle line with long spurs. Play another season, and then list them.

```input
next
contracts
```

Below their terms, the list says which engines could take each load over your plan.

```output
A Mogul or a Mallet could take contract 2, at 22 hours a trip.
None could take contract 3: the Mallet takes 11, set by the 15-place spur at P 380 ft.
```

Accepting a contract pays a quarter of its fee at once, and its last train brings the rest.

```input
accept 2
next
next
```

```output
Contract 2 is fulfilled, and pays £600.
```

### Heeding a warning
A contract that's still short after its last season forfeits half its fee. Contract 3 needs 12 wagons
in each train, which this line can't take, so accepting it is a mistake.

```input
accept 3
next
next
next
```

```output
Warning: as things stand, contract 3 will fail this season, and forfeit £800.
```

The game warns you like this whenever the coming season would forfeit a contract, end the concession
short of the plateau, or ruin you. A command such as `next 4`, which plays several seasons, stops
before that season. You can still play it with `next`.

## What's proved
The compiler proves these rules for every game. They cover what the game works out, but not how it
reads what you type, or the words, figures and map that it prints. They take its tables of prices,
engines, contracts and hours as they are, along with its sums for a trip's hours and a piece's
supplies. They don't show that the game never crashes.

**Track**
- Each piece starts exactly where the last one ends. The line never goes down, and turns back only on
  a spur.
- A route to a town or the plateau ends at exactly its height.
- Each piece is on surveyed ground, and records the ground that's really there. For a straight length,
  that's the ground where it ends. The plateau needs no survey.
- No command changes or takes up a piece that's finished or begun.

**Trains**
- Every train fits each spur on its route, and its engine can pull it up each grade.
- Every train runs from the harbour over finished track, and skips none of it. Freight and contract
  trains run to their own town, on track that was finished before the season began.
- All of an engine's trips together fit in the season's hours.
- An engine can take its limit of wagons over the whole route. The stretch that's blamed is all on
  that route, and one more wagon couldn't pass it. In a season's report, the limit and the stretch
  that are worked out for a row are true of every train in it.

**Supplies**
- All the supplies in a finished piece were hauled to that piece, and the crew receives exactly what
  the supply trains carried.
- No piece gets more than it needs, and nothing is stockpiled.
- Each supply train counts once, as a train to the last piece that it supplies, and all of its wagons
  can get there.

**Money**
- The cash always agrees with the books. Surveys, engines and bills cost their set prices.
- Each piece that's begun is paid for once, at the price of its ground, and no other piece is.
- Freight earns just its fares, and no town sends more than it offers.
- Nothing is spent on track in a season that ends in debt.
- A game is won just when the concession ends with no debt and with finished track at the plateau.

**Contracts**
- A contract can be accepted just when it's open, and only once. Accepting pays a quarter of the fee.
- It's fulfilled just when it has run its full count of trains, each with exactly the load, after
  acceptance and in time.
- Each accepted contract that comes due has either been paid in full or forfeited half, exactly once.
- Until one is accepted, contracts move no wagons or money.

**Commands**
- A command that's understood but refused changes nothing.
- Only `next` passes time, hauls supplies, finishes track or counts a contract's trains.
- Only `accept` takes on a contract, and nothing cancels one.
- `fill` is free, and no other command changes that setting.
- A survey uncovers just the slope that was paid for.

**Choosing a single train**
- The freight trip that's chosen earns most for each hour, of those that an engine has time for.
- A contract's load goes to the engine with least pull that can take it and has the hours. A tie goes
  to the first in the shed.
- With filling off, a supply train serves just the piece at the railhead. With it on, the train brings
  all that the track allows, unless the plan, the hours or the money run out first.

One more rule is checked each time that a season is played: the game hasn't already ended.

## What's only tested
- **Which trains a season runs.** The proofs don't show that a season runs every train that it should,
  or in the right order, or how a filled train decides that its hours or money have run out. Whole
  games are compared each season with a plain model, src/model.tests, with filling on and off. The
  model has its own numbers, so this also covers the game's tables and sums, and each engine's share
  of hours for supplies.
- **Contracts in play.** Games on cliff 1 are compared with the model, for the forfeit that the crew
  keeps back and each contract's line in the report. Games without contracts show that they make no
  difference until one is accepted.
- **The printed tables of trains.** The routes and the figures that `report`, `plan`, `forecast` and
  `next` print are compared with the model.
- **Planning.** The spots that `to` can reach, and the warning that a plan misses a town, are compared
  with searches of all the track that could be laid.
- **Warnings of a loss.** The game finds these by trying out the coming season. In generated games on
  cliff 1 that start close to a loss, each reply's warnings are compared with what `next` then brings.
  Those games also check that a run of seasons stops before a loss, and that the trials leave the real
  game alone.
- **The map.** Maps of generated cliffs are read back, for each town and each unsurveyed slope's number.
- **Everything else.** Examples cover the rest of the map and the reports, the endings, the reasons for
  refusals, the warning about loads, where else a run of seasons stops, and that each command does
  what was typed. The game on this page is played as a test, and generated commands look for crashes.

To check all of this, run `stet prove --thorough` and then `stet test --thorough --scripts`. NOTES.md
has the finer rules.
