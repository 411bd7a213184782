# Notes

## Open questions
None.

## Rules that must always hold
1. No train is longer, with its engine, than the shortest spur that it reverses on, and the line
   turns back only on a spur.
2. No train is heavier than its engine can pull up the steepest grade that it uses.
3. Track joins other track, a town or the plateau only at exactly the same height.
4. The crew builds only with supplies that trains have hauled to the railhead, over finished track.
   No piece gets more than it needs, and nothing is stockpiled. Only a filled train supplies more than
   one piece.
5. Each piece is paid for once, when its first supplies are sent. Until then it can be dropped from
   the plan, and after that it's never changed or taken up.
6. The stretch that a report blames is on the train's route, and really stops it taking one more
   wagon.
7. Supplies, contracts and freight share the same engine hours, and every pound is accounted for.
8. A contract is fulfilled only by its full count of whole loads, hauled to its town, after
   acceptance and in time. Each accepted contract that comes due is either paid in full or forfeited,
   exactly once.
9. After any command that changes a game which goes on, the reply warns of each forfeit, lost
   concession or ruin that the coming season would bring. Each such warning begins "as things stand",
   and is true: a `next` typed straight after it brings that loss.

## Other rules
README.md gives the main rules, and the game's `rules`, `engines` and `contracts` commands add the
prices and terms. These are the rest.

### Track
- The line is one chain with no branches, and ends where it meets the plateau.
- Columns A and U take only spurs, so there's always room to reverse. The line climbs out of a spur.
- A length takes its supplies, like its price, from the ground where it ends. The plateau is meadow.
- `to` puts its steeper lengths first, except that the last length to the plateau always climbs.
- A spur that crosses a town doesn't join it, though the map draws it through the town.
- The map shows an unsurveyed slope's number in its middle, or one column west if a town is there.

### Trains and seasons
- An engine works 200 hours in spring and autumn, 240 in summer and 120 in winter. A round trip takes
  4 hours, plus 1 for every two lengths, 1 for every 60 ft and 2 for each spur, each rounded up.
- The shed holds three engines. They sell for half their price, and don't count toward the score.
- If freight trips earn equally for each hour, the first engine in the shed goes first, and then the
  lowest town.
- Besides stopping before a loss, `next COUNT` stops if the plan ends short of the plateau and has all
  been built. It also stops before a season in which a contract opens, if some kind of engine, owned
  or not, could take its load over the plan.
- A game isn't saved, but the same cliff and commands always give the same game.

### Supplies
- A spur at the railhead already limits supply trains, since they reverse on it to reach the work.
- The crew begins no piece with money that the season's bills need, or with the forfeit of a contract
  that's in its last season and not yet fulfilled.
- While the crew waits for money, supplies lose their share of the hours to other trains. A piece that
  the season's takings pay for may then wait a season, and is reported as waiting for supplies.
- The setting for filling holds for all engines, even those bought later. `engines` shows it, even if
  the shed is empty.
- A filled train supplies the pieces in order, and the last may get only part of what it needs. It
  leaves no emptied wagons behind, so rules 1 and 2 apply to the whole train, all the way.
- It stops short of a piece if the trip wouldn't fit in its supply share or the hours left after
  freight, if the crew can't yet afford the piece, or if it couldn't get there with one more wagon.

### Contracts
- A contract's loads are extra to a town's freight, and earn no fares.
- Contract trains run after supplies have had their share of the hours, and before freight. The lowest
  number runs all that it can, and then the next, even if it can no longer be finished in time.
- The crew can spend what the last train brings in the same season.
- A forfeit is paid with its season's bills, even in season 24. The company keeps the advance.

### Reports
- If several stretches allow equally few wagons, a report names the one nearest the harbour.
- If a grade grows during a season, its row in the report names the part that all its trains used.
- A report says that a newly joined town's freight starts next season, unless the game ends.
- A report gives the first reason that applies for a contract being short: its town wasn't open, no
  engine in the shed could take the load, or the hours ran out.
- Even the report of a season that ends the game may say that a piece "is waiting", or that a contract
  "is due".

### Warnings
- `accept` warns if no engine in the shed could take the load over the plan. Too few hours don't count.
- `lay`, `to`, `spur`, `undo` and `plan` warn of each town that the plan leaves no way to join, for as
  long as `undo` could save it.
- `survey`, `lay`, `to`, `spur`, `undo`, `buy`, `sell`, `supply`, `fill`, `accept` and `next` give the
  warnings of rule 9, even if they change nothing. A refusal brings no warning.
- A forfeit is warned of only before the contract's last season, whatever the reason for it.
- The concession gets its warning only before season 24, if that wouldn't leave finished track at the
  plateau, even if the money would run out too. It's the only warning that `forecast` gives.
- Each is given once, in this order: the load, missed towns, the forfeit, the concession, the money.
  They end the reply, except that `next` gives the status after them.
