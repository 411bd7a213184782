# Notes

## Open questions
SPEC.md is a short brief, so these were decided here.

- **Does the game end at the plateau?** No. The line is operated until the concession ends, and is
  judged on the cash that it has by then. Otherwise a cheap zigzag near the top would cost nothing.
- **Can a short spur or a steep grade be rebuilt?** No, since it limits trains "for the rest of the
  game". A plan can be changed freely until work on it begins.
- **Can supplies be stockpiled?** No. A train brings only what the piece at the railhead still
  needs. A pile that moved up with the crew would reach the far end without being hauled there.
  So no supply train to a length of meadow is longer than 10 wagons, however good the line is.
- **Should a spur that crosses a town join it?** It doesn't, though the map draws it through the
  town. A plan that loses a town that way brings a warning.
- **Should supplies keep their share of the hours while the crew waits for money?** They don't.
  Freight takes those hours, so a piece that the season's fares pay for may wait until the next
  season. The report then says only that it's waiting for supplies.

## Rules that must always hold
1. No train is longer, with its engine, than the shortest spur that it reverses on, and the line
   turns back only on a spur.
2. No train is heavier than its engine can pull up the steepest grade that it uses.
3. Track joins other track, a town or the plateau only at exactly the same height.
4. The crew builds only with supplies that trains have hauled to the railhead, over finished track.
5. Finished track is never changed or taken up.
6. The stretch that a report blames is on the train's route, and really stops it taking one more
   wagon.
7. Supplies and freight share the same engine hours, and every pound is accounted for.

## Other rules
The game's `rules` and `engines` commands give the prices and the main rules. These are the rest.

- The line is one chain that never goes down, has no branches, and ends where it meets the plateau.
- Columns A and U take only spurs, so there's always room to reverse. The line climbs out of a spur.
- A length takes its price and supplies from the ground where it ends. The plateau counts as meadow,
  and needs no survey.
- `to` puts its steeper lengths first, except that the last length to the plateau always climbs.
- A plan that leaves no way to join a town brings a warning, for as long as `undo` could save it.
- A spur at the railhead already limits supply trains, since they reverse on it to reach the work.
- A piece is paid for when its first supplies are sent, and can't be dropped after that.
- The crew begins no piece with money that the season's bills need.
- A town sends freight from the season after it's joined.
- The freight trip that earns most for each hour is run first, by whichever engine does it best.
  A tie goes to the first engine in the shed, and then to the lowest town.
- An engine works 200 hours in spring and autumn, 240 in summer and 120 in winter. A round trip takes
  4 hours, plus 1 for every two lengths, 1 for every 60 ft and 2 for each spur, each rounded up.
- If several stretches allow equally few wagons, a report names the one nearest the harbour.
- If a grade grows during a season, its row in the report names the part that all its trains used.
- The shed holds three engines. They sell for half their price, and don't count toward the score.
- A command that's refused changes nothing.
- `next COUNT` stops early if the money is about to run out, or the plan ends short of the plateau
  and has all been built.
- A game isn't saved, but the same cliff and commands always give the same game.
