# Notes

## Open questions
SPEC.md is a short brief, so these were decided here.

- **Does the game end at the plateau?** No. The line is operated until the concession ends, and is
  judged on the cash that it has by then. Otherwise a cheap zigzag near the top would cost nothing.
- **Can a short spur or a steep grade be rebuilt?** No, since it limits trains "for the rest of the
  game". A plan can be changed freely until work on it begins.
- **Can supplies be stockpiled?** No. A train brings only what the piece at the railhead still
  needs. A pile that moved up with the crew would reach the far end without being hauled there.

## Rules that must always hold
1. No train is longer, with its engine, than the shortest spur that it reverses on.
2. No train is heavier than its engine can pull up the steepest grade that it uses.
3. Track joins other track, a town or the plateau only at exactly the same height.
4. The crew builds only with supplies that trains have hauled to the railhead, over finished track.
5. Finished track is never changed or taken up.
6. The stretch that a report blames is on the train's route, and really stops it taking one more
   wagon.
7. Supplies and freight share the same engine hours, and every pound is accounted for.
