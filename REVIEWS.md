# Reviews

## 2027-01-08, at d5c712b
One bug, in a warning. None was found in the trains, the supplies, the contracts or the money.
The examples are on cliff 1.

### Tried
- 6,000 random games (96,345 seasons) through the built program, on many cliffs, against a separate
  model that loads a wagon at a time. They mixed filling, supply shares, contracts, buying, selling and
  `undo`, and reached all three endings. The trains, wagons, hours, limits, cash, forecasts and
  warnings about money all agreed.
- The ticket's eight cases, the README's opening, and the welcome's opening on 400 cliffs.
- Huge and negative numbers, odd text, random bytes, CR LF, a 50 MB line, an empty shed, a terminal,
  and the game piped into itself. The longest line takes under 0.1 s, with filling on or off.

### Bug: after `undo`, a plan that still misses a town brings no warning
- **Input:** `lay 4 6`, `undo`, `next`.
- **Right answer:** `undo` should repeat "Warning: the plan misses the Sawmill, at I 150 ft, for good."
  NOTES.md says that such a plan "brings a warning, for as long as `undo` could save it". The plan
  still ends above the sawmill, at E 180 ft, and `plan` does warn at that point. A second `undo` would
  save it: `survey 2`, `to sawmill`, `next` then joins the town.
- **What it did:** `lay 4 6` warns, but `undo` prints only "The plan ends at E 180 ft, heading east. It
  needs £60 and 30 wagons of supplies." So a player who acts on the warning sees it go away. `next`
  builds all three pieces without one, and the sawmill's freight and contract 1 are lost for good.

### For the owner to decide
These follow the rules as written, but could hurt a player.

1. **Should `accept` warn when the town can't open in time?** Take three of `next`, then `survey 2`,
   `to sawmill`, `buy mogul`. It's contract 1's last season and the sawmill isn't joined, so it's sure
   to fail. Yet `contracts` says "A Mogul or a Mallet could take contract 1", and `accept 1` gives no
   warning. `next` forfeits £300. The ticket settled only that there's no warning about hours.
2. **Should the game warn before the crew spends the following season's bills?** Take `lay 1 3`, three
   of `next`, `survey 2`, `survey 3`, `lay 12 1`, then `buy mallet`, `sell 2` twice, and `survey 4`,
   `fill on`. `next` begins a £160 cutting, which leaves £120 against bills of £150. Only then comes the
   warning, and another `next` loses the game. With filling off, £280 is left.
3. **Should a report say when lack of money held the supplies up?** After the README's opening, take
   `sell 2`, `survey 4`, `supply 100`, `spur 3`, `next`. The crew can't afford the spur until freight
   has used the hours. No supply train runs, despite the 100% share, and the report says only that the
   piece "is waiting for 30 wagons of supplies".
4. **Should a spur through a town join it?** After `survey 2`, `to H 150`, `spur 2`, `next`, the map
   shows `=2>[S]==]`, at the sawmill's exact height, but the sawmill is lost for good. `spur 2` does
   warn, but `rules` doesn't say that a spur won't do.
5. **Should a filled train leave its emptied wagons behind?** This is the open question in NOTES.md.
   `lay 4 3`, `fill on`, `next` runs 6 trains in 40 hours, and the first has 10 wagons. Its row says
   "28, level quay", though what held it to 10 was the 3% grade ahead.
