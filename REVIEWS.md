# Reviews

## 2027-01-08, at d5c712b
One bug, in a warning. None was found in the trains, the supplies, the contracts or the money.
The examples are on cliff 1.

### Tried
- 6,000 random games (96,345 seasons) through the built program, on many cliffs, against a separate
  model that loads a wagon at a time. They mixed filling, supply shares, contracts, buying, selling and
  `undo`, and reached all three endings. The trains, wagons, hours, limits, cash, forecasts and
  warnings about money all agreed.
- The ticket's eight cases, the README's opening, and the welcome's opening on 400 cliffs.
- Huge and negative numbers, odd text, random bytes, CR LF, a 50 MB line, an empty shed, a terminal,
  and the game piped into itself. The longest line takes under 0.1 s, with filling on or off.

### Bug: after `undo`, a plan that still misses a town brings no warning
- **Input:** `lay 4 6`, `undo`, `next`.
- **Right answer:** `undo` should repeat "Warning: the plan misses the Sawmill, at I 150 ft, for good."
  NOTES.md says that such a plan "brings a warning, for as long as `undo` could save it". The plan
  still ends above the sawmill, at E 180 ft, and `plan` does warn at that point. A second `undo` would
  save it: `survey 2`, `to sawmill`, `next` then joins the town.
- **What it did:** `lay 4 6` warns, but `undo` prints only "The plan ends at E 180 ft, heading east. It
  needs £60 and 30 wagons of supplies." So a player who acts on the warning sees it go away. `next`
  builds all three pieces without one, and the sawmill's freight and contract 1 are lost for good.

### For the owner to decide
These follow the rules as written, but could hurt a player.

1. **Should `accept` warn when the town can't open in time?** Take three of `next`, then `survey 2`,
   `to sawmill`, `buy mogul`. It's contract 1's last season and the sawmill isn't joined, so it's sure
   to fail. Yet `contracts` says "A Mogul or a Mallet could take contract 1", and `accept 1` gives no
   warning. `next` forfeits £300. The ticket settled only that there's no warning about hours.
2. **Should the game warn before the crew spends the following season's bills?** Take `lay 1 3`, three
   of `next`, `survey 2`, `survey 3`, `lay 12 1`, then `buy mallet`, `sell 2` twice, and `survey 4`,
   `fill on`. `next` begins a £160 cutting, which leaves £120 against bills of £150. Only then comes the
   warning, and another `next` loses the game. With filling off, £280 is left.
3. **Should a report say when lack of money held the supplies up?** After the README's opening, take
   `sell 2`, `survey 4`, `supply 100`, `spur 3`, `next`. The crew can't afford the spur until freight
   has used the hours. No supply train runs, despite the 100% share, and the report says only that the
   piece "is waiting for 30 wagons of supplies".
4. **Should a spur through a town join it?** After `survey 2`, `to H 150`, `spur 2`, `next`, the map
   shows `=2>[S]==]`, at the sawmill's exact height, but the sawmill is lost for good. `spur 2` does
   warn, but `rules` doesn't say that a spur won't do.
5. **Should a filled train leave its emptied wagons behind?** This is the open question in NOTES.md.
   `lay 4 3`, `fill on`, `next` runs 6 trains in 40 hours, and the first has 10 wagons. Its row says
   "28, level quay", though what held it to 10 was the 3% grade ahead.

## 2027-01-08, a second look, at 62f0c66
No new bug that affects play, and two blemishes in what's printed. The bug in `undo`, above, is still
there. The contracts ticket (45e3422) had already settled the rules behind questions 3 and 4 as built.

The examples are on cliff 1, unless they name another. ONWARD stands for `survey 4`, `survey 7`,
`survey 8`, `survey 11`, `survey 12`, `to E 770`, `spur 2`, `to mine`, `to Q 1200`.

### Tried
All of this went through the built program.
- **Planning and the map.** 2,000 random games, each on its own cliff, against a separate model. They
  agreed on which of 190,000 `lay`, `to` and `spur` commands were allowed, on what `undo` left, on the
  prices and supplies in `plan`, and on the ground and track in 15,000 maps. So did 10,080 aims at the
  plateau, and 10 ft above and below it.
- **`next COUNT`, and commands that should change nothing.** Each of those games had a twin, which used
  single `next`s and left out the refused track, `forecast`, `report`, `plan`, `map` and `contracts`.
  All 16,108 seasons matched, and every early stop had a reason that NOTES.md gives.
- **Whether a cliff can be won.** A route finder won all of cliffs 1 to 100, through all three towns.
  Each contract was fulfilled on at least 93 of them. The books added up in all 25,416 games.
- **Changing the shed.** On 52 finished lines, adding an engine never lowered the freight's earnings.
- Reaching the plateau in season 24, and falling just short. Odd values of `--cliff`, a closed input,
  a full output, and a last line with no newline. Cliffs 1 to 2,000 all differ.

### Blemishes
- **A town can hide a slope's number.** With `--cliff 33`, the map should mark the unsurveyed slope 5
  with `?5`, as its legend says. It shows only the quarry's `[Q]` there. Slope 5 or 8 has no number on
  113 of the first 2,000 cliffs, and cliff 837 lacks both. Track that crosses one does get its number,
  in the refusal.
- **The last season promises another.** In the game that's won in question 6, below, season 24 prints
  "The line has reached the Plateau! Its freight starts next season." There is no next season.

### For the owner to decide
These follow the rules as written, but could hurt a player.

6. **Should the game warn that the concession is about to be lost?** Take the README's opening, twelve
   of `next`, ONWARD, and `next 24` twice. The second runs from season 19 straight to "You lose", with
   £3,091 in hand and no warning. Stopping before season 24 to type `supply 100` wins. Even `forecast`
   in season 24 doesn't say that the game would be lost. Only running out of money brings a warning.
7. **Should a plan warn when it rules out a contract in hand?** After `survey 2`, `to sawmill`,
   `buy mogul`, `accept 1`, take `undo all`, `lay 1 4`, `to sawmill`. The Mogul now takes 9 wagons of the
   12 that it needs, but neither those replies nor `plan` mention the contract. Four of `next` forfeit
   £300. The warning comes only if `accept` is typed after the track is planned.
8. **Should `next COUNT` stop before a forfeit?** Take `survey 2`, `to sawmill`, `accept 1`, `survey 3`,
   `survey 5`, `survey 6`, `to P 380`, `spur 1`, `to quarry`. `accept` warns, but `next 4` then plays
   through the £300 forfeit. `next 3`, `buy mogul`, `next` fulfils the contract, and is paid £450.
9. **Should the order of the shed change the earnings?** Take the README's opening, five of `next`,
   ONWARD, twelve of `next`, `sell 1` twice, `buy tank`, `buy mallet`. `forecast` shows £894 of freight.
   After `sell 1`, `buy tank`, the same two engines earn £824. That follows from the rule on ties in
   NOTES.md, which the game never tells the player. The widest gap seen was £150 in a season.
