#!/bin/sh
# Plays whole games through the built program, $PROGRAM.
set -eu

expect_text() {
  grep -qF -- "$1" out || { echo "expected '$1', but the game ended:"; tail -30 out; exit 1; }
}

# A line through all three towns wins, and the game reads nothing after its end. Its runs of
# seasons stop as contracts 2, 4, 6 and 10 open, but it accepts none.
"$PROGRAM" > out <<END
survey 2
to sawmill
buy mogul
next
survey 3
survey 5
survey 6
to P 380
spur 3
to quarry
next 9
next 9
next
survey 4
survey 7
survey 8
to E 770
spur 2
to mine
next 9
next 9
survey 11
survey 12
to Q 1200
next 24
next 24
next 24
help
END
for town in Sawmill Quarry Mine Plateau; do expect_text "reached the $town"; done
expect_text '10-place spur at E 770 ft'
expect_text 'You win, with £7,753.'
if grep -q 'list the commands' out; then echo 'the game went on after its end'; exit 1; fi

# One contract is fulfilled, and another fails.
printf 'survey 2\nto sawmill\nbuy mogul\naccept 1\nnext\nnext\naccept 2\nnext\nnext\nnext\nnext\n' |
  "$PROGRAM" > out
expect_text 'Contract 1 is fulfilled, and pays £450.'
expect_text "Contract 2 has failed, and forfeits £400. The Quarry wasn't open."

# A run of seasons stops before a forfeit, and `undo` repeats the warning.
printf 'sell 1\nlay 4 6\naccept 1\nnext 9\nundo\n' | "$PROGRAM" | tail -9 > out
expect_text '(season 4 of 24)'
expect_text 'Warning: the plan misses the Sawmill'
test "$(grep -cF 'contract 1 will fail this season, and forfeit £300.' out)" = 2

# Filled trains build four level pieces in two trips.
printf 'lay 4 0\nfill on\nnext\n' | "$PROGRAM" > out
expect_text 'Filling is on'
expect_text '1 Tank  supplies       2      40     11'

# Doing nothing loses.
yes next | head -30 | "$PROGRAM" --cliff 7 > out
expect_text 'The money has run out'

# Nonsense is answered, and the game goes on.
printf '\377\n\nlay 9223372036854775807 1\nto K -9223372036854775808\nquit\n' | "$PROGRAM" > out
expect_text "That isn't a command"
expect_text 'You hand in your notice'

# The longest line that fits on the face climbs just 10 ft after each of its 120 spurs.
for setting in off on; do
  {
    for slope in $(seq 2 12); do echo "survey $slope"; done
    echo "fill $setting"
    echo 'lay 18 0'
    for _ in $(seq 119); do printf 'spur 1\nlay 1 1\nlay 17 0\n'; done
    printf 'spur 1\nlay 1 1\nplan\nmap\ncontracts\naccept 1\nforecast\nreport\nnext 24\nundo all\n'
  } | "$PROGRAM" > out
  expect_text 'The plan ends at C 1200 ft'
  expect_text 'A Tank could take contract 6'
done
