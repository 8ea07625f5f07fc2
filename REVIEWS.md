# Reviews

## 2027-01-06, at 8a6d343 (after `follow`)
No bug found.

### What was tried, in the built program
- The 21 given cases and README.md's experiment. All match.
- 400 random games of 200 lines, with terms of one to five years. They mix orders, weeks and questions
  with `back`, `try`, `tries`, `compare` and `follow`, which played on 1,730 times. Every answer agreed
  with a separate, fresh game for each try, in which each order and week was typed.
- `why` for all 155,596 encounters of 20 busy five-year terms. Each fit was worked out again, and each
  story was held against the encounters that it cites. Each week's "Took to" and "Went back to" agreed
  with `people`, and its weather, delays and forecast with an idle game's.
- Odd lines: capitals, tabs, commas, CRLF, an arrow key, no last newline, zero, negative and over-long
  numbers, a name given 200,000 times and a line of 100 MB. Also bad options, the longest term, a real
  terminal, and the game piped into itself.
- Busy terms of 100 and 1,000 years. `back`, `try` and `compare` take about a tenth of a second for each
  century, as README.md says, and `follow` takes under 0.05 s.

### For the owner to decide
Both go by NOTES.md, but could mislead a player.

1. **Should followed chalk wipe out my own?** With `--seed 1 --years 1`, type `next 24`, `chalk left`,
   `next 8`, `next 4`, `back 12`, `chalk duck`, `follow 1` and `compare 1`. Both hints are paid for, and
   try 1's replaces yours before anyone reads it. Both orders are shown, but nothing says that yours is
   gone. Both tries end with 125 collisions and 100%, so ducking seems to do no harm. Type `next` before
   `follow 1`, and it gives 259 and 70%. The ticket says that your orders "stand, and come first", and
   NOTES.md that new chalk replaces the old.
2. **Should `follow` name an order that I can no longer afford?** With `--seed 1`, type `lend ada`, `next`,
   `back`, `lend bram cleo` and `follow 1`. Under the heading is only "That costs 1 coin, which is more
   than you have." That's the usual answer, as the ticket asks, but you didn't type the order, so it
   takes `compare 1` to learn which was dropped.

The owner has already accepted that a seed doesn't fix luck. For scale, `lend ada` in the first week
moved November's score by more than 2 points on one of seeds 0 to 299: on seed 223, from 98% to 75%.

### What's called proved
In a scratch copy, all 141 claims were still proved with these four slips together, though the tests
failed: `back N` halves N; `follow N` halves N; your chalk is copied to the alley with no warden as the
week is played; and `compare` lists each try's orders under the other. README.md owned up to the last
gap, but not to the first three.
