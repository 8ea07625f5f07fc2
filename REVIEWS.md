# Reviews

## 2027-01-06, at 8a6d343 (after `follow`)
No bug found.

### What was tried, in the built program
- The 21 given cases and README.md's experiment. All match.
- 400 random games of 200 lines, with terms of one to five years. They mix orders, weeks and questions
  with `back`, `try`, `tries`, `compare` and `follow`, which played on 1,730 times. Every answer agreed
  with a separate, fresh game for each try, in which each order and week was typed.
- `why` for all 155,596 encounters of 20 busy five-year terms. Each fit was worked out again, and each
  story was held against the encounters that it cites. Each week's "Took to" and "Went back to" agreed
  with `people`, and its weather, delays and forecast with an idle game's.
- Odd lines: capitals, tabs, commas, CRLF, an arrow key, no last newline, zero, negative and over-long
  numbers, a name given 200,000 times and a line of 100 MB. Also bad options, the longest term, a real
  terminal, and the game piped into itself.
- Busy terms of 100 and 1,000 years. `back`, `try` and `compare` take about a tenth of a second for each
  century, as README.md says, and `follow` takes under 0.05 s.

### For the owner to decide
Both go by NOTES.md, but could mislead a player.

1. **Should followed chalk wipe out my own?** With `--seed 1 --years 1`, type `next 24`, `chalk left`,
   `next 8`, `next 4`, `back 12`, `chalk duck`, `follow 1` and `compare 1`. Both hints are paid for, and
   try 1's replaces yours before anyone reads it. Both orders are shown, but nothing says that yours is
   gone. Both tries end with 125 collisions and 100%, so ducking seems to do no harm. Type `next` before
   `follow 1`, and it gives 259 and 70%. The ticket says that your orders "stand, and come first", and
   NOTES.md that new chalk replaces the old.
2. **Should `follow` name an order that I can no longer afford?** With `--seed 1`, type `lend ada`, `next`,
   `back`, `lend bram cleo` and `follow 1`. Under the heading is only "That costs 1 coin, which is more
   than you have." That's the usual answer, as the ticket asks, but you didn't type the order, so it
   takes `compare 1` to learn which was dropped.

The owner has already accepted that a seed doesn't fix luck. For scale, `lend ada` in the first week
moved November's score by more than 2 points on one of seeds 0 to 299: on seed 223, from 98% to 75%.

### What's called proved
In a scratch copy, all 141 claims were still proved with these four slips together, though the tests
failed: `back N` halves N; `follow N` halves N; your chalk is copied to the alley with no warden as the
week is played; and `compare` lists each try's orders under the other. README.md owned up to the last
gap, but not to the first three.

## 2027-01-06, at 955d4cb (a second look: reports, learning and winter)
No bug found.

### What was tried, in the built program
- 200 six-year games, with 31,798 accepted orders and 1,880,714 encounters, against a separate model of
  NOTES.md that reads only what's printed. They agreed on:
  - everyone's confidence and tilt after each week, within what the dice allow, and that all but an
    odd one out meet exactly one person in a wet rush
  - the purse, which orders are refused, and when loans, promises and chalk end
  - `collisions`, the crowds' letters, and the train, confidence and old way that `who` gives
  - the reports' months, scores, "With no warden", "Most soaked" and "Forecasts", and the term's totals
  - who leaves, comes and returns in spring, and their habits

  Of the habits that could take root, 51% did, and 60% of forecasts were right. "Most copied" and
  "Your chalk" were read in the code, but not counted again.
- Rule 10 of NOTES.md, in 300 random games of 450 lines. They print exactly what the build at cc004b7
  does, and differ from 15b96a7 only in the three kinds of line that the owner then had changed.
- The verdicts and last words of 5,000 idle one-year terms and 28,800 with one hint, and the last words
  of 100,000 with up to two. Every idle year had its fine spell, though it can run into September.
- A full disk, a closed input and a folder for input: each ends the game with a message. Also a
  byte-order mark, counts typed with commas, and `who` after 300 years, whose stories stay short.

### For the owner to decide
Neither breaks a written rule, but each is at odds with the figures above it. The two questions about
`follow`, above, are still open.

1. **Should an evenly split alley be called a custom?** With `--seed 2197 --years 1`, type `next 40` and
   `next 4`. The report shows all twenty early regulars tilting left and all twenty late ones right, and
   says "The alley moves like one animal. That is a custom." November had just one wet day with a delay,
   so it scores 95%. That was one idle year in 5,000. The milder case is commoner: 84 were "Very nearly a
   custom", and in 83 of them no tilt had more than 22 people, as on seed 116. NOTES.md has the verdict
   go by the score, and the ticket that mended the opposite case said that every other verdict stays.
2. **Should the parish wonder what I was for, when I saved the year?** With `--seed 772 --years 1`, type
   `next 17`, `chalk duck`, `next 7`, `chalk left`, `next 40` and `next 4`. You score 100%, against 74%
   with no warden, and read "The parish is delighted, though it does wonder what you were for." That line
   goes by the whole term's collisions, 242 in both alleys, which neither README.md nor NOTES.md says.
   It came in 4 of the 2,098 terms in which up to two hints turned a bad year into a good one.
