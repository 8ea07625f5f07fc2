# The Custom of Umbrella Alley

The alley is a little narrower than two open umbrellas, and you are its warden. Forty regulars each
tilt left, tilt right, lift or duck, keep what works, and copy others after a soaking. Left alone,
the early crowd settles on one side and the late crowd on the other, until a train delay mixes them.
Coax them into one custom before the big rains of November.

    stet build
    tmp/main                       # three years, with a random seed
    tmp/main --seed 1 --years 1

## Playing
Your term is three years, unless `--years` chooses another, and there are no saved games. A year runs
from March to November, and winter is skipped.

Each week you see both crowds and a doubtful forecast. You get 2 coins a week, and can save up to 6.
The first three commands below are orders, and the rest are free.

| Type | Coins | What it does |
|-|-|-|
| `lend ada` | 1 | Lends a narrow umbrella for two weeks. It fits past anyone, but a pass that needed it teaches nobody. |
| `persuade vera` | 2 | Moves a confident regular to the early train for four weeks, to spread a habit or catch one. |
| `chalk left` | 3 | Puts a hint on the wall for a week. Only the soaked and shaken read it. |
| Enter, `next 4` | | Lets a week pass, or several. |
| `why`, `why 12` | | Explains the latest collision, or any encounter, and who got its habits from whom. |
| `back`, `back 4` | | Goes back a week, or several, in a new try, and keeps the old one. `back 0` takes back just this week's orders. |
| `tries`, `try 1` | | Lists your tries, or takes one up just as you left it. They last until you quit. |
| `follow 1` | | Plays on in this try with the orders that another gave in the same weeks, at their usual prices. It stops after the last week that the other has finished, or at the year's report. |
| `compare 1` | | Sets this try beside another, over the weeks that both have finished. |
| `collisions`, `who ada`, `people`, `look`, `help`, `quit` | | |

Winter ends a loan or a promise early, and you're told so when you give the order.

A year is good if 95% of November's passings are dry. Its report shows what the same weather would
have done with no warden. A dry month undoes your work, but it also leaves everyone easy to sway,
so keep some coins for the first rain after it. Each spring brings ten strangers who tilt the other way.

Your term has one of four endings. An alley that's still split gets whichever it earns, like any other.

| Ending | What earns it |
|-|-|
| "Nobody remembers that there was a warden." | Every year was good, and either one of them wouldn't have been with no warden, or you had fewer collisions over the term than with no warden. |
| "The parish is delighted, though it does wonder what you were for." | Every year was good, but neither of those is so. |
| "The parish gives you an umbrella with your name on it, nearly spelled right." | Some years were good, but not all. |
| "The parish thanks you, and asks a builder about widening the alley." | No year was good. |

The same seed and the same lines give the same game, so you can try an experiment. Let a year go
by, go back to September, chalk one hint, and compare the two tries:

    printf '%s\n' 'next 40' 'next 4' 'back 12' 'chalk left' 'next 40' 'next 4' \
      'try 1' 'tries' 'compare 2' | tmp/main --seed 1 --years 1

The last two answers are:

    * Try 1: the report for year 1; 0 orders, 228 collisions
      Try 2: the report for year 1; 1 order, 125 collisions
    Tries 1 and 2 have both played 36 weeks.
    Try 1: 228 collisions; scores 70%
      Week 1 of September, year 1: nothing
    Try 2: 125 collisions; scores 100%
      Week 1 of September, year 1: chalk left
    With no warden: 228 collisions; scores 70%

To see what one change does to a busy year, go back, give the new order, and type `follow 1`. Try 1's
orders are given for you from that week on, after your own, and you're told of any that you can no
longer give. A hint that you've chalked stays for its week, and try 1's chalk for that week is
skipped. To leave out another of its orders, play that week yourself, and follow from the next.
At a report, `follow 1` lets winter pass and goes on into the next year.

A seed fixes the weather, the forecasts and the delays, but not each person's luck. An order can
change the luck of people it never reaches, so one trial on one seed is no proof.

`back`, `try` and `compare` replay a try from the term's first week, which takes about a tenth of a
second for each century.

## What's proved, and what's tested
The proofs cover what happens in the game, and its record of encounters and habits. They don't rule
out a crash. For every rule below, two things are only tested: that your line is taken for the command,
names and number that you typed, and that the answer is put into the right words.

Proved:
- In every recorded encounter, the two stay dry exactly when their umbrellas fit, at their own
  heights and with habits of their own. Two who tilt to the same side always fit, and so does a narrow umbrella.
- A try's record is never rewritten, and tracing a habit back through it always reaches a beginning.
- A week's weather and forecast come from the seed and the date alone, and the seed never changes.
- Giving an order doesn't touch the second alley, which the "With no warden" figures come from. That
  your orders stay out of it as the weeks and winters pass is only tested.
- People meet only in a rush hour that it rained on, and in a mixed crowd exactly on a day with a
  delay. That everyone but an odd one out does meet someone is only tested.
- Those who meet are regulars of that crowd. Borrowers, and nobody else, carry narrow umbrellas, the
  persuaded walk with the early crowd, and the wall says what you chalked.
- Without rain, nobody copies anyone or reads the wall, and the only change of tilt is back to an old
  way, which is a habit that that person really had.
- In a wet week, only someone who was soaked in that week can end it with another tilt. When they
  change, and whom they copy, is only tested.
- The diary's list of changes has exactly those who end the week with another tilt than they began it
  with, each with their new tilt. The order of the names is only tested.
- After four dry weeks in a row, everyone is in their old way, with no confidence.
- Except at a report, an order is accepted exactly when you can pay for it and it makes sense. It
  costs exactly its price, and does its one thing: a loan for two weeks, a promise for four or a hint
  for one. The prices themselves are only tested.
- A refused order, a question or a mistake changes nothing.
- There are always forty regulars, and they're forty different people.
- Winter ends every loan and promise, and leaves everyone in their old way. Which habits become old
  ways first is only tested.
- Each spring, ten strangers replace ten people of one train. They tilt left or right, and never to
  the side that more of the alley did.
- The present try's game, with its purse and its record, is exactly a fresh game of this seed and term
  that has been given only that try's orders, weeks and winters.
- Nothing that's done in one try changes or loses another, and a try is taken up just as it was left.
- Going back leads to the start of the week that many weeks earlier, or of the term's first, and keeps
  all that came before. It begins a try with the next unused number, unless there's nothing to undo.
- Following a try changes no other try, begins none and undoes nothing. It plays exactly as many weeks
  as the other has finished beyond yours, up to the next report. If there are none, it changes nothing.
- A hint, a loan or a promise that's in force when you follow a try is still in force in each followed
  week that it was meant to last for.
- If you go back and follow the try that you left, changing nothing, each week that you follow goes
  exactly as it did before. Once the two tries differ, which orders `follow` gives is only tested.
- A comparison counts the collisions of exactly the weeks that both tries have finished, and has as
  many scores as years that both have finished. It lists no later week. The scores themselves, and
  which weeks and orders it does list, are only tested.
- The report's verdict never calls an alley in which no tilt has 30 people a custom, or very nearly
  one. It says "no custom yet" exactly when such an alley scores 85 to 99. The score is only tested.
- Given each year's score and the term's collisions, with you and with no warden, each ending is
  given exactly when the table above says. So a warden who turned a bad year into a good one is never
  asked what they were for. Working out those figures is only tested.

Checked each time that a habit is recorded, with a proof that nothing gets past the check:
- Someone who copied was really soaked, and copied the person who soaked them or one who passed dry
  in the same crowd and rush hour. Someone who read the wall was soaked while that hint was on it.

Only tested:
- How confidence rises and falls, whom people copy, who reads the wall and whose habit takes root. A
  plain model, in src/rules.tests, follows everyone through years of showers, droughts and winters.
  The chances are measured to within a few points for the wall, and 8 for taking root.
- The wording of explanations, by asking about each encounter that they cite.
- The diary, the outlook and the report, against figures that are worked out separately. "With no
  warden" is compared with a second game in which the warden does nothing, and the verdict with the
  score and the picture above it.
- That a loan or a promise lasts for the weeks that you're told, in every week of a two-year term.
- That a seed and the same lines give the game that they always gave, for one two-year game.
- That `next` lets the right number of weeks pass, and that winter comes between the years, both to
  your alley and to the one with no warden.
- What `tries`, `compare` and `follow` print, and that other answers read as in a fresh game. A model, in
  src/tries.tests, plays each try as a game of its own, and takes its figures from the diary and reports.
  It follows a try by typing that try's orders, a week at a time, except for chalk that yours keeps out.
- That the answer to `follow` tells of just those orders that were left out, and that they cost nothing.
- The allowance, how often it rains and the forecast is right, and that each kind of order helps.

Most of the spacing of the pages, and the lengths of the report's bars, aren't checked. That lines fit in
80 columns is tested.
