# The Custom of Umbrella Alley

This is a game about tending a habit, and you play it by typing lines in a terminal.

The alley is a little narrower than two open umbrellas, and you are its warden. Forty regulars walk
through it, half from the early train and half from the late one. Each of them tilts left, tilts
right, lifts or ducks. Two people pass dry if both tilt left, or both tilt right, or one gets an
umbrella clean over the other's. Otherwise they collide, and both are soaked.

People keep what works, and copy others after a soaking. Left alone, the early crowd settles on one
side and the late crowd on the other, until a train delay mixes them. Your job is to coax them into
one custom before the big rains of November.

## How to play
Build the game, and start it:

    stet build
    tmp/main --seed 1 --years 1

The seed chooses the weather, and you get a random one if you leave it out. Your term is three years
unless `--years` chooses another, and there are no saved games. A year runs from March to November,
and winter is skipped.

### A first week
After a welcome, the game shows the first week:

    == Week 1 of March, year 1: 32 weeks to the big rains ========================
    Early     LLLLllllllllllRrrruu  mostly tilting left (14 of 20)
    Late      LllRRRrrrrrrrrUuuuud  mostly tilting right (11 of 20)
    Forecast  A shower or two, they say.
    Purse     2 of 6 coins. lend NAME (1), persuade NAME (2), chalk TILT (3), next

The rows `Early` and `Late` are the two crowds, and each letter is one regular. An `l` tilts left, an
`r` tilts right, a `u` lifts the umbrella up and a `d` ducks. A capital letter is someone who is
confident, and so is slower to change. The forecast is often wrong. The last row shows your coins and
the price of each order. You get 2 coins a week, and can save up to 6.

Type `lend ada` to give an order, and then `next` to let the week pass. The game answers:

    Ada borrows a narrow umbrella for 2 weeks. That leaves 1 coin.

    Week 1 of March, year 1.
      Tue  showers   10 collisions in 20 passings
      Wed  showers   9 collisions in 20 passings
      Took to tilting left: Cleo, Quinn, Greta, Otto and Sam.
      Took to tilting right: Emil, Bea, Ned, Wilf and Yusuf.
      Ask why: #40 Wed morning: Yusuf (lift) met Bea (right)

    == Week 2 of March, year 1: 31 weeks to the big rains ========================
    Early     LLLLLLLLlllllllllllr  settled on tilting left (19 of 20)
    Late      lRRRrrrrrrrrrrrrruuu  mostly tilting right (16 of 20)
    Forecast  A shower or two, they say. The railway warns of delays.
    Lent to   Ada
    Purse     3 of 6 coins. lend NAME (1), persuade NAME (2), chalk TILT (3), next

The week's diary lists each wet day, and the people who changed their tilt. The two crowds are
already drifting apart. Type `why 40` to learn why Yusuf and Bea collided, and how each came by
that habit.

### Orders and questions
There are three orders, and they're all that you pay for.

| Type | Coins | What it does |
|-|-|-|
| `lend ada` | 1 | It lends a narrow umbrella for two weeks. That fits past anyone, but a pass that needed it teaches nobody. |
| `persuade vera` | 2 | It moves a confident regular to the early train for four weeks, to spread a habit or catch one. |
| `chalk left` | 3 | It puts a hint on the wall for a week. Only the soaked and shaken read it. |

Winter ends a loan or a promise early, and you're told so when you give the order.

| Type | What it does |
|-|-|
| Enter, `next 4` | It lets a week pass, or several. |
| `why`, `why 12` | It explains the latest collision, or any encounter, and who got its habits from whom. |
| `collisions` | It lists the collisions of the latest week that had any, with their numbers. |
| `who ada` | It tells of one regular, and the story of their habit. |
| `people` | It lists everyone's name, habit and confidence. |
| `look` | It shows the week's screen, or the report, again. |
| `help` | It lists the commands. |
| `quit` | It ends the game. |

### Good years and endings
A year is good if at least 95% of November's passings are dry. Its report shows what the same weather
would have done with no warden. A dry month undoes your work, but it also leaves everyone easy to sway,
so keep some coins for the first rain after it. Each spring brings ten strangers who tilt the other way.

Your term has one of four endings. An alley that's still split gets whichever it earns, like any other.

| Ending | What earns it |
|-|-|
| "Nobody remembers that there was a warden." | Every year was good, and either one of them wouldn't have been with no warden, or you had fewer collisions over the term than with no warden. |
| "The parish is delighted, though it does wonder what you were for." | Every year was good, but neither of those is so. |
| "The parish gives you an umbrella with your name on it, nearly spelled right." | Some years were good, but not all. |
| "The parish thanks you, and asks a builder about widening the alley." | No year was good. |

### Trying it another way
The same seed and the same lines give the same game, so you can experiment. Each way of playing the
term is called a try.

| Type | What it does |
|-|-|
| `back`, `back 4` | It goes back a week, or several, in a new try, and keeps the old one. `back 0` takes back just this week's orders. |
| `tries` | It lists your tries, which last until you quit. |
| `try 1` | It takes up another try, just as you left it. |
| `compare 1` | It sets this try beside another, over the weeks that both have finished. |
| `follow 1` | It plays on in this try with the orders that another gave in the same weeks, at their usual prices. It stops after the last week that the other has finished, or at the year's report. |

This example lets a year go by, goes back to September, chalks one hint, and compares the two tries:

    printf '%s\n' 'next 40' 'next 4' 'back 12' 'chalk left' 'next 40' 'next 4' \
      'try 1' 'tries' 'compare 2' | tmp/main --seed 1 --years 1

The last two answers are:

    * Try 1: the report for year 1; 0 orders, 228 collisions
      Try 2: the report for year 1; 1 order, 125 collisions
    Tries 1 and 2 have both played 36 weeks.
    Try 1: 228 collisions; scores 70%
      Week 1 of September, year 1: nothing
    Try 2: 125 collisions; scores 100%
      Week 1 of September, year 1: chalk left
    With no warden: 228 collisions; scores 70%

To see what one change does to a busy year, go back, give the new order, and type `follow 1`. Try 1's
orders are given for you from that week on, after your own, and you're told of any that you can no
longer give. A hint that you've chalked stays for its week, and try 1's chalk for that week is
skipped. To leave out another of its orders, play that week yourself, and follow from the next.
At a report, `follow 1` lets winter pass and goes on into the next year.

A seed fixes the weather, the forecasts and the delays, but not each person's luck. An order can
change the luck of people it never reaches, so one trial on one seed is no proof.

`back`, `try` and `compare` replay a try from the term's first week, which takes about a tenth of a
second for each century.

## What is proved, and what is only tested
A proved rule holds for every seed and every way of playing, and `stet prove --thorough` checks the
proofs. A rule that's only tested has held in the games that `stet test --thorough --scripts` plays.

The proofs cover what happens in the game, and its record of encounters and habits. They don't rule
out a crash, and they leave out reading and printing. So for every rule below, it's only tested that
your line is taken for the command, names and number that you typed, and that the answer is put into
the right words.

### Weather and encounters
These are proved:
- A week's weather and forecast come from the seed and the date alone, and the seed never changes.
- In every recorded encounter, the two stay dry exactly when their umbrellas fit, at their own
  heights and with habits of their own. Two who tilt to the same side always fit, and so does a narrow umbrella.
- People meet only in a rush hour that it rained on, and in a mixed crowd exactly on a day with a delay.
- Those who meet are regulars of that crowd. Borrowers, and nobody else, carry narrow umbrellas, the
  persuaded walk with the early crowd, and the wall says what you chalked.

These are only tested:
- Everyone but an odd one out does meet someone.
- It rains, and the forecast is right, about as often as intended.
- `next` lets the right number of weeks pass.
- A seed and the same lines give the game that they always gave. The test plays one two-year game.

### Habits and their stories
These are proved:
- A try's record is never rewritten, and tracing a habit back through it always reaches a beginning.
- In a wet week, only someone who was soaked in that week can end it with another tilt.
- Without rain, nobody copies anyone or reads the wall, and the only change of tilt is back to an old
  way, which is a habit that that person really had.
- After four dry weeks in a row, everyone is in their old way, with no confidence.

This is checked each time that a habit is recorded, with a proof that nothing gets past the check:
- Someone who copied was really soaked, and copied the person who soaked them or one who passed dry
  in the same crowd and rush hour. Someone who read the wall was soaked while that hint was on it.

These are only tested:
- Confidence rises and falls, and people change, choose whom to copy and read the wall, as NOTES.md
  says. A plain model, in src/rules.tests, follows everyone through years of showers, droughts and
  winters. It measures the chance of reading the wall to within a few points.
- The words of an explanation are true. The test asks about each encounter that they cite.

### Winter and spring
These are proved:
- There are always forty regulars, and they're forty different people.
- Winter ends every loan and promise, and leaves everyone in their old way.
- Each spring, ten strangers replace ten people of one train. They tilt left or right, and never to
  the side that more of the alley did.

These are only tested:
- The right habits take root and become old ways. The same model measures that chance to within 8 points.
- Winter comes between the years, both to your alley and to the one with no warden.

### Orders
These are proved:
- Except at a report, an order is accepted exactly when you can pay for it and it makes sense. It
  costs exactly its price, and does its one thing: a loan for two weeks, a promise for four or a hint
  for one.
- A refused order, a question or a mistake changes nothing.
- A typed line of orders lets no week pass, undoes nothing and changes no other try. If a fresh game
  would accept all of its orders, they're all given, in sequence.
- Giving an order doesn't touch the second alley, which the "With no warden" figures come from.

These are only tested:
- The prices and the allowance are those given above, and each kind of order helps.
- A loan or a promise lasts for the weeks that you're told. The test tries every week of a two-year term.
- Your orders stay out of the second alley as the weeks and winters pass.

### The diary, the report and the endings
These are proved:
- The diary's list of changes has exactly those who end the week with another tilt than they began it
  with, each with their new tilt.
- The report's verdict never calls an alley in which no tilt has 30 people a custom, or very nearly
  one. It says "no custom yet" exactly when such an alley scores 85 to 99.
- Given each year's score and the term's collisions, with you and with no warden, each ending is
  given exactly when the table above says. So a warden who turned a bad year into a good one is never
  asked what they were for.

These are only tested:
- The scores and collisions that the verdict and the ending go by are worked out correctly.
- The diary's names come in the right order.
- The diary, the week's screen and the report agree with figures that are worked out separately. "With
  no warden" is compared with a second game in which the warden does nothing, and the verdict with the
  score and the letters above it.
- Lines fit in 80 columns. The spacing of the pages is checked only in some examples, and so are the
  lengths of the report's bars.

### Going back and comparing
These are proved:
- The present try's game, with its purse and its record, is exactly a fresh game of this seed and term
  that has been given only that try's orders, weeks and winters.
- Nothing that's done in one try changes or loses another, and a try is taken up just as it was left.
- Going back leads to the start of the week that many weeks earlier, or of the term's first, and keeps
  all that came before. It begins a try with the next unused number, unless there's nothing to undo.
- A comparison counts the collisions of exactly the weeks that both tries have finished, and has as
  many scores as years that both have finished. It lists no later week.

These are only tested:
- A comparison has the right scores, and lists the right weeks and orders.
- `tries` and `compare` print what they should, and other answers read as in a fresh game. A model, in
  src/tries_model.tests, plays each try as a game of its own, and takes its figures from the diary and
  the reports.

### Following
These are proved:
- Following a try changes no other try, begins none and undoes nothing. It plays exactly as many weeks
  as the other has finished beyond yours, up to the next report. If there are none, it changes nothing.
- A hint, a loan or a promise that's in force when you follow a try is still in force in each followed
  week that it was meant to last for.
- If you go back and follow the try that you left, changing nothing, each week that you follow goes
  exactly as it did before.

These are only tested:
- `follow` gives the right orders once the two tries differ, and prints what it should. The model of
  tries follows one by typing its orders, a week at a time, except for chalk that yours keeps out.
- The answer tells of just those orders that were left out, and they cost nothing.
