# Notes

## Rules that must always hold
1. Two people pass dry exactly when their umbrellas fit, given their heights and tilts.
2. Every explanation I'm given traces encounters that really happened.
3. A seed's weather, forecasts and train delays stay the same whatever I do.
4. People learn only when it rains, and only take up a new habit after a soaking of their own.
5. A dry month sends everyone back to their old ways.
6. I never spend more than I have, and a question or a refused order costs me nothing.
7. There are always forty regulars.
8. Whoever the diary says took to a tilt, or went back to one, ends that week with it and began that
   week with another. Nobody whose tilt differs at the week's end is left out.
9. The weeks that I'm told a loan or a promise will last are the weeks that it lasts.
10. A seed and the same lines give the same encounters, habits, coins and scores, from one version of
    the game to the next.
11. In any try, every command but `back`, `try`, `tries`, `compare` and `follow` answers exactly as
    in a fresh game of this seed and term, given only that try's orders and weeks. Nothing undone
    shows in a purse, a story or a report.
12. Nothing that I do in one try changes another, not even one that I follow.
13. A comparison never counts a week that only one of the two tries has finished.
14. If I go back and follow the try that I left, changing nothing, each week that I follow goes
    exactly as it did before.
15. `follow` never undoes an order that I've already given, and I can tell from its answer which of
    the other try's orders were left out.
16. An alley in which no tilt has 30 people is never told that it has a custom, or very nearly one.
17. A warden who turned a bad year into a good one is never asked what they were for.

## Other rules

### The alley
- A month has four weeks of five days. Every summer has a fine spell of two to five weeks, and the
  forecast is right in about 60% of weeks.
- The alley is 185 cm wide. An umbrella is 100 cm, or 80 if it's narrow. Left and right are the
  walker's own, so two who tilt the same way lean apart, and save 10 cm each. Lifting raises a canopy
  by 25 cm, and ducking lowers it as much. One that's 40 cm higher clears another.
- Showers wet the morning rush, and a downpour wets the evening's too. In each, everyone meets one
  person of their own crowd, or of either crowd on a day with a delay. An odd one out meets nobody.
- Confidence runs from 0 to 9, and people are confident from 6. A dry pass adds 1, unless it needed a
  narrow umbrella. A soaking costs the stubborn 2, the steady 3 and the pliable 4. The nth dry week in
  a row costs everyone n, and at 0 they go back to their old way.
- Someone soaked down to 2 or less follows the chalk 35% of the time. Otherwise, at 0, they copy
  whoever soaked them if that person was confident or nobody's habit worked, or else someone whose did.
  Both crowds share a day's dice for this.
- A habit that ends November at full confidence has an even chance of becoming that person's old way.
  Everyone else goes back to theirs over the winter.
- The strangers replace half of one train. From year 4, they're people who once moved away. They tilt
  to the side that fewer people did as November ended, or to the right in a tie. So their habit may
  depend on how I played, though the seed fixes their names and their train.

### Orders and weeks
- `next N` stops early as the big rains begin, and at the year's end. No orders are taken between the
  report and spring, and coins are kept over the winter.
- `lend` and `persuade` take several names. An unknown name refuses the whole line, while any other
  refusal skips just that person.
- New chalk replaces the old, at the full price, unless `follow` skips it.
- A loan or a promise that winter will cut short costs the full price. It's announced for the weeks
  that it has, counting this one, and "until winter", even in the term's last year.
- Any count of up to 18 digits is read. One that's too long to read, such as
  `back 99999999999999999999`, is a mistake, and doesn't mean as many weeks as there are.

### The diary and the report
- The diary lists people in the order that they first changed that week. `why`, `who`, "Most copied"
  and "Your chalk" go by every change, even one that was undone within the week.
- The verdict goes by November's score, with two exceptions. A year that scores 75 to 94, and ends with
  at least 36 tilting left or at least 36 tilting right, "found their custom in the end". One that scores
  85 to 99, and ends with none of the four tilts held by 30 people, is "no custom yet", even if it's good.

### Tries
- `back`, `try`, `tries` and `compare` work at every report. Tries are unlimited, and a game that never
  goes back pays next to nothing for them, in time or memory.
- A try's number is printed and typed without commas, like a year's or an encounter's. `try`, `compare`
  and `follow` refuse the present try's own number.
- `back N` goes to the start of a week, before its orders, or to the term's first if N is too many.
  Winter counts for no week, so `back` never stops at a report, and `back 0` never undoes a winter.
  It begins a try with the next unused number, unless it would undo no week and no accepted order.
- `tries` counts all of a try's accepted orders, even this week's. `compare` lists only the weeks whose
  accepted orders differ, even just in sequence, and November's score for each year that both have finished.
- `follow N` gives the orders that were accepted in the same week of try N, in their sequence, and they
  become the present try's own. Each is paid for or refused as if I'd typed it, and a refusal doesn't
  stop the rest. But one that I can't afford is named, as `compare` words it, with its price. A week in
  which try N gave orders has a heading, even if all are refused or skipped.
- Chalk that `follow` skips to keep my hint is skipped whatever is in my purse. It costs nothing, and
  doesn't count in `tries` or `compare`.
- `follow N` doesn't stop for the big rains. If try N has no week to follow, it changes nothing, and
  doesn't even let winter pass.
