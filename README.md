# The Custom of Umbrella Alley

The alley is a little narrower than two open umbrellas, and you are its warden. Forty regulars each
tilt left, tilt right, lift or duck, keep what works, and copy others after a soaking. Left alone,
the early crowd settles on one side and the late crowd on the other, until a train delay mixes them.
Coax them into one custom before the big rains of November.

    stet build
    tmp/main                       # three years, with a random seed
    tmp/main --seed 1 --years 1

## Playing
Each week you see both crowds and a doubtful forecast. You get 2 coins a week, and can save up to 6.

| Type | Coins | What it does |
|-|-|-|
| `lend ada` | 1 | Lends a narrow umbrella for two weeks. It fits past anyone, so it soaks nobody, and teaches nobody. |
| `persuade vera` | 2 | Moves a confident regular to the early train for four weeks, to spread a habit or catch one. |
| `chalk left` | 3 | Puts a hint on the wall for a week. Only the soaked and shaken read it. |
| Enter, `next 4` | | Lets a week pass, or several. |
| `why`, `why 12` | | Explains the latest collision, or any encounter, and who got its habits from whom. |
| `collisions`, `who ada`, `people`, `look`, `help`, `quit` | | |

A year is good if 95% of November's passings are dry. Its report shows what the same weather would
have done with no warden. A dry month undoes your work, but it also leaves everyone easy to sway,
so keep some coins for the first rain after it. Each spring brings ten strangers who tilt the other way.

The same seed and the same lines give the same game, so you can try an experiment:

    printf 'next 40\nnext 4\n' | tmp/main --seed 1 --years 1
    printf 'next 24\nchalk left\nnext 40\nnext 4\n' | tmp/main --seed 1 --years 1

## What's proved, and what's tested
Proved:
- In every recorded encounter, the two stay dry exactly when their umbrellas fit, at their own
  heights and with habits of their own. Two who tilt to the same side always fit, and so does a narrow umbrella.
- The record is never rewritten, and tracing a habit back through it always reaches a beginning.
- A week's weather and forecast come from the seed and the date alone, and the seed never changes.
- Without rain, nobody meets, copies anyone or reads the wall.
- An order costs exactly its price, which is never more than you have. A refused one changes nothing.
- There are always forty places in the alley. That different people fill them is only tested.

Checked each time that a habit is recorded, with a proof that nothing gets past the check:
- Someone who copied was really soaked, and copied the person who soaked them or one who passed dry
  in the same crowd and rush hour. Someone who read the wall was soaked while that hint was on it.

Only tested: the wording of explanations (by asking about each encounter that they cite), how
confidence rises and falls, that a dry month sends everyone back to their old ways, what each order
does, winter and the strangers, the report's figures, and that each kind of order helps.
