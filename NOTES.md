# Notes

## Open questions
- The spec says "years" but not how many. A term is three, and `--years` chooses another.
- The spec doesn't ask for saved games, so there are none. A seed and the same commands replay a game.

## Rules that must always hold
1. Two people pass dry exactly when their umbrellas fit, given their heights and tilts.
2. Every explanation I'm given traces encounters that really happened.
3. A seed's weather, forecasts and train delays stay the same whatever I do.
4. People learn only when it rains, and only take up a new habit after a soaking of their own.
5. A dry month sends everyone back to their old ways.
6. I never spend more than I have, and a question or a refused order costs me nothing.
7. There are always forty regulars.
