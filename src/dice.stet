// All of the game's chance. Each purpose has its own dice for each week, so a roll that's made or
// skipped for one purpose never shifts another's. A day's commute is one purpose, for both crowds.
//
// Within a purpose, though, each roll depends on how many came before it. Players replay their
// games from a seed, so never add, skip or reorder a roll, even if its result goes unused.
import random { Rng }
import ./calendar { Week, Weekday, weeks_in_year }

pub type Seed = Int where it >= 0

pub type Purpose = fine_spell | skies | forecast | arrivals | winter | commute(Weekday)

const purpose_count = 10

table slot(purpose: Purpose) -> Int {
  :fine_spell       => 0
  :skies            => 1
  :forecast         => 2
  :arrivals         => 3
  :winter           => 4
  :commute(weekday) => 5 + Int(weekday)
}

fn stream_of(week: Week, purpose: Purpose) -> Int {
  (week.year * weeks_in_year + week.number) * purpose_count + slot(purpose)
}

pub proof fn no_dice_are_shared(week: Week, purpose: Purpose, other_week: Week, other: Purpose) {
  claim if stream_of(week, purpose) == stream_of(other_week, other) {
    week == other_week and purpose == other
  }
}

pub fn for_week(seed: Seed, week: Week, purpose: Purpose) -> Rng {
  random.stream(seed, stream_of(week, purpose))
}

pub fn roll(edit rng: Rng, percent: Int) -> Bool { rng.below(100) < percent }

pub fn pick<T: Copy>(edit rng: Rng, choices: [T]) -> T {
  require not choices.is_empty()

  choices[rng.below(choices.size)]
}
