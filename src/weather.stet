// The skies, the train delays and the forecast, which depend only on the seed and the week.
import random { Rng }
import ./calendar { Week, Weekday }
import ./dice { Seed }

// `wet_rushes` counts the rush hours that it rains on, beginning with the morning's.
pub table Sky | wet_rushes: Size {
  dry         | 0
  showers     | 1
  downpour    | 2
}

// When the early train is delayed, both crowds reach the alley together.
pub data Day { weekday: Weekday, sky: Sky, is_delayed: Bool }

pub table Outlook | words: Str {
  fine            | "fine all week"
  unsettled       | "a shower or two"
  wet             | "wet"
  drenching       | "rain upon rain"
}

pub data Forecast { outlook: Outlook, warns_of_delays: Bool }
pub data Weather { days: List<Day>, forecast: Forecast }

pub fn of_week(seed: Seed, week: Week) -> Weather uses nothing {
  days = days_of(seed, week)
  var rng = dice.for_week(seed, week, :forecast)
  forecast = Forecast {
    outlook: guess(edit rng, outlook_of(days)),
    warns_of_delays: dice.roll(edit rng, if days.any(day => day.is_delayed) { 70 } else { 10 }),
  }

  Weather { days, forecast }
}

pub fn Weather.is_dry(self) -> Bool {
  claim result == not any day in @days { day.sky is :showers | :downpour }

  @days.all(day => day.sky == :dry)
}

pub fn Weather.was_foreseen(self) -> Bool { @forecast.outlook == outlook_of(@days) }

fn days_of(seed: Seed, week: Week) -> List<Day> {
  var rng = dice.for_week(seed, week, :skies)
  rain_chance = if week.is_in_big_rains() {
    week.month().wetness
  } else if is_in_fine_spell(seed, week) {
    0
  } else {
    // Rain comes in runs, so a whole week is drier or wetter than its month.
    week.month().wetness * dice.pick(edit rng, [30, 100, 170]) / 100
  }

  (downpour_chance, delay_chance) = if week.is_in_big_rains() { (70, 55) } else { (30, 10) }
  var days = List<Day>()
  for weekday in Weekday.all {
    rain: Sky = if dice.roll(edit rng, downpour_chance) { :downpour } else { :showers }
    sky: Sky = if dice.roll(edit rng, rain_chance) { rain } else { :dry }
    days.push(Day { weekday, sky, is_delayed: dice.roll(edit rng, delay_chance) })
  }

  days
}

// Every summer has two to five weeks without a drop, beginning in June, July or August.
fn is_in_fine_spell(seed: Seed, week: Week) -> Bool {
  var rng = dice.for_week(seed, Week { year: week.year, number: 0 }, :fine_spell)
  start = rng.between(12, 23)
  start <= week.number < start + rng.between(2, 5)
}

// What a perfect forecaster would have said.
fn outlook_of(days: [Day]) -> Outlook {
  match days.sum(day => day.sky.wet_rushes) {
    0 => :fine
    1..=2 => :unsettled
    3..=5 => :wet
    else => :drenching
  }
}

fn guess(edit rng: Rng, truth: Outlook) -> Outlook {
  if dice.roll(edit rng, 60) { return truth }
  match truth {
    :fine => dice.pick<Outlook>(edit rng, [:unsettled, :unsettled, :wet])
    :unsettled => dice.pick<Outlook>(edit rng, [:fine, :wet])
    :wet => dice.pick<Outlook>(edit rng, [:fine, :unsettled, :unsettled, :drenching])
    :drenching => :wet
  }
}
