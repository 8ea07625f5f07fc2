// A warden's term, one week at a time.
import ./alley { Alley, Spring }
import ./calendar { Week, Year, first_week, weeks_in_year }
import ./cast { Person }
import ./dice { Seed }
import ./history { EncounterId, HabitId }
import ./warden
import ./warden { Coins, Order, Refusal, allowance, price, purse_size }
import ./weather
import ./weather { Forecast, Weather }

// After November the game rests in `year_end`, or for good in `retired`.
pub type Stage = tending | year_end | retired

pub type Game {
  pub readonly seed: Seed,
  pub readonly last_year: Year,
  pub readonly week: Week = first_week,
  pub readonly stage: Stage = :tending,
  pub readonly coins: Coins = allowance,
  pub readonly alley: Alley,
  pub readonly untended: Alley,  // the same people in the same weather, with no warden
}
  claim every method { @seed == old @seed }
  claim every method { @alley.history.continues((old @alley).history) }

// A week that has just been played, and where its part of the history begins.
pub data WeekLog {
  week: Week,
  weather: Weather,
  first_encounter: EncounterId,
  first_habit: HabitId,
}

pub fn Game.new(seed: Seed, years: Year) -> Game {
  Game { seed, last_year: years, alley: Alley.new(seed), untended: Alley.new(seed) }
}

pub fn Game.forecast(self) -> Forecast {
  claim result == weather.of_week(@seed, @week).forecast

  weather.of_week(@seed, @week).forecast
}

pub fn Game.weeks_finished(self) -> Size {
  (@week.year - 1) * weeks_in_year + @week.number + (if @stage == :tending { 0 } else { 1 })
}

pub fn Game.give(edit self, order: Order) {
  claim if fails { identical(self, old self) }
  claim if succeeds { @coins == old @coins - price(order) and @week == old @week }
  claim fails
    == (old @stage != :tending or warden.refusal(order, old @alley, old @coins) is not none)
  claim if succeeds { warden.is_carried_out(order, @alley, old @alley) }

  // No order reaches the alley that has no warden, or the comparison wouldn't be fair.
  claim identical(@untended, old @untended)

  if @stage != :tending { fail Refusal.off_duty }
  if warden.refusal(order, @alley, @coins) is some(refusal) { fail refusal }
  @coins -= price(order)
  warden.carry_out(order, edit @alley)
}

pub fn Game.play_week(edit self) -> WeekLog {
  require @stage == :tending

  // The weather that the alley gets, and that's reported, comes from the seed and the week alone.
  claim result.week == old @week and result.weather == weather.of_week(@seed, old @week)
  claim before Alley.pass_week(_, week, skies) {
    week == old @week and skies == weather.of_week(old @seed, week)
  }

  // Both alleys live through that week.
  claim has_been_through(result.weather, @alley, old @alley)
  claim has_been_through(result.weather, @untended, old @untended)

  // The log's habits begin where the week did.
  claim every person: Person {
    @alley.history.tilt_before(result.first_habit, person)
      == (old @alley).history.present_tilt(person)
  }

  claim @week == if (old @week).is_last_of_year() { old @week } else { (old @week).next() }

  log = WeekLog {
    week: @week,
    weather: weather.of_week(@seed, @week),
    first_encounter: @alley.history.encounters.size,
    first_habit: @alley.history.habits.size,
  }

  @alley.pass_week(log.week, log.weather)
  @untended.pass_week(log.week, log.weather)
  if @week.is_last_of_year() {
    @stage = if @week.year == @last_year { :retired } else { :year_end }
  } else {
    @begin_next_week()
  }

  log
}

spec fn has_been_through(weather: Weather, alley: Alley, earlier: Alley) -> Bool {
  alley.dry_weeks == (if weather.is_dry() { earlier.dry_weeks + 1 } else { 0 })
    and alley.chalk is none
    and every seat, was in earlier.regulars {
      alley.regulars[seat].narrow_weeks == max(was.narrow_weeks - 1, 0)
        and alley.regulars[seat].early_weeks == max(was.early_weeks - 1, 0)
    }
}

pub fn Game.pass_winter(edit self) -> Spring {
  require @stage == :year_end

  @begin_next_week()
  _ = @untended.pass_winter(@week)
  @alley.pass_winter(@week)
}

fn Game.begin_next_week(edit self) {
  @week = @week.next()
  @stage = :tending
  @coins = min(@coins + allowance, purse_size)
}
