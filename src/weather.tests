import ./calendar { weeks_in_year }

fn year_of(seed: Seed) -> List<Weather> {
  List.filled_by(weeks_in_year, number => of_week(seed, Week { year: 1, number }))
}

fn wet_rushes(weeks: [Weather]) -> Int {
  weeks.sum(week => week.days.sum(day => day.sky.wet_rushes))
}

fn has_dry_run(weeks: [Weather], length: Size) -> Bool {
  any start in 0..=weeks.size - length { weeks[start..start + length].all(week => week.is_dry()) }
}

test "every summer has a fine spell" (seed: Seed) { expect has_dry_run(year_of(seed)[12..28], 2) }

test "seeds and years have their own weather" {
  expect year_of(1) != year_of(2)
  expect of_week(1, Week { year: 1, number: 33 }) != of_week(1, Week { year: 2, number: 33 })
}

test "November is far wetter than April, and many years have a dry month" {
  years = List.filled_by(100, seed => year_of(seed))
  expect years.sum(year => wet_rushes(year[32..])) > 2 * years.sum(year => wet_rushes(year[4..8]))
  expect 50 <= years.count(year => has_dry_run(year, 4)) <= 90
}

test "the forecast is worth reading, but often wrong" {
  weeks = List.filled_by(100, seed => year_of(seed)).flat_map(year => year)
  expect 55 <= weeks.count(week => week.was_foreseen()) * 100 / weeks.size <= 65

  warned = weeks.filter(week => week.forecast.warns_of_delays)
  delayed = warned.count(week => week.days.any(day => day.is_delayed))
  expect 70 <= delayed * 100 / warned.size <= 95
}

// A week's sky on each day, in capitals if there's a delay, and then its forecast.
fn sketch(week: Weather) -> Text {
  days = week.days.map(day => {
    letter = match day.sky {
      :dry => "o"
      :showers => "s"
      :downpour => "p"
    }

    if day.is_delayed { letter.upper_ascii() } else { "{letter}" }
  })

  "{days.join("")} {week.forecast.outlook.name}{if week.forecast.warns_of_delays { "!" } else { "" }}"
}

// The game tells players that a seed brings its weather back, so a change here breaks their seeds.
test "a seed has the weather that it always had" {
  expect year_of(1).chunks(4).map(month => month.map(week => sketch(week)).join(", ")) == [
    "ossoo unsettled, oooos unsettled!, spooo fine, ossso wet",
    "sosso drenching, oooOo wet!, oosoo fine, ooSoo unsettled",
    "oosso unsettled, sooSs wet!, sssoS wet, sossp wet",
    "Oosoo unsettled, ooooo wet, OpsSO wet!, pSooS wet!",
    "oooOo fine!, Ooooo fine!, oooOo wet, ooooo fine!",
    "oooOO fine!, OoOOo fine!, Ooooo unsettled!, ooooo fine",
    "Oosps wet, ooooO fine, oppsp wet, ooooo fine",
    "psoos fine, sooso fine, ooooo wet, oosso wet",
    "psOpP drenching!, oSPPS drenching, OPOpO wet!, oOpso wet!",
  ]
}
