import ./alley { Regular }
import ./calendar { Weekday, first_week }
import ./cast { Person }
import ./dice { Seed }
import ./helpers { between, one_line, prose, reply }
import ./tries { Tries }
import ./weather
import ./weather { Forecast, Weather }

// Plays the first week of March with these days, and returns its diary.
fn diary_of(edit alley: Alley, days: List<Day>) -> List<Text> {
  log = WeekLog {
    week: first_week,
    weather: Weather { days, forecast: Forecast { outlook: :wet, warns_of_delays: false } },
    first_encounter: alley.history.encounters.size,
    first_habit: alley.history.habits.size,
  }

  alley.pass_week(log.week, log.weather)
  var page = Page.new()
  week(edit page, alley, log)
  page.lines
}

test "a delay is reported on the wet days that had one, and on no others" {
  var alley = Alley.new(1)
  for regular in copy alley.regulars { alley.lend(regular.person) }
  days: List<Day> = [
    Day { weekday: :monday, sky: :showers, is_delayed: false },
    Day { weekday: :tuesday, sky: :dry, is_delayed: true },
    Day { weekday: :friday, sky: :downpour, is_delayed: true },
  ]

  expect diary_of(edit alley, days) == [
    "",
    "Week 1 of March, year 1.",
    "  Mon  showers   all 20 passings dry",
    "  Fri  downpour  all 40 passings dry; a DELAY mixed the crowds",
  ]
}

test "the diary counts the dry weeks, and calls the fourth a month" {
  var alley = Alley.new(1)
  for remark in ["Not a drop", "A second dry", "A third dry", "A whole lovely month", "Still dry"] {
    expect prose(diary_of(edit alley, [])).starts_with("Week 1 of March, year 1. {remark}")
  }
}

// A day's line, worked out from its encounters alone, without looking at the weather.
fn expected_day(weekday: Weekday, met: [Encounter]) -> Text {
  sky = if met.any(it => it.scene.hour == :evening) { "downpour" } else { "showers" }
  outcome = match met.count(it => not it.is_dry) {
    0 => "all {met.size} passings dry"
    1 => "1 collision in {met.size} passings"
    collisions => "{collisions} collisions in {met.size} passings"
  }

  delay = if met.any(it => it.scene.crowd == :mixed) { "; a DELAY mixed the crowds" } else { "" }
  "{weekday.title} {sky} {outcome}{delay}"
}

// Everything that a week's diary should say after its heading. `earlier` is the alley as the week
// began.
fn expected_entries(alley: Alley, earlier: Alley, log: WeekLog) -> List<Text> {
  history = alley.history
  var entries = List<Text>()
  for weekday in Weekday.all {
    met = history.encounters[log.first_encounter..].filter(it => it.scene.date.weekday == weekday)
    if not met.is_empty() { entries.push(expected_day(weekday, met)) }
  }

  // The two alleys say who is named. The record only puts them in the order that they first
  // changed.
  order = history.habits[log.first_habit..].map(habit => habit.person)
  changed = alley.regulars
    .map(regular => regular.person)
    .filter(person => history.tilt_of(person) != earlier.history.tilt_of(person))
    .sorted_by(person => order.find(person) else panic("every change is on record"))
  verb = if entries.is_empty() { "Went back to" } else { "Took to" }
  for tilt in Tilt.all {
    takers = changed.filter(person => history.tilt_of(person) == tilt)
    if not takers.is_empty() { entries.push("{verb} {tilt.doing}: {names(takers)}.") }
  }

  for id in reverse log.first_encounter..history.encounters.size {
    if history.encounters[id].is_dry { continue }
    entries.push("Ask why: {stories.headline(history, id)}")
    break
  }

  entries
}

test "each week's diary tells what happened in that week" (seed: Seed, is_busy: Bool) {
  var game = Game.new(seed, 2)
  while game.stage != :retired {
    if game.stage == :year_end { _ = game.pass_winter() }
    if is_busy { meddle(edit game) }
    earlier = copy game.alley
    log = game.play_week()
    var page = Page.new()
    week(edit page, game.alley, log)
    var heading =
      "Week {log.week.number % 4 + 1} of {log.week.month().title}, year {log.week.year}."
    if log.weather.is_dry() { heading.add(" {dry_remark(game.alley.dry_weeks)}") }
    expect prose(page.lines) == prose([heading] + expected_entries(game.alley, earlier, log))
  }
}

test "someone who changed tilt and changed back isn't said to have taken to it" {
  var tries = Tries.new(28, 1), other = Tries.new(11, 1)
  expect one_line(between(reply(edit tries, ""), "mixed the crowds", "Ask why"))
    == "Took to tilting left: Quinn, Bea, Fern, Umar, Hana, Ada, Dot, Lena and Nadia. "
      + "Took to tilting right: Milo, Lars, Emil, June, Cyril, Greta, Dev and Mei. "
      + "Took to ducking: Cleo, Tilda, Kit and Gus."
  expect one_line(between(reply(edit other, ""), "7 collisions in 20 passings", "Ask why"))
    == "Took to tilting left: Emil and Fern. "
      + "Took to tilting right: Greta, Hugo, Lena, Kit and Ned. Took to ducking: Umar."

  // Femi began the week lifting, but the story still tells of the change back.
  expect one_line(reply(edit tries, "who femi"))
    .contains("Femi lifts, with confidence 2 of 9. - Femi was soaked by Ada on Fri 5 March (#66)")
}

fn riders(alley: Alley, is_early: Bool) -> List<Regular> {
  alley.regulars.filter(it => (it.train == :early or it.early_weeks > 0) == is_early)
}

// Those of a crowd who have a habit, with the surest first.
fn followers(alley: Alley, is_early: Bool, tilt: Tilt) -> List<Regular> {
  riders(alley, is_early)
    .filter(it => alley.history.tilt_of(it.person) == tilt)
    .sorted_by(it => 9 - it.confidence)
}

fn expected_crowd(alley: Alley, is_early: Bool) -> Text {
  size = riders(alley, is_early).size
  var row = "", summary = "no custom to speak of"
  for tilt in Tilt.all {
    group = followers(alley, is_early, tilt)
    for it in group {
      row.push((if it.confidence >= 6 { "LRUD" } else { "lrud" })[Int(tilt)])
    }

    if group.size > size / 2 {
      grip = if group.size * 100 / size >= 90 { "settled on" } else { "mostly" }
      summary = "{grip} {tilt.doing} ({group.size} of {size})"
    }
  }

  "{row} {summary}"
}

fn expected_outlook(game: Game) -> Text {
  alley = game.alley
  countdown = match 32 - game.week.number {
    1 => "1 week to the big rains"
    weeks if weeks > 1 => "{weeks} weeks to the big rains"
    else => "THE BIG RAINS"
  }

  forecast = weather.of_week(game.seed, game.week).forecast
  var parts: List<Text> = [
    "{capitalized(game.week.title())}: {countdown}",
    "Early {expected_crowd(alley, is_early: true)} Late {expected_crowd(alley, is_early: false)}",
    "Forecast {capitalized(forecast.outlook.words)}, they say.",
  ]

  if forecast.warns_of_delays { parts.push("The railway warns of delays.") }
  if alley.chalk is some(tilt) { parts.push("Wall {tilt.name.upper_ascii()}") }
  lent = alley.regulars.filter(it => it.umbrella() == :narrow).map(it => it.person)
  if not lent.is_empty() { parts.push("Lent to {names(lent)}") }
  moved = riders(alley, is_early: true).filter(it => it.train == :late).map(it => it.person)
  if not moved.is_empty() { parts.push("Up early {names(moved)}") }
  parts.push(
    "Purse {game.coins} of 6 coins. lend NAME (1), persuade NAME (2), chalk TILT (3), next"
  )
  prose(parts)
}

fn expected_people(alley: Alley) -> Text {
  var parts = List<Text>()
  for (train, is_early) in [("early", true), ("late", false)] {
    parts.push("The {train} train, with each one's confidence out of 9:")
    for tilt in Tilt.all {
      for place, it in followers(alley, is_early, tilt) {
        if place == 0 { parts.push("{tilt.name}") }
        mark = if it.person.temper == :stubborn { "!" } else { "" }
        parts.push("{it.person.title()}:{it.confidence}{mark}")
      }
    }
  }

  prose(parts + ["People are confident from 6 up. The stubborn have a \"!\"."])
}

// Gives one kind of order in each week, in turn, if it's allowed.
fn meddle(edit game: Game) {
  number = game.week.number
  match number % 3 {
    0 => game.give(:persuade(Person.all[20 + number % 20]))
    1 => game.give(:lend(Person.all[number]))
    else => game.give(:chalk(Tilt.all[number % 4]))
  } catch _ {}
}

test "the outlook and the list of people show the alley as it is" (seed: Seed) {
  var game = Game.new(seed, 1)
  while game.stage == :tending {
    meddle(edit game)
    var screen = Page.new(), list = Page.new()
    outlook(edit screen, game)
    expect prose([screen.lines.join(" ").replace("=", "")]) == expected_outlook(game)

    people(edit list, game.alley)
    expect prose(list.lines) == expected_people(game.alley)
    _ = game.play_week()
  }
}

fn spring_news(rooted: List<Person>) -> Text {
  var page = Page.new()
  spring(edit page, Spring {
    rooted,
    leavers: [:ada, :dev],
    strangers: [:olga, :hal],
    train: :early,
    tilt: :right,
  })

  prose(page.lines[2..])
}

test "spring says whose habit took root, who left and who came" {
  expect spring_news([])
    == "Hoods, snow and no umbrellas. Everyone goes back to their old ways. "
      + "Ada and Dev have moved away. The early train brings Olga and Hal, from a town where "
      + "everybody tilts right."
  expect spring_news([:kit, :sam]).contains("is now second nature to Kit and Sam. The rest go back")
}
