// What the warden sees from week to week.
import ./alley { Alley, Spring, confident }
import ./cast { capitalized, full_confidence }
import ./game { Game, WeekLog }
import ./history { Crowd, Encounter, Habit, count_collisions }
import ./page { Page, names }
import ./stories
import ./umbrella { Tilt }
import ./warden { chalk_price, lending_price, persuasion_price, purse_size }
import ./weather { Day }

pub fn welcome(edit page: Page, game: Game) {
  page.heading("The Custom of Umbrella Alley")
  page.say(
    "The alley is a little narrower than two open umbrellas, and you are its warden for "
      + "{game.last_year.with_noun("year", "years")}. Two people pass dry if both tilt left, or "
      + "both tilt right, or one gets an umbrella clean over the other's. Coax your forty regulars "
      + "into one custom before the big rains of November, when train delays mix the crowds."
  )
  page.line()
  page.say(
    "Below, each letter is a regular who tilts Left or Right, lifts Up or Ducks. Capitals are confident."
  )
  page.say("Press Enter to let a week pass, or type \"help\". This is seed {game.seed}.")
}

// The state of the alley as a week begins.
pub fn outlook(edit page: Page, game: Game) {
  countdown = if game.week.is_in_big_rains() {
    "THE BIG RAINS"
  } else {
    "{game.week.weeks_to_big_rains().with_noun("week", "weeks")} to the big rains"
  }

  page.heading("{capitalized(game.week.title())}: {countdown}")
  crowds(edit page, game.alley)
  forecast = game.forecast()
  railway = if forecast.warns_of_delays { " The railway warns of delays." } else { "" }
  page.say("{capitalized(forecast.outlook.words)}, they say.{railway}", label: "Forecast  ")
  measures(edit page, game.alley)
  page.say(
    "{game.coins} of {purse_size} coins. lend NAME ({lending_price}), persuade NAME ({persuasion_price}), chalk TILT ({chalk_price}), next",
    label: "Purse     ",
  )
}

// What the warden has paid for that's still in force.
fn measures(edit page: Page, alley: Alley) {
  if alley.chalk is some(tilt) { page.say(tilt.name.upper_ascii(), label: "Wall      ") }
  borrowers =
    alley.regulars.filter(regular => regular.narrow_weeks > 0).map(regular => regular.person)
  if not borrowers.is_empty() { page.say(names(borrowers), label: "Lent to   ") }
  visitors =
    alley.regulars.filter(regular => regular.early_weeks > 0).map(regular => regular.person)
  if not visitors.is_empty() { page.say(names(visitors), label: "Up early  ") }
}

// Lists each crowd by habit, with the surest first.
pub fn people(edit page: Page, alley: Alley) {
  for crowd in [Crowd.early, :late] {
    page.line("The {crowd.name} train, with each one's confidence out of {full_confidence}:")
    members = alley.regulars
      .filter(regular => regular.is_in(crowd))
      .sorted_by(regular => -regular.confidence)
    for tilt in Tilt.all {
      entries = members
        .filter(regular => alley.history.tilt_of(regular.person) == tilt)
        .map(regular => {
          mark = if regular.person.temper == :stubborn { "!" } else { "" }
          "{regular.person.title()}:{regular.confidence}{mark}"
        })

      if not entries.is_empty() {
        page.say(entries.join(" "), label: "  {tilt.name.pad_end(7)}")
      }
    }
  }

  page.line("People are confident from {confident} up. The stubborn have a \"!\".")
}

pub fn crowds(edit page: Page, alley: Alley) {
  rows = [Crowd.early, :late].map(crowd => (crowd, letters(alley, crowd)))
  width = max(rows[0].1.size, rows[1].1.size)
  for (crowd, row) in rows {
    page.line("{capitalized(crowd.name).pad_end(10)}{row.pad_end(width)}  {custom(alley, crowd)}")
  }
}

table letter(tilt: Tilt) -> Str {
  :left  => "l"
  :right => "r"
  :lift  => "u"
  :duck  => "d"
}

fn letters(alley: Alley, crowd: Crowd) -> Text {
  members = alley.regulars
    .filter(regular => regular.is_in(crowd))
    .sorted_by(regular => (Int(alley.history.tilt_of(regular.person)), -regular.confidence))
  members
    .map(regular => {
      plain = letter(alley.history.tilt_of(regular.person))
      if regular.is_confident() { plain.upper_ascii() } else { "{plain}" }
    })
    .join("")
}

fn custom(alley: Alley, crowd: Crowd) -> Text {
  tilt = alley.commonest_tilt(crowd)
  following = alley.following(tilt, crowd)
  size = alley.regulars.count(regular => regular.is_in(crowd))
  if following * 2 <= size { return "no custom to speak of" }
  grip = if following * 10 >= size * 9 { "settled on" } else { "mostly" }
  "{grip} {tilt.doing} ({following} of {size})"
}

// What happened in the week that has just been played.
pub fn week(edit page: Page, alley: Alley, log: WeekLog) {
  encounters = alley.history.encounters[log.first_encounter..]
  title = capitalized(log.week.title())
  page.line()
  if log.weather.is_dry() {
    page.say("{title}. {dry_remark(alley.dry_weeks)}")
  } else {
    page.say("{title}.")
    for day in log.weather.days {
      if day.sky != :dry { wet_day(edit page, day, encounters) }
    }
  }

  changes(edit page, alley.history.net_changes(log.first_habit))
  if encounters.find_last_where(encounter => not encounter.is_dry) is some(at) {
    page.line("  Ask why: {stories.headline(alley.history, log.first_encounter + at)}")
  }
}

table dry_remark(weeks_in_a_row: Int) -> Str {
  1    => "Not a drop. Nobody learns a thing."
  2    => "A second dry week. Umbrellas are left in halls."
  3    => "A third dry week. Someone is selling ices."
  4    => "A whole lovely month. The alley has forgotten everything."
  else => "Still dry. Geraniums flourish."
}

fn wet_day(edit page: Page, day: Day, of_week: [Encounter]) {
  encounters = of_week.filter(encounter => encounter.scene.date.weekday == day.weekday)
  collisions = count_collisions(encounters)
  passings = if collisions == 0 {
    "all {encounters.size} passings dry"
  } else {
    "{collisions.with_noun("collision", "collisions")} in {encounters.size} passings"
  }

  delay = if day.is_delayed { "; a DELAY mixed the crowds" } else { "" }
  page.line("  {day.weekday.title}  {day.sky.name.pad_end(10)}{passings}{delay}")
}

// Lists the owners of one week's new habits, with a line for each tilt.
fn changes(edit page: Page, habits: [Habit]) {
  for tilt in Tilt.all {
    takers = habits.filter(habit => habit.tilt == tilt)
    if takers.is_empty() { continue }

    // The first person speaks for the whole line, since these habits all come from one week. In a
    // dry week people only go back to their old ways, and in a wet one they only copy or read the
    // wall. See `Alley.pass_week`. A winter's changes are recorded before the next week's log
    // begins.
    verb = if takers[0].source is :resumed(_, _) { "Went back to" } else { "Took to" }
    page.say("{verb} {tilt.doing}: {names(takers.map(habit => habit.person))}.", label: "  ")
  }
}

pub fn spring(edit page: Page, news: Spring) {
  page.heading("Winter, and then spring")
  kept = if news.rooted.is_empty() {
    "Everyone goes back to their old ways."
  } else {
    "Last year's habit is now second nature to {names(news.rooted)}. The rest go back to their old ways."
  }

  page.say("Hoods, snow and no umbrellas. {kept}")
  page.line()
  page.say(
    "{names(news.leavers)} have moved away. The {news.train.name} train brings "
      + "{names(news.strangers)}, from a town where everybody {news.tilt.verb}."
  )
}
