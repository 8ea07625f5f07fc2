// Answers the warden's questions, from the history alone. The player numbers encounters from 1.
import ./alley { Alley }
import ./calendar { Year }
import ./cast { Person, full_confidence }
import ./history { Encounter, EncounterId, HabitId, History, Part, Scene, Walker }
import ./page { Page }
import ./umbrella { alley_width, canopy_depth, height_gap, width_needed }

pub fn tag(id: EncounterId) -> Text { "#{id + 1}" }

// One line about an encounter, to ask about.
pub fn headline(history: History, id: EncounterId) -> Text {
  Encounter { scene, first, second, .. } = history.encounters[id]
  "{tag(id)} {scene.date.weekday.title} {scene.hour.name}: "
    + "{first.person.title()} ({first.stance.tilt.name}) met {second.person.title()} ({second.stance.tilt.name})"
}

pub fn latest_collision(history: History) -> EncounterId? {
  history.encounters.find_last_where(encounter => not encounter.is_dry)
}

// Lists the collisions of the latest week that had any.
pub fn collisions(edit page: Page, history: History) {
  last = latest_collision(history) else {
    page.say("Nobody has collided yet.")
    return
  }

  week = history.encounters[last].scene.date.week
  page.say("The collisions in {week.title()}:")
  for id in history.encounters.partition_point(
    encounter => encounter.scene.date.week < week
  )..=last {
    if not history.encounters[id].is_dry { page.line("  {headline(history, id)}") }
  }
}

// Tells what happened in an encounter, and where both people got their habits.
pub fn encounter(edit page: Page, history: History, id: EncounterId, this_year: Year) {
  met = history.encounters[id]
  page.say(
    "{tag(id)}, {setting(met.scene, this_year)}: {portrait(met.first)} met {portrait(met.second)}. {explain_fit(met)}"
  )
  for walker in [met.first, met.second] {
    page.line()
    page.say("Why {walker.person.title()} was {walker.stance.tilt.doing}:")
    lineage(edit page, history, walker.habit, this_year)
  }
}

fn setting(scene: Scene, this_year: Year) -> Text {
  crowd = match scene.crowd {
    :early | :late => "in the {scene.crowd.name} crowd"
    :mixed => "with the crowds mixed by a delay"
  }

  "on the {scene.hour.name} of {scene.date.title(this_year)}, {crowd}"
}

fn portrait(walker: Walker) -> Text {
  loan = if walker.stance.umbrella == :narrow { ", narrow umbrella" } else { "" }
  "{walker.person.title()} ({walker.stance.height} cm, {walker.stance.tilt.doing}{loan})"
}

fn explain_fit(met: Encounter) -> Text {
  width = width_needed(met.first.stance, met.second.stance)
  gap = height_gap(met.first.stance, met.second.stance)
  across = "Side by side they needed {width} cm, and the alley has {alley_width}."
  above = "One canopy was {gap} cm above the other, and it takes {canopy_depth} to clear."
  verdict = if met.is_dry { "They passed dry." } else { "Both were soaked." }
  if width <= alley_width { "{across} {verdict}" } else { "{across} {above} {verdict}" }
}

// Tells who someone is, and where they got their habit.
pub fn person(edit page: Page, alley: Alley, who: Person, this_year: Year) {
  intro = "{who.title()}, {who.calling}, is {who.height} cm tall and {who.temper.name}"
  regular = alley.regulars[
    alley.seat_of(who) else {
      page.say("{intro}, but isn't one of the regulars just now.")
      return
    }
  ]

  tilt = alley.history.tilt_of(who)
  old_way = alley.history.habits[regular.old_way].tilt
  relapse = if old_way == tilt { "" } else { ", but would go back to {old_way.doing} in a drought" }
  page.say(
    "{intro}, and takes the {regular.present_train().name} train. "
      + "{who.title()} {tilt.verb}, with confidence {regular.confidence} of {full_confidence}{relapse}."
  )
  lineage(edit page, alley.history, alley.history.habit_of(who), this_year)
}

fn lineage(edit page: Page, history: History, habit: HabitId, this_year: Year) {
  for id in history.lineage(habit) { page.say(step(history, id, this_year), label: "  - ") }
}

fn step(history: History, id: HabitId, this_year: Year) -> Text {
  habit = history.habits[id]
  name = habit.person.title()
  match habit.source {
    :brought if habit.week.year == 1 => "{name} was {habit.tilt.doing} before you came."
    :brought => "{name} brought it from another town in the spring of year {habit.week.year}."
    :chalked(soaking) => "{mishap(history, soaking, this_year)}, and read your chalk on the wall."
    :copied(soaking, example) => {
      teacher = history.walker(example).person.title()
      lesson = if example.encounter == soaking.encounter {
        "copied {teacher}"
      } else {
        passer = history.walker(example.opposite()).person.title()
        "copied {teacher}, who passed {passer} dry ({tag(example.encounter)})"
      }

      "{mishap(history, soaking, this_year)}, and {lesson}."
    }
    :resumed(_, :dry_spell) => "{name} went back to it in the dry {habit.week.title()}."
    :resumed(_, :winter) => "{name} went back to it in the winter before year {habit.week.year}."
  }
}

fn mishap(history: History, soaking: Part, this_year: Year) -> Text {
  victim = history.walker(soaking).person.title()
  soaker = history.walker(soaking.opposite()).person.title()
  date = history.encounters[soaking.encounter].scene.date.title(this_year)
  "{victim} was soaked by {soaker} on {date} ({tag(soaking.encounter)})"
}
