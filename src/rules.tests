// A plain model of the rules in NOTES.md, which follows the alley through years of made-up weather
// and meddling. It has its own numbers, and shares no rule with the code that it checks. Where a
// rule leaves something to chance, the model checks that the outcome was allowed, and then follows
// it.
import random
import ./alley { Alley, Spring, Train }
import ./calendar { Week }
import ./cast { Person }
import ./dice { Seed }
import ./history { Crowd, Encounter, Habit, Walker }
import ./umbrella { Stance, Tilt, fit }
import ./weather { Day, Forecast, Sky, Weather }

data Commuter {
  person: Person,
  train: Train,
  tilt: Tilt,
  old_tilt: Tilt,
  confidence: Int,
  narrow_weeks: Int = 0,
  early_weeks: Int = 0,
}

fn commuters(alley: Alley) -> List<Commuter> {
  alley.regulars.map(regular => Commuter {
    person: regular.person,
    train: regular.train,
    tilt: alley.history.tilt_of(regular.person),
    old_tilt: alley.history.habits[regular.old_way].tilt,
    confidence: regular.confidence,
    narrow_weeks: regular.narrow_weeks,
    early_weeks: regular.early_weeks,
  })
}

fn find(people: [Commuter], person: Person) -> Commuter {
  people.first_where(it => it.person == person) else panic("{person.name} isn't a regular")
}

fn shock(person: Person) -> Int {
  match person.temper {
    :stubborn => 2
    :steady => 3
    :pliable => 4
  }
}

fn fresh_confidence(person: Person) -> Int {
  match person.temper {
    :stubborn => 7
    :steady => 4
    :pliable => 2
  }
}

fn Commuter.crowd(self, is_delayed: Bool) -> Crowd {
  if is_delayed { :mixed } else if @train == :early or @early_weeks > 0 { :early } else { :late }
}

fn Commuter.stance(self) -> Stance {
  Stance {
    height: @person.height,
    tilt: @tilt,
    umbrella: if @narrow_weeks > 0 { :narrow } else { :ordinary },
  }
}

// Whether they'd have passed dry with ordinary umbrellas.
fn worked(met: Encounter) -> Bool {
  fit(
    Stance { height: met.first.stance.height, tilt: met.first.stance.tilt },
    Stance { height: met.second.stance.height, tilt: met.second.stance.tilt },
  )
}

fn walkers(met: Encounter) -> List<Walker> { [met.first, met.second] }

// How often something that's left to chance could have happened, and how often it did.
data Odds { tries: Int = 0, hits: Int = 0 }

fn Odds.note(edit self, is_hit: Bool) -> Bool {
  @tries += 1
  if is_hit { @hits += 1 }
  is_hit
}

fn Odds.percent(self) -> Int { @hits * 100 / @tries }

// Why someone who had no confidence left chose the example that they did.
type Lesson = confident_soaker | nothing_worked | someone_dry

data Model {
  people: List<Commuter>,
  week: Week = Week { year: 1, number: 0 },
  chalk: Tilt? = none,
  dry_weeks: Int = 0,
  elsewhere: List<Person> = Person.all[40..],
  reading: Odds = Odds {},
  rooting: Odds = Odds {},
  early_strangers: Odds = Odds {},
  lessons: Set<Lesson> = Set(),
}

fn one_day(sky: Sky, is_delayed: Bool) -> Weather {
  Weather {
    days: [Day { weekday: :wednesday, sky, is_delayed }],
    forecast: Forecast { outlook: :wet, warns_of_delays: false },
  }
}

fn Model.end_week(edit self) {
  @chalk = none
  @week = @week.next()
  for edit it in @people {
    it.narrow_weeks = max(it.narrow_weeks - 1, 0)
    it.early_weeks = max(it.early_weeks - 1, 0)
  }
}

// A week with a single wet rush hour, so that everyone can be looked at after each encounter.
fn Model.shower(edit self, edit alley: Alley, is_delayed: Bool) {
  first_encounter = alley.history.encounters.size
  first_habit = alley.history.habits.size
  alley.pass_week(@week, one_day(:showers, is_delayed))
  rush = alley.history.encounters[first_encounter..]
  @check_meetings(rush, is_delayed)

  before = @people
  for seat, was in before {
    met = rush.first_where(it => walkers(it).any(walker => walker.person == was.person))
      else continue
    if worked(met) { @people[seat].confidence = min(was.confidence + 1, 9) }
    if met.is_dry { continue }

    soaker = find(
      before,
      if met.first.person == was.person { met.second.person } else { met.first.person },
    )
    passers = rush.filter(it => it.scene == met.scene and worked(it)).flat_map(it => walkers(it))
    @people[seat] = @after_soaking(was, soaker, passers, alley, first_habit)
  }

  // One habit is recorded for each change of mind, and none for anyone else.
  changed = @people.filter(it => it.tilt != find(before, it.person).tilt).map(it => it.person)
  taken_up = alley.history.habits[first_habit..].map(habit => habit.person)
  expect taken_up.size == changed.size and Set.of(taken_up) == Set.of(changed)
  @dry_weeks = 0
  @end_week()
}

// Everyone meets one person of their own crowd, as they are just now, but for an odd one out.
fn Model.check_meetings(self, rush: [Encounter], is_delayed: Bool) {
  expect Set.of(rush.flat_map(met => walkers(met)).map(it => it.person)).size == 2 * rush.size
  for crowd in Crowd.all {
    expect rush.count(met => met.scene.crowd == crowd)
      == @people.count(it => it.crowd(is_delayed) == crowd) / 2
  }

  for met in rush {
    expect met.scene.date.week == @week and met.scene.date.weekday == :wednesday
    expect met.scene.hour == :morning and met.scene.chalk == @chalk
    for walker in walkers(met) {
      commuter = find(@people, walker.person)
      expect walker.stance == commuter.stance() and met.scene.crowd == commuter.crowd(is_delayed)
    }
  }
}

fn Model.after_soaking(
  edit self,
  was: Commuter,
  soaker: Commuter,
  passers: [Walker],
  alley: Alley,
  first_habit: Size,
) -> Commuter {
  now = find(commuters(alley), was.person)
  new_habit = alley.history.habits[first_habit..].first_where(habit => habit.person == was.person)
  left = max(was.confidence - shock(was.person), 0)

  // Only reading the wall can leave someone this shaken with a confidence of 3.
  if @chalk is some(hint) and left <= 2 and @reading.note(now.confidence == 3) {
    if new_habit is some(habit) { expect habit.source is :chalked(_) }
    return Commuter { ..was, tilt: hint, confidence: 3 }
  }

  if left > 0 { return Commuter { ..was, confidence: left } }

  lesson: Lesson = if soaker.confidence >= 6 {
    :confident_soaker
  } else if passers.is_empty() {
    :nothing_worked
  } else {
    :someone_dry
  }

  @lessons.add(lesson)
  examples: List<(Person, Tilt)> = if lesson == :someone_dry {
    passers.map(passer => (passer.person, passer.stance.tilt))
  } else {
    [(soaker.person, soaker.tilt)]
  }

  expect examples.any(example => example.1 == now.tilt)
  if new_habit is some(habit) {
    expect habit.source is :copied(_, seen)
      and examples.has((alley.history.walker(seen).person, now.tilt))
  }

  Commuter { ..was, tilt: now.tilt, confidence: 2 }
}

// Those who went back to their old ways have a record that says when and why.
fn Model.check_relapses(self, before: [Commuter], recorded: [Habit], is_winter: Bool) {
  relapsed =
    before.filter(was => @people.any(it => it.person == was.person and it.tilt != was.tilt))
  expect recorded.map(habit => habit.person) == relapsed.map(it => it.person)
  for habit in recorded {
    expect habit.week == @week
      and habit.source is :resumed(_, lull)
      and (lull == :winter) == is_winter
  }
}

fn Model.dry_week(edit self, edit alley: Alley, is_delayed: Bool) {
  encounters = alley.history.encounters.size
  first_habit = alley.history.habits.size
  alley.pass_week(@week, one_day(:dry, is_delayed))
  expect alley.history.encounters.size == encounters

  before = @people
  @dry_weeks += 1
  for edit it in @people {
    it.confidence = max(it.confidence - @dry_weeks, 0)
    if it.confidence == 0 { it.tilt = it.old_tilt }
  }

  @check_relapses(before, alley.history.habits[first_habit..], is_winter: false)
  @end_week()
}

// Ten people of one train leave, and those who have been away longest come instead, tilting to the
// side that fewer of the alley do.
fn Model.check_strangers(edit self, spring: Spring) {
  expect Set.of(spring.leavers).size == 10
  expect spring.leavers.all(leaver => find(@people, leaver).train == spring.train)
  expect spring.strangers == @elsewhere[..10]
  @elsewhere = @elsewhere[10..] + spring.leavers
  _ = @early_strangers.note(spring.train == :early)

  leans_right = @people.count(it => it.tilt == :right) > @people.count(it => it.tilt == :left)
  expect spring.tilt == if leans_right { :left } else { :right }
}

fn Model.winter(edit self, edit alley: Alley) {
  first_habit = alley.history.habits.size
  spring = alley.pass_winter(@week)
  @check_strangers(spring)

  before = @people
  var rooted = List<Person>()
  for seat, was in before {
    var person = was.person, tilt = was.old_tilt
    if spring.leavers.find(was.person) is some(place) {
      person = spring.strangers[place]
      tilt = spring.tilt
    } else if was.confidence == 9
        and was.tilt != was.old_tilt
        and @rooting.note(spring.rooted.has(person)) {
      tilt = was.tilt
      rooted.push(person)
    }

    // No loan or promise is left.
    @people[seat] = Commuter {
      person,
      train: was.train,
      tilt,
      old_tilt: tilt,
      confidence: fresh_confidence(person),
    }
  }

  @dry_weeks = 0
  expect spring.rooted == rooted and commuters(alley) == @people

  recorded = alley.history.habits[first_habit..]
  brought = recorded.filter(habit => habit.source is :brought and habit.week == @week)
  expect Set.of(brought.map(habit => habit.person)) == Set.of(spring.strangers)
  @check_relapses(before, recorded.filter(habit => not brought.has(habit)), is_winter: true)
}

// The warden's measures, without their prices, so that many can be in force at once.
fn Model.meddle(edit self, edit alley: Alley, edit rng: random.Rng) {
  for edit it in @people {
    if rng.below(40) == 0 {
      alley.lend(it.person)
      it.narrow_weeks = 2
    }

    if it.train == :late and rng.below(40) == 0 {
      alley.send_early(it.person)
      it.early_weeks = 4
    }
  }

  // New chalk replaces the old.
  while rng.below(2) == 0 {
    hint = Tilt.all[rng.below(4)]
    alley.write_on_wall(hint)
    @chalk = hint
  }
}

fn Model.year(edit self, edit alley: Alley, edit rng: random.Rng) {
  var is_raining = true
  for _ in 0..36 {
    @meddle(edit alley, edit rng)

    // Runs of rain and of drought are both common.
    if rng.below(if is_raining { 6 } else { 3 }) == 0 { is_raining = not is_raining }
    is_delayed = rng.below(2) == 0
    if is_raining { @shower(edit alley, is_delayed) } else { @dry_week(edit alley, is_delayed) }
    expect commuters(alley) == @people and alley.chalk == @chalk
  }
}

fn followed(seed: Seed, years: Int) -> Model {
  var alley = Alley.new(seed), rng = random.new(seed)
  var model = Model { people: commuters(alley) }
  for it in model.people {
    expect it.confidence == fresh_confidence(it.person) and it.tilt == it.old_tilt
    expect it.narrow_weeks == 0 and it.early_weeks == 0
  }

  for _ in 0..years {
    model.year(edit alley, edit rng)
    model.winter(edit alley)
  }

  model
}

// The third spring is the first that brings back people who once moved away.
test "everyone learns, forgets and winters as the rules say" (seed: Seed) { _ = followed(seed, 4) }

test "the wall is read 35% of the time, and roots and the strangers' train are an even chance" {
  model = followed(1, 150)
  expect model.reading.tries > 2000 and 32 <= model.reading.percent() <= 37
  expect model.rooting.tries > 200 and 42 <= model.rooting.percent() <= 58
  expect 35 <= model.early_strangers.percent() <= 65
  expect model.lessons.has(:confident_soaker) and model.lessons.has(:someone_dry)
}
