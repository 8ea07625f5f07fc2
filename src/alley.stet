// The forty regulars, and what the weather teaches them.
part proofs/alley

import random { Rng }
import ./calendar { Date, Week, first_week }
import ./cast { Confidence, Person, full_confidence }
import ./dice { Seed }
import ./history { Crowd, Encounter, EncounterId, HabitId, History, Hour, Lull, Part, Scene }
import ./umbrella { Stance, Tilt, Umbrella, fit }
import ./weather { Day, Weather }

pub const regular_count = 40

// From this confidence up, people are copied by those they soak.
pub const confident = 6

// Someone who has just been soaked may read the wall if their confidence is this low or lower.
const shaken = 2
const chalk_reading_chance = 35

const confidence_from_chalk = 3
const confidence_from_copying = 2

// The chance that a habit which ends the year at full confidence becomes someone's old way.
const rooting_chance = 50

pub const strangers_each_spring = 10
pub const loan_weeks = 2
pub const persuasion_weeks = 4

pub type Train = early | late

pub data Regular {
  person: Person,
  train: Train,
  confidence: Confidence,
  old_way: HabitId,        // what they go back to when they forget
  narrow_weeks: Size = 0,  // left of a loan
  early_weeks: Size = 0,   // left of a promise to take the early train
}

pub fn Regular.is_confident(self) -> Bool { @confidence >= confident }

pub fn Regular.umbrella(self) -> Umbrella {
  if @narrow_weeks > 0 { :narrow } else { :ordinary }
}

pub fn Regular.present_train(self) -> Train {
  if @early_weeks > 0 { :early } else { @train }
}

pub fn Regular.is_in(self, crowd: Crowd) -> Bool {
  match crowd {
    :early => @present_train() == :early
    :late => @present_train() == :late
    :mixed => true
  }
}

pub type Alley {
  seed: Seed,
  pub readonly regulars: List<Regular>,
  pub readonly history: History,
  pub readonly chalk: Tilt? = none,
  pub readonly dry_weeks: Int = 0,  // in a row, up to now
  elsewhere: List<Person>,          // in the order that they'll come
}
  claim @regulars.size == 40 and @elsewhere.size == 20
  claim every seat, regular in @regulars {
    regular.train == if seat < 20 { :early } else { :late }
  }

  // Nobody has two seats, or is in the alley and elsewhere at once.
  claim are_all_different(@regulars, @elsewhere)

  // What someone goes back to is a habit that they really had.
  claim every regular in @regulars { @history.has_had(regular.person, regular.old_way) }

  // A dry month leaves everyone with no confidence, and in their old way.
  claim @dry_weeks >= 0
  claim every regular in @regulars { regular.confidence <= most_confidence_after(@dry_weeks) }
  claim if @dry_weeks >= 4 {
    every regular in @regulars { regular.confidence == 0 and is_in_old_way(regular, @history) }
  }

  // Nothing that happens in the alley replaces its history with another.
  claim every method { @history.continues(old @history) }

spec fn are_all_different(regulars: [Regular], elsewhere: [Person]) -> Bool {
  (every b in 0..regulars.size {
    every a in 0..b { regulars[a].person != regulars[b].person }
  })
    and has_no_repeats(elsewhere)
    and every regular in regulars {
      every person in elsewhere { regular.person != person }
    }
}

spec fn has_no_repeats(people: [Person]) -> Bool {
  every b in 0..people.size {
    every a in 0..b { people[a] != people[b] }
  }
}

spec fn most_confidence_after(dry_weeks: Int) -> Int {
  match dry_weeks {
    0 => 9
    1 => 8
    2 => 6
    3 => 3
    else => 0
  }
}

spec fn is_in_old_way(regular: Regular, history: History) -> Bool {
  regular.old_way < history.habits.size
    and history.present_tilt(regular.person) == history.habits[regular.old_way].tilt
}

spec fn changes_only(person: Person, history: History, earlier: History) -> Bool {
  history.continues(earlier) and every other: Person {
    other == person or history.present_tilt(other) == earlier.present_tilt(other)
  }
}

// Each train leans toward one side, and they're opposite sides, but many people do something else.
pub fn Alley.new(seed: Seed) -> Alley {
  var rng = dice.for_week(seed, first_week, :arrivals)
  var history = History.new(), regulars = List<Regular>()
  sides = dice.pick<[Tilt; 2]>(edit rng, [[:left, :right], [:right, :left]])
  for seat in 0..regular_count {
    invariant regulars.size == seat
    invariant every at, regular in regulars {
      Int(regular.person) == at
        and regular.train == (if at < 20 { :early } else { :late })
        and history.has_had(regular.person, regular.old_way)
    }

    train: Train = if seat < regular_count / 2 { :early } else { :late }
    tilt = if dice.roll(edit rng, 50) { sides[Int(train)] } else { dice.pick(edit rng, Tilt.all) }
    regulars.push(newcomer(edit history, Person.all[seat], train, tilt, first_week))
  }

  Alley { seed, regulars, history, elsewhere: Person.all[regular_count..] }
}

fn newcomer(
  edit history: History,
  person: Person,
  train: Train,
  tilt: Tilt,
  week: Week,
) -> Regular {
  claim result.person == person and result.train == train and is_fresh(result, history)
  claim history.has_had(person, result.old_way) and history.present_tilt(person) == tilt
  claim changes_only(person, history, old history)

  history.arrive(person, tilt, week)
  confidence = person.temper.first_confidence
  Regular { person, train, confidence, old_way: history.habit_of(person) }
}

pub fn Alley.seat_of(self, person: Person) -> Size? {
  @regulars.find_where(regular => regular.person == person)
}

// How many of a crowd have this habit.
pub fn Alley.following(self, tilt: Tilt, crowd: Crowd = :mixed) -> Int {
  claim if crowd == :mixed {
    result == @regulars.count(regular => @history.present_tilt(regular.person) == tilt)
  }

  @regulars.count(regular => regular.is_in(crowd) and @history.tilt_of(regular.person) == tilt)
}

pub fn Alley.commonest_tilt(self, crowd: Crowd = :mixed) -> Tilt {
  Tilt.all.max_by(tilt => @following(tilt, crowd)) else panic("there are four tilts")
}

pub fn Alley.lend(edit self, person: Person) { @regulars[@seat(person)].narrow_weeks = loan_weeks }

pub fn Alley.send_early(edit self, person: Person) {
  @regulars[@seat(person)].early_weeks = persuasion_weeks
}

pub fn Alley.write_on_wall(edit self, tilt: Tilt) { @chalk = tilt }

fn Alley.seat(self, person: Person) -> Size {
  @seat_of(person) else panic("only regulars walk the alley")
}

pub fn Alley.pass_week(edit self, week: Week, weather: Weather) {
  // Without rain nobody meets, and nobody learns.
  claim if weather.is_dry() {
    History.meet never called and History.imitate never called and History.follow_chalk never called
  }

  // People meet only in a rush hour that it rained on, and the crowds mix exactly if there's a
  // delay.
  claim before History.meet(_, scene, _, _) {
    any day in weather.days { is_set_in(scene, week, day) }
  }

  // They're regulars of that crowd, with the umbrellas and the wall that the warden left them.
  claim before History.meet(_, scene, a, b) {
    scene.chalk == old @chalk
      and walks_with(a.0, a.1, scene.crowd, old @regulars)
      and walks_with(b.0, b.1, scene.crowd, old @regulars)
  }

  // In a wet week, nobody changes their tilt unless they were soaked in that same week.
  claim if not weather.is_dry() {
    every person: Person {
      @history.present_tilt(person) == (old @history).present_tilt(person)
        or any id in (old @history).encounters.size..@history.encounters.size {
          @history.encounters[id].soaked(person)
        }
    }
  }

  // In a dry week, the only change of tilt is back to one's old way.
  claim if weather.is_dry() {
    every regular in @regulars {
      @history.present_tilt(regular.person) == (old @history).present_tilt(regular.person)
        or is_in_old_way(regular, @history)
    }
  }

  claim @dry_weeks == if weather.is_dry() { old @dry_weeks + 1 } else { 0 }

  // The same people remain, with the same old ways, and each measure is a week older.
  claim @chalk is none
  claim every seat, was in old @regulars {
    @regulars[seat] == Regular {
      ..was,
      confidence: @regulars[seat].confidence,
      narrow_weeks: max(was.narrow_weeks - 1, 0),
      early_weeks: max(was.early_weeks - 1, 0),
    }
  }

  if weather.is_dry() {
    @forget(week)
  } else {
    @dry_weeks = 0
    for day in weather.days {
      invariant @has_only_learned_since(old self)

      @pass_day(week, day)
    }
  }

  @chalk = none
  for edit regular in @regulars {
    if regular.narrow_weeks > 0 { regular.narrow_weeks -= 1 }
    if regular.early_weeks > 0 { regular.early_weeks -= 1 }
  }
}

spec fn is_set_in(scene: Scene, week: Week, day: Day) -> Bool {
  scene.date == Date { week, weekday: day.weekday }
    and (scene.crowd == :mixed) == day.is_delayed
    and (day.sky == :downpour or (day.sky == :showers and scene.hour == :morning))
}

spec fn walks_with(person: Person, umbrella: Umbrella, crowd: Crowd, regulars: [Regular]) -> Bool {
  any regular in regulars {
    regular.person == person
      and (umbrella == :narrow) == (regular.narrow_weeks > 0)
      and (crowd == :mixed
        or (crowd == :early) == (regular.train == :early or regular.early_weeks > 0))
  }
}

// All that has changed since a wet week's `earlier` moment is what the rain may change.
spec fn Alley.has_only_learned_since(self, earlier: Alley) -> Bool {
  @dry_weeks == 0
    and @chalk == earlier.chalk
    and differ_only_in_confidence(@regulars, earlier.regulars)
    and @history.continues(earlier.history)
    and @history.has_only_lessons(earlier.history.habits.size, earlier.history.encounters.size)
}

spec fn differ_only_in_confidence(now: [Regular], earlier: [Regular]) -> Bool {
  now.size == earlier.size and every seat, was in earlier {
    now[seat] == Regular { ..was, confidence: now[seat].confidence }
  }
}

fn Alley.pass_day(edit self, week: Week, day: Day) {
  proved require @dry_weeks == 0
  claim @has_only_learned_since(old self)
  claim if day.sky == :dry { identical(self, old self) }

  var rng = dice.for_week(@seed, week, :commute(day.weekday))
  date = Date { week, weekday: day.weekday }
  crowds: List<Crowd> = if day.is_delayed { [:mixed] } else { [:early, :late] }

  // The walking orders are drawn first, so that who meets whom doesn't depend on who got wet.
  orders = List.filled_by(day.sky.wet_rushes, _ => walking_order(edit rng))
  for rush, order in orders {
    invariant @has_only_learned_since(old self)

    for crowd in crowds {
      @walk(Scene { date, hour: Hour.all[rush], crowd, chalk: @chalk }, order, edit rng)
    }
  }
}

fn walking_order(edit rng: Rng) -> List<Int> {
  var seats = List.filled_by(regular_count, seat => seat)
  rng.shuffle(edit seats)
  seats
}

// Sends a crowd through the alley, and has them learn from how it went.
fn Alley.walk(edit self, scene: Scene, order: [Int], edit rng: Rng) {
  proved require @dry_weeks == 0
  claim @has_only_learned_since(old self)

  walkers = order.map(seat => @regulars[seat]).filter(regular => regular.is_in(scene.crowd))
  start = @history.encounters.size
  @meet_in_pairs(scene, walkers)
  Results { successes, soakings } = results_since(@history, start)
  @reward(successes)
  for soaking in soakings {
    // Both are drawn for every soaking, even if the wall is bare or the example won't be copied.
    // Skipping a draw would shift the rest of the day's dice, and so change the game that a seed
    // gives.
    example = @example_for(soaking, walkers, successes, edit rng)
    glances_at_wall = dice.roll(edit rng, chalk_reading_chance)
    @recover(soaking, example, reads_chalk: glances_at_wall and scene.chalk is not none)
  }
}

// If there's one left over, they have the alley to themselves.
fn Alley.meet_in_pairs(edit self, scene: Scene, walkers: [Regular]) {
  proved require @dry_weeks == 0
  claim @has_only_learned_since(old self)

  for pair in walkers.chunks(2) {
    [a, b] = pair else continue
    @history.meet(scene, (a.person, a.umbrella()), (b.person, b.umbrella()))
  }
}

// Those whose habits worked, and those who were soaked. Someone who was saved by a loan is neither.
data Results { successes: List<Part>, soakings: List<Part> }

fn results_since(history: History, start: EncounterId) -> Results {
  claim every soaking in result.soakings { soaking.encounter >= start }

  var successes = List<Part>(), soakings = List<Part>()
  for id in start..history.encounters.size {
    parts = [Part { encounter: id, side: :first }, Part { encounter: id, side: :second }]
    encounter = history.encounters[id]
    if not encounter.is_dry {
      soakings.extend(parts)
    } else if habits_worked(encounter) {
      successes.extend(parts)
    }
  }

  Results { successes, soakings }
}

// A pass that needed a narrow umbrella teaches nobody anything.
pub fn habits_worked(encounter: Encounter) -> Bool {
  fit(
    Stance { ..encounter.first.stance, umbrella: :ordinary },
    Stance { ..encounter.second.stance, umbrella: :ordinary },
  )
}

fn Alley.reward(edit self, successes: [Part]) {
  proved require @dry_weeks == 0
  claim @has_only_learned_since(old self)

  for success in successes {
    edit regular = @regulars[@seat(@history.walker(success).person)]
    regular.confidence = min(regular.confidence + 1, full_confidence)
  }
}

// Whom someone who was soaked would copy. The walkers are as they set out, so a soaker who was
// confident then still counts, though the same collision may have shaken them since.
fn Alley.example_for(
  self,
  soaking: Part,
  walkers: [Regular],
  successes: [Part],
  edit rng: Rng,
) -> Part {
  soaker = @history.walker(soaking.opposite()).person
  looked_sure = walkers.any(walker => walker.person == soaker and walker.is_confident())
  if looked_sure or successes.is_empty() {
    soaking.opposite()
  } else {
    dice.pick(edit rng, successes)
  }
}

// A soaking costs confidence. Someone shaken may follow the wall, and someone who has no confidence
// left copies the example. Either may only confirm the habit that they have.
fn Alley.recover(edit self, soaking: Part, example: Part, reads_chalk: Bool) {
  proved require @dry_weeks == 0
  claim @history.has_only_lessons((old @history).habits.size, soaking.encounter)
  claim differ_only_in_confidence(@regulars, old @regulars)

  person = @history.walker(soaking).person
  tilt = @history.tilt_of(person)
  seat = @seat(person)
  var confidence = max(@regulars[seat].confidence - person.temper.shock, 0)
  if reads_chalk and confidence <= shaken {
    confidence = confidence_from_chalk
    if @chalk != tilt { @history.follow_chalk(soaking) }
  } else if confidence == 0 {
    confidence = confidence_from_copying
    if @history.walker(example).stance.tilt != tilt { @history.imitate(soaking, example) }
  }

  @regulars[seat].confidence = confidence
}

fn Alley.forget(edit self, week: Week) {
  claim @dry_weeks == old @dry_weeks + 1
  claim differ_only_in_confidence(@regulars, old @regulars)
  claim every regular in @regulars {
    if regular.confidence == 0 {
      is_in_old_way(regular, @history)
    } else {
      @history.present_tilt(regular.person) == (old @history).present_tilt(regular.person)
    }
  }

  @dry_weeks += 1
  for seat, edit regular in @regulars {
    invariant @history.continues(old @history)
    invariant differ_only_in_confidence(@regulars, old @regulars)
    invariant every at, now in @regulars {
      was = (old @regulars)[at]
      now.confidence
        == (if at < seat { max(was.confidence - @dry_weeks, 0) } else { was.confidence })
    }

    invariant every at, now in @regulars {
      if at < seat and now.confidence == 0 {
        is_in_old_way(now, @history)
      } else {
        @history.present_tilt(now.person) == (old @history).present_tilt(now.person)
      }
    }

    regular.confidence = faded(regular.confidence, @dry_weeks)
    if regular.confidence == 0 { go_back(edit @history, regular, week, :dry_spell) }
  }
}

// Each dry week in a row costs more confidence than the one before.
fn faded(confidence: Confidence, dry_weeks: Int) -> Confidence {
  require dry_weeks >= 1

  max(confidence - dry_weeks, 0)
}

fn go_back(edit history: History, regular: Regular, week: Week, after: Lull) {
  proved require history.has_had(regular.person, regular.old_way)
  claim is_in_old_way(regular, history) and changes_only(regular.person, history, old history)

  if history.tilt_of(regular.person) != history.habits[regular.old_way].tilt {
    history.resume(regular.old_way, week, after)
  }
}

// What changed between November and March.
pub data Spring {
  rooted: List<Person>,  // those who stayed, and whose new habit is now their old way
  leavers: List<Person>,
  strangers: List<Person>,
  train: Train,
  tilt: Tilt,  // the strangers' custom
}

spec fn is_fresh(regular: Regular, history: History) -> Bool {
  regular.narrow_weeks == 0
    and regular.early_weeks == 0
    and regular.confidence == regular.person.temper.first_confidence
    and is_in_old_way(regular, history)
}

// Who has someone's seat in the spring.
spec fn successor(person: Person, leavers: [Person], strangers: [Person]) -> Person {
  if leavers.find(person) is some(place) and place < strangers.size {
    strangers[place]
  } else {
    person
  }
}

// Strangers take the place of half of one train. They always come from somewhere that tilts the
// other way, or one good year would settle the alley for ever.
pub fn Alley.pass_winter(edit self, march: Week) -> Spring {
  // No loan or promise outlasts the winter, and everyone begins the year in their old way.
  claim every regular in @regulars { is_fresh(regular, @history) }

  // The strangers never bring the side that more of the alley tilted to.
  claim result.tilt is :left | :right
  claim (old self).following(result.tilt)
    == min((old self).following(:left), (old self).following(:right))

  // They take the seats of ten people from one train, and nobody else moves.
  claim result.leavers.size == 10 and has_no_repeats(result.leavers)
  claim every leaver in result.leavers {
    any was in old @regulars { was.person == leaver and was.train == result.train }
  }

  claim result.strangers == (old @elsewhere)[..10]
  claim every seat, was in old @regulars {
    person = @regulars[seat].person
    person == successor(was.person, result.leavers, result.strangers)
      and (person == was.person or @history.present_tilt(person) == result.tilt)
  }

  var rng = dice.for_week(@seed, march, :arrivals)
  train = dice.pick(edit rng, Train.all)
  tilt: Tilt = if @following(:left) >= @following(:right) { :right } else { :left }
  riders = @regulars.filter(regular => regular.train == train).map(regular => regular.person)
  proof a_train_fills_half_the_seats(@regulars, train)
  leavers = rng.sample(riders, strangers_each_spring)
  prove leavers.size == 10 and has_no_repeats(leavers)
  prove every leaver in leavers {
    any regular in @regulars { regular.person == leaver }
  }

  strangers = copy @elsewhere[..strangers_each_spring]
  @elsewhere = @elsewhere[strangers_each_spring..] + leavers

  var roots = dice.for_week(@seed, march, :winter), rooted = List<Person>()
  for seat, edit regular in @regulars {
    invariant @regulars.size == 40
    invariant every at, now in @regulars {
      was = (old @regulars)[at]
      now.train == was.train
        and @history.has_had(now.person, now.old_way)
        and now.person
          == if at < seat { successor(was.person, leavers, strangers) } else { was.person }
    }

    invariant @history.continues(old @history)
    invariant every at in 0..seat {
      now = @regulars[at]
      is_fresh(now, @history)
        and (now.person == (old @regulars)[at].person or @history.habits[now.old_way].tilt == tilt)
    }

    // Changing this seat's habit leaves the earlier seats' alone, since they hold other people.
    prove every at in 0..seat {
      @regulars[at].person != regular.person
        and @regulars[at].person != successor(regular.person, leavers, strangers)
    }

    // Every seat gets a roll, even if its owner is leaving or lacks the confidence. Skipping one
    // would hand it to the next seat, and so change the game that a seed gives.
    takes_root = dice.roll(edit roots, rooting_chance) and regular.confidence == full_confidence
    if leavers.find(regular.person) is some(place) {
      regular = newcomer(edit @history, strangers[place], train, tilt, march)
      continue
    }

    if takes_root and @history.tilt_of(regular.person) != @history.habits[regular.old_way].tilt {
      regular.old_way = @history.habit_of(regular.person)
      rooted.push(regular.person)
    }

    go_back(edit @history, regular, march, :winter)
    regular.confidence = regular.person.temper.first_confidence
    regular.narrow_weeks = 0
    regular.early_weeks = 0
  }

  proof trading_places_repeats_nobody(old @regulars, old @elsewhere, leavers, @regulars)
  @dry_weeks = 0
  Spring { rooted, leavers, strangers, train, tilt }
}
