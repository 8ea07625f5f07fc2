// The record of every encounter, and of how everyone came by each habit. It's also the only place
// that says what anyone's habit is now, so nobody can change one without leaving the reason.
import ./calendar { Date, Week }
import ./cast { Person }
import ./umbrella { Stance, Tilt, Umbrella, can_pass, fit }

// These are positions in a History's lists.
pub type EncounterId = Size
pub type HabitId = Size

pub type Hour = morning | evening
pub type Crowd = early | late | mixed

// One crowd's walk through the alley in the rain, and the hint that was on the wall.
pub data Scene { date: Date, hour: Hour, crowd: Crowd, chalk: Tilt? }

pub data Walker { person: Person, habit: HabitId, stance: Stance }
pub data Encounter { scene: Scene, first: Walker, second: Walker, is_dry: Bool }

pub type Side = first | second

// One person's part in an encounter.
pub data Part { encounter: EncounterId, side: Side }

pub type Lull = dry_spell | winter

pub type Source =
  | brought
  | copied(soaking: Part, example: Part)
  | chalked(soaking: Part)
  | resumed(earlier: HabitId, after: Lull)

// One person's taking up of a tilt.
pub data Habit { person: Person, tilt: Tilt, week: Week, source: Source }

pub type History {
  pub readonly encounters: List<Encounter> = [],
  pub readonly habits: List<Habit> = [],
  latest: Map<Person, HabitId> = Map(),
}
  claim every encounter in @encounters { is_faithful(encounter, @habits) }
  claim every id, habit in @habits { is_founded(habit, id, @encounters, @habits) }
  claim every person, id in @latest { id < @habits.size and @habits[id].person == person }

  // Everyone's present habit is the last one that's recorded for them.
  claim every id, habit in @habits { @latest.get(habit.person) is some(last) and id <= last }

  // The past is never rewritten.
  claim every method {
    @encounters.size >= (old @encounters).size
      and @habits.size >= (old @habits).size
      and every id, encounter in old @encounters { @encounters[id] == encounter }
      and every id, habit in old @habits { @habits[id] == habit }
  }

// Two people met, each at their own height and with a habit of their own, and they stayed dry
// exactly if their umbrellas fit.
spec fn is_faithful(encounter: Encounter, habits: [Habit]) -> Bool {
  encounter.is_dry == can_pass(encounter.first.stance, encounter.second.stance)
    and encounter.first.person != encounter.second.person
    and is_in_character(encounter.first, habits)
    and is_in_character(encounter.second, habits)
}

spec fn is_in_character(walker: Walker, habits: [Habit]) -> Bool {
  walker.habit < habits.size
    and habits[walker.habit].person == walker.person
    and habits[walker.habit].tilt == walker.stance.tilt
    and walker.stance.height == walker.person.height
}

// The habit's source tells a true story, which leads only to earlier habits.
spec fn is_founded(habit: Habit, id: Int, encounters: [Encounter], habits: [Habit]) -> Bool {
  match habit.source {
    :brought => true
    :chalked(soaking) => was_soaked(habit, soaking, encounters)
      and encounters[soaking.encounter].scene.chalk == habit.tilt
    :copied(soaking, example) => was_soaked(habit, soaking, encounters)
      and example.encounter < encounters.size
      and encounters[example.encounter].scene == encounters[soaking.encounter].scene
      and (example.encounter == soaking.encounter or encounters[example.encounter].is_dry)
      and played_by(example, encounters).person != habit.person
      and played_by(example, encounters).stance.tilt == habit.tilt
      and played_by(example, encounters).habit < id
    :resumed(earlier, _) => earlier < id <= habits.size
      and habits[earlier].person == habit.person
      and habits[earlier].tilt == habit.tilt
  }
}

spec fn was_soaked(habit: Habit, soaking: Part, encounters: [Encounter]) -> Bool {
  soaking.encounter < encounters.size
    and not encounters[soaking.encounter].is_dry
    and encounters[soaking.encounter].scene.date.week == habit.week
    and played_by(soaking, encounters).person == habit.person
}

spec fn played_by(part: Part, encounters: [Encounter]) -> Walker {
  require part.encounter < encounters.size

  encounter = encounters[part.encounter]
  if part.side == :first { encounter.first } else { encounter.second }
}

// All that was in an earlier history is still there.
pub spec fn History.continues(self, earlier: History) -> Bool {
  @encounters.size >= earlier.encounters.size
    and @habits.size >= earlier.habits.size
    and every id, encounter in earlier.encounters { @encounters[id] == encounter }
    and every id, habit in earlier.habits { @habits[id] == habit }
}

// Someone's present tilt, or none if they've never been in the alley.
pub spec fn History.present_tilt(self, person: Person) -> Tilt? {
  @habits[try @latest.get(person)].tilt
}

// Every habit from `first_habit` on came of a soaking in `first_encounter` or a later one.
pub spec fn History.has_only_lessons(self, first_habit: Size, first_encounter: Size) -> Bool {
  every id in first_habit..@habits.size {
    @habits[id].source is :copied(soaking, _) | :chalked(soaking)
      and soaking.encounter >= first_encounter
  }
}

// This habit is on record as one of that person's.
pub spec fn History.has_had(self, person: Person, habit: HabitId) -> Bool {
  habit < @habits.size and @habits[habit].person == person
}

pub spec fn Encounter.soaked(self, person: Person) -> Bool {
  not @is_dry and (@first.person == person or @second.person == person)
}

// Counts the encounters that weren't dry, or with an `end`, just those of the weeks before it.
pub fn count_collisions(encounters: [Encounter], end: Week? = none) -> Int {
  encounters.count(
    met => not met.is_dry and (if end is some(week) { met.scene.date.week < week } else { true })
  )
}

pub fn History.new() -> History { History {} }

pub fn Part.opposite(self) -> Part {
  Part { ..self, side: if @side == :first { :second } else { :first } }
}

pub fn History.walker(self, part: Part) -> Walker {
  encounter = @encounters[part.encounter]
  match part.side {
    :first => encounter.first
    :second => encounter.second
  }
}

pub fn History.habit_of(self, person: Person) -> HabitId {
  @latest.get(person) else panic("everyone in the alley has arrived")
}

pub fn History.tilt_of(self, person: Person) -> Tilt {
  claim @present_tilt(person) == result

  @habits[@habit_of(person)].tilt
}

// The tilt that someone had until habit `id` was recorded, or none if they hadn't yet come.
pub fn History.tilt_before(self, id: HabitId, person: Person) -> Tilt? {
  @habits[..id].last_where(habit => habit.person == person)?.tilt
}

// The present habits of those who have another tilt than they had before habit `first`, in the
// order that they first changed.
pub fn History.net_changes(self, first: HabitId) -> List<Habit> {
  require first <= @habits.size
  claim every habit in result {
    @present_tilt(habit.person) == habit.tilt and @tilt_before(first, habit.person) != habit.tilt
  }

  claim every person: Person {
    @present_tilt(person) == @tilt_before(first, person)
      or any habit in result { habit.person == person }
  }

  var people = List<Person>()
  for id in first..@habits.size {
    invariant every done in first..id { people.has(@habits[done].person) }

    people.push_unique(@habits[id].person)
  }

  people
    .filter(person => @tilt_of(person) != @tilt_before(first, person))
    .map(person => @habits[@habit_of(person)])
}

// Has two people pass each other, each following their present habit.
pub fn History.meet(edit self, scene: Scene, a: (Person, Umbrella), b: (Person, Umbrella)) {
  require a.0 != b.0
  claim @encounters.size == (old @encounters).size + 1
  claim @encounters.last() is some(met)
    and (met.first.person, met.first.habit) == (a.0, @habit_of(a.0))
    and (met.second.person, met.second.habit) == (b.0, @habit_of(b.0))
    and (met.scene, met.first.stance.umbrella, met.second.stance.umbrella) == (scene, a.1, b.1)

  first = @walking(a.0, a.1)
  second = @walking(b.0, b.1)
  @encounters.push(Encounter { scene, first, second, is_dry: fit(first.stance, second.stance) })
}

fn History.walking(self, person: Person, umbrella: Umbrella) -> Walker {
  stance = Stance { height: person.height, tilt: @tilt_of(person), umbrella }
  Walker { person, habit: @habit_of(person), stance }
}

pub fn History.arrive(edit self, person: Person, tilt: Tilt, week: Week) {
  @take_up(Habit { person, tilt, week, source: :brought })
}

// Has someone who was soaked copy the person who soaked them, or one who passed dry nearby.
pub fn History.imitate(edit self, soaking: Part, example: Part) {
  wet = @encounters[soaking.encounter]
  seen = @encounters[example.encounter]
  person = @walker(soaking).person
  teacher = @walker(example)
  if wet.is_dry
      or seen.scene != wet.scene
      or teacher.person == person
      or not (seen.is_dry or example.encounter == soaking.encounter) {
    panic("people only copy after a soaking, and only what they saw")
  }

  source = Source.copied(soaking, example)
  @take_up(Habit { person, tilt: teacher.stance.tilt, week: wet.scene.date.week, source })
}

// Has someone who was soaked do as the wall says.
pub fn History.follow_chalk(edit self, soaking: Part) {
  wet = @encounters[soaking.encounter]
  if wet.is_dry { panic("people only read the wall after a soaking") }
  tilt = wet.scene.chalk else panic("people only read a wall that has a hint")
  person = @walker(soaking).person
  @take_up(Habit { person, tilt, week: wet.scene.date.week, source: :chalked(soaking) })
}

// Has someone go back to a habit that they had before.
pub fn History.resume(edit self, earlier: HabitId, week: Week, after: Lull) {
  @take_up(Habit { ..@habits[earlier], week, source: :resumed(earlier, after) })
}

fn History.take_up(edit self, habit: Habit) {
  proved require is_founded(habit, @habits.size, @encounters, @habits)

  @latest[habit.person] = @habits.size
  @habits.push(habit)
}

// The habit that this one was picked up from, or none if it began here.
pub fn History.parent(self, id: HabitId) -> HabitId? {
  claim if result is some(parent) { parent < id and @habits[parent].tilt == @habits[id].tilt }
  claim (result is none) == (@habits[id].source is :brought | :chalked(_))

  match @habits[id].source {
    :brought | :chalked(_) => none
    :copied(_, example) => @walker(example).habit
    :resumed(earlier, _) => earlier
  }
}

// Traces a habit back, one step at a time, to someone who brought it or read it on the wall.
pub fn History.lineage(self, id: HabitId) -> List<HabitId> {
  require id < @habits.size
  claim terminates
  claim result.first() == id
  claim every step in 1..result.size { @parent(result[step - 1]) == result[step] }
  claim result.last() is some(origin) and @parent(origin) is none

  var line: List<HabitId> = [id], at = id
  while @parent(at) is some(parent) {
    decreases at

    line.push(parent)
    at = parent
  }

  line
}
