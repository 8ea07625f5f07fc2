import ./calendar { Date, Week, first_week }
import ./dice { Seed }
import ./helpers { between, one_line, played, reply }
import ./history { Crowd }
import ./tries { Tries }
import ./umbrella { Tilt }

fn scene(number: Int, crowd: Crowd, year: Year = 1) -> Scene {
  Scene {
    date: Date { week: Week { year, number }, weekday: :tuesday },
    hour: :morning,
    crowd,
    chalk: :left,
  }
}

// Kit reads the chalk, Sam copies Kit, and then Sam meets Vera, who never changed.
fn hand_me_down() -> History {
  var history = History.new()
  for who in [Person.kit, :sam, :vera] { history.arrive(who, :right, first_week) }
  history.arrive(:lena, :left, first_week)
  history.arrive(:cleo, :duck, first_week)
  history.meet(scene(0, :early), (:kit, :ordinary), (:lena, :ordinary))
  history.follow_chalk(Part { encounter: 0, side: :first })
  history.meet(scene(1, :early), (:lena, :ordinary), (:kit, :ordinary))
  history.meet(scene(1, :early), (:cleo, :ordinary), (:sam, :ordinary))
  history.imitate(Part { encounter: 2, side: :second }, Part { encounter: 1, side: :second })
  history.meet(scene(4, :mixed), (:sam, :ordinary), (:vera, :ordinary))
  history.meet(scene(4, :mixed), (:kit, :narrow), (:cleo, :ordinary))
  history
}

test "a collision is traced back to where each habit began" {
  var page = Page.new()
  encounter(edit page, hand_me_down(), 3, 1)
  expect page.lines.join("\n") == """
    #4, on the morning of Tue 2 April, with the crowds mixed by a delay: Sam (172
    cm, tilting left) met Vera (153 cm, tilting right). Side by side they needed
    200 cm, and the alley has 185. One canopy was 19 cm above the other, and it
    takes 40 to clear. Both were soaked.

    Why Sam was tilting left:
      - Sam was soaked by Cleo on Tue 9 March (#3), and copied Kit, who passed
        Lena dry (#2).
      - Kit was soaked by Lena on Tue 2 March (#1), and read your chalk on the
        wall.

    Why Vera was tilting right:
      - Vera was tilting right before you came.
    """
}

test "an old collision is explained by the habits of its day" {
  var page = Page.new()
  encounter(edit page, hand_me_down(), 0, 2)
  expect page.lines[0].contains("Tue 2 March of year 1")
  expect page.lines.has("  - Kit was tilting right before you came.")
}

test "the list has only the collisions of the latest week that had any" {
  var page = Page.new()
  collisions(edit page, hand_me_down())
  expect page.lines == [
    "The collisions in week 1 of April, year 1:",
    "  #4 Tue morning: Sam (left) met Vera (right)",
  ]
}

test "a pass that took a narrow umbrella says so" {
  var page = Page.new()
  encounter(edit page, hand_me_down(), 4, 1)
  text = page.lines.join(" ")
  expect text.contains("Kit (171 cm, tilting left, narrow umbrella) met Cleo (169 cm, ducking).")
  expect text.contains("they needed 170 cm, and the alley has 185. They passed dry.")
}

test "a pass that took a difference in height says so" {
  var history = hand_me_down(), page = Page.new()
  history.arrive(:bram, :left, first_week)
  history.meet(scene(5, :late), (:cleo, :ordinary), (:bram, :ordinary))
  encounter(edit page, history, 5, 1)
  expect page.lines.join(" ").starts_with(
    "#6, on the morning of Tue 9 April, in the late crowd: Cleo (169 cm, ducking) met Bram (191 cm, "
      + "tilting left). Side by side they needed 190 cm, and the alley has 185. One canopy was 47 cm "
      + "above the other, and it takes 40 to clear. They passed dry."
  )
}

test "a story that spans years dates each step, through relapses and back to the wall" {
  var history = hand_me_down(), page = Page.new()
  from_the_wall = history.habit_of(:kit)
  history.resume(from_the_wall, Week { year: 2, number: 0 }, :winter)
  history.resume(history.habit_of(:kit), Week { year: 2, number: 17 }, :dry_spell)
  history.arrive(:olga, :right, Week { year: 3, number: 0 })
  history.meet(scene(0, :early, year: 3), (:kit, :ordinary), (:olga, :ordinary))
  encounter(edit page, history, 5, 3)
  expect page.lines.join("\n").ends_with("""
    Why Kit was tilting left:
      - Kit went back to it in the dry week 2 of July, year 2.
      - Kit went back to it in the winter before year 2.
      - Kit was soaked by Lena on Tue 2 March of year 1 (#1), and read your chalk
        on the wall.

    Why Olga was tilting right:
      - Olga brought it from another town in the spring of year 3.
    """)
}

// Checks a step of a story by asking about the encounters that it cites, as a player could.
// Returns who the story goes on with.
fn check_step(edit tries: Tries, step: Str, doing: Str) -> Text {
  learner = step.cut(' ').0
  if not step.contains("was soaked by") { return learner }

  soaking = one_line(reply(edit tries, "why {between(step, "(#", ")")}")).cut_text(" Why ").0
  expect soaking.ends_with("Both were soaked.") and soaking.contains(between(step, " on ", " (#"))
  expect soaking.contains(" {learner} (")
    and soaking.contains(" {between(step, "soaked by ", " ")} (")
  if step.contains("chalk") { return learner }

  teacher = between(step, "copied ", ",").trim_suffix(".")
  var example = "{soaking}"
  if step.contains("who passed") {
    example = one_line(reply(edit tries, "why {between(step, "dry (#", ")")}")).cut_text(" Why ").0
    expect example.ends_with("They passed dry.")
      and example.contains(" {between(step, "passed ", " ")} (")
  }

  expect between(example, " {teacher} (", ")").contains(doing)
  teacher
}

test "every step of a story is borne out by asking about it" (seed: Seed, tilt: Tilt) {
  var tries = Tries.new(seed, 2)
  for line in ["next 2", "chalk {tilt.name}", "next 40", "next 4", "next", "next 6"] {
    _ = reply(edit tries, line)
  }

  for regular in copy tries.game.alley.regulars {
    doing = "{tries.game.alley.history.tilt_of(regular.person).doing}"
    steps = reply(edit tries, "who {regular.person.name}")
      .split_text("\n  - ")
      .map(step => one_line(step))
    var subject = regular.person.title()
    for step in steps[1..] {
      expect step.starts_with("{subject} ")
      subject = check_step(edit tries, step, doing)
    }

    expect ["before you came", "another town", "your chalk"].any(
      origin => steps[steps.size - 1].contains(origin)
    )
  }
}

test "who and persuade tell of someone's habit in the warden's own alley" (seed: Seed) {
  var tries = Tries.new(seed, 1)
  for _ in 0..12 {
    for line in ["chalk duck", "next"] { _ = reply(edit tries, line) }
  }

  for regular in copy tries.game.alley.regulars {
    name = regular.person.title()
    tilt = tries.game.alley.history.tilt_of(regular.person)
    old_way = tries.game.alley.history.habits[regular.old_way].tilt
    ending = if tilt == old_way {
      "."
    } else {
      ", but would go back to {old_way.doing} in a drought."
    }

    expect one_line(reply(edit tries, "who {name}"))
      .contains("{name} {tilt.verb}, with confidence {regular.confidence} of 9{ending} -")

    var trial = copy tries
    _ = reply(edit trial, "next")
    said = reply(edit trial, "persuade {name}")
    if said.contains("will take") {
      expect said.starts_with(
        "{name}, who {trial.game.alley.history.tilt_of(regular.person).verb},"
      )
    }
  }
}

test "a persuaded regular's collisions are listed, and her new habit is traced" {
  var tries = played(11, 1, ["n 3", "persuade vera", "lend jonah", "chalk left", ""])
  expect reply(edit tries, "collisions") == """
    The collisions in week 4 of March, year 1:
      #165 Mon morning: Vera (left) met Tilda (right)
      #186 Tue morning: Vera (left) met Femi (right)
      #220 Wed morning: Vera (left) met Edith (right)
      #238 Wed evening: Vera (left) met Cleo (right)
      #282 Thu evening: Vera (left) met Kit (right)
    """
  expect reply(edit tries, "who vera") == """
    Vera, the magistrate, is 153 cm tall and stubborn, and takes the early train.
    Vera tilts right, with confidence 4 of 9, but would go back to tilting left in
    a drought.
      - Vera was soaked by Kit on Thu 25 March (#282), and copied Kit.
      - Kit was soaked by Nadia on Thu 4 March (#26), and copied Edith, who passed
        Bram dry (#29).
      - Edith was tilting right before you came.
    """
  expect reply(edit tries, "why #150") == """
    #150, on the evening of Mon 15 March, in the early crowd: Tilda (175 cm,
    tilting right) met Lena (167 cm, tilting right). Side by side they needed 180
    cm, and the alley has 185. They passed dry.

    Why Tilda was tilting right:
      - Tilda was soaked by Rosa on Thu 11 March (#88), and copied Rosa.
      - Rosa was tilting right before you came.

    Why Lena was tilting right:
      - Lena was soaked by Dev on Thu 4 March (#22), and copied Quinn, who passed
        Greta dry (#23).
      - Quinn was tilting right before you came.
    """
}

test "stories tell of a drought, the wall, a winter and another town" {
  var tries = played(1, 2, ["next 24"])
  expect reply(edit tries, "who kit") == """
    Kit, the bicycle mender, is 171 cm tall and steady, and takes the early train.
    Kit tilts left, with confidence 0 of 9.
      - Kit was tilting left before you came.
    """
  expect reply(edit tries, "who wilf") == """
    Wilf, the crossword setter, is 168 cm tall and pliable, and takes the late
    train. Wilf ducks, with confidence 0 of 9.
      - Wilf went back to it in the dry week 3 of July, year 1.
      - Wilf was ducking before you came.
    """

  for line in ["chalk left", "next"] { _ = reply(edit tries, line) }
  expect reply(edit tries, "who wilf") == """
    Wilf, the crossword setter, is 168 cm tall and pliable, and takes the late
    train. Wilf tilts left, with confidence 2 of 9, but would go back to ducking
    in a drought.
      - Wilf was soaked by June on Thu 4 September (#799), and read your chalk on
        the wall.
    """
  expect reply(edit tries, "who umar") == """
    Umar, the architect, is 179 cm tall and steady, and takes the late train. Umar
    tilts left, with confidence 3 of 9, but would go back to tilting right in a
    drought.
      - Umar was soaked by Lars on Fri 5 September (#811), and read your chalk on
        the wall.
    """

  for line in ["next 40", "next 4", ""] { _ = reply(edit tries, line) }
  expect reply(edit tries, "who olga") == """
    Olga, the ferry pilot, is 176 cm tall and stubborn, and takes the late train.
    Olga tilts right, with confidence 7 of 9.
      - Olga brought it from another town in the spring of year 2.
    """
  expect reply(edit tries, "who kit") == """
    Kit, the bicycle mender, is 171 cm tall and steady, and takes the early train.
    Kit tilts left, with confidence 4 of 9.
      - Kit was tilting left before you came.
    """
  expect reply(edit tries, "who wilf") == """
    Wilf, the crossword setter, is 168 cm tall and pliable, and takes the late
    train. Wilf ducks, with confidence 2 of 9.
      - Wilf went back to it in the winter before year 2.
      - Wilf was ducking before you came.
    """
  expect reply(edit tries, "why") == """
    #838, on the morning of Tue 16 September of year 1, in the late crowd: Hana
    (161 cm, tilting right) met Wilf (168 cm, tilting left). Side by side they
    needed 200 cm, and the alley has 185. One canopy was 7 cm above the other, and
    it takes 40 to clear. Both were soaked.

    Why Hana was tilting right:
      - Hana went back to it in the dry week 2 of September, year 1.
      - Hana was tilting right before you came.

    Why Wilf was tilting left:
      - Wilf was soaked by June on Thu 4 September of year 1 (#799), and read your
        chalk on the wall.
    """
}
