// A plain model of `back`, `try`, `tries`, `compare` and `follow`. It gives each try a two-year
// game of its own, which never goes back, and takes its figures from that game's answers.
import ./calendar { Week }
import ./dice { Seed }
import ./helpers { one_line, reply }
import ./tries { Tries }
import ./umbrella { Tilt }

data ModelTry {
  fresh: Tries,
  orders: List<List<Text>> = [[]],  // those accepted in each finished week, and then in this one
  collisions: List<Int> = [],       // in each finished week, by its diary
  scores: List<Text> = [],          // by each report
}

fn ModelTry.weeks(self) -> Int { @orders.size - 1 }

// Learns what happened from the answer alone.
fn ModelTry.enter(edit self, line: Str) -> Text {
  said = reply(edit @fresh, line)
  if said.words().has("leaves") { @orders[@weeks()].push(line) }
  for row in said.lines() {
    match row.words().list() {
      ["Week", ..] => {
        @orders.push([])
        @collisions.push(0)
      }
      [_, _, count, "collision" | "collisions", "in", ..] =>
        @collisions[@weeks() - 1] += count.to_int() else panic("a wet day has a count")
      ["In", "the", "big", "rains,", score, ..] if line != "look" => @scores.push(score)
      else => {}
    }
  }

  said
}

fn ModelTry.pass_any_winter(edit self) {
  if @fresh.game.stage == :year_end { _ = @enter("") }
}

fn retyped(seed: Seed, weeks: [List<Text>]) -> ModelTry {
  var model = ModelTry { fresh: Tries.new(seed, 2) }
  for orders in weeks {
    for order in orders { _ = model.enter(order) }
    _ = model.enter("")
    model.pass_any_winter()
  }

  model
}

// Types the leader's orders by hand, a week at a time, and returns what following should say.
fn ModelTry.follow(edit self, leader: ModelTry, number: Int) -> Text {
  if leader.weeks() <= @weeks() { return "Try {number} has no more weeks to follow." }

  var parts = List<Text>()
  if @fresh.game.stage == :year_end { parts.push(@wait_without_looking()) }
  while @weeks() < leader.weeks() and @fresh.game.stage == :tending {
    orders = leader.orders[@weeks()]
    if not orders.is_empty() {
      parts.push("\nTry {number}'s orders for {@fresh.game.week.title()}:")
    }

    own_hint = @orders[@weeks()]
      .filter_map(order => order.strip_prefix("chalk "))
      .last()
      .map(tilt => "{tilt}")
    for order in orders { parts.push(@follow_order(order, own_hint)) }
    parts.push(@wait_without_looking())
  }

  parts.push(@enter("look"))
  parts.join("\n")
}

// `own_hint` is the last tilt that the warden chalked this week, before following.
fn ModelTry.follow_order(edit self, order: Str, own_hint: Text?) -> Text {
  if own_hint is some(tilt) and order.starts_with("chalk") {
    if order == "chalk {tilt}" { return "The wall already says {tilt.upper_ascii()}." }
    return "Your {tilt.upper_ascii()} stays on the wall, so \"{order}\" is skipped."
  }

  said = @enter(order)
  if not said.starts_with("That costs") { return said }
  price = match order.cut(' ').0 {
    "lend" => "1 coin"
    "persuade" => "2 coins"
    else => "3 coins"
  }

  "You can't afford \"{order}\", which costs {price}."
}

fn ModelTry.wait_without_looking(edit self) -> Text {
  said = @enter("")
  said.strip_suffix("\n" + @enter("look")) else panic("waiting ends with a look")
}

fn ModelTry.figures(self, weeks: Int) -> Text {
  scores = if weeks < 36 { "" } else { "; scores " + @scores[..weeks / 36].join(", ") }
  @collisions[..weeks].sum().with_noun("collision") + scores
}

fn comparison(models: [ModelTry], first: Int, second: Int, idle: ModelTry) -> Text {
  weeks = min(models[first].weeks(), models[second].weeks())
  var text = "Tries {first + 1} and {second + 1} have both played {weeks.with_noun("week")}."
  for side in [first, second] {
    text.add(" Try {side + 1}: {models[side].figures(weeks)}")
    var week = Week { year: 1, number: 0 }
    for at, orders in models[side].orders[..weeks] {
      if models[first].orders[at] != models[second].orders[at] {
        text.add(" W{week.title()[1..]}: ")
        text.add(if orders.is_empty() { "nothing" } else { orders.join(", ") })
      }

      week = week.next()
    }
  }

  "{text} With no warden: {idle.figures(weeks)}"
}

fn listing(models: [ModelTry], present: Int) -> List<Text> {
  List.filled_by(models.size, at => {
    game = models[at].fresh.game
    star = if at == present { "*" } else { " " }
    place = if game.stage == :tending {
      game.week.title()
    } else {
      "the report for year {game.week.year}"
    }

    orders = models[at].orders.sum(week => week.size).with_noun("order")
    "{star} Try {at + 1}: {place}; {orders}, {models[at].collisions.sum().with_noun("collision")}"
  })
}

// These often add up to a year's end, or to a week on either side of it.
table Span | weeks: Int {
  no_time  | 0
  week     | 1
  month    | 4
  year     | 36
}

type Step =
  | wait(Span)
  | finish_year
  | lend(Name)
  | persuade(Name)
  | chalk(Tilt)
  | back(Span)
  | take_up(u8)
  | follow(u8)

type Steps = List<Step> where it.size <= 20

table Name | title: Str {
  ada      | "Ada"
  vera     | "Vera"
  olga     | "Olga"
}

// Takes the steps in the real tries and in the model, and checks them after each. Then it checks
// the comparison with every other try.
fn check_steps(seed: Seed, steps: [Step]) {
  var tries = Tries.new(seed, 2), models: List<ModelTry> = [retyped(seed, [])], present = 0
  idle = retyped(seed, List.filled(72, List<Text>()))
  for step in steps {
    var lines = List<Text>()
    match step {
      :wait(span) => lines = ["next {span.weeks}"]
      :finish_year => lines = ["next 40", "next 40"]
      :lend(name) => lines = ["lend {name.title}"]
      :persuade(name) => lines = ["persuade {name.title}"]
      :chalk(tilt) => lines = ["chalk {tilt.name}"]
      :back(span) => {
        _ = reply(edit tries, "back {span.weeks}")
        earlier =
          retyped(seed, models[present].orders[..max(models[present].weeks() - span.weeks, 0)])
        if earlier.orders != models[present].orders {
          present = models.size
          models.push(earlier)
        }
      }
      :take_up(choice) => {
        present = Int(choice) % models.size
        _ = reply(edit tries, "try {present + 1}")
      }
      :follow(choice) => {
        other = Int(choice) % models.size
        leader = copy models[other]
        expect reply(edit tries, "follow {other + 1}")
          == if other == present {
            "Name another try. Type \"tries\" to see them."
          } else {
            models[present].follow(leader, other + 1)
          }
      }
    }

    for line in lines + ["look", "why", "who vera"] {
      expect reply(edit tries, line) == models[present].enter(line)
    }

    expect tries.game == models[present].fresh.game
    expect reply(edit tries, "tries") == listing(models, present).join("\n")
  }

  for other in 0..models.size {
    if other == present { continue }
    expect one_line(reply(edit tries, "compare {other + 1}"))
      == comparison(models, present, other, idle)
  }
}

test "each try answers as a fresh game with its orders and weeks would" (seed: Seed, steps: Steps) {
  set_time_limit(120s)
  check_steps(seed, steps)
}

test "so does each try of a hunt across winter and the term's end" {
  check_steps(each(1, 8), [
    :persuade(:vera),
    :finish_year,
    :wait(:week),
    :lend(:olga),
    :chalk(:left),
    :finish_year,
    :back(each(Span.all)),
    :chalk(:left),
    :lend(:olga),
    :finish_year,
    :back(:year),
    :back(:week),
    :lend(:ada),
    :wait(:month),
    :take_up(0),
    :take_up(1),
    :wait(:week),
  ])
}

test "so does a try that follows others after a change, across winter and to the term's end" {
  check_steps(each(1, 8), [
    :persuade(:vera),
    :wait(:year),
    :chalk(:left),
    :lend(:ada),
    :finish_year,
    :lend(:olga),
    :wait(:month),
    :persuade(:vera),
    :chalk(:right),
    :finish_year,
    :back(:year),
    :back(each(Span.all)),
    :chalk(:duck),
    :lend(:ada),
    :follow(0),
    :follow(0),
    :follow(0),
    :take_up(1),
    :follow(2),
    :take_up(0),
  ])
}

test "so does a try that follows two hints in a week, with any hint of its own or none" {
  set_time_limit(120s)
  theirs: List<Step> = [
    :wait(:month),
    :chalk(:left),
    :chalk(:duck),
    :wait(:month),
    :chalk(:lift),
    :wait(:week),
  ]
  own = each(Step.chalk(:left), Step.chalk(:duck), Step.chalk(:lift), Step.lend(:ada))
  check_steps(11, theirs + [:back(:month), :back(:week), own, :follow(0)])
}
