// Turns a typed line into a command.
import ./alley { loan_weeks, persuasion_weeks }
import ./cast { Person }
import ./umbrella { Tilt }
import ./warden { Order, allowance, chalk_price, lending_price, persuasion_price, purse_size }

pub type Weeks = Int where it >= 1
pub type WeeksBack = Int where it >= 0

pub type Question =
  | encounter(number: Int)
  | latest_collision
  | collisions
  | person(Person)
  | people
  | look
  | tries
  | comparison(number: Int)
  | help

pub type Command =
  | next(Weeks)
  | orders(List<Order>)
  | back(WeeksBack)
  | take_up(number: Int)
  | follow(number: Int)
  | ask(Question)
  | quit

pub table Mistake | advice: Str {
  unknown         | "I didn't follow that. Type \"help\" for what a warden can do."
  weeks           | "Say how many weeks, as in \"next 4\"."
  weeks_back      | "Say how many weeks, as in \"back 4\"."
  tilt            | "Chalk one of left, right, lift or duck, as in \"chalk left\"."
  name            | "Name a regular. Type \"people\" to see them all."
  subject         | "Ask about a number or a name, as in \"why 12\" or \"who ada\"."
  other_try       | "Name another try. Type \"tries\" to see them."
}

pub fn parse(line: Str) -> Command {
  if line.is_blank() { return :next(1) }

  lowered = line.lower_ascii().replace(",", " ")
  words = lowered.words().list()
  match words {
    ["next" | "n"] => :next(1)
    ["next" | "n", count] => :next(weeks(count) else fail Mistake.weeks)
    ["chalk", word] => :orders([:chalk(Tilt.from_name(word) else fail Mistake.tilt)])
    ["chalk", ..] => fail Mistake.tilt
    ["lend", ..] => :orders(people(words[1..]).map(person => Order.lend(person)))
    ["persuade", ..] => :orders(people(words[1..]).map(person => Order.persuade(person)))
    ["back"] => :back(1)
    ["back", count] => :back(weeks_back(count) else fail Mistake.weeks_back)
    ["back", ..] => fail Mistake.weeks_back
    ["try", number] => :take_up(number.to_int() else fail Mistake.other_try)
    ["compare", number] => :ask(:comparison(number.to_int() else fail Mistake.other_try))
    ["follow", number] => :follow(number.to_int() else fail Mistake.other_try)
    ["try" | "compare" | "follow", ..] => fail Mistake.other_try
    ["tries"] => :ask(:tries)
    ["why"] => :ask(:latest_collision)
    ["why" | "who", word] => :ask(subject(word) else fail Mistake.subject)
    ["collisions"] => :ask(:collisions)
    ["people"] | ["who"] => :ask(:people)
    ["look"] => :ask(:look)
    ["help" | "?"] => :ask(:help)
    ["quit" | "q"] => :quit
    else => fail Mistake.unknown
  }
}

fn weeks(word: Str) -> Weeks? { Weeks.of(try word.to_int()) }

fn weeks_back(word: Str) -> WeeksBack? { WeeksBack.of(try word.to_int()) }

fn subject(word: Str) -> Question? {
  if Person.from_name(word) is some(person) { return :person(person) }
  :encounter(try word.trim_prefix("#").to_int())
}

fn people(words: [Str]) -> List<Person> {
  if words.is_empty() { fail Mistake.name }
  words.map(word => Person.from_name(word) else fail Mistake.name)
}

pub fn help() -> Text {
  """
    You get {allowance} coins a week, and your purse holds {purse_size}.
      lend NAME...      {lending_price} coin   A narrow umbrella for {loan_weeks} weeks. It fits past anyone,
                                 but a pass that needed it teaches nobody.
      persuade NAME...  {persuasion_price} coins  A confident regular takes the early train for {persuasion_weeks}
                                 weeks, and may spread a habit there, or catch one.
      chalk TILT        {chalk_price} coins  left, right, lift or duck, on the wall for a week.
                                 Only the soaked and shaken read it.
    These are free:
      next [WEEKS]      let a week pass, or several (Enter does one)
      why [NUMBER]      a collision, and who picked up its habits from whom
      collisions        the latest week's collisions, with their numbers
      who NAME          one regular, and the story of their habit
      people            everyone's habit and confidence
      look              the crowds and the forecast again
      back [WEEKS]      go back a week, or several, in a new try (0 takes back
                        just this week's orders)
      try NUMBER        take up another try, just as you left it
      follow NUMBER     play on with another try's orders, at their usual prices,
                        as far as it got or to the year's report
      tries             every try, and where it stands
      compare NUMBER    this try beside another, over the weeks both have played
      quit
    A dry pass adds confidence, and a soaking costs some. Someone with none left
    copies whoever soaked them, if that person is confident, or else someone who
    passed dry. Dry weeks drain confidence, until people go back to their old ways.
    """
}

expect parse("") == :next(1) and parse("  NEXT  4 ") == :next(4)
expect parse("next 0") fails :weeks
expect parse("next 99999999999999999999") fails :weeks
expect parse("lend Ada, bram") == :orders([:lend(:ada), :lend(:bram)])
expect parse("chalk Left") == :orders([:chalk(:left)])
expect parse(each("lend", "persuade ada nobody")) fails :name
expect parse(each("chalk", "chalk up", "chalk left right")) fails :tilt
expect parse(each("why 12", "why #12")) == :ask(:encounter(12))
expect parse(each("who Ada", "why ada")) == :ask(:person(:ada))
expect parse("why not") fails :subject
expect parse("back") == :back(1) and parse("BACK 0") == :back(0)
expect parse(each("back -1", "back two", "back 1 2", "back 99999999999999999999")) fails :weeks_back
expect parse("try 2") == :take_up(2) and parse("tries") == :ask(:tries)
expect parse(each("try", "try two", "try 1 2")) fails :other_try
expect parse("compare 2") == :ask(:comparison(2))
expect parse("FOLLOW 2") == :follow(2)
expect parse("dance") fails :unknown
