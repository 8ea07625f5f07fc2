// Turns a typed line into a command.

pub type Weeks = Int where it >= 1

pub type Command = next(Weeks) | look | help | quit

pub table Mistake | advice: Str {
  unknown         | "I didn't follow that. Type \"help\" for what a warden can do."
  weeks           | "Say how many weeks, as in \"next 4\"."
}

pub fn parse(line: Str) -> Command {
  lowered = line.lower_ascii()
  match lowered.words().list() {
    [] | ["next" | "n"] => :next(1)
    ["next" | "n", count] => :next(weeks(count) else fail Mistake.weeks)
    ["look"] => :look
    ["help" | "?"] => :help
    ["quit" | "q"] => :quit
    else => fail Mistake.unknown
  }
}

fn weeks(word: Str) -> Weeks? { Weeks.of(try word.to_int()) }

pub const help = """
  next [WEEKS]       let a week pass, or several (Enter does one)
  look               see the crowds and the forecast again
  quit               leave the alley
  """

expect parse("") == :next(1) and parse("  NEXT  4 ") == :next(4)
expect parse("next 0") fails :weeks
expect parse("next 99999999999999999999") fails :weeks
expect parse("dance") fails :unknown
