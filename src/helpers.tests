// Helpers for the tests that type lines and read the answers, as a player does.
import ./calendar { Year }
import ./dice { Seed }
import ./session
import ./tries { Tries }

pub fn reply(edit tries: Tries, line: Str) -> Text {
  (session.answer(edit tries, line) else panic("the test didn't quit")).lines.join("\n")
}

// A new game in which these lines have been typed.
pub fn played(seed: Seed, years: Year, lines: [Str]) -> Tries {
  var tries = Tries.new(seed, years)
  for line in lines { _ = reply(edit tries, line) }
  tries
}

// The line's answer is this text, and then what `look` shows.
pub fn check_arrival(edit tries: Tries, line: Str, text: Str) {
  said = reply(edit tries, line)
  expect said == "{text}\n{reply(edit tries, "look")}"
}

// What a text says, however it's wrapped and lined up.
pub fn one_line(text: Str) -> Text { text.words().list().join(" ") }

// The same, for a page's lines.
pub fn prose(lines: [Text]) -> Text { one_line(lines.join(" ")) }

// The text from the first `before` to the next `after`, or to its end.
pub fn between(text: Str, before: Str, after: Str) -> Str {
  (text.cut_text(before).1 else panic("no {before} in {text}")).cut_text(after).0
}
