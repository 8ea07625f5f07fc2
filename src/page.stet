// Lines of text for a terminal.
import unicode/wrapping
import ./cast { Person }

const page_width = 78

pub type Page { pub readonly lines: List<Text> = [] }

pub fn Page.new() -> Page { Page {} }

// Adds a line as it is.
pub fn Page.line(edit self, text: Str = "") { @lines.push(text) }

// Adds wrapped prose, whose later lines are indented as far as the label reaches.
pub fn Page.say(edit self, text: Str, label: Str = "") {
  rows = wrapping.at_spaces(text, F64(page_width - label.size), word => F64(word.char_count()))
  for at, row in rows {
    @lines.push(if at == 0 { "{label}{row}" } else { " ".repeat(label.size) + row })
  }
}

pub fn Page.heading(edit self, title: Str) {
  @line()
  @line("== {title} ".pad_end(page_width, '='))
}

// Lists people as in "Ada, Bram and Cleo".
pub fn names(people: [Person]) -> Text {
  require not people.is_empty()

  titles = people.map(person => person.title())
  last = titles.size - 1
  if last == 0 { titles[0] } else { "{titles[..last].join(", ")} and {titles[last]}" }
}

expect names([:ada]) == "Ada" and names([:ada, :bram, :cleo]) == "Ada, Bram and Cleo"

test "prose wraps under its label" {
  var page = Page.new()
  page.say("rain ".repeat(16), label: "Mon: ")
  expect page.lines == ["Mon: " + "rain ".repeat(13) + "rain", "     rain rain"]
}
