// Sets the tries beside one another.
import ./page { Page }
import ./tries { Tries, Try }

pub fn list(edit page: Page, tries: Tries) {
  for number in 1..=tries.count() {
    if number == tries.present {
      page.say(summary(number, tries.present_try()), label: "* ")
    } else {
      kept = tries.kept.get(number) else panic("every other try is kept")
      page.say(summary(number, kept), label: "  ")
    }
  }
}

fn summary(number: Int, attempt: Try) -> Text {
  place = match attempt.stage {
    :tending => attempt.week.title()
    :year_end | :retired => "the report for year {attempt.week.year}"
  }

  orders = attempt.moves.count(move => move is :order(_)).with_noun("order", "orders")
  "Try {number}: {place}; {orders}, {attempt.collisions.with_noun("collision", "collisions")}"
}
