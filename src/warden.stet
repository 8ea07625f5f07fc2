// What the warden may do, and what it costs.
import ./alley { Alley, Regular, loan_weeks, persuasion_weeks }
import ./calendar { Week }
import ./cast { Person }
import ./umbrella { Tilt }

pub const allowance = 2

// The parish takes back whatever won't fit in the purse.
pub const purse_size = 6
pub type Coins = Int where 0 <= it <= purse_size

pub type Order = lend(Person) | chalk(Tilt) | persuade(Person)

pub const lending_price = 1
pub const chalk_price = 3
pub const persuasion_price = 2

pub table price(order: Order) -> Coins {
  :lend(_)     => lending_price
  :chalk(_)    => chalk_price
  :persuade(_) => persuasion_price
}

pub type Refusal =
  | off_duty
  | too_dear(Coins)
  | not_here(Person)
  | already_lent(Person)
  | already_chalked(Tilt)
  | already_early(Person)
  | not_confident(Person)
  | own_hint_stays(ours: Tilt, theirs: Tilt)

// What came of an order.
pub type Receipt = given(Order, coins_left: Coins) | refused(Order, Refusal)

spec fn is_possible(order: Order, alley: Alley) -> Bool {
  match order {
    :lend(person) => any it in alley.regulars { it.person == person and it.narrow_weeks == 0 }
    :chalk(tilt) => alley.chalk != tilt
    :persuade(person) => any it in alley.regulars {
      it.person == person and it.train == :late and it.early_weeks == 0 and it.confidence >= 6
    }
  }
}

pub fn refusal(order: Order, alley: Alley, coins: Coins) -> Refusal? {
  claim (result is none) == (price(order) <= coins and is_possible(order, alley))

  match order {
    :lend(person) => {
      regular = alley.regulars[alley.seat_of(person) else return :not_here(person)]
      if regular.umbrella() == :narrow { return :already_lent(person) }
    }
    :chalk(tilt) => if alley.chalk == tilt { return :already_chalked(tilt) }
    :persuade(person) => {
      regular = alley.regulars[alley.seat_of(person) else return :not_here(person)]
      if regular.is_in(:early) { return :already_early(person) }
      if not regular.is_confident() { return :not_confident(person) }
    }
  }

  if price(order) > coins { :too_dear(price(order)) } else { none }
}

// Another try's chalk never replaces a hint that the warden chalked before following it, whatever
// is in the purse. The same hint needs no rule here, since `refusal` says that the wall already has
// it.
pub fn refusal_to_keep(own_hint: Tilt?, order: Order) -> Refusal? {
  if own_hint is some(ours) and order is :chalk(theirs) and theirs != ours {
    return :own_hint_stays(ours, theirs)
  }

  none
}

// The order has been carried out, on its own person and nobody else, and has changed no habit.
pub spec fn is_carried_out(order: Order, alley: Alley, earlier: Alley) -> Bool {
  identical(alley.history, earlier.history)
    and alley.dry_weeks == earlier.dry_weeks
    and alley.chalk == (if order is :chalk(tilt) { tilt } else { earlier.chalk })
    and every seat, was in earlier.regulars {
      alley.regulars[seat] == match order {
        :lend(person) if person == was.person => Regular { ..was, narrow_weeks: 2 }
        :persuade(person) if person == was.person => Regular { ..was, early_weeks: 4 }
        else => was
      }
    }
}

// Every hint, loan and promise of this many weeks earlier is still in force, unless it has run out.
pub spec fn orders_stand(alley: Alley, earlier: Alley, weeks: Int) -> Bool {
  (weeks > 0 or earlier.chalk is none or alley.chalk == earlier.chalk)
    and every seat, was in earlier.regulars {
      now = alley.regulars[seat]
      now.person == was.person
        and now.narrow_weeks >= was.narrow_weeks - weeks
        and now.early_weeks >= was.early_weeks - weeks
    }
}

pub fn carry_out(order: Order, edit alley: Alley) {
  match order {
    :lend(person) => alley.lend(person)
    :chalk(tilt) => alley.write_on_wall(tilt)
    :persuade(person) => alley.send_early(person)
  }
}

// This alley and week are those that the order was given in.
pub fn Receipt.words(self, alley: Alley, week: Week) -> Text {
  match self {
    :given(order, coins_left) =>
      "{order.announcement(alley, week)} That leaves {coins_left.with_noun("coin", "coins")}."
    :refused(_, refusal) => refusal.words()
  }
}

// The warden didn't type this order, so the answer has to tell which it was.
pub fn Receipt.words_for_followed(self, alley: Alley, week: Week) -> Text {
  :refused(order, :too_dear(coins)) = self else return @words(alley, week)
  "You can't afford \"{order.words()}\", which costs {coins.with_noun("coin", "coins")}."
}

fn Refusal.words(self) -> Text {
  match self {
    :off_duty => "There's nothing to tend until the alley fills again."
    :too_dear(coins) =>
      "That costs {coins.with_noun("coin", "coins")}, which is more than you have."
    :not_here(person) => "{person.title()} isn't one of the regulars just now."
    :already_lent(person) => "{person.title()} already has a narrow umbrella."
    :already_chalked(tilt) => "The wall already says {tilt.name.upper_ascii()}."
    :already_early(person) => "{person.title()} already takes the early train."
    :not_confident(person) => "{person.title()} isn't confident enough to face a different crowd."
    :own_hint_stays(ours, theirs) => "Your {ours.name.upper_ascii()} stays on the wall, so \"{Order.chalk(theirs).words()}\" is skipped."
  }
}

pub fn Order.words(self) -> Text {
  match self {
    :lend(person) => "lend {person.title()}"
    :chalk(tilt) => "chalk {tilt.name}"
    :persuade(person) => "persuade {person.title()}"
  }
}

fn Order.announcement(self, alley: Alley, week: Week) -> Text {
  match self {
    :lend(person) => "{person.title()} borrows a narrow umbrella for {span(loan_weeks, week)}."
    :chalk(tilt) => "You chalk {tilt.name.upper_ascii()} on the wall. It'll last the week."
    :persuade(person) => "{person.title()}, who {alley.history.tilt_of(person).verb}, will take the early train for {span(persuasion_weeks, week)}."
  }
}

// How long an order that's given in this week will last, since winter ends them all.
fn span(full_weeks: Int, week: Week) -> Text {
  weeks = min(full_weeks, week.weeks_to_winter())
  ending = if weeks < full_weeks { ", until winter" } else { "" }
  "{weeks.with_noun("week", "weeks")}{ending}"
}
