// How amounts and times are put into words.
import locale
import time
import ../../share/events { Event }
import ../../share/money { Money }
import ../../share/parties { Side }
import ../../share/stage { Stage }
import ../../src/sheet { Debt }
import ../../src/stays { Heading }
import ./repeated_time { Turn }

pub fn dates(first_day: time.Date, last_day: time.Date) -> Text {
  "{locale.date(first_day, :month_and_day)} – {locale.date(last_day)}"
}

pub fn money(stay: Heading, amount: Money) -> Text { locale.money(amount, stay.currency.code) }

// How much of a bar `part` fills, from 0 to 100, in tenths.
pub fn percent(part: Money, whole: Money) -> F64 {
  if part >= whole { 100.0 } else { F64(part.units * 1000 / whole.units) / 10.0 }
}

// Who the reader shares the stay with.
pub fn company(stay: Heading) -> Text {
  if stay.side is :sitter { return "You're sitting for {stay.owner}" }
  if stay.sitter is some(sitter) { "{sitter} is sitting for you" } else { "No sitter yet" }
}

pub fn name(stay: Heading, side: Side) -> Text {
  if side is :owner { stay.owner } else { stay.sitter else "the sitter" }
}

pub fn debt(stay: Heading, owed: Debt) -> Text {
  (owner, sitter) = (name(stay, :owner), name(stay, :sitter))
  match owed {
    :nothing => "Nothing is owed"
    :owner_owes(amount) => "{owner} owes {sitter} {money(stay, amount)}"
    :sitter_owes(amount) => "{sitter} owes {owner} {money(stay, amount)}"
  }
}

pub fn without_unapproved(stay: Heading, owed: Debt) -> Text {
  "Without the unapproved parts: {debt(stay, owed)}"
}

pub fn payments_to_answer(stay: Heading) -> Text {
  "{stay.payments_to_answer.with_noun("payment awaits", "payments await")} your answer"
}

pub fn moment(at: Moment) -> Text {
  "{locale.moment_date(at, :month_and_day)}, {time_of_day(at)}"
}

pub fn moment_with_year(at: Moment) -> Text { "{locale.moment_date(at)}, {time_of_day(at)}" }

fn time_of_day(at: Moment) -> Text {
  shown = locale.moment_time(at)
  repeated = repeated_time.of(at) else return shown
  turn: Turn = if at == repeated.first { :first } else { :second }
  "{shown} (the {turn.words})"
}

// A time that's typed means the start of its minute, so the end of a wait is rounded up.
pub fn deadline(at: Moment) -> Text { moment(at.round_up(1m)) }

pub fn end_of_silence(at: Moment) -> Text {
  "Silence ends on {deadline(at)}, when the stay is over."
}

pub fn minutes(count: Int) -> Text { locale.duration(1m * count) }

pub table stage(current: Stage) -> Str {
  :open           => "Not handed in yet"
  :handed_in(_)   => "Handed in"
  :returned(_, _) => "Returned for discussion"
  :accepted(_)    => "Accepted"
}

pub fn event(stay: Heading, happened: Event) -> Text {
  happened.words(amount => money(stay, amount), moment_with_year, day => locale.date(day))
}
