// Compares the sheet with a slow model that knows nothing about histories. It lives through the
// stay, and judges each purchase on the spot, a dollar at a time. The real sheet is only told of
// the purchases at the end, and backward.
import time
import /share/money { Price }
import /share/permission { Basis }
import /share/terms { Category, Limits, Terms, Wait }
import ./decisions
import ./ledger { Source }
import ./purchase { Cost, RequestIds }
import ./request { Ask }
import ./samples { after, ending_on, march, on_march, staffed_stay, vet_cost }
import ./spending

type Dollars = Int where 1 <= it <= 40
type Pick = Int where 0 <= it <= 2

// `is_vet` picks one of two categories, so that steps often meet.
type Step =
  | pass_hours(Pick)
  | pass_to_next_noon(hours_early: Pick)
  | set_last_day(Pick)  // The day before yesterday, yesterday or today.
  | set_terms(vet: Dollars, repairs: Dollars, patience: Pick)
  | ask(is_vet: Bool, amount: Dollars)
  | approve(id: Pick, amount: Dollars)
  | refuse(id: Pick)
  | withdraw(id: Pick)
  | buy(is_vet: Bool, amount: Dollars)

data Pot { is_vet: Bool, size: Int, used: Int = 0 }

data Asked {
  pot: Pot,
  allowed_from: Moment?,
  is_approved: Bool = false,
  is_ended: Bool = false,
  was_ever_silent: Bool = false,
}

data Model {
  now: Moment = after(0s),
  wait: Duration? = 4h,
  last_day: time.Date = march(14),
  limits: List<Pot> = [Pot { is_vet: true, size: 200 }, Pot { is_vet: false, size: 100 }],
  asked: List<Asked> = [],
}

fn Model.is_over(self) -> Bool {
  days_since = time.days_between(@last_day, time.date(@now))
  days_since > 1 or (days_since == 1 and time.time_of_day(@now).hour >= 12)
}

fn Model.is_silent(self, asked: Asked) -> Bool {
  has_waited = asked.allowed_from is some(allowed_from) and @now >= allowed_from
  has_waited and not asked.is_ended and not asked.is_approved and not @is_over()
}

// Everything happens on a whole minute, so this sees each request that silence ever allows.
fn Model.pass(edit self, minutes: Int) {
  for _ in 0..minutes {
    for id in 0..@asked.size {
      if @is_silent(@asked[id]) { @asked[id].was_ever_silent = true }
    }

    @now += 1m
  }
}

// Returns the position of the dollar's group, as `Basis` lists them.
fn Model.spend_a_dollar(edit self, is_vet: Bool) -> Int {
  for edit asked in @asked {
    if not asked.is_ended and asked.is_approved and asked.pot.take_a_dollar(is_vet) { return 1 }
  }

  for id in 0..@asked.size {
    if @is_silent(@asked[id]) and @asked[id].pot.take_a_dollar(is_vet) { return 2 }
  }

  for edit limit in @limits {
    if limit.take_a_dollar(is_vet) { return 0 }
  }

  3
}

// For each request in the category, whether it gives permission but has nothing left.
fn Model.used_up(self, is_vet: Bool) -> List<Bool> {
  @asked.filter(asked => asked.pot.is_vet == is_vet).map(asked => {
    not asked.is_ended
      and (asked.is_approved or @is_silent(asked))
      and asked.pot.used >= asked.pot.size
  })
}

// For each request in the category, whether silence had allowed it and no longer does.
fn Model.silence_ended(self, is_vet: Bool) -> List<Bool> {
  @asked.filter(asked => asked.pot.is_vet == is_vet).map(asked => {
    asked.was_ever_silent and not asked.is_ended and not asked.is_approved and @is_over()
  })
}

fn Pot.take_a_dollar(edit self, is_vet: Bool) -> Bool {
  if @is_vet != is_vet or @used >= @size { return false }
  @used += 1
  true
}

fn dollars(count: Dollars) -> Price { Price.of(Money.units(count * 100)) else panic("it fits") }

fn category(is_vet: Bool) -> Category {
  if is_vet { :vet } else { :repairs }
}

// Takes any step but a purchase, in both the stay and the model.
fn take_step(edit stay: Stay, edit model: Model, step: Step) {
  match step {
    :pass_hours(hours) => model.pass(60 * hours)
    :pass_to_next_noon(hours_early) => {
      // The next step comes a minute later, and so on the hour.
      until = time.date(model.now).start_of_day() + 24h + 1h * (12 - hours_early) - 1m
      model.pass((until - model.now).ms() / 60_000)
    }
    :set_last_day(pick) => {
      model.last_day = max(march(1), time.date(model.now - 24h * (2 - pick)))
      decisions.change_details(edit stay, ending_on(model.last_day), model.now)
    }
    :set_terms(vet, repairs, patience) => {
      limits = Limits { vet: dollars(vet), repairs: dollars(repairs) }
      wait = [Wait.hour, :four_hours, :until_answered][patience]
      decisions.change_terms(edit stay, Terms { limits, wait }, model.now)
      model.limits[0].size = vet
      model.limits[1].size = repairs
      model.wait = [some(1h), some(4h), none][patience]
    }
    :ask(is_vet, amount) if model.asked.size < 10 => {
      ask = Ask { category: category(is_vet), amount: dollars(amount), purpose: "More" }
      spending.post_request(edit stay, ask, model.now)
      model.asked.push(Asked {
        pot: Pot { is_vet, size: amount },
        allowed_from: model.wait.map(wait => model.now + wait),
      })
    }
    :approve(id, amount) => {
      decisions.approve(edit stay, id, dollars(amount), "", model.now) catch _ { return }
      model.asked[id].is_approved = true
      model.asked[id].pot.size = amount
    }
    :refuse(id) => {
      decisions.refuse(edit stay, id, "", model.now) catch _ { return }
      model.asked[id].is_ended = true
    }
    :withdraw(id) => {
      spending.withdraw_request(edit stay, id, model.now) catch _ { return }
      model.asked[id].is_ended = true
    }
    else => {}
  }
}

test "a sheet that's entered afterward matches a judge who was there" (steps: List<Step>) {
  var stay = staffed_stay(), model = Model { now: on_march(14, 0s) }
  var over = List<Bool>(), silence_ended = List<List<Bool>>()
  var costs = List<Cost>(), expected = List<List<Money>>(), used_up = List<List<Bool>>()
  opening: List<Step> = [:set_terms(10, 10, 0), :ask(true, 30), :ask(false, 30), :ask(true, 20)]
  for step in opening + steps[..min(steps.size, 100)] {
    model.pass(1)
    take_step(edit stay, edit model, step)
    :buy(is_vet, amount) = step else continue
    used_up.push(model.used_up(is_vet))
    over.push(model.is_over())
    silence_ended.push(model.silence_ended(is_vet))
    var groups = List.filled(4, Money.units(0))
    for _ in 0..amount { groups[model.spend_a_dollar(is_vet)] += 1 }
    expected.push(groups)
    ids = List
      .filled_by(model.asked.size, id => Size(id))
      .filter(id => model.asked[id].pot.is_vet == is_vet)
    costs.push(Cost {
      purpose: "Something",
      category: category(is_vet),
      amount: dollars(amount),
      bought_at: model.now,
      request_ids: RequestIds.of(ids) else panic("there are up to ten"),
    })
  }

  for cost in reverse costs { _ = spending.record(edit stay, cost, model.now + 24h) }
  expect of(stay).map(line => Basis.all.map(basis => line.split.part(basis))) == expected
  expect of(stay).map(line => line.requests.map(use => use.was_used_up)) == used_up
  expect of(stay).map(line => line.silence_ended is not none) == over
  expect of(stay).map(line => line.requests.map(use => use.standing is :silence_ended))
    == silence_ended
}

// A step that's taken in the stay, and then a cost that's entered or put in another's place.
data Turn { step: Step, amount: Dollars, hours_ago: Pick, named: Pick?, correcting: Pick? }

// Whether the sheet takes more from a permission than it did, and more than the owner now allows.
fn overdraws(was: Stay, stay: Stay, model: Model) -> Bool {
  var allowed: List<(Source, Int)> = [(:limit(:vet), model.limits[0].size)]
  for id, asked in model.asked {
    is_ended = asked.is_ended or (model.is_over() and not asked.is_approved)
    allowed.push((:request(id), if is_ended { 0 } else { asked.pot.size }))
  }

  allowed.any(((source, size)) => {
    used = ledger.used(judging.verdicts(stay), source)
    used > ledger.used(judging.verdicts(was), source) and used.units > size * 100
  })
}

test "a cost that takes more than the owner now allows is pointed out" (turns: List<Turn>) {
  var stay = staffed_stay(), model = Model { now: on_march(14, 0s) }, is_anything_cut = false
  opening: List<Step> = [:set_terms(40, 1, 0), :ask(true, 30), :ask(true, 30), :ask(true, 30)]
  for step in opening + [:pass_hours(2), :pass_hours(2)] { take_step(edit stay, edit model, step) }
  for turn in turns[..min(turns.size, 30)] {
    model.now += 1m
    take_step(edit stay, edit model, turn.step)
    model.now += 1m
    is_cutting = turn.step is :set_terms(_, _, _) | :approve(_, _) | :refuse(_) | :withdraw(_)
    if is_cutting or model.is_over() { is_anything_cut = true }

    was = copy stay
    ids: RequestIds = if turn.named is some(named) { [named] } else { [] }
    cost = vet_cost(dollars(turn.amount), model.now - after(1h * turn.hours_ago), ids)
    var id = stay.next_purchase_id
    if turn.correcting is some(position) and stay.purchases.get(position) is some(purchase) {
      id = purchase.id
      spending.correct(edit stay, id, cost, :sitter, model.now) catch _ { continue }
    } else {
      _ = spending.record(edit stay, cost, model.now)
    }

    is_marked = of(stay).any(line => line.purchase.id == id and line.is_entered_late)
    expect is_marked or not overdraws(was, stay, model)
    expect not is_marked or (is_anything_cut and turn.hours_ago > 0)
  }

  // Changing who paid, later on, neither adds a mark nor takes one off.
  judged = of(stay).map(line => (line.split, line.is_entered_late))
  for purchase in copy stay.purchases {
    spending.correct(edit stay, purchase.id, purchase.cost, :owner, model.now + 1h)
    expect of(stay).map(line => (line.split, line.is_entered_late)) == judged
  }
}
