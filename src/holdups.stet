// What stands between a plan and a moving day, and the search for days with nothing in the way.
part proofs/holdups

import time
import zone { LocalTime }
import ./calendar
import ./flow
import ./household { Offer }
import ./money { Pounds }
import ./names { Name }
import ./plan { Plan, Position }
import ./statement

const days_searched = 366

pub type Holdup =
  | no_sales
  | in_pieces(tops: List<Name>)  // A sale that would join them may not have been entered.
  | day_has_passed
  | too_late_today
  | banks_closed
  | household(name: Name, problem: Problem)

pub type Problem =
  | unavailable
  | offer_expired(Offer)
  | offer_over_price(Offer)
  | deposit_short(Pounds)
  | short(Pounds)
  | funds_not_ready  // Any of the four above, where the household's finances are private.
  | no_permission
  | permission_cancelled
  | permission_expired(Moment)

// The chain's own holdups come first, and then each household's. `clock` is London's, and
// `private` has the households whose finances mustn't be given away.
pub fn find(plan: Plan, day: time.Date, clock: LocalTime, private: [Name]) -> List<Holdup> {
  // A day is workable exactly when it suits the banks and every household of one whole chain.
  claim result.is_empty() == is_workable(plan, day, clock)

  // It names each household that can't move, and blames no other.
  claim every name, _ in plan.households {
    blames(result, name) == not can_move(plan.position(name), day)
  }

  // This is how a proof compares two calls (proofs/holdups.stet).
  claim result == chain_holdups(plan, day, clock) + household_holdups(plan, day, private)

  chain_holdups(plan, day, clock) + household_holdups(plan, day, private)
}

fn chain_holdups(plan: Plan, day: time.Date, clock: LocalTime) -> List<Holdup> {
  claim every holdup in result { holdup is not :household(_, _) }

  var found = List<Holdup>()
  if plan.sales.is_empty() { found.push(:no_sales) }
  if plan.tops().size > 1 { found.push(:in_pieces(plan.tops())) }
  if day < clock.date { found.push(:day_has_passed) }
  if day == clock.date and calendar.is_past_cut_off(clock) { found.push(:too_late_today) }
  if not calendar.is_working_day(day) { found.push(:banks_closed) }
  found
}

fn household_holdups(plan: Plan, day: time.Date, private: [Name]) -> List<Holdup> {
  claim result.is_empty() == every name, _ in plan.households { can_move(plan.position(name), day) }
  claim every name, _ in plan.households {
    blames(result, name) == not can_move(plan.position(name), day)
  }

  claim result == plan.households.keys()
    .flat_map(name => caused_by(plan.position(name), day, private.has(name)))

  names = plan.households.keys()
  found = names.flat_map(name => caused_by(plan.position(name), day, private.has(name)))
  prove every holdup in found {
    any name in names {
      caused_by(plan.position(name), day, private.has(name)).has(holdup)
    }
  }

  prove every name in names {
    every holdup in caused_by(plan.position(name), day, private.has(name)) { found.has(holdup) }
  }

  prove every name in names {
    can_move(plan.position(name), day)
      or found.has(caused_by(plan.position(name), day, private.has(name))[0])
  }

  found
}

fn caused_by(position: Position, day: time.Date, is_private: Bool) -> List<Holdup> {
  claim result.is_empty() == can_move(position, day)
  claim every holdup in result { holdup is :household(name, _) and name == position.name }

  problems(position, day, is_private).map(problem => Holdup.household(position.name, problem))
}

pub spec fn blames(found: [Holdup], name: Name) -> Bool {
  any holdup in found { holdup is :household(blamed, _) and blamed == name }
}

pub spec fn is_workable(plan: Plan, day: time.Date, clock: LocalTime) -> Bool {
  is_one_chain = not plan.sales.is_empty() and plan.is_one_piece()
  is_one_chain
    and (day > clock.date or (day == clock.date and clock.time.hour < 17))
    and calendar.is_working_day(day)
    and every name, _ in plan.households { can_move(plan.position(name), day) }
}

pub spec fn can_move(position: Position, day: time.Date) -> Bool {
  is_free = any span in position.household.dates { span.first <= day <= span.last }
  is_free and can_pay(position, day)
}

// The household's lender will pay, and it has the money both to exchange and to move.
pub spec fn can_pay(position: Position, day: time.Date) -> Bool {
  household = position.household
  own_money = household.savings + position.sales.sum(sale => sale.price)
  owed = household.debts.sum(debt => debt.due_on(day))
  purchase = position.purchase else return own_money >= owed

  has_deposit = household.savings + position.sales.sum(sale => sale.deposit) >= purchase.deposit
  has_price = if household.offer is some(offer) {
    day <= offer.expires
      and offer.amount <= purchase.price
      and own_money + offer.amount >= purchase.price + owed
  } else {
    own_money >= purchase.price + owed
  }

  has_deposit and has_price
}

fn problems(position: Position, day: time.Date, is_private: Bool) -> List<Problem> {
  claim result.is_empty() == can_move(position, day)

  // Of a private household, it tells only whether it's free and whether it can pay.
  claim if is_private {
    absence: [Problem] = if position.household.is_available(day) { [] } else { [:unavailable] }
    money: [Problem] = if can_pay(position, day) { [] } else { [:funds_not_ready] }
    result == absence + money
  }

  var found = List<Problem>()
  if not position.household.is_available(day) { found.push(:unavailable) }
  if not is_private { return found + money_problems(position, day) }
  if not are_funds_ready(position, day) { found.push(:funds_not_ready) }
  found
}

// Those of these households whose funds aren't ready that day.
pub fn unready(plan: Plan, day: time.Date, among: [Name]) -> List<Name> {
  claim result == among.filter(name => not can_pay(plan.position(name), day))

  among.filter(name => not are_funds_ready(plan.position(name), day))
}

fn are_funds_ready(position: Position, day: time.Date) -> Bool {
  claim result == can_pay(position, day)

  money_problems(position, day).is_empty()
}

fn money_problems(position: Position, day: time.Date) -> List<Problem> {
  claim result.is_empty() == can_pay(position, day)

  var found = funding_problems(position, day)
  left = statement.surplus(position, day)
  if left < 0 { found.push(:short(-left)) }
  found
}

// Why money that a statement counts on won't be there when it's needed, even if the total is
// enough.
pub fn funding_problems(position: Position, day: time.Date) -> List<Problem> {
  var found = List<Problem>()
  if position.purchase is some(purchase) and position.household.offer is some(offer) {
    if offer.expires < day { found.push(:offer_expired(offer)) }
    if offer.amount > purchase.price { found.push(:offer_over_price(offer)) }
  }

  in_hand = flow.in_hand_after_exchange(position)
  if in_hand < 0 { found.push(:deposit_short(-in_hand)) }
  found
}

// ## Finding a day

pub data Candidate { day: time.Date, holdups: List<Holdup> }

pub data Search { workable: List<time.Date>, closest: Candidate? }

// Finds the workable days of the year that begins on `first`, or else the day that comes closest.
pub fn search(plan: Plan, first: time.Date, clock: LocalTime, private: [Name]) -> Search {
  // It lists every workable day of that year and no other, once each and in order.
  claim every day: time.Date {
    result.workable.has(day) == (is_in_year(first, day) and is_workable(plan, day, clock))
  }

  claim every i in 1..result.workable.size { result.workable[i - 1] < result.workable[i] }

  days = working_days(first).map(day => Candidate { day, holdups: find(plan, day, clock, private) })
  workable = days.filter(candidate => candidate.holdups.is_empty()).map(candidate => candidate.day)
  Search { closest: if workable.is_empty() { closest(days) } else { none }, workable }
}

spec fn is_in_year(first: time.Date, day: time.Date) -> Bool {
  0 <= time.epoch_day(day) - time.epoch_day(first) < 366
}

// The working days of the year that begins on `first`, in order.
fn working_days(first: time.Date) -> List<time.Date> {
  claim every day: time.Date {
    if is_in_year(first, day) and calendar.is_working_day(day) { result.has(day) }
  }

  claim every i, day in result {
    is_in_year(first, day) and every j in 0..i { result[j] < day }
  }

  var found = List<time.Date>()
  for offset in 0..days_searched {
    spec next = time.epoch_day(first) + offset

    invariant every earlier: time.Date {
      if time.epoch_day(first) <= time.epoch_day(earlier) < next
          and calendar.is_working_day(earlier) {
        found.has(earlier)
      }
    }

    invariant every i, earlier in found {
      time.epoch_day(first) <= time.epoch_day(earlier) < next
        and every j in 0..i { found[j] < earlier }
    }

    day = first.plus_days(offset) else break  // The calendar ends with the year 9999.
    if calendar.is_working_day(day) { found.push(day) }
  }

  found
}

// The day that most households can make. Ties go to the fewest holdups, and then to the earliest.
fn closest(among: [Candidate]) -> Candidate? {
  among.min_by(candidate => {
    absent = candidate.holdups.count(holdup => holdup is :household(_, :unavailable))
    (absent, candidate.holdups.size)
  })
}
