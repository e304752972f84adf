// What one household brings to a move: its money, its debts and the days that it can make.
must not panic

import time
import ./money { Amount, Pounds }
import ./names { Name }
import ./refusal { Refusal }

const max_debts = 20

// A mortgage offer. It can still be drawn on the day that it expires.
pub data Offer { lender: Name, amount: Amount, expires: time.Date }

// Anything to be paid on moving day, such as an old mortgage, a fee or stamp duty.
pub data Debt { creditor: Name, amount: Amount, interest: Interest? }

// A lender quotes a debt as of one day, and says what each later day adds.
pub data Interest { daily: Amount, as_of: time.Date }

// Both days are included.
pub data Span { first: time.Date, last: time.Date }

pub data Household {
  savings: Amount,
  offer: Offer? = none,
  debts: List<Debt> = [],
  dates: List<Span> = [],
} where debts.size <= max_debts

pub fn Debt.due_on(self, day: time.Date) -> Pounds {
  // Nobody is charged for a day before the quote, or credited for one.
  claim if @interest is some(quote) and day > quote.as_of {
    result == @amount + quote.daily * time.days_between(quote.as_of, day)
  } else {
    result == @amount
  }

  interest = @interest else return @amount
  @amount + interest.daily * max(day.day_number() - interest.as_of.day_number(), 0)
}

pub fn Household.owed_on(self, day: time.Date) -> Pounds { @debts.sum(debt => debt.due_on(day)) }

pub fn Household.is_available(self, day: time.Date) -> Bool {
  @dates.any(span => span.first <= day <= span.last)
}

// Replaces any debt to the same creditor, so that a repeated command doesn't count it twice.
pub fn Household.set_debt(edit self, take debt: Debt) {
  match @debts.find_where(other => other.creditor == debt.creditor) {
    some(at) => @debts[at] = debt
    none if @debts.size < max_debts => @debts.push(debt)
    none => fail Refusal(:full, "a household may have {max_debts} debts")
  }
}

pub fn Household.drop_debt(edit self, creditor: Name) {
  at = @debts.find_where(debt => debt.creditor == creditor)
    else fail Refusal(:missing, "there's no debt to {creditor}")
  _ = @debts.remove(at)
}

pub fn Household.drop_offer(edit self) {
  if @offer is none { fail Refusal(:missing, "there's no mortgage offer") }
  @offer = none
}
