// When each change to a plan has to be accepted, and all that it may do. Only claims use this. It
// calls none of the code that makes the changes, and takes its limits from NOTES.md.
import ../household { Debt, Household }
import ../names { Name }
import ../plan { Plan, Sale }
import ../protocol { Amendment }

pub spec fn is_valid(amendment: Amendment, plan: Plan) -> Bool {
  households = plan.households
  match amendment {
    :set_savings(name, _) => households.has(name) or households.size < 50
    :set_offer(name, _) | :set_dates(name, _) => households.has(name)
    :drop_offer(name) => households.get(name)?.offer is not none
    :set_debt(name, debt) => households.get(name) is some(debtor)
      and (debtor.debts.size < 20 or owes(debtor, debt.creditor))
    :drop_debt(name, creditor) => households.get(name) is some(debtor) and owes(debtor, creditor)
    :drop_household(name) => households.has(name)
      and every sale in plan.sales { sale.seller != name and sale.buyer != name }
    :add_sale(sale) => plan.has_room_for(sale)
    :set_price(property, price, deposit) => any sale in plan.sales {
      sale.property == property and (deposit else sale.deposit) <= price
    }
    :drop_sale(property) => any sale in plan.sales { sale.property == property }
  }
}

spec fn owes(household: Household, creditor: Name) -> Bool {
  any debt in household.debts { debt.creditor == creditor }
}

// The plan changed as was asked, and in no other way.
pub spec fn was_made(amendment: Amendment, before: Plan, after: Plan) -> Bool {
  sales_follow(amendment, before.sales, after.sales) and every name: Name {
    household_follows(amendment, name, before.households.get(name), after.households.get(name))
  }
}

spec fn sales_follow(amendment: Amendment, before: [Sale], after: [Sale]) -> Bool {
  match amendment {
    :add_sale(sale) => after == before + [sale]
    :drop_sale(property) => any at, sale in before {
      sale.property == property and after == before.without(at)
    }
    :set_price(property, price, new_deposit) => any at, sale in before {
      deposit = new_deposit else sale.deposit
      sale.property == property
        and deposit <= price
        and after == before.with_item_at(at, Sale { ..sale, price, deposit })
    }
    else => after == before
  }
}

spec fn household_follows(
  amendment: Amendment,
  name: Name,
  before: Household?,
  after: Household?,
) -> Bool {
  match (amendment, before) {
    (:set_savings(who, savings), none) if who == name => after == Household { savings }
    (:set_savings(who, savings), some(was)) if who == name => after == Household { ..was, savings }
    (:set_offer(who, offer), some(was)) if who == name => after == Household { ..was, offer }
    (:drop_offer(who), some(was)) if who == name => after == Household { ..was, offer: none }
    (:set_dates(who, dates), some(was)) if who == name => after == Household { ..was, dates }
    (:set_debt(who, debt), some(was)) if who == name =>
      only_debt_changed(was, after, debt.creditor, [debt])
    (:drop_debt(who, creditor), some(was)) if who == name =>
      only_debt_changed(was, after, creditor, [])
    (:drop_household(who), _) if who == name => after is none
    else => after == before
  }
}

// `owed` takes the place of the debt to this creditor, or goes last if there was none.
spec fn only_debt_changed(
  before: Household,
  after: Household?,
  creditor: Name,
  owed: [Debt],
) -> Bool {
  debts = match before.debts.find_where(debt => debt.creditor == creditor) {
    some(at) => before.debts[..at] + owed + before.debts[at + 1..]
    none => before.debts + owed
  }

  after is some(now) and now.debts == debts and Household { ..now, debts: before.debts } == before
}
