// Follows the money up the chain. At exchange, a buyer passes on the deposits from its own sales,
// and tops them up from savings. The mortgage and the rest of each price come on moving day.
part proofs/flow

import ./money { Amount, Pounds }
import ./names { Name }
import ./plan { depth, Plan, Position, Sale }

// A part of a deposit, and the household whose savings it began in, or should have.
pub data Source { household: Name, amount: Amount, is_missing: Bool = false }

pub data Deposit { sale: Sale, sources: List<Source> }

// The household's savings and the deposits that are held for it, once its own deposit is paid. If
// this is negative, it can't exchange.
pub fn in_hand_after_exchange(position: Position) -> Pounds {
  received = position.sales.sum(sale => sale.deposit)
  position.household.savings + received - (position.purchase?.deposit else 0)
}

// Every household, with each buyer before its seller.
pub fn bottom_up(plan: Plan) -> List<Position> {
  // Each household is there once.
  claim result.size == plan.households.size and result.all_distinct(position => position.name)
  claim every position in result {
    plan.households.has(position.name) and position == plan.position(position.name)
  }

  names_bottom_up(plan).map(name => plan.position(name))
}

fn names_bottom_up(plan: Plan) -> List<Name> {
  claim result.size == plan.households.size and result.all_distinct(name => name)
  claim every name: Name { result.has(name) == plan.households.has(name) }
  claim every i, name in result {
    every j in 0..i { depth(plan.sales, result[j]) >= depth(plan.sales, name) }
  }

  plan.households.keys().sorted_by(name => -depth(plan.sales, name))
}

fn payment_order(plan: Plan) -> List<Sale> {
  claim is_permutation(result, plan.sales)
  claim is_in_order(result)

  var order = List<Sale>()
  names = names_bottom_up(plan)
  for done, name in names {
    invariant every sale in order { plan.sales.has(sale) and names[..done].has(sale.buyer) }
    invariant every sale in plan.sales {
      if names[..done].has(sale.buyer) { order.has(sale) }
    }

    if plan.purchase_by(name) is some(purchase) { order.push(purchase) }
  }

  proof same_sales(order, plan.sales)
  order
}

// Each buyer pays once, and only after it has been paid for all of its own sales.
spec fn is_in_order(sales: [Sale]) -> Bool {
  every i, sale in sales {
    every j in 0..i {
      sales[j].buyer != sale.buyer and sales[j].buyer != sale.seller
    }
  }
}

// Where each deposit comes from, in the order that they're paid.
pub fn deposits(plan: Plan) -> List<Deposit> {
  // Each sale's deposit is traced once, and after any that may fund it.
  spec sales = result.map(deposit => deposit.sale)
  claim is_permutation(sales, plan.sales) and is_in_order(sales)

  // Every penny of each deposit is accounted for.
  claim every deposit in result { total(deposit.sources) == deposit.sale.deposit }

  // A buyer tops up the deposits that it receives from its savings, and just the rest is missing.
  claim every origin: Origin {
    every deposit in result {
      if origin.household == deposit.sale.buyer {
        share(deposit.sources, origin) == put_in(plan, origin)
      }
    }
  }

  // Any other household's part came to the buyer in the deposits on its own sales.
  claim every origin: Origin { is_passed_up(result, origin) }

  // No part grows as it's passed up the chain.
  claim every origin: Origin {
    every deposit in result { share(deposit.sources, origin) <= put_in(plan, origin) }
  }

  // No deposit takes more from a household than its savings.
  claim every name, household in plan.households {
    every deposit in result {
      share(deposit.sources, Origin { household: name, is_missing: false }) <= household.savings
    }
  }

  var paid = List<Deposit>()
  order = payment_order(plan)
  for done, sale in order {
    invariant paid.map(deposit => deposit.sale) == order[..done]
    invariant every deposit in paid { total(deposit.sources) == deposit.sale.deposit }
    invariant every origin: Origin { is_conserved(paid, origin, put_in(plan, origin)) }
    invariant every origin: Origin { is_passed_up(paid, origin) }

    held = held_for(sale.buyer, paid)
    next = Deposit { sale, sources: draw_deposit(sale, held, plan.households[sale.buyer].savings) }
    proof {
      has_been_paid(plan, order, paid)
      prove plan.sales.has(sale)
      prove plan.purchase_by(sale.buyer) == sale
      prove total(held) == deposits_due_to(sale.buyer, plan.sales)
      prove every deposit in paid { deposit.sale.buyer != sale.buyer }
      prove every origin: Origin { is_conserved(paid + [next], origin, put_in(plan, origin)) } by {
        paying_conserves(paid, next, origin, put_in(plan, origin))
      }

      prove every origin: Origin { is_passed_up(paid + [next], origin) } by {
        paying_passes_up(paid, next, origin)
      }
    }

    paid.push(next)
  }

  paid
}

// The sources of the deposits that have been paid to this seller, with real money first.
fn held_for(seller: Name, paid: [Deposit]) -> List<Source> {
  claim total(result) == total_paid_to(seller, paid)
  claim every origin: Origin { share(result, origin) == share_paid_to(seller, paid, origin) }

  proof pooling_keeps_amounts(seller, paid)
  paid
    .filter(deposit => deposit.sale.seller == seller)
    .flat_map(deposit => deposit.sources)
    .sorted_by(source => source.is_missing)
}

// Takes from the front of what's held, and then from savings. The rest is missing from the buyer.
fn draw_deposit(sale: Sale, held: [Source], savings: Amount) -> List<Source> {
  claim total(result) == sale.deposit

  // Beyond its own top-up, a buyer passes on only what's held for it.
  spec gap = max(sale.deposit - total(held), 0)
  claim every origin: Origin {
    own = if origin.household == sale.buyer { top_up(gap, savings, origin.is_missing) } else { 0 }
    own <= share(result, origin) <= own + share(held, origin)
  }

  var drawn = List<Source>(), needed = sale.deposit
  for done, source in held {
    invariant total(drawn) + needed == sale.deposit
    invariant needed == max(sale.deposit - total(held[..done]), 0)
    invariant every origin: Origin { share(drawn, origin) <= share(held[..done], origin) }

    amount = min(source.amount, needed)
    if amount > 0 { drawn.push(Source { ..source, amount }) }
    needed -= amount
  }

  saved = min(savings, needed)
  if saved > 0 { drawn.push(Source { household: sale.buyer, amount: saved }) }
  if needed > saved {
    drawn.push(Source { household: sale.buyer, amount: needed - saved, is_missing: true })
  }

  drawn
}

// ## Terms for the claims

// One household's savings, or else the money that's missing from it.
spec data Origin { household: Name, is_missing: Bool }

spec fn total(sources: [Source]) -> Pounds { sources.sum(source => source.amount) }

spec fn share(sources: [Source], origin: Origin) -> Pounds {
  claim result >= 0

  sources.sum(source => {
    is_match = source.household == origin.household and source.is_missing == origin.is_missing
    if is_match { source.amount } else { 0 }
  })
}

spec fn share_paid_to(seller: Name, paid: [Deposit], origin: Origin) -> Pounds {
  claim result >= 0

  paid.sum(each => if each.sale.seller == seller { share(each.sources, origin) } else { 0 })
}

// What a household adds to the deposits that it receives, to make up its own.
spec fn put_in(plan: Plan, origin: Origin) -> Pounds {
  claim result >= 0

  purchase = plan.purchase_by(origin.household) else return 0
  gap = max(purchase.deposit - deposits_due_to(origin.household, plan.sales), 0)
  top_up(gap, plan.households[origin.household].savings, origin.is_missing)
}

spec fn is_passed_up(paid: [Deposit], origin: Origin) -> Bool {
  every deposit in paid {
    origin.household == deposit.sale.buyer
      or share(deposit.sources, origin) <= share_paid_to(deposit.sale.buyer, paid, origin)
  }
}

spec fn deposits_due_to(seller: Name, sales: [Sale]) -> Pounds {
  sales.sum(sale => if sale.seller == seller { sale.deposit } else { 0 })
}

spec fn top_up(gap: Pounds, savings: Pounds, is_missing: Bool) -> Pounds {
  if is_missing { max(gap - savings, 0) } else { min(gap, savings) }
}
