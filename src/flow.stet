// Follows the money up the chain. At exchange, a buyer passes on the deposits from its own sales,
// and tops them up from savings. The mortgage and the rest of each price come on moving day.
part proofs/flow

import ./money { Amount, Pounds }
import ./names { Name }
import ./plan { depth, Plan, Position, Sale }

// A part of a deposit, and the household whose savings it began in, or should have.
pub data Source { household: Name, amount: Amount, is_missing: Bool = false }

pub data Deposit { sale: Sale, sources: List<Source> }

// The household's savings and the deposits that are held for it, once its own deposit is paid. If
// this is negative, it can't exchange.
pub fn in_hand_after_exchange(position: Position) -> Pounds {
  received = position.sales.sum(sale => sale.deposit)
  position.household.savings + received - (position.purchase?.deposit else 0)
}

// Every household, with each buyer before its seller.
pub fn bottom_up(plan: Plan) -> List<Position> {
  // Each household is there once, so it gets one statement.
  claim result.size == plan.households.size and result.all_distinct(position => position.name)
  claim every position in result {
    plan.households.has(position.name) and position == plan.position(position.name)
  }

  names_bottom_up(plan).map(name => plan.position(name))
}

fn names_bottom_up(plan: Plan) -> List<Name> {
  claim result.size == plan.households.size and result.all_distinct(name => name)
  claim every name: Name { result.has(name) == plan.households.has(name) }
  claim every i, name in result {
    every j in 0..i { depth(plan.sales, result[j]) >= depth(plan.sales, name) }
  }

  plan.households.keys().sorted_by(name => -depth(plan.sales, name))
}

fn payment_order(plan: Plan) -> List<Sale> {
  claim is_permutation(result, plan.sales)
  claim is_in_order(result)

  var order = List<Sale>()
  names = names_bottom_up(plan)
  for done, name in names {
    invariant every sale in order { plan.sales.has(sale) and names[..done].has(sale.buyer) }
    invariant every sale in plan.sales {
      if names[..done].has(sale.buyer) { order.has(sale) }
    }

    invariant is_in_order(order)

    if plan.purchase_by(name) is some(purchase) { order.push(purchase) }
  }

  proof same_sales(order, plan.sales)
  order
}

// Each buyer pays once, and only after it has been paid for all of its own sales.
spec fn is_in_order(sales: [Sale]) -> Bool {
  every i, sale in sales {
    every j in 0..i {
      sales[j].buyer != sale.buyer and sales[j].buyer != sale.seller
    }
  }
}

// Where each deposit comes from, in the order that they're paid.
pub fn deposits(plan: Plan) -> List<Deposit> {
  // Each sale's deposit is traced once, and after any that may fund it.
  spec sales = result.map(deposit => deposit.sale)
  claim is_permutation(sales, plan.sales) and is_in_order(sales)

  // Every penny of each deposit is accounted for.
  claim every deposit in result {
    deposit.sources.sum(source => source.amount) == deposit.sale.deposit
  }

  var paid = List<Deposit>()
  order = payment_order(plan)
  for done, sale in order {
    invariant paid.map(deposit => deposit.sale) == order[..done]

    var pot = paid
      .filter(deposit => deposit.sale.seller == sale.buyer)
      .flat_map(deposit => deposit.sources)
      .sorted_by(source => source.is_missing)
    pot.push(Source { household: sale.buyer, amount: plan.households[sale.buyer].savings })
    paid.push(Deposit { sale, sources: draw_deposit(sale, pot) })
  }

  paid
}

// Takes from the front of the pot. Whatever it can't cover is missing from the buyer.
fn draw_deposit(sale: Sale, pot: [Source]) -> List<Source> {
  claim result.sum(source => source.amount) == sale.deposit

  var drawn = List<Source>(), needed = sale.deposit
  for source in pot {
    amount = min(source.amount, needed)
    if amount > 0 { drawn.push(Source { ..source, amount }) }
    needed -= amount
  }

  if needed > 0 {
    drawn.push(Source { household: sale.buyer, amount: needed, is_missing: true })
  }

  drawn
}
