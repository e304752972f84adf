// Follows the money up the chain. At exchange, a buyer passes on the deposits from its own sales,
// and tops them up from savings. The mortgage and the rest of each price come on moving day.
import ./money { Amount, Pounds }
import ./names { Name }
import ./plan { Plan, Position, Sale }

// A part of a deposit, and the household whose savings it began in, or should have.
pub data Source { household: Name, amount: Amount, is_missing: Bool = false }

pub data Deposit { sale: Sale, sources: List<Source> }

// The household's savings and the deposits that are held for it, once its own deposit is paid. If
// this is negative, it can't exchange.
pub fn in_hand_after_exchange(position: Position) -> Pounds {
  received = position.sales.sum(sale => sale.deposit)
  position.household.savings + received - (position.purchase?.deposit else 0)
}

// Every household, with each buyer before its seller.
pub fn bottom_up(plan: Plan) -> List<Position> {
  plan.households.keys()
    .sorted_by(name => -plan.sales_above(name).size)
    .map(name => plan.position(name))
}

// Where each deposit comes from, in the order that they're paid.
pub fn deposits(plan: Plan) -> List<Deposit> {
  // Every penny of each deposit is accounted for.
  claim every deposit in result {
    deposit.sources.sum(source => source.amount) == deposit.sale.deposit
  }

  var paid = List<Deposit>()
  for position in bottom_up(plan) {
    sale = position.purchase else continue
    var pot = paid
      .filter(deposit => deposit.sale.seller == position.name)
      .flat_map(deposit => deposit.sources)
      .sorted_by(source => source.is_missing)
    pot.push(Source { household: position.name, amount: position.household.savings })
    paid.push(Deposit { sale, sources: draw_deposit(sale, pot) })
  }

  paid
}

// Takes from the front of the pot. Whatever it can't cover is missing from the buyer.
fn draw_deposit(sale: Sale, pot: [Source]) -> List<Source> {
  claim result.sum(source => source.amount) == sale.deposit

  var drawn = List<Source>(), needed = sale.deposit
  for source in pot {
    amount = min(source.amount, needed)
    if amount > 0 { drawn.push(Source { ..source, amount }) }
    needed -= amount
  }

  if needed > 0 {
    drawn.push(Source { household: sale.buyer, amount: needed, is_missing: true })
  }

  drawn
}
