// A household's money in and out, from exchange to the end of moving day.
import time
import ./money { Pounds }
import ./names { Name }
import ./plan { Position, Sale }

pub type Item =
  | savings
  | mortgage(lender: Name)
  | deposit(sale: Sale)
  | balance(sale: Sale)
  | debt(creditor: Name)
  | shortfall  // Money that the household has yet to find.
  | left_over  // Money that goes back to the household.

pub data Line { item: Item, amount: Pounds }

pub type Statement { pub readonly money_in: List<Line>, pub readonly money_out: List<Line> }
  // Money in and out balances to the penny.
  claim @money_in.sum(line => line.amount) == @money_out.sum(line => line.amount)

pub fn Statement.new(position: Position, day: time.Date) -> Statement {
  // The line that balances it is the household's real surplus or shortfall, so it can't hide a
  // line that was left out or counted twice.
  spec net = surplus(position, day)
  claim if net < 0 {
    result.money_in.last() == Line { item: :shortfall, amount: -net }
  } else {
    result.money_out.last() == Line { item: :left_over, amount: net }
  }

  var money_in = receipts(position), money_out = payments(position, day)
  left = surplus(position, day)
  if left < 0 {
    money_in.push(Line { item: :shortfall, amount: -left })
  } else {
    money_out.push(Line { item: :left_over, amount: left })
  }

  Statement { money_in, money_out }
}

// What the household has left if it moves on this day. A shortfall is negative.
pub fn surplus(position: Position, day: time.Date) -> Pounds {
  has = position.household.savings + position.loan() + position.sales.sum(sale => sale.price)
  has - (position.purchase?.price else 0) - position.household.owed_on(day)
}

fn receipts(position: Position) -> List<Line> {
  claim result.sum(line => line.amount)
    == position.household.savings + position.loan() + position.sales.sum(sale => sale.price)

  var lines: List<Line> = [Line { item: :savings, amount: position.household.savings }]
  if position.mortgage() is some(offer) {
    lines.push(Line { item: :mortgage(offer.lender), amount: offer.amount })
  }

  for sale in position.sales { add_sale(edit lines, sale) }

  lines
}

fn payments(position: Position, day: time.Date) -> List<Line> {
  claim result.sum(line => line.amount)
    == (position.purchase?.price else 0) + position.household.owed_on(day)

  var lines = List<Line>()
  if position.purchase is some(sale) { add_sale(edit lines, sale) }
  for debt in position.household.debts {
    lines.push(Line { item: :debt(debt.creditor), amount: debt.due_on(day) })
  }

  lines
}

// The buyer's statement and the seller's get the same two lines.
fn add_sale(edit lines: List<Line>, sale: Sale) {
  lines.push(Line { item: :deposit(sale), amount: sale.deposit })
  lines.push(Line { item: :balance(sale), amount: sale.balance() })
}
