// A household's money in and out, from exchange to the end of moving day.
import time
import ./money { Pounds }
import ./names { Name }
import ./plan { Plan, Position, Sale }

pub type Item =
  | savings
  | mortgage(lender: Name)
  | deposit(sale: Sale)
  | balance(sale: Sale)
  | debt(creditor: Name)
  | shortfall  // Money that the household has yet to find.
  | left_over  // Money that goes back to the household.

pub data Line { item: Item, amount: Pounds }

pub type Statement { pub readonly money_in: List<Line>, pub readonly money_out: List<Line> }
  // Money in and out balances to the penny.
  claim @money_in.sum(line => line.amount) == @money_out.sum(line => line.amount)

pub fn Statement.new(position: Position, day: time.Date) -> Statement {
  // It has exactly these lines, and the one that balances them is the real surplus or shortfall.
  spec net = surplus(position, day)
  claim if net < 0 {
    result.money_in == lines_in(position) + [Line { item: :shortfall, amount: -net }]
      and result.money_out == lines_out(position, day)
  } else {
    result.money_in == lines_in(position)
      and result.money_out == lines_out(position, day) + [Line { item: :left_over, amount: net }]
  }

  var money_in = receipts(position), money_out = payments(position, day)
  left = surplus(position, day)
  if left < 0 {
    money_in.push(Line { item: :shortfall, amount: -left })
  } else {
    money_out.push(Line { item: :left_over, amount: left })
  }

  Statement { money_in, money_out }
}

// Savings, then the whole of its own offer if it buys, and then what it's paid for each home.
spec fn lines_in(position: Position) -> [Line] {
  household = position.household
  mortgage: [Line] = if position.purchase is not none and household.offer is some(offer) {
    [Line { item: :mortgage(offer.lender), amount: offer.amount }]
  } else {
    []
  }

  [Line { item: :savings, amount: household.savings }]
    + mortgage
    + position.sales.flat_map(sale => sale_lines(sale))
}

// Its purchase, and then what each debt has come to by that day.
spec fn lines_out(position: Position, day: time.Date) -> [Line] {
  purchase: [Line] = if position.purchase is some(sale) { sale_lines(sale) } else { [] }
  debts = position.household.debts
  purchase + debts.map(debt => Line { item: :debt(debt.creditor), amount: debt.due_on(day) })
}

spec fn sale_lines(sale: Sale) -> [Line] {
  [
    Line { item: :deposit(sale), amount: sale.deposit },
    Line { item: :balance(sale), amount: sale.price - sale.deposit },
  ]
}

// The deposit and the balance that go out on the buyer's statement come in on the seller's.
pub proof fn buyer_and_seller_agree(plan: Plan, sale: Sale, day: time.Date) {
  require plan.sales.has(sale)

  claim every line in sale_lines(sale) {
    Statement(plan.position(sale.buyer), day).money_out.has(line)
      and Statement(plan.position(sale.seller), day).money_in.has(line)
  }
}

// What the household has left if it moves on this day. A shortfall is negative.
pub fn surplus(position: Position, day: time.Date) -> Pounds {
  has = position.household.savings + position.loan() + position.sales.sum(sale => sale.price)
  has - (position.purchase?.price else 0) - position.household.owed_on(day)
}

fn receipts(position: Position) -> List<Line> {
  claim result == lines_in(position)
  claim result.sum(line => line.amount)
    == position.household.savings + position.loan() + position.sales.sum(sale => sale.price)

  var lines: List<Line> = [Line { item: :savings, amount: position.household.savings }]
  if position.mortgage() is some(offer) {
    lines.push(Line { item: :mortgage(offer.lender), amount: offer.amount })
  }

  for sale in position.sales { add_sale(edit lines, sale) }

  lines
}

fn payments(position: Position, day: time.Date) -> List<Line> {
  claim result == lines_out(position, day)
  claim result.sum(line => line.amount)
    == (position.purchase?.price else 0) + position.household.owed_on(day)

  var lines = List<Line>()
  if position.purchase is some(sale) { add_sale(edit lines, sale) }
  for debt in position.household.debts {
    lines.push(Line { item: :debt(debt.creditor), amount: debt.due_on(day) })
  }

  lines
}

// The buyer's statement and the seller's get the same two lines.
fn add_sale(edit lines: List<Line>, sale: Sale) {
  lines.push(Line { item: :deposit(sale), amount: sale.deposit })
  lines.push(Line { item: :balance(sale), amount: sale.balance() })
}
