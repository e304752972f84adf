// The households in a chain, and the sales that link them. A household may sell several homes but
// buys at most one, and the links never form a circle, so money only ever moves up the chain.
import server/store
import ./household { Household, Offer }
import ./money { Amount }
import ./names { Name }
import ./refusal { Refusal }

const max_households = 50

// The deposit is the part of the price that's paid at exchange.
pub data Sale { property: Name, seller: Name, buyer: Name, price: Amount, deposit: Amount }
  where deposit <= price

// The rest of the price, which is paid on moving day.
pub fn Sale.balance(self) -> Amount { @price - @deposit }

// All of a plan that concerns one household.
pub data Position { name: Name, household: Household, sales: List<Sale>, purchase: Sale? }

// An offer is drawn only to buy a home.
pub fn Position.mortgage(self) -> Offer? {
  if @purchase is none { none } else { @household.offer }
}

pub fn Position.loan(self) -> Amount { @mortgage()?.amount else 0 }

pub type Plan {
  pub readonly households: Map<Name, Household> = Map(),
  pub readonly sales: List<Sale> = [],
}
  // Both sides of each sale are in the chain.
  claim every sale in @sales { @households.has(sale.seller) and @households.has(sale.buyer) }
  // Nobody buys two homes.
  // allow(slow-guard): there are fewer sales than `max_households`.
  claim every i, sale in @sales {
    every j in 0..i { @sales[j].buyer != sale.buyer }
  }

pub Plan is store.Row

pub fn Plan.new() -> Plan { Plan {} }

// ## Households

// Adds the household if it's new.
pub fn Plan.set_savings(edit self, name: Name, savings: Amount) {
  if not @households.has(name) and @households.size >= max_households {
    fail Refusal(:full, "a chain may have {max_households} households")
  }

  @households.get_or_insert(name, Household { savings }).savings = savings
}

pub fn Plan.update_household(edit self, name: Name, change: fn(edit Household) fails Refusal) {
  var household = @household(name)
  change(edit household)
  @households[name] = household
}

pub fn Plan.drop_household(edit self, name: Name) {
  @check_has(name)
  if @sales.first_where(sale => sale.seller == name or sale.buyer == name) is some(linked) {
    fail Refusal(:linked, "{name} is a party to the sale of {linked.property}")
  }

  @households.retain((other, _) => other != name)
}

pub fn Plan.check_has(self, name: Name) { _ = @household(name) }

fn Plan.household(self, name: Name) -> Household {
  @households.get(name) else fail Refusal(:missing, "there's no household {name}")
}

// ## Sales

pub fn Plan.add_sale(edit self, sale: Sale) {
  @check_has(sale.seller)
  @check_has(sale.buyer)
  if @sales.any(other => other.property == sale.property) {
    fail Refusal(:exists, "{sale.property} is already being sold")
  }

  if @purchase_by(sale.buyer) is some(purchase) {
    fail Refusal(:linked, "{sale.buyer} is already buying {purchase.property}")
  }

  if sale.seller == sale.buyer or @sales_above(sale.seller).any(up => up.seller == sale.buyer) {
    fail Refusal(:linked, "that sale would make the chain a circle")
  }

  @sales.push(sale)
}

// Without a new deposit, the old one stands.
pub fn Plan.set_price(edit self, property: Name, price: Amount, new_deposit: Amount?) {
  at = @find_sale(property)
  deposit = new_deposit else @sales[at].deposit
  check_deposit(deposit, price)
  @sales[at] = Sale { ..@sales[at], price, deposit }
}

pub fn check_deposit(deposit: Amount, price: Amount) {
  if deposit > price {
    fail Refusal(:bad, "the deposit can't be more than the price")
  }
}

pub fn Plan.drop_sale(edit self, property: Name) { _ = @sales.remove(@find_sale(property)) }

fn Plan.find_sale(self, property: Name) -> Size {
  @sales.find_where(sale => sale.property == property)
    else fail Refusal(:missing, "there's no sale of {property}")
}

// ## Following the links

pub fn Plan.position(self, name: Name) -> Position {
  require @households.has(name)

  // It has the household's own details, and exactly the sales that it's a party to.
  claim result.name == name and @households.get(name) == result.household
  claim result.sales == @sales.filter(sale => sale.seller == name)
  claim every sale in @sales {
    if sale.buyer == name { result.purchase == sale }
  }

  claim if result.purchase is some(sale) { sale.buyer == name and @sales.has(sale) }

  Position {
    name,
    household: @households[name],
    sales: @sales.filter(sale => sale.seller == name),
    purchase: @purchase_by(name),
  }
}

fn Plan.purchase_by(self, name: Name) -> Sale? { @sales.first_where(sale => sale.buyer == name) }

// The household's purchase, then its seller's purchase, and so on to the top of the chain.
pub fn Plan.sales_above(self, name: Name) -> List<Sale> {
  var found = List<Sale>(), buyer = name
  while @purchase_by(buyer) is some(sale) {
    buyer = sale.seller
    found.push(sale)
  }

  found
}

// The households that buy nothing. A chain that's all in one piece has one.
pub fn Plan.tops(self) -> List<Name> {
  @households.keys().filter(name => @purchase_by(name) is none)
}
