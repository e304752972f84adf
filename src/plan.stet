// The households in a chain, and the sales that link them. A household may sell several homes but
// buys at most one, and the links never form a circle, so money only ever moves up the chain.
part proofs/plan

import server/store
import ./household { Household, Offer }
import ./money { Amount }
import ./names { Name }
import ./refusal { Refusal }

const max_households = 50

// The deposit is the part of the price that's paid at exchange.
pub data Sale { property: Name, seller: Name, buyer: Name, price: Amount, deposit: Amount }
  where deposit <= price

// The rest of the price, which is paid on moving day.
pub fn Sale.balance(self) -> Amount { @price - @deposit }

// All of a plan that concerns one household.
pub data Position { name: Name, household: Household, sales: List<Sale>, purchase: Sale? }

// An offer is drawn only to buy a home.
pub fn Position.mortgage(self) -> Offer? {
  if @purchase is none { none } else { @household.offer }
}

pub fn Position.loan(self) -> Amount { @mortgage()?.amount else 0 }

pub type Plan {
  pub readonly households: Map<Name, Household> = Map(),
  pub readonly sales: List<Sale> = [],
}
  // Both sides of each sale are in the chain.
  claim every sale in @sales { @households.has(sale.seller) and @households.has(sale.buyer) }
  // Nobody buys two homes, and no home is sold twice.
  // allow(slow-guard): there are fewer sales than `max_households`.
  claim every i, sale in @sales {
    every j in 0..i {
      @sales[j].buyer != sale.buyer and @sales[j].property != sale.property
    }
  }
  // The sales never form a circle, since each buyer is one link further down than its seller.
  // allow(slow-guard): there are fewer sales than `max_households`.
  claim every sale in @sales { depth(@sales, sale.buyer) == depth(@sales, sale.seller) + 1 }

pub Plan is store.Row

pub fn Plan.new() -> Plan { Plan {} }

// ## Households

// Adds the household if it's new.
pub fn Plan.set_savings(edit self, name: Name, savings: Amount) {
  if not @households.has(name) and @households.size >= max_households {
    fail Refusal(:full, "a chain may have {max_households} households")
  }

  @households.get_or_insert(name, Household { savings }).savings = savings
}

pub fn Plan.update_household(edit self, name: Name, change: fn(edit Household) fails Refusal) {
  var household = @household(name)
  change(edit household)
  @households[name] = household
}

pub fn Plan.drop_household(edit self, name: Name) {
  @check_has(name)
  if @sales.first_where(sale => sale.seller == name or sale.buyer == name) is some(linked) {
    fail Refusal(:linked, "{name} is a party to the sale of {linked.property}")
  }

  @households.retain((other, _) => other != name)
}

// The plan with a stand-in for each of these households, which has its dates, these savings, and no
// offer or debts.
pub fn Plan.with_stand_ins(self, private: [Name], savings: Amount) -> Plan {
  claim result.sales == @sales and result.households.keys() == @households.keys()
  claim every name, household in @households {
    result.households.get(name)
      == if private.has(name) { Household { savings, dates: household.dates } } else { household }
  }

  // This is how a proof compares two calls (proofs/hidden_finances.stet).
  claim identical(result.households, in_order(@households_or_stand_ins(private, savings)))

  Plan { households: in_order(@households_or_stand_ins(private, savings)), sales: @sales }
}

// It's pub only for proofs/hidden_finances.stet.
pub fn Plan.households_or_stand_ins(
  self,
  private: [Name],
  savings: Amount,
) -> List<(Name, Household)> {
  @households.map((name, household) => {
    if not private.has(name) { return (name, household) }
    (name, Household { savings, dates: household.dates })
  })
}

// It's `Map.of_pairs`, which doesn't claim to keep their order.
fn in_order(take pairs: List<(Name, Household)>) -> Map<Name, Household> {
  claim if (old pairs).all_distinct(pair => pair.0) {
    result.keys() == (old pairs).map(pair => pair.0)
      and every pair in old pairs { result.get(pair.0) == pair.1 }
  }

  var households = Map<Name, Household>()
  households.reserve(pairs.size)
  for (name, household) in take pairs { households[name] = household }
  households
}

pub fn Plan.check_has(self, name: Name) { _ = @household(name) }

fn Plan.household(self, name: Name) -> Household {
  @households.get(name) else fail Refusal(:missing, "there's no household {name}")
}

// ## Sales

pub fn Plan.add_sale(edit self, sale: Sale) {
  claim succeeds == (old self).has_room_for(sale)

  @check_has(sale.seller)
  @check_has(sale.buyer)
  if @sales.any(other => other.property == sale.property) {
    fail Refusal(:exists, "{sale.property} is already being sold")
  }

  if @purchase_by(sale.buyer) is some(purchase) {
    fail Refusal(:linked, "{sale.buyer} is already buying {purchase.property}")
  }

  if sale.seller == sale.buyer or @sales_above(sale.seller).any(up => up.seller == sale.buyer) {
    fail Refusal(:linked, "that sale would make the chain a circle")
  }

  spec before = self
  @sales.push(sale)
  proof joining_makes_no_circle(before, sale, @sales)
}

// A new sale joins the top of one piece of the chain to any household in another.
pub spec fn Plan.has_room_for(self, sale: Sale) -> Bool {
  @households.has(sale.seller)
    and @households.has(sale.buyer)
    and @top_above(sale.seller) != @top_above(sale.buyer)
    and every other in @sales {
      other.property != sale.property and other.buyer != sale.buyer
    }
}

// Without a new deposit, the old one stands.
pub fn Plan.set_price(edit self, property: Name, price: Amount, new_deposit: Amount?) {
  at = @find_sale(property)
  deposit = new_deposit else @sales[at].deposit
  check_deposit(deposit, price)
  @sales[at] = Sale { ..@sales[at], price, deposit }
  proof same_links_make_no_circle(old self, @sales)
}

pub fn check_deposit(deposit: Amount, price: Amount) {
  if deposit > price {
    fail Refusal(:bad, "the deposit can't be more than the price")
  }
}

pub fn Plan.drop_sale(edit self, property: Name) {
  _ = @sales.remove(@find_sale(property))
  proof same_links_make_no_circle(old self, @sales)
}

fn Plan.find_sale(self, property: Name) -> Size {
  @sales.find_where(sale => sale.property == property)
    else fail Refusal(:missing, "there's no sale of {property}")
}

// ## Following the links

pub fn Plan.position(self, name: Name) -> Position {
  require @households.has(name)

  // It has the household's own details, and exactly the sales that it's a party to.
  claim result.name == name and @households.get(name) == result.household
  claim result.sales == @sales.filter(sale => sale.seller == name)
  claim every sale in @sales {
    if sale.buyer == name { result.purchase == sale }
  }

  claim if result.purchase is some(sale) { sale.buyer == name and @sales.has(sale) }

  Position {
    name,
    household: @households[name],
    sales: @sales.filter(sale => sale.seller == name),
    purchase: @purchase_by(name),
  }
}

pub fn Plan.purchase_by(self, name: Name) -> Sale? {
  @sales.first_where(sale => sale.buyer == name)
}

// How many purchases lead from this household to the top of the chain. A saved plan is tested with
// this as it's read, so it has to end even on a circle.
pub fn depth(sales: [Sale], name: Str) -> Size {
  claim result == links_followed(sales, name, sales.size)

  var buyer = name
  for links in 0..sales.size {
    invariant links_followed(sales, name, sales.size)
      == links + links_followed(sales, buyer, sales.size - links)

    at = sales.find_where(sale => sale.buyer == buyer) else return links
    buyer = sales[at].seller
  }

  sales.size
}

// The household that's reached by following each buyer to its seller.
pub spec fn Plan.top_above(self, name: Name) -> Name {
  decreases depth(@sales, name)
  claim @purchase_by(result) is none
  claim if @households.has(name) { @households.has(result) }

  sale = @purchase_by(name) else return name
  @top_above(sale.seller)
}

// The household's purchase, then its seller's purchase, and so on to the top of the chain.
pub fn Plan.sales_above(self, name: Name) -> List<Sale> {
  claim terminates
  claim result.size == depth(@sales, name)
  claim (result.last()?.seller else name) == @top_above(name)
  claim every sale in result { @top_above(sale.seller) == @top_above(name) }

  var found = List<Sale>(), buyer = name
  while @purchase_by(buyer) is some(sale) {
    decreases depth(@sales, buyer)
    invariant found.size + depth(@sales, buyer) == depth(@sales, name)
    invariant (found.last()?.seller else name) == buyer
    invariant @top_above(buyer) == @top_above(name)

    buyer = sale.seller
    found.push(sale)
  }

  found
}

// The households that buy nothing. A chain that's all in one piece has one.
pub fn Plan.tops(self) -> List<Name> {
  claim every name: Name {
    result.has(name) == (@households.has(name) and @top_above(name) == name)
  }

  claim (result.size <= 1) == @is_one_piece()
  claim result == @households.keys().filter(name => @purchase_by(name) is none)

  found = @households.keys().filter(name => @purchase_by(name) is none)
  prove if found.size > 1 { @top_above(found[0]) != @top_above(found[1]) }
  found
}

// Every household's links lead to the same one at the top.
pub spec fn Plan.is_one_piece(self) -> Bool {
  every name, _ in @households {
    every other, _ in @households { @top_above(name) == @top_above(other) }
  }
}
