// The lemmas behind the claims on deposits.
part of flow

proof fn same_sales(sales: [Sale], others: [Sale]) {
  require sales.all_distinct(sale => sale.buyer), others.all_distinct(sale => sale.buyer)
  require every sale in sales { others.has(sale) }, every sale in others { sales.has(sale) }
  claim is_permutation(sales, others)
}

// When a buyer's turn comes, it has been paid every deposit on its own sales.
proof fn has_been_paid(plan: Plan, order: [Sale], paid: [Deposit]) {
  require is_permutation(order, plan.sales), is_in_order(order)
  require paid.size < order.size, paid.map(deposit => deposit.sale) == order[..paid.size]
  require every deposit in paid { total(deposit.sources) == deposit.sale.deposit }

  spec buyer = order[paid.size].buyer
  claim total_paid_to(buyer, paid) == deposits_due_to(buyer, plan.sales)

  // None of its own sales comes later in the order.
  prove deposits_due_to(buyer, order[paid.size..]) == 0
}

// ## Pooling the deposits that a seller is paid

spec fn total_paid_to(seller: Name, paid: [Deposit]) -> Pounds {
  paid.sum(deposit => if deposit.sale.seller == seller { total(deposit.sources) } else { 0 })
}

spec fn pooled(seller: Name, paid: [Deposit]) -> [Source] {
  paid.filter(deposit => deposit.sale.seller == seller).flat_map(deposit => deposit.sources)
}

proof fn pooling_keeps_amounts(seller: Name, paid: [Deposit]) {
  decreases paid.size
  claim total(pooled(seller, paid)) == total_paid_to(seller, paid)
  claim every origin: Origin {
    share(pooled(seller, paid), origin) == share_paid_to(seller, paid, origin)
  }

  if paid.last() is some(last) {
    earlier = paid[..paid.size - 1]
    pooling_keeps_amounts(seller, earlier)
    prove pooled(seller, paid)
      == pooled(seller, earlier) + if last.sale.seller == seller { last.sources } else { [] }
  }
}

// ## Passing money on doesn't make more of it

// Money from this origin enters once, as `own` in its household's deposit. After that, the sellers
// who have yet to pay their own deposits never hold more than that between them.
spec fn is_conserved(paid: [Deposit], origin: Origin, own: Pounds) -> Bool {
  buyers = paid.map(deposit => deposit.sale.buyer)
  entered: Pounds = if buyers.has(origin.household) { own } else { 0 }
  share_held(paid, buyers, origin) <= entered and every deposit in paid {
    amount = share(deposit.sources, origin)
    if deposit.sale.buyer == origin.household { amount == own } else { amount <= own }
  }
}

spec fn share_held(paid: [Deposit], buyers: [Name], origin: Origin) -> Pounds {
  claim result >= 0

  paid.sum(each => if buyers.has(each.sale.seller) { 0 } else { share(each.sources, origin) })
}

proof fn paying_conserves(paid: [Deposit], next: Deposit, origin: Origin, own: Pounds) {
  spec buyer = next.sale.buyer
  spec added = if origin.household == buyer { own } else { 0 }

  require own >= 0, is_conserved(paid, origin, own)
  require every deposit in paid { deposit.sale.buyer != buyer }
  require added <= share(next.sources, origin) <= added + share_paid_to(buyer, paid, origin)

  claim is_conserved(paid + [next], origin, own)

  buyers = paid.map(deposit => deposit.sale.buyer)
  prove (paid + [next]).map(deposit => deposit.sale.buyer) == buyers + [buyer]
  buyer_uses_what_it_holds(paid, buyers, buyer, origin)
}

proof fn buyer_uses_what_it_holds(paid: [Deposit], buyers: [Name], buyer: Name, origin: Origin) {
  require not buyers.has(buyer)
  claim share_held(paid, buyers, origin)
    == share_held(paid, buyers + [buyer], origin) + share_paid_to(buyer, paid, origin)
}

proof fn paying_passes_up(paid: [Deposit], next: Deposit, origin: Origin) {
  require is_passed_up(paid, origin)
  require origin.household == next.sale.buyer
    or share(next.sources, origin) <= share_paid_to(next.sale.buyer, paid, origin)
  claim is_passed_up(paid + [next], origin)
}
