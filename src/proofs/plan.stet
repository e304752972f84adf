// Why no change to a plan makes a circle. After each one, the households can still be ranked with
// every buyer further down than its seller, and then any walk up the links has to reach a top.
part of plan

// How far a walk up the chain gets, if it may follow this many links.
spec fn links_followed(sales: [Sale], name: Str, limit: Int) -> Int {
  decreases limit
  claim 0 <= result <= max(limit, 0)

  if limit <= 0 { return 0 }
  at = sales.find_where(sale => sale.buyer == name) else return 0
  1 + links_followed(sales, sales[at].seller, limit - 1)
}

// The old depths still rank the households.
proof fn same_links_make_no_circle(before: Plan, sales: [Sale]) {
  require sales.size <= before.sales.size, sales.all_distinct(sale => sale.buyer)
  require every sale in sales {
    any was in before.sales { was.buyer == sale.buyer and was.seller == sale.seller }
  }

  claim has_no_circle(sales)

  ranking_rules_out_circles(sales, name => links_followed(before.sales, name, before.sales.size))
}

// The buyer was the top of another piece, all of which moves down below the seller.
proof fn joining_makes_no_circle(before: Plan, added: Sale, sales: [Sale]) {
  require sales == before.sales + [added]
  require before.purchase_by(added.buyer) is none, before.top_above(added.seller) != added.buyer
  claim has_no_circle(sales)

  // Both sides of an earlier sale are in one piece, so they move together.
  prove every sale in before.sales {
    before.top_above(sale.buyer) == before.top_above(sale.seller)
  }

  ranking_rules_out_circles(sales, name => {
    links_followed(before.sales, name, before.sales.size)
      + if before.top_above(name) == added.buyer { sales.size } else { 0 }
  })
}

spec fn has_no_circle(sales: [Sale]) -> Bool {
  every sale in sales {
    links_followed(sales, sale.buyer, sales.size)
      == links_followed(sales, sale.seller, sales.size) + 1
  }
}

proof fn ranking_rules_out_circles(sales: [Sale], rank: fn(Name) -> Int) {
  require sales.all_distinct(sale => sale.buyer)
  require every sale in sales { rank(sale.buyer) > rank(sale.seller) }
  claim has_no_circle(sales)

  prove every sale in sales {
    links_followed(sales, sale.buyer, sales.size)
      == links_followed(sales, sale.seller, sales.size) + 1
  } by {
    walk_reaches_top(sales, rank, sale.seller, sales.size - 1)
  }
}

// A walk only follows sales that rank no further down than its start, so it needs no more links.
proof fn walk_reaches_top(sales: [Sale], rank: fn(Name) -> Int, name: Name, limit: Int) {
  require every sale in sales { rank(sale.buyer) > rank(sale.seller) }
  require limit >= sales.count(sale => rank(sale.buyer) <= rank(name))
  decreases limit
  claim links_followed(sales, name, limit + 1) == links_followed(sales, name, limit)

  if sales.find_where(sale => sale.buyer == name) is some(at) {
    walk_reaches_top(sales, rank, sales[at].seller, limit - 1)
  }
}
