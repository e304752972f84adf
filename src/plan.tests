import ./helpers { ask, enter, sample, sample_with }

test "SHOW gives back what was entered" {
  var chain = sample_with([])
  expect ask(edit chain, "SHOW") == "  {sample.join("\n  ")}\nOK 4 households, 3 sales"
}

test "an entry that doesn't fit is refused, and changes nothing" {
  var chain = sample_with([])
  for (line, why) in [
    ("SALE barn eve dev 9 1", "missing: there's no household eve"),
    ("SALE barn dev eve 9 1", "missing: there's no household eve"),
    ("SALE flat ann dev 9 1", "exists: flat is already being sold"),
    ("SALE barn dev ann 9 1", "linked: ann is already buying flat"),
    ("SALE barn dev dev 9 1", "linked: that sale would make the chain a circle"),
    ("SALE barn ann dev 9 1", "linked: that sale would make the chain a circle"),
    ("SALE barn ann dev 9 10", "bad: the deposit can't be more than the price"),
    ("PRICE flat 19999.99", "bad: the deposit can't be more than the price"),
    ("PRICE barn 9", "missing: there's no sale of barn"),
    ("PRICE flat", "usage: PRICE property price [deposit]"),
    ("HOUSEHOLD ann -1", "bad: an amount is like 1250 or 1,250.50, and at most a billion"),
    ("DROP HOUSEHOLD ann", "linked: ann is a party to the sale of flat"),
    ("DROP HOUSEHOLD dev", "linked: dev is a party to the sale of cottage"),
  ] {
    expect ask(edit chain, line) == "ERR {why}"
    expect chain == sample_with([])
  }
}

test "a buyer can be replaced, and a price changed" {
  var chain = sample_with(["DROP SALE flat", "drop household Ann", "HOUSEHOLD eve 5"])
  enter(edit chain, ["SALE flat ben eve 9 1", "PRICE flat 8", "PRICE terrace 7 2"])
  expect chain.plan.households.keys() == ["ben", "cara", "dev", "eve"]
  expect chain.plan.sales_above("eve").map(sale => "{sale.property} {sale.price} {sale.deposit}")
    == ["flat 8.00 1.00", "terrace 7.00 2.00", "cottage 250000.00 25000.00"]
}

test "a full chain takes no more households, but its savings can change" {
  var chain = sample_with(List.filled_by(46, i => "HOUSEHOLD h{i} 0"))
  expect ask(edit chain, "HOUSEHOLD eve 0") == "ERR full: a chain may have 50 households"
  enter(edit chain, ["HOUSEHOLD ann 1"])
}

type Party = ann | ben | cara | dev | eve
type Link = sell(seller: Party, buyer: Party) | drop(buyer: Party)

// Gives the same number to the households that any sales join, whichever way those run.
fn pieces(seller_to: [Party?]) -> List<Int> {
  var piece = Party.all.map(party => Int(party))
  for buyer, seller in seller_to {
    (joined, into) = (piece[buyer], piece[Int(seller else continue)])
    piece = piece.map(number => if number == joined { into } else { number })
  }

  piece
}

test "a sale is accepted exactly when it joins two pieces, and its buyer is free" (
  links: List<Link>,
) {
  var plan = Plan(), seller_to: List<Party?> = [none, none, none, none, none]
  for party in Party.all { plan.set_savings(party.name, 0) }
  for link in links {
    match link {
      :sell(seller, buyer) => {
        sale = Sale {
          property: buyer.name,
          seller: seller.name,
          buyer: buyer.name,
          price: 9,
          deposit: 1,
        }

        piece = pieces(seller_to)
        is_valid = seller_to[Int(buyer)] is none and piece[Int(buyer)] != piece[Int(seller)]
        expect (plan.add_sale(sale) succeeds) == is_valid
        if is_valid { seller_to[Int(buyer)] = seller }
      }
      :drop(buyer) => if seller_to[Int(buyer)].take() is not none { plan.drop_sale(buyer.name) }
    }

    expect plan.tops().size == Set.of(pieces(seller_to)).size
  }
}
