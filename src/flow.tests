import ./chain { Chain }
import ./helpers { ask, enter, sample_with }

fn trace_with(lines: [Text]) -> Text {
  var chain = sample_with(lines)
  ask(edit chain, "TRACE 2027-03-19")
}

// The figures here were worked out by hand.
test "the first buyer's deposit travels to the top" {
  expect trace_with([]) == """
      at exchange
        flat: ann pays ben 20,000.00 (20,000.00 from ann)
        terrace: ben pays cara 30,000.00 (20,000.00 from ann, 10,000.00 from ben)
        cottage: cara pays dev 25,000.00 (20,000.00 from ann, 5,000.00 from ben)
      on Fri 2027-03-19
        ann: 5,000.00 in hand + 180,000.00 mortgage - 1,500.00 debts - 180,000.00 to ben = 3,500.00 left over
        ben: 5,000.00 in hand + 180,000.00 from ann + 210,000.00 mortgage - 122,657.00 debts - 270,000.00 to cara = 2,343.00 left over
        cara: 25,000.00 in hand + 270,000.00 from ben - 225,000.00 to dev = 70,000.00 left over
        dev: 25,000.00 in hand + 225,000.00 from cara = 250,000.00 left over
    OK estimate
    """
}

test "a hole in a deposit is followed as far up as it matters" {
  traced = trace_with(["HOUSEHOLD ann 12000", "PRICE cottage 250000 22000"])
  expect traced.contains("(12,000.00 from ann, 8,000.00 MISSING from ann, 10,000.00 from ben)")
  expect traced.contains("cara pays dev 22,000.00 (12,000.00 from ann, 10,000.00 from ben)")
  expect traced.contains("180,000.00 to ben = 9,500.00 SHORT")
}

test "two sales can fund one purchase, whatever order they're entered in" {
  traced = trace_with(["HOUSEHOLD eve 90000", "SALE studio ben eve 80000 8000"])
  expect traced.contains("(20,000.00 from ann, 8,000.00 from eve, 2,000.00 from ben)")
  expect traced.contains("ben: 13,000.00 in hand + 180,000.00 from ann + 72,000.00 from eve +")
}

test "a sale may have no deposit" {
  expect trace_with(["PRICE cottage 250000 0"]).contains("cottage: cara pays dev no deposit\n")
}

type Coins = Int where 0 <= it <= 12

// Household number n buys from one with a lower number, so the chain may branch.
data Buyer { seller: u8, savings: Coins, deposit: Coins }
type Buyers = List<Buyer> where it.size <= 12

// Labels each pound of a buyer's deposit. Household 0 is the top, so buyer `at` is number at + 1.
fn coins_paid_by(at: Int, buyers: [Buyer]) -> List<Text> {
  var received = List<Text>()
  for below in at + 1..buyers.size {
    if Int(buyers[below].seller) % (below + 1) == at + 1 {
      received.append(coins_paid_by(below, buyers))
    }
  }

  buyer = buyers[at]
  purse = received.filter(coin => coin.starts_with("from"))
    + received.filter(coin => coin.starts_with("MISSING"))
    + List.filled(buyer.savings, "from h{at + 1}")
    + List.filled(buyer.deposit, "MISSING from h{at + 1}")
  purse.first_items(buyer.deposit)
}

test "TRACE agrees with passing labelled coins up the chain" (buyers: Buyers) {
  var chain = Chain()
  enter(edit chain, ["HOUSEHOLD h0 0"])
  for at, buyer in buyers { enter(edit chain, ["HOUSEHOLD h{at + 1} {buyer.savings}"]) }

  var expected = List<Text>()
  for at, buyer in reverse buyers {
    seller = "h{Int(buyer.seller) % (at + 1)}"
    enter(edit chain, ["SALE home-{at} {seller} h{at + 1} 99 {buyer.deposit}"])
    coins = coins_paid_by(at, buyers)
    parts = coins.chunks_by(coin => coin).map(pile => "{pile.size}.00 {pile[0]}").join(", ")
    paid: Text = if coins.is_empty() { "no deposit" } else { "{coins.size}.00 ({parts})" }
    expected.push("    home-{at}: h{at + 1} pays {seller} {paid}")
  }

  answer = ask(edit chain, "TRACE 2027-03-19")
  printed = answer.lines().filter(line => line.contains(" pays ")).map(line => copy line)
  expect printed.sorted() == expected.sorted()
}
