// Random chains and sessions, judged only by the text of the replies.
import ./helpers { ask, enter, is_ok, sample_with }

fn pence(figure: Str) -> Int {
  figure.replace(",", "").replace(".", "").to_int() else panic("that isn't an amount")
}

fn figure(pennies: Int) -> Text { "{pennies / 100}.{(pennies % 100).zero_pad(2)}" }

// ## Money

// A household that buys from one that was entered before it, so the chain may branch.
data Buyer { seller: u8, savings: u16, loan: u16, debt: u16, deposit: u16, balance: u16 }
type Buyers = List<Buyer> where 1 <= it.size <= 49

test "statements and holdups agree with moving the cash from purse to purse" (buyers: Buyers) {
  var chain = Chain()
  enter(edit chain, ["HOUSEHOLD h0 0", "DATES h0 2027-03-19"])

  var after_exchange: List<Int> = [0], after_move: List<Int> = [0], has_excess_loan = false
  for at, buyer in buyers {
    (name, seller) = ("h{at + 1}", Int(buyer.seller) % (at + 1))
    price = Int(buyer.deposit) + buyer.balance
    enter(edit chain, [
      "HOUSEHOLD {name} {figure(buyer.savings)}",
      "DATES {name} 2027-03-19",
      "OFFER {name} bank {figure(buyer.loan)} 2027-03-19",
      "DEBT {name} agent {figure(buyer.debt)}",
      "SALE home-{at} h{seller} {name} {figure(price)} {figure(buyer.deposit)}",
    ])

    after_exchange.push(Int(buyer.savings) - buyer.deposit)
    after_exchange[seller] += buyer.deposit
    after_move.push(Int(buyer.savings) + buyer.loan - buyer.debt - price)
    after_move[seller] += price
    if buyer.loan > price { has_excess_loan = true }
  }

  for number, purse in after_move { expect printed_surplus(edit chain, "h{number}") == purse }

  can_pay = (after_exchange + after_move).all(purse => purse >= 0)
  expect (ask(edit chain, "CHECK 2027-03-19") == "OK workable") == (can_pay and not has_excess_loan)
  expect ask(edit chain, "TRACE 2027-03-19").contains("MISSING")
    == after_exchange.any(purse => purse < 0)
}

// Reads a statement, checks that its lines balance, and returns what it says is left or short.
fn printed_surplus(edit chain: Chain, name: Str) -> Int {
  var net = 0, surplus = 0
  answer = ask(edit chain, "STATEMENT {name} 2027-03-19")
  for line in answer.lines() {
    amount = match line.words().list() {
      ["in", sum, ..] => pence(sum)
      ["out", sum, ..] => -pence(sum)
      else => continue
    }

    net += amount
    if line.contains("left over") or line.contains("SHORTFALL") { surplus -= amount }
  }

  expect net == 0
  surplus
}

type Coins = Int where 0 <= it <= 9

// A household in the middle of a chain, whose own buyer has plenty.
data Mover {
  savings: Coins,
  debt: Coins,
  loan: Coins,
  is_offer_in_date: Bool,
  sells_for: (Coins, Coins),  // The deposit and the balance.
  buys_for: (Coins, Coins),
}

fn shows_trouble(answer: Str) -> Bool {
  ["SHORT", "MISSING", "WARNING"].any(alarm => answer.contains(alarm))
}

test "figures look sound exactly when the household's money doesn't hold up the day" (
  mover: Mover,
) {
  (sale, purchase) = (mover.sells_for, mover.buys_for)
  var chain = Chain()
  enter(edit chain, [
    "HOUSEHOLD ann 99",
    "HOUSEHOLD ben {mover.savings}",
    "HOUSEHOLD cara 0",
    "DEBT ben agent {mover.debt}",
    "OFFER ben bank {mover.loan} 2027-03-{if mover.is_offer_in_date { 19 } else { 18 }}",
    "OFFER cara undrawn 99 2027-03-18",
    "SALE flat ben ann {sale.0 + sale.1} {sale.0}",
    "SALE terrace cara ben {purchase.0 + purchase.1} {purchase.0}",
  ])
  enter(edit chain, ["ann", "ben", "cara"].map(name => "DATES {name} 2027-03-19"))

  is_held_up = ask(edit chain, "CHECK 2027-03-19") != "OK workable"
  expect shows_trouble(ask(edit chain, "STATEMENT ben 2027-03-19")) == is_held_up
  expect shows_trouble(ask(edit chain, "TRACE 2027-03-19")) == is_held_up
}

// ## Permissions

type Party = ann | ben | cara | dev

table Home | buyer: Party | seller: Party | price: Int {
  flat     | :ann         | :ben          | 200_000
  terrace  | :ben         | :cara         | 300_000
  cottage  | :cara        | :dev          | 250_000
}

// Each change leaves the sample workable, so only permissions decide whether it commits.
type Step =
  | permit(Party)
  | permit_everyone
  | revoke(Party)
  | set_price(Home, is_raised: Bool)
  | set_day(is_later: Bool)
  | wait_an_hour

test "a chain commits exactly when everyone has agreed in time, since their last change" (
  steps: List<Step>,
) {
  var chain = sample_with(["EXCHANGE 2027-03-19"])
  var hour = 0, agreed_until = [0; 4], raised = [false; 3], day_is_later = false
  for step in steps {
    var lines = List<Text>()
    match step {
      :permit(party) => {
        lines.push("PERMIT {party.name} {chain.version} 2h")
        agreed_until[Int(party)] = hour + 2
      }
      :permit_everyone => {
        lines = Party.all.map(party => "PERMIT {party.name} {chain.version} 2h")
        agreed_until = [hour + 2; 4]
      }
      :revoke(party) => {
        lines.push("REVOKE {party.name}")
        agreed_until[Int(party)] = 0
      }
      :set_price(home, is_raised) => {
        lines.push("PRICE {home.name} {home.price + Int(is_raised)}")
        if replace(edit raised[Int(home)], is_raised) != is_raised {
          for party in [home.buyer, home.seller] { agreed_until[Int(party)] = 0 }
        }
      }
      :set_day(is_later) => {
        lines.push("EXCHANGE 2027-03-{if is_later { 24 } else { 19 }}")
        if replace(edit day_is_later, is_later) != is_later { agreed_until = [0; 4] }
      }
      :wait_an_hour => hour += 1
    }

    for line in lines { expect is_ok(ask(edit chain, line, 1h * hour)) }

    var trial = copy chain
    for other in [chain.version - 1, chain.version + 1] {
      expect ask(edit trial, "COMMIT {other}", 1h * hour).starts_with("ERR stale: ")
    }

    answer = ask(edit trial, "COMMIT {chain.version}", 1h * hour)
    expect is_ok(answer) == agreed_until.all(until => hour < until)
  }
}
