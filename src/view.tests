import ./chain { Chain }
import ./helpers { ask, ask_as, enter, sample_with }

// The sample after these lines, with Quin acting for Ann.
fn quin_has_ann(lines: [Text]) -> Chain { sample_with(lines + ["ASSIGN ann quin"]) }

test "SHOW gives just the dates of another's household" {
  var chain = quin_has_ann([])
  expect ask_as(edit chain, "quin", "SHOW") == """
      HOUSEHOLD ann 25,000.00
      OFFER ann county 180,000.00 2027-03-31
      DEBT ann legal-fees 1,500.00
      DATES ann 2027-03-15..2027-04-30
      HOUSEHOLD ben private
      DATES ben 2027-03-17..2027-04-09
      HOUSEHOLD cara private
      DATES cara 2027-03-19 2027-03-24..2027-04-30
      HOUSEHOLD dev private
      DATES dev 2027-03-01..2027-12-31
      SALE flat ben ann 200,000.00 20,000.00
      SALE terrace cara ben 300,000.00 30,000.00
      SALE cottage dev cara 250,000.00 25,000.00
      ASSIGN ann quin
    OK 4 households, 3 sales
    """
  expect ask(edit chain, "SHOW")
    .starts_with("  HOUSEHOLD ann private\n  DATES ann 2027-03-15..2027-04-30\n  HOUSEHOLD ben 15,")
}

test "any of another's money holdups, or all of them, read as one" {
  changes = each(
    "OFFER ann county 180000 2027-03-18",
    "OFFER ann county 200000.01 2027-03-19",
    "PRICE flat 200000 25000.01",
    "DEBT ann van 3500.01",
    "OFFER ann county 200001 2027-03-18; HOUSEHOLD ann 0",
  )
  var chain = sample_with(["EXCHANGE 2027-03-19"])
  enter(edit chain, changes.split(';').map(line => Text(line)) + ["ASSIGN ann quin"])

  holdup = "  ann (buying flat): funds aren't ready\n"
  expect ask(edit chain, "CHECK 2027-03-19") == "{holdup}OK held up by ann"
  expect ask(edit chain, "EXCHANGE 2027-03-19") == "{holdup}ERR held: held up by ann"
  for line in ["STATUS", "COMMIT {chain.version}"] {
    expect ask(edit chain, line).starts_with("{holdup}  ann (buying flat): no permission\n")
  }

  expect ask(edit chain, "TRACE").contains("  ann: private\n      WARNING: funds aren't ready\n")
  expect not ask_as(edit chain, "quin", "CHECK 2027-03-19").contains("funds")
}

test "another's dates still hold up a day in their own words" {
  var chain = quin_has_ann(["DATES ann 2027-03-19"])
  expect ask(edit chain, "CHECK 2027-04-01") == """
      ann (buying flat): not available that day
      ann (buying flat): funds aren't ready
    OK held up by ann
    """
}

test "DAYS explains its closest day by the holdups that the caller sees" {
  var chain = quin_has_ann(["HOUSEHOLD ann 0", "DATES cara 2027-04-01..2027-04-30"])
  expect ask(edit chain, "DAYS") == """
      the closest is Thu 2027-04-01, held up by ann
      ann (buying flat): funds aren't ready
    OK 0 workable days in the year from 2027-03-01
    """
  expect ask_as(edit chain, "quin", "DAYS").count("ann (buying flat): ") == 3
}

test "TRACE follows another's deposit as though its savings were ample" {
  var chain = quin_has_ann(["HOUSEHOLD ann 12000", "HOUSEHOLD ben 9000"])
  expect ask_as(edit chain, "quin", "TRACE 2027-03-19") == """
      at exchange
        flat: ann pays ben 20,000.00 (12,000.00 from ann, 8,000.00 MISSING from ann)
        terrace: ben pays cara 30,000.00 (12,000.00 from ann, 8,000.00 MISSING from ann, 10,000.00 from ben)
        cottage: cara pays dev 25,000.00 (12,000.00 from ann, 10,000.00 from ben, 3,000.00 MISSING from ann)
      on Fri 2027-03-19
        ann: -8,000.00 in hand + 180,000.00 mortgage - 1,500.00 debts - 180,000.00 to ben = 9,500.00 SHORT
          WARNING: 8,000.00 short of the deposit
        ben: private
          WARNING: funds aren't ready
        cara: private
        dev: private
    OK estimate
    """
  expect ask(edit chain, "TRACE 2027-03-19")
    .contains("30,000.00 (20,000.00 from ann, 9,000.00 from ben, 1,000.00 MISSING from ben)\n")
}

test "the largest deposit isn't called missing from another's household" {
  var chain = quin_has_ann(["PRICE flat 1,000,000,000 1,000,000,000"])
  expect ask(edit chain, "TRACE 2027-03-19").contains(" (1,000,000,000.00 from ann)\n")
}

test "COMMIT prints every contract, and just the lead's own statements" {
  var chain = quin_has_ann(["ASSIGN dev quin", "EXCHANGE 2027-03-19"])
  for name in ["ann", "dev"] { _ = ask_as(edit chain, "quin", "PERMIT {name} 19 2h") }
  enter(edit chain, ["PERMIT ben 19 2h", "PERMIT cara 19 2h"])

  answer = ask(edit chain, "COMMIT 19")
  ending = "OK committed at 2027-03-01T09:00:00Z for Fri 2027-03-19"
  parts = ["STATUS", "STATEMENT ben", "STATEMENT cara"].map(line => ask(edit chain, line))
  expect answer == "{parts.join("").replace(ending, "")}{ending}"
  expect answer.count("contract: ") == 3
}

// ## Two chains that differ only in what's private

type Coins = Int where 0 <= it <= 9

data Finances { savings: Coins, loan: Coins?, is_offer_in_date: Bool, debt: Coins?, daily: Coins }

// Ben is in the middle, and Quin acts for him. Everyone can move on 19 March and no other day.
fn with_ben(finances: Finances) -> Chain {
  var chain = Chain()
  enter(edit chain, ["HOUSEHOLD ann 99", "HOUSEHOLD ben 99", "HOUSEHOLD cara 0"])
  enter(edit chain, ["ann", "ben", "cara"].map(name => "DATES {name} 2027-03-19"))
  enter(edit chain, [
    "SALE flat ben ann 9 1",
    "SALE terrace cara ben 7 4",
    "EXCHANGE 2027-03-19",
    "HOUSEHOLD ben {finances.savings}",
    "OFFER ben first 0 2027-03-19",
    "DEBT ben first 0",
  ])

  // Each choice is one change, so that the versions agree.
  expires = if finances.is_offer_in_date { 19 } else { 18 }
  enter(edit chain, [
    finances.loan.map(loan => "OFFER ben bank {loan} 2027-03-{expires}") else "DROP OFFER ben",
    finances.debt.map(debt => "DEBT ben van {debt} {finances.daily} 2027-03-18")
      else "DROP DEBT ben first",
    "ASSIGN ben quin",
  ])
  _ = ask_as(edit chain, "quin", "PERMIT ben 15 2h")
  chain
}

fn replies_to_the_lead(take chain: Chain) -> List<Text> {
  lines = [
    "SHOW",
    "DAYS",
    "CHECK 2027-03-19",
    "TRACE",
    "STATUS",
    "STATEMENT ann",
    "STATEMENT ben",
    "HOUSEHOLD ben 5",
    "DROP OFFER ben",
    "DROP DEBT ben van",
    "EXCHANGE 2027-03-19",
    "COMMIT 15",
    "PERMIT ann 15 2h",
    "PERMIT cara 15 2h",
    "COMMIT 15",
    "STATUS",
    "DROP HOUSEHOLD ben",
  ]
  lines.map(line => ask(edit chain, line))
}

test "the lead learns of another's finances only whether they're ready" (finances: Finances) {
  var chain = with_ben(finances)
  is_ready = ask_as(edit chain, "quin", "CHECK 2027-03-19") == "OK workable"
  savings = if is_ready { 9 } else { 0 }
  twin = with_ben(Finances { savings, loan: none, is_offer_in_date: true, debt: none, daily: 0 })

  replies = replies_to_the_lead(chain)
  expect replies == replies_to_the_lead(twin)
  expect replies.any(reply => reply.contains("OK committed")) == is_ready
}
