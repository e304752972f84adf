import ./helpers { ask, permits, sample_with }

// The figures here were worked out by hand.
test "a statement for the middle of a chain" {
  var chain = sample_with([])
  expect ask(edit chain, "STATEMENT ben 2027-03-19") == """
      statement for ben, moving on Fri 2027-03-19
        in        15,000.00  savings
        in       210,000.00  mortgage from northern
        in        20,000.00  deposit on flat, ann to ben
        in       180,000.00  balance on flat, ann to ben
        out       30,000.00  deposit on terrace, ben to cara
        out      270,000.00  balance on terrace, ben to cara
        out      120,256.50  owed to old-bank
        out        2,400.50  owed to agent
        out        2,343.00  left over
        total in 425,000.00, total out 425,000.00
    OK estimate
    """
}

test "a penny short is a shortfall, and exactly enough isn't" {
  var exact = sample_with(["HOUSEHOLD ann 21500"]), short = sample_with(["HOUSEHOLD ann 21499.99"])
  expect ask(edit exact, "STATEMENT ann 2027-03-19").contains("out            0.00  left over")
  expect ask(edit short, "STATEMENT ann 2027-03-19").contains("in             0.01  SHORTFALL")
}

test "a household that buys nothing doesn't draw its mortgage" {
  var chain = sample_with(["OFFER dev county 1000 2027-12-31"])
  expect ask(edit chain, "STATEMENT dev 2027-03-19").contains("total in 250,000.00,")
}

test "an offer that has expired is still on a statement, but nobody is committed to it" {
  var chain =
    sample_with(["EXCHANGE 2027-03-19", "OFFER ann county 180000 2027-03-18"] + permits(18))
  expect ask(edit chain, "STATEMENT ann").contains("in       180,000.00  mortgage from county\n")
  expect ask(edit chain, "COMMIT 18") == """
      ann (buying flat): the offer from county is good only until 2027-03-18
    ERR held: held up by ann
    """
}

test "figures that count on money that won't be there say so" {
  (savings, offer, warning) = each(
    ("12,000", "190,000 2027-03-31", "8,000.00 short of the deposit"),
    ("25,000", "180,000 2027-03-18", "the offer from county is good only until 2027-03-18"),
    ("25,000", "280,000 2027-03-31", "the offer from county is for more than the price"),
  )
  var chain =
    sample_with(["EXCHANGE 2027-03-19", "HOUSEHOLD ann {savings}", "OFFER ann county {offer}"])
  expect ask(edit chain, "STATEMENT ann").contains("\n    WARNING: {warning}\nOK version ")
  expect ask(edit chain, "TRACE").contains(" left over\n      WARNING: {warning}\n    ben: ")
}

test "the largest debts fit, at the end of the calendar" {
  var chain = sample_with(List.filled_by(20, i => "DEBT dev c{i} 1000000000 1000000000 0000-01-01"))
  expect ask(edit chain, "STATEMENT dev 9999-12-31").contains("total out 73,048,500,000,000,000.00")
}
