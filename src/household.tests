import ./helpers { ask, enter, march, sample_with }

test "interest runs from the day after the quote" {
  debt = Debt {
    creditor: "bank",
    amount: 100,
    interest: Interest { daily: 0.25, as_of: march(10) },
  }

  expect [9, 10, 11, 31].map(day => debt.due_on(march(day)).text())
    == ["100.00", "100.00", "100.25", "105.25"]
}

test "a household is available on both ends of a span, in whatever order they're given" {
  chain = sample_with(["DATES ann 2027-03-20 2027-03-03..2027-03-05 2027-03-04"])
  ann = chain.plan.households.get("ann") else panic("Ann is in the sample")
  expect march(1).through(march(31)).filter(day => ann.is_available(day))
    == [3, 4, 5, 20].map(day => march(day))
}

test "entering an offer, a debt or dates again replaces them" {
  var chain =
    sample_with(["OFFER ben other 1 2027-04-01", "DEBT ben agent 1", "DATES ben 2027-04-01"])
  enter(edit chain, [
    "OFFER ben northern 210000 2027-06-30",
    "DEBT ben agent 2400.50",
    "DATES ben 2027-03-17..2027-04-09",
  ])
  expect chain.plan == sample_with([]).plan
}

test "an offer or a debt can be dropped once" {
  var chain = sample_with(["DROP OFFER ben", "DROP DEBT ben agent"])
  expect ask(edit chain, "DROP OFFER ben") == "ERR missing: there's no mortgage offer"
  expect ask(edit chain, "DROP DEBT ben agent") == "ERR missing: there's no debt to agent"
  expect ask(edit chain, "SHOW").contains("DEBT ben old-bank")
}

test "bad days, unknown households and too many debts are refused" {
  var chain = sample_with(List.filled_by(20, i => "DEBT dev c{i} 1"))
  for (line, why) in [
    ("DEBT dev another 1", "full: a household may have 20 debts"),
    ("DATES eve 2027-03-01", "missing: there's no household eve"),
    ("DATES ann 2027-02-29", "bad: a day is a real date, like 2027-03-19"),
    ("DATES ann 2027-03-01..", "bad: a day is a real date, like 2027-03-19"),
    ("DATES ann 2027-03-02..2027-03-01", "bad: a span can't end before it begins"),
  ] {
    expect ask(edit chain, line) == "ERR {why}"
  }
}
