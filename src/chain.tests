import ./helpers { ask, enter, everyone, ready_sample, sample_with }

test "exchange mode begins only for a workable day, and comes before any permission" {
  var chain = sample_with([])
  expect ask(edit chain, "PERMIT ann 16 2h")
    == "ERR stage: there's no moving day until EXCHANGE names one"
  expect ask(edit chain, "EXCHANGE 2027-03-18")
    == "  cara (selling terrace, buying cottage): not available that day\nERR held: held up by cara"
  expect ask(edit chain, "STATUS") == "OK drafting"
  expect ask(edit chain, "EXCHANGE 2027-03-19") == "OK version 17, exchanging for Fri 2027-03-19"
  expect ask(edit chain, "STATEMENT ann")
    .ends_with("\nOK version 17, exchanging for Fri 2027-03-19")
  expect ask(edit chain, "STATEMENT ann 2027-03-24").ends_with("\nOK estimate")
}

test "a change cancels just the permissions that relied on it" {
  for (change, cancelled) in [
    ("PRICE terrace 299999.99", "ben, cara"),
    ("PRICE flat 200000 19000", "ann, ben"),
    ("DROP SALE cottage", "cara, dev"),
    ("OFFER ann county 180000 2027-03-30", "ann"),
    ("DEBT ben old-bank 120000 14.25 2027-03-02", "ben"),
    ("DATES cara 2027-03-24", "cara"),
    ("HOUSEHOLD dev 1", "dev"),
    ("EXCHANGE 2027-03-24", "ann, ben, cara, dev"),
  ] {
    var chain = ready_sample()
    expect ask(edit chain, change)
      .starts_with("  permissions cancelled: {cancelled}\nOK version 18")
    expect chain.permissions.keys() == everyone.filter(name => not cancelled.contains(name))
  }
}

test "entering the same price or day again cancels nothing" {
  var chain = ready_sample()
  enter(edit chain, ["PRICE flat 200000", "EXCHANGE 2027-03-19", "DEBT ben agent 2400.50"])
  expect chain == ready_sample()
}

test "changing a price back doesn't restore its permissions" {
  var chain = ready_sample()
  enter(edit chain, ["PRICE flat 199000", "PRICE flat 200000", "REVOKE dev"])
  expect ask(edit chain, "STATUS") == """
      cara: permission until 2027-03-01T11:00:00Z
      ann (buying flat): permission was cancelled by a change
      ben (selling flat, buying terrace): permission was cancelled by a change
      dev (selling cottage): no permission
    OK version 20, exchanging for Fri 2027-03-19, held up by ann, ben, dev
    """
}

test "a permission can't be given for terms that have since changed" {
  var chain = sample_with(["EXCHANGE 2027-03-19", "PRICE flat 201000"])
  expect ask(edit chain, "PERMIT ann 17 2h")
    == "ERR stale: the chain is at version 18, so check the terms with ann again"
}

test "a permission ends at the moment that it expires, and a new one replaces it" {
  var chain = ready_sample()
  expect ask(edit chain, "PERMIT dev 17 2027-03-01T11:00:00+01:00")
    == "OK dev: permission until 2027-03-01T10:00:00Z"
  expect ask(edit chain, "STATUS", 1h - 1ms).ends_with(", ready to commit")
  expect ask(edit chain, "STATUS", 1h)
    .contains("  dev (selling cottage): permission expired at 2027-03-01T10:00:00Z\n")
}

test "a permission needs a real time limit" {
  var chain = ready_sample()
  limit = each(
    "0s",
    "-1h",
    "19d",
    "999999999999d",
    "forever",
    "2027-03-01T09:00:00Z",
    "9999-12-31T23:59:59Z",
  )
  expect ask(edit chain, "PERMIT ann 17 {limit}").starts_with("ERR bad: ")
  expect chain == ready_sample()
}

test "a permission may last until London's midnight on moving day, in winter and summer" {
  (day, midnight, too_late) = each(
    ("2027-03-19", "2027-03-20T00:00:00Z", "2027-03-20T00:00:00.001Z"),
    ("2027-03-30", "2027-03-30T23:00:00Z", "2027-03-30T23:00:00.001Z"),
  )
  var chain = sample_with(["EXCHANGE {day}"])
  expect ask(edit chain, "PERMIT ann 17 {midnight}") == "OK ann: permission until {midnight}"
  expect ask(edit chain, "PERMIT ann 17 {too_late}")
    == "ERR bad: a permission has to expire after now, and no later than moving day"
}

test "after the cut-off, a permission can still be given until midnight, but commits nobody" {
  var chain = ready_sample()
  evening = 24h * 18 + 9h
  for name in everyone {
    expect ask(edit chain, "PERMIT {name} 17 6h", evening)
      == "OK {name}: permission until 2027-03-20T00:00:00Z"
  }

  expect ask(edit chain, "COMMIT 16", evening).starts_with("ERR stale: ")
  expect ask(edit chain, "COMMIT 17", evening)
    == "  it's too late to send money today\nERR held: held up"
}

test "committing binds every sale for one day, and gives each household its statement" {
  var chain = ready_sample()
  contracts = """
      contract: ann buys flat from ben for 200,000.00 on Fri 2027-03-19
      contract: ben buys terrace from cara for 300,000.00 on Fri 2027-03-19
      contract: cara buys cottage from dev for 250,000.00 on Fri 2027-03-19

    """
  ending = "OK committed at 2027-03-01T10:00:00Z for Fri 2027-03-19"

  answer = ask(edit chain, "COMMIT 17", 1h)
  statements = everyone.map(name => Text(ask(edit chain, "STATEMENT {name}").trim_suffix(ending)))
  expect answer == "{contracts}{statements.join("")}{ending}"
  expect ask(edit chain, "STATUS", 24h * 60) == "{contracts}{ending}"
}

test "one revoked or expired permission commits nobody" {
  var chain = ready_sample()
  enter(edit chain, [each("REVOKE dev", "PERMIT dev 17 1h")])
  expect ask(edit chain, "COMMIT {chain.version}", 1h).ends_with("\nERR held: held up by dev")
  expect chain.contracts().is_empty()
}

test "everyone's permission can't commit a buyer whose sale no longer pays for it" {
  var chain = ready_sample()
  enter(edit chain, ["PRICE flat 190000", "PERMIT ann 18 1h", "PERMIT ben 18 1h"])
  expect ask(edit chain, "COMMIT 18")
    == "  ben (selling flat, buying terrace): 7,657.00 short in all\nERR held: held up by ben"
}

test "a household that joins during exchange has to give its permission too" {
  var chain = ready_sample()
  enter(edit chain, [
    "HOUSEHOLD eve 0",
    "DATES eve 2027-03-19",
    "SALE barn eve dev 9 1",
    "PERMIT dev 20 1h",
  ])
  expect ask(edit chain, "COMMIT 20")
    == "  eve (selling barn): no permission\nERR held: held up by eve"
}

test "COMMIT is refused for its form, then the stage, then the version, and then the holdups" {
  var chain = sample_with([])
  expect ask(edit chain, each("COMMIT", "COMMIT 16 16")) == "ERR usage: COMMIT version"
  for version in ["twelve", "-1", "16.0", "99999999999999999999"] {
    expect ask(edit chain, "COMMIT {version}").starts_with("ERR bad: ")
  }

  for version in [7, 16] {
    expect ask(edit chain, "COMMIT {version}")
      == "ERR stage: there's no moving day until EXCHANGE names one"
  }

  enter(edit chain, ["EXCHANGE 2027-03-19"])
  expect ask(edit chain, "COMMIT 16")
    == "ERR stale: the chain is at version 17, so check the terms again"
  expect ask(edit chain, "COMMIT 17").ends_with("\nERR held: held up by ann, ben, cara, dev")
}

test "a committed chain refuses every change" {
  var chain = ready_sample()
  enter(edit chain, ["COMMIT 17"])
  line = each(
    "PRICE flat 199000",
    "EXCHANGE 2027-03-24",
    "PERMIT ann 17 1h",
    "REVOKE ann",
    "COMMIT 17",
    "COMMIT 5",
  )
  expect ask(edit chain, line) == "ERR stage: the chain is already committed"
}

test "a copy has no trace of a permission, whether it was live, expired or cancelled" {
  var original = ready_sample()
  enter(edit original, ["PERMIT dev 17 1h", "HOUSEHOLD ann 26,000"])
  var chain = original.redraft(0, [])
  enter(edit chain, ["EXCHANGE 2027-03-19"])
  expect ask(edit chain, "STATUS", 1h).count("): no permission\n") == everyone.size
}
