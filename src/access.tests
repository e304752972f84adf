import ./helpers { ask, ask_as, conveyancers, enter, permits, ready_sample, sample_with }
import ./protocol

// ## Handing a household over

test "ASSIGN raises the version, and cancels just that household's permission" {
  var chain = ready_sample()
  expect ask(edit chain, "ASSIGN ben quin") == "  permissions cancelled: ben\nOK version 18"
  expect ask_as(edit chain, "quin", "ASSIGN ben pat") == "OK version 19"
  expect ask(edit chain, "STATUS") == """
      ann: permission until 2027-03-01T11:00:00Z
      cara: permission until 2027-03-01T11:00:00Z
      dev: permission until 2027-03-01T11:00:00Z
      ben (selling flat, buying terrace): permission was cancelled by a change
    OK version 19, exchanging for Fri 2027-03-19, held up by ben
    """
}

test "naming a household's present conveyancer changes nothing" {
  var chain = sample_with(["ASSIGN ann quin", "EXCHANGE 2027-03-19", "PERMIT ben 18 2h"])
  _ = ask_as(edit chain, "quin", "PERMIT ann 18 2h")
  before = copy chain
  expect ask(edit chain, "ASSIGN ben pat") == "OK version 18"
  expect ask_as(edit chain, "quin", "ASSIGN ann quin") == "OK version 18"
  expect chain == before and chain.permissions.size == 2
}

test "ASSIGN is refused for the stage, then the household, and then the conveyancer" {
  var chain = sample_with(["EXCHANGE 2027-03-19"])
  expect ask(edit chain, "ASSIGN zed nobody") == "ERR missing: there's no household zed"
  expect ask(edit chain, "ASSIGN ann nobody") == "ERR missing: there's no such conveyancer"
  expect ask(edit chain, each("ASSIGN ann", "ASSIGN ann quin ros"))
    == "ERR usage: ASSIGN household conveyancer"

  enter(edit chain, permits(17) + ["COMMIT 17"])
  for names in ["ann quin", "ann pat", "ann nobody", "zed quin"] {
    expect ask(edit chain, "ASSIGN {names}") == "ERR stage: the chain is already committed"
  }
}

test "SHOW ends with the households that the lead doesn't act for" {
  var chain = sample_with(["ASSIGN dev ros", "ASSIGN ben sam", "ASSIGN ann quin"])
  _ = ask_as(edit chain, "sam", "ASSIGN ben pat")
  expect ask_as(edit chain, each("pat", "quin"), "SHOW")
    .ends_with(" 25,000.00\n  ASSIGN ann quin\n  ASSIGN dev ros\nOK 4 households, 3 sales")
}

test "a dropped household's entries and assignment go with it" {
  var chain =
    sample_with(["ASSIGN ann quin", "DROP SALE flat", "DROP HOUSEHOLD ann", "HOUSEHOLD ann 1,000"])
  shown = ask(edit chain, "SHOW")
  expect shown.contains("  HOUSEHOLD ann 1,000.00\n  SALE ") and not shown.contains("ASSIGN")
}

test "a conveyancer may be named in another case, unless that could mean two of them" {
  known: List<Text> = ["Quin & Co", "ROS", "ros", "sam"]
  cases: List<(Text, Text?)> = [
    ("quin & co", "Quin & Co"),
    ("ROS", "ROS"),
    ("ros", "ros"),
    ("Ros", none),
    ("SAM \r", "sam"),
    ("quin", none),
  ]
  for (typed, meant) in cases {
    expect protocol.parse(protocol.Line(" assign  Ann\t{typed}"), known)
      == :write(:command(:assign("ann", meant)))
  }
}

test "a lead is named exactly, even with spaces or a slash" {
  lead: Text = each("Quin & Co", "quin & co", "R/S", "r/s")
  expect protocol.parse(protocol.Line("OPEN {lead}/Elm"), ["Quin & Co", "R/S"])
    == :read(:open(protocol.Address { lead, name: "elm" }))
}

// ## Who may do what

// Each line, and who may give it when Quin acts for Ann, Ros for Ben, and Sam for Cara and Dev.
const rights: List<(Text, Text)> = [
  ("HOUSEHOLD ben 1", "ros"),
  ("HOUSEHOLD ben 15,000", "ros"),
  ("OFFER ben bank 1 2027-03-19", "ros"),
  ("DEBT ben van 1", "ros"),
  ("DATES ben 2027-03-19", "ros"),
  ("DROP OFFER ben", "ros"),
  ("DROP OFFER cara", "sam"),
  ("DROP DEBT ben agent", "ros"),
  ("DROP DEBT ben nobody", "ros"),
  ("STATEMENT ben", "ros"),
  ("STATEMENT ben 2027-03-24", "ros"),
  ("PERMIT ben 21 2h", "ros"),
  ("PERMIT ben 1 0s", "ros"),
  ("REVOKE ben", "ros"),
  ("ASSIGN ben ros", "ros"),
  ("ASSIGN ben pat", "ros"),
  ("ASSIGN ben nobody", "ros"),
  ("HOUSEHOLD eve 0", "pat"),
  ("SALE barn ben ann 9 1", "pat"),
  ("DROP SALE flat", "pat"),
  ("DROP SALE barn", "pat"),
  ("DROP HOUSEHOLD ben", "pat"),
  ("DROP HOUSEHOLD zed", "pat"),
  ("EXCHANGE 2027-03-24", "pat"),
  ("COMMIT 21", "pat"),
  ("COMMIT 1", "pat"),
  ("PRICE flat 199,000", "pat quin ros"),
  ("PRICE flat 1 2", "pat quin ros"),
  ("PRICE cottage 250,000", "pat sam"),
  ("SHOW", "pat quin ros sam"),
  ("DAYS", "pat quin ros sam"),
  ("CHECK 2027-03-19", "pat quin ros sam"),
  ("TRACE", "pat quin ros sam"),
  ("STATUS", "pat quin ros sam"),
]

const clients: List<(Text, Text)> = [
  ("ann", "quin"),
  ("ben", "ros"),
  ("cara", "sam"),
  ("dev", "sam"),
]

type Stage = drafting | exchanging | committed

fn handed_out(stage: Stage) -> Chain {
  var chain = sample_with(clients.map(((name, firm)) => "ASSIGN {name} {firm}"))
  if stage is :drafting { return chain }
  enter(edit chain, ["EXCHANGE 2027-03-19"])
  for (name, firm) in clients { _ = ask_as(edit chain, firm, "PERMIT {name} 21 2h") }
  if stage is :committed { enter(edit chain, ["COMMIT 21"]) }
  chain
}

test "at every stage, a command is denied to just those who may not give it" {
  before = handed_out(each(Stage.all))
  for (line, allowed) in rights {
    for firm in conveyancers {
      var chain = copy before
      is_denied = ask_as(edit chain, firm, line).starts_with("ERR denied: ")
      expect (line, firm, is_denied) == (line, firm, not allowed.contains(firm))
      expect not is_denied or chain == before
    }
  }
}

test "REVOKE is refused as PERMIT is: for who is asking, then the stage, and then the household" {
  (stage, name, code) = each(
    (Stage.drafting, "ben", "denied"),
    (Stage.drafting, "ann", "stage"),
    (Stage.drafting, "zed", "stage"),
    (Stage.exchanging, "zed", "missing"),
    (Stage.committed, "ben", "denied"),
    (Stage.committed, "zed", "stage"),
  )
  var chain = handed_out(stage)
  answer = ask_as(edit chain, "quin", "REVOKE {name}")
  expect answer.starts_with("ERR {code}: ")
  expect answer == ask_as(edit chain, "quin", "PERMIT {name} {chain.version} 2h")
}

test "a malformed command, or one for a household or a sale that isn't there, isn't denied" {
  var chain = handed_out(:exchanging)
  for (line, code) in [
    ("COMMIT", "usage"),
    ("HOUSEHOLD ben 1,0", "bad"),
    ("OFFER zed bank 1 2027-03-19", "missing"),
    ("STATEMENT zed", "missing"),
    ("PERMIT zed 21 2h", "missing"),
    ("ASSIGN zed quin", "missing"),
    ("PRICE barn 1", "missing"),
  ] {
    expect ask_as(edit chain, "quin", line).starts_with("ERR {code}: ")
  }
}
