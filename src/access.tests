import ./helpers { ask, ask_as, enter, sample_with }
import ./protocol

// ## Handing a household over

test "ASSIGN raises the version, and cancels just that household's permission" {
  permits = ["ann", "ben", "cara", "dev"].map(name => "PERMIT {name} 17 2h")
  var chain = sample_with(["EXCHANGE 2027-03-19"] + permits)
  expect ask(edit chain, "ASSIGN ben quin") == "  permissions cancelled: ben\nOK version 18"
  expect ask_as(edit chain, "quin", "ASSIGN ben pat") == "OK version 19"
  expect ask(edit chain, "STATUS") == """
      ann: permission until 2027-03-01T11:00:00Z
      cara: permission until 2027-03-01T11:00:00Z
      dev: permission until 2027-03-01T11:00:00Z
      ben (selling flat, buying terrace): permission was cancelled by a change
    OK version 19, exchanging for Fri 2027-03-19, held up by ben
    """
}

test "naming a household's present conveyancer changes nothing" {
  var chain = sample_with(["ASSIGN ann quin", "EXCHANGE 2027-03-19", "PERMIT ben 18 2h"])
  _ = ask_as(edit chain, "quin", "PERMIT ann 18 2h")
  before = copy chain
  expect ask(edit chain, "ASSIGN ben pat") == "OK version 18"
  expect ask_as(edit chain, "quin", "ASSIGN ann quin") == "OK version 18"
  expect chain == before and chain.permissions.size == 2
}

test "ASSIGN is refused for the stage, then the household, and then the conveyancer" {
  var chain = sample_with(["EXCHANGE 2027-03-19"])
  expect ask(edit chain, "ASSIGN zed nobody") == "ERR missing: there's no household zed"
  expect ask(edit chain, "ASSIGN ann nobody") == "ERR missing: there's no such conveyancer"
  expect ask(edit chain, each("ASSIGN ann", "ASSIGN ann quin ros"))
    == "ERR usage: ASSIGN household conveyancer"

  enter(edit chain, ["ann", "ben", "cara", "dev"].map(name => "PERMIT {name} 17 2h"))
  enter(edit chain, ["COMMIT 17"])
  for names in ["ann quin", "ann pat", "ann nobody", "zed quin"] {
    expect ask(edit chain, "ASSIGN {names}") == "ERR stage: the chain is already committed"
  }
}

test "SHOW ends with the households that the lead doesn't act for" {
  var chain = sample_with(["ASSIGN dev ros", "ASSIGN ben sam", "ASSIGN ann quin"])
  _ = ask_as(edit chain, "sam", "ASSIGN ben pat")
  expect ask_as(edit chain, each("pat", "quin"), "SHOW")
    .ends_with(" 25,000.00\n  ASSIGN ann quin\n  ASSIGN dev ros\nOK 4 households, 3 sales")
}

test "a dropped household's entries and assignment go with it" {
  var chain =
    sample_with(["ASSIGN ann quin", "DROP SALE flat", "DROP HOUSEHOLD ann", "HOUSEHOLD ann 1,000"])
  shown = ask(edit chain, "SHOW")
  expect shown.contains("  HOUSEHOLD ann 1,000.00\n  SALE ") and not shown.contains("ASSIGN")
}

test "a conveyancer may be named in another case, unless that could mean two of them" {
  known: List<Text> = ["Quin & Co", "ROS", "ros", "sam"]
  cases: List<(Text, Text?)> = [
    ("quin & co", "Quin & Co"),
    ("ROS", "ROS"),
    ("ros", "ros"),
    ("Ros", none),
    ("SAM \r", "sam"),
    ("quin", none),
  ]
  for (typed, meant) in cases {
    expect protocol.parse(" assign  Ann\t{typed}", known) == :write(:command(:assign("ann", meant)))
  }
}
