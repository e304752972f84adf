// Several firms work on one chain, and each acts for its own households.
import server/scenarios
import ./console {
  expect_refused, left_over, restart, send, send_all, set_clock, sign_in, sign_in_and_open,
  with_server,
}
import ./samples { elm_road_entries, no_elm_road, share_elm_road, share_elm_road_draft_three_ways }

with scenarios

test "a household is handed to a known firm by its own, and that lets just that firm in" {
  with_server(() => {
    for firm in ["pat", "quin", "ros", "sam"] { sign_in(firm, firm) }
    expect send("sam", "OPEN pat/elm-road") == no_elm_road
    expect send("sam", "DISCARD pat/elm-road") == no_elm_road

    send_all("pat", elm_road_entries)
    expect send("pat", "ASSIGN ann quin") == "OK version 12"
    expect send("pat", "ASSIGN cara ros") == "OK version 13"
    expect_refused("pat", "missing", ["ASSIGN ben nobody"])
    expect_refused("pat", "denied", ["ASSIGN ann pat"])
    expect send("pat", "ASSIGN ben pat") == "OK version 13"
    expect send("quin", "CHAINS") == "  pat/elm-road: drafting\nOK 1 chain"
    expect_refused("quin", "missing", ["OPEN elm-road"])
    for firm in ["quin", "ros"] { send_all(firm, ["OPEN pat/elm-road"]) }
    expect send("sam", "OPEN pat/elm-road") == no_elm_road
    expect send("sam", "DISCARD pat/elm-road") == no_elm_road
  })
}

test "a firm can't see or change the finances of another's household, or do the lead's work" {
  with_server(() => {
    share_elm_road_draft_three_ways()
    expect send("quin", "SHOW") == """
        HOUSEHOLD ann 25,000.00
        OFFER ann county 180,000.00 2027-03-31
        DATES ann 2027-03-15..2027-04-30
        HOUSEHOLD ben private
        DATES ben 2027-03-17..2027-04-09
        HOUSEHOLD cara private
        DATES cara 2027-03-19 2027-03-24..2027-04-30
        SALE flat ben ann 200,000.00 20,000.00
        SALE terrace cara ben 300,000.00 30,000.00
        ASSIGN ann quin
        ASSIGN cara ros
      OK 3 households, 2 sales
      """
    expect_refused("quin", "denied", [
      "STATEMENT ben 2027-03-19",
      "DROP OFFER ben",
      "DROP OFFER cara",
      "HOUSEHOLD dev 0",
      "PRICE terrace 290,000",
      "EXCHANGE 2027-03-19",
      "DISCARD pat/elm-road",
    ])
    expect_refused("pat", "denied", ["HOUSEHOLD ann 25,000"])
  })
}

test "a denial says who may give the command, and comes before any refusal but a malformed one" {
  with_server(() => {
    share_elm_road(:drafted)
    expect send("quin", "PRICE terrace 1 2")
      == "ERR denied: only the lead, or the buyer's or seller's conveyancer, may do that"
    expect send("quin", "DROP OFFER ben") == "ERR denied: only pat acts for ben"
    expect_refused("quin", "bad", ["SALE barn ben ann 1 2"])
  })
}

test "only its own firm is told how a household is short" {
  with_server(() => {
    share_elm_road_draft_three_ways()
    expect send("quin", "HOUSEHOLD ann 15,000") == "OK version 14"
    expect send("quin", "CHECK 2027-04-01") == """
        ann (buying flat): the offer from county is good only until 2027-03-31
        ann (buying flat): 5,000.00 short of the deposit
        ann (buying flat): 5,000.00 short in all
      OK held up by ann
      """
    expect send("pat", "CHECK 2027-04-01")
      == "  ann (buying flat): funds aren't ready\nOK held up by ann"
    expect send("quin", "TRACE 2027-03-19")
      .contains("flat: ann pays ben 20,000.00 (15,000.00 from ann, 5,000.00 MISSING from ann)\n")
    expect send("ros", "TRACE 2027-03-19") == """
        at exchange
          flat: ann pays ben 20,000.00 (20,000.00 from ann)
          terrace: ben pays cara 30,000.00 (20,000.00 from ann, 10,000.00 from ben)
        on Fri 2027-03-19
          ann: private
            WARNING: funds aren't ready
          ben: private
          cara: 30,000.00 in hand + 270,000.00 from ben = 300,000.00 left over
      OK estimate
      """
    expect send("quin", "HOUSEHOLD ann 25,000") == "OK version 15"
    expect send("pat", "EXCHANGE 2027-03-19").starts_with("OK version 16, ")
  })
}

test "three firms take one chain from its first entries to commitment" {
  with_server(() => {
    set_clock("2027-03-01T10:00:00Z")
    share_elm_road_draft_three_ways()

    // Only its own firm permits a household, and a price cut cancels two of the permissions.
    expect send("pat", "EXCHANGE 2027-03-19").starts_with("OK version 14, ")
    expect_refused("pat", "denied", ["PERMIT ann 14 2h"])
    for (firm, name) in [("quin", "ann"), ("pat", "ben"), ("ros", "cara")] {
      send_all(firm, ["PERMIT {name} 14 2h"])
    }

    expect_refused("ros", "denied", ["COMMIT 14", "REVOKE ann"])
    send_all("ros", ["OPEN pat/elm-road"])
    expect send("quin", "PRICE flat 195,000") == "  permissions cancelled: ann, ben\nOK version 15"
    expect send("pat", "STATUS")
      .contains("ben (selling flat, buying terrace): 256.50 short in all\n")
    expect send("quin", "STATUS")
      .contains("ben (selling flat, buying terrace): funds aren't ready\n")

    // They split the difference, but Ros hands Cara on to Quin.
    expect send("pat", "PRICE flat 197,500") == "OK version 16"
    send_all("quin", ["PERMIT ann 16 2h"])
    send_all("pat", ["PERMIT ben 16 2h"])
    sign_in_and_open("laptop", "pat/elm-road", "ros")
    expect send("ros", "ASSIGN cara quin") == "  permissions cancelled: cara\nOK version 17"
    for desk in ["ros", "laptop"] { expect send(desk, "STATUS") == no_elm_road }
    expect send("ros", "CHAINS") == "OK 0 chains"
    expect send("pat", "COMMIT 17").ends_with("\nERR held: held up by cara")

    restart()
    for firm in ["pat", "quin"] {
      sign_in("{firm}-again", firm)
      send_all("{firm}-again", ["OPEN pat/elm-road"])
    }

    expect send("quin-again", "CHAINS")
      == "  pat/elm-road: version 17, exchanging for Fri 2027-03-19\nOK 1 chain"
    send_all("quin-again", ["PERMIT cara 17 2h"])
    answer = send("pat-again", "COMMIT 17")
    expect answer.count("contract: ") == 2 and left_over(answer) == ["2,243.50"]
    expect left_over(send("quin-again", "STATEMENT ann")) == ["7,500.00"]
    expect left_over(send("quin-again", "STATEMENT cara")) == ["300,000.00"]
    expect_refused("quin-again", "stage", ["ASSIGN ann pat"])
    expect_refused("pat-again", "denied", ["ASSIGN ann pat"])
  })
}

test "whoever ceases to act loses the chain at once, and can't tell if it's still there" {
  (firm, lines) = each(
    ("quin", "ASSIGN ann ros"),
    ("pat", "DROP SALE flat; DROP HOUSEHOLD ann; HOUSEHOLD ann 1,000"),
    ("pat", "DISCARD elm-road"),
    ("pat", "DISCARD elm-road; NEW elm-road"),
  )
  with_server(() => {
    share_elm_road(:drafted)
    sign_in_and_open("laptop", "pat/elm-road", "quin")
    for line in lines.split(';') { send_all(firm, [line]) }
    for desk in ["quin", "laptop"] {
      for line in ["STATUS", "HOUSEHOLD ann 1", "COMMIT 1", "OPEN pat/elm-road"] {
        expect send(desk, line) == no_elm_road
      }

      expect send(desk, "CHAINS") == "OK 0 chains"
    }
  })
}

test "a firm that's given a household again carries on with the chain that it had open" {
  with_server(() => {
    share_elm_road(:drafted)
    expect send("quin", "ASSIGN ann pat") == "OK version 13"
    expect send("quin", "SHOW") == no_elm_road
    expect send("pat", "ASSIGN cara quin") == "OK version 14"
    shown = send("quin", "SHOW")
    expect shown.contains("  HOUSEHOLD ann private\n") and shown.contains("  HOUSEHOLD cara 0.00\n")
  })
}
