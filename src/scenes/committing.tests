// What a chain waits for, the version that it commits at, and the times at which it may.
import server/scenarios { move_clock }
import ../helpers { sample }
import ./console {
  expect_refused, left_over, restart, send, send_all, set_clock, sign_in, sign_in_and_open,
  with_server,
}
import ./samples { elm_road_is_ready, enter_elm, enter_elm_road }

with scenarios

// ## Stages

test "a household that's in no sale holds up a draft, which has no day to draw figures for" {
  with_server(() => {
    enter_elm_road("desk", :drafted)
    send_all("desk", ["HOUSEHOLD dev 0"])
    expect send("desk", "CHECK 2027-03-19") == """
        no sale joins the parts of the chain that end with cara, dev
        dev (in no sale): not available that day
      OK held up by dev
      """
    expect_refused("desk", "stage", ["TRACE", "STATEMENT ann"])
    expect_refused("desk", "missing", ["STATEMENT zed"])
  })
}

test "a permission that has expired, and then has its terms changed, reads as cancelled" {
  with_server(() => {
    enter_elm_road("desk", :exchanging)
    set_clock("2027-03-01T10:00:00Z")
    expect send("desk", "PERMIT ann 12 1h30m") == "OK ann: permission until 2027-03-01T11:30:00Z"
    set_clock("2027-03-01T12:00:00Z")
    expect send("desk", "STATUS")
      .starts_with("  ann (buying flat): permission expired at 2027-03-01T11:30:00Z\n")
    expect send("desk", "PRICE flat 201,000") == "  permissions cancelled: ann\nOK version 13"
    expect send("desk", "STATUS") == """
        ann (buying flat): permission was cancelled by a change
        ben (selling flat, buying terrace): no permission
        cara (selling terrace): no permission
      OK version 13, exchanging for Fri 2027-03-19, held up by ann, ben, cara
      """
  })
}

test "in a committed chain, a change that doesn't fit is refused for that before the stage" {
  with_server(() => {
    enter_elm_road("desk", :ready)
    send_all("desk", ["COMMIT 12"])
    expect_refused("desk", "bad", ["PRICE flat 1"])
    expect_refused("desk", "missing", ["DROP SALE barn"])
    expect_refused("desk", "stage", ["PRICE flat 200,000"])
    expect send("desk", "STATUS").count("  contract: ") == 2
  })
}

// ## Versions

test "a COMMIT that's pasted behind a mistyped price doesn't bind anyone at the old price" {
  commit = each("COMMIT", "COMMIT 13")
  with_server(() => {
    enter_elm_road("desk", :ready)
    _ = send("desk", "PRICE flat 197,50\nPERMIT ann 13 2h\nPERMIT ben 13 2h\n{commit}")
    expect send("desk", "STATUS").ends_with(elm_road_is_ready)
  })
}

test "COMMIT quotes the latest version, and can be repeated after a lost reply" {
  with_server(() => {
    enter_elm_road("desk", :ready)
    for (line, code) in [
      ("PRICE flat 197,50", "bad"),
      ("PERMIT ann 13 2h", "stale"),
      ("PERMIT ben 13 2h", "stale"),
      ("COMMIT 13", "stale"),
      ("COMMIT", "usage"),
      ("COMMIT twelve", "bad"),
      ("COMMIT 11", "stale"),
    ] {
      expect send("desk", line).starts_with("ERR {code}: ")
    }

    expect send("desk", "STATUS").ends_with(elm_road_is_ready)
    expect send("desk", "PRICE flat 197,500").ends_with("\nOK version 13")
    expect send("desk", "COMMIT 12").starts_with("ERR stale: the chain is at version 13,")
    expect send("desk", "COMMIT 13").ends_with("\nERR held: held up by ann, ben")
    send_all("desk", ["PERMIT ann 13 2h", "PERMIT ben 13 2h"])

    answer = send("desk", "COMMIT 13")
    expect answer.starts_with("  contract: ann buys flat from ben for 197,500.00 ")
    expect left_over(answer) == ["7,500.00", "2,243.50", "300,000.00"]

    for line in ["COMMIT 13", "COMMIT 5"] {
      expect send("desk", line) == "ERR stage: the chain is already committed"
    }

    send_all("desk", ["NEW ash"])
    expect send("desk", "COMMIT 7").starts_with("ERR stage: ")
  })
}

test "agreeing to a discarded chain's statement doesn't permit the chain that took its name" {
  with_server(() => {
    enter_elm("desk", :exchanging)
    expect send("desk", "STATEMENT ann").contains("\nOK version 17, ")

    // While Ann thinks it over, a colleague enters the chain again, with her price 3,000 higher.
    sign_in("colleague")
    send_all("colleague", ["DISCARD elm"])
    restart()
    sign_in("after")
    dearer = sample.map(line => line.replace("ann 200,000", "ann 203,000"))
    send_all("after", ["NEW elm"] + dearer + ["EXCHANGE 2027-03-19"])

    sign_in_and_open("later", "elm")
    expect send("later", "PERMIT ann 17 2h").starts_with("ERR stale: ")
    expect send("later", "STATEMENT ann").contains("\nOK version 35, ")
    send_all("later", ["PERMIT ann 35 2h"])
  })
}

// ## Moving day, and its cut-off

const too_late = "  it's too late to send money today\n"

test "from 17:00, a chain can't commit for today, but keeps its version and permissions" {
  with_server(() => {
    set_clock("2027-03-19T16:00:00Z")
    enter_elm_road("desk", :ready)
    set_clock("2027-03-19T17:00:00Z")
    for line in ["COMMIT 12", "EXCHANGE 2027-03-19"] {
      expect send("desk", line) == "{too_late}ERR held: held up"
    }

    expect send("desk", "CHECK 2027-03-19") == "{too_late}OK held up"

    status = send("desk", "STATUS")
    expect status.count(": permission until ") == 3
    expect status.ends_with("{too_late}OK version 12, exchanging for Fri 2027-03-19, held up")
    expect send("desk", "DAYS") == """
        Wed 2027-03-24
        Thu 2027-03-25
        Tue 2027-03-30
        Wed 2027-03-31
      OK 4 workable days in the year from 2027-03-20
      """
    send_all("desk", ["EXCHANGE 2027-03-24"])
  })
}

test "a chain that commits a second before the cut-off is untouched by it" {
  with_server(() => {
    set_clock("2027-03-19T16:00:00Z")
    enter_elm_road("desk", :ready)
    set_clock("2027-03-19T16:59:59Z")
    expect send("desk", "DAYS") == """
        Fri 2027-03-19
        Wed 2027-03-24
        Thu 2027-03-25
        Tue 2027-03-30
        Wed 2027-03-31
      OK 5 workable days in the year from 2027-03-19
      """
    send_all("desk", ["COMMIT 12"])

    set_clock("2027-03-19T18:00:00Z")
    expect send("desk", "STATUS") == """
        contract: ann buys flat from ben for 200,000.00 on Fri 2027-03-19
        contract: ben buys terrace from cara for 300,000.00 on Fri 2027-03-19
      OK committed at 2027-03-19T16:59:59Z for Fri 2027-03-19
      """
    expect send("desk", "DISCARD elm-road")
      == "ERR stage: a committed chain is kept until after its moving day"
  })
}

test "in summer time, the cut-off is at 16:00 UTC" {
  (moment, ending) = each(
    ("2027-03-31T15:59:59Z", "\nOK committed at 2027-03-31T15:59:59Z for Wed 2027-03-31"),
    ("2027-03-31T16:00:00Z", "{too_late}ERR held: held up"),
  )
  with_server(() => {
    set_clock("2027-03-31T15:00:00Z")
    enter_elm_road("desk", :ready, "2027-03-31")
    set_clock(moment)
    expect send("desk", "COMMIT 12").ends_with(ending)
  })
}

test "a chain can commit late on the evening before the move" {
  with_server(() => {
    set_clock("2027-03-18T22:00:00Z")
    enter_elm_road("desk", :ready)
    send_all("desk", ["COMMIT 12"])
  })
}

test "a committed chain can be discarded only after its moving day" {
  with_server(() => {
    enter_elm("desk", :ready)
    send_all("desk", ["COMMIT 17", "NEW oak"])
    move_clock(24h * 18)
    expect send("desk", "DISCARD elm")
      == "ERR stage: a committed chain is kept until after its moving day"
    move_clock(24h)
    expect send("desk", "DISCARD elm") == "OK discarded elm"
    expect send("desk", "CHAINS") == "  oak: drafting\nOK 1 chain"
  })
}
