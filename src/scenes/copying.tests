// Trying a change in a copy of a chain.
import server/scenarios
import ./console {
  entries_and_status, expect_refused, left_over, no_chain_is_open, restart, send, send_all,
  set_clock, sign_in, sign_in_and_open, with_server, without_commit_times,
}
import ./samples {
  elm_road_entries, elm_road_is_ready, enter_elm, enter_elm_road, no_elm_road, share_elm_road,
  share_elm_road_draft_three_ways,
}

with scenarios

test "a change is tried in a copy, which leaves the original ready and has none of its permissions" {
  with_server(() => {
    enter_elm_road("desk", :ready)
    entered = send("desk", "SHOW")
    expect send("desk", "COPY what-if") == "OK opened what-if"
    expect send("desk", "SHOW") == entered
    expect send("desk", "STATUS") == "OK drafting"
    expect_refused("desk", "stage", ["COMMIT 0"])
    expect send("desk", "CHAINS") == """
        elm-road: version 12, exchanging for Fri 2027-03-19
        what-if: drafting
      OK 2 chains
      """

    expect send("desk", "PRICE flat 195,000") == "OK version 1"
    expect send("desk", "CHECK 2027-03-19")
      == "  ben (selling flat, buying terrace): 256.50 short in all\nOK held up by ben"
    send_all("desk", ["OPEN elm-road"])
    expect send("desk", "SHOW").contains("  SALE flat ben ann 200,000.00 ")
    expect send("desk", "STATUS").ends_with(elm_road_is_ready)

    send_all("desk", ["OPEN what-if"])
    expect send("desk", "PRICE flat 197,500") == "OK version 2"
    expect send("desk", "EXCHANGE 2027-03-19") == "OK version 3, exchanging for Fri 2027-03-19"
    expect send("desk", "COMMIT 3") == """
        ann (buying flat): no permission
        ben (selling flat, buying terrace): no permission
        cara (selling terrace): no permission
      ERR held: held up by ann, ben, cara
      """
  })
}

// These leave a copy called what-if at version 3.
const trial_in_a_copy: List<Text> = [
  "COPY what-if",
  "PRICE flat 195,000",
  "PRICE flat 197,500",
  "EXCHANGE 2027-03-19",
]

test "a refused COPY makes nothing, and closes the chain that was open" {
  with_server(() => {
    enter_elm_road("desk", :ready)
    send_all("desk", trial_in_a_copy)
    for (line, code) in [
      ("COPY what-if", "exists"),
      ("COPY elm-road", "exists"),
      ("COPY", "usage"),
      ("COPY what_if", "bad"),
      ("COPY pat/spare", "bad"),
    ] {
      send_all("desk", ["OPEN elm-road"])
      expect_refused("desk", code, [line])
      expect_refused("desk", "missing", ["PRICE flat 195,000", "COPY spare"])
    }

    expect send("desk", "CHAINS") == """
        elm-road: version 12, exchanging for Fri 2027-03-19
        what-if: version 3, exchanging for Fri 2027-03-19
      OK 2 chains
      """
  })
}

test "the original commits as it was, and can still be copied, before and after a restart" {
  with_server(() => {
    set_clock("2027-03-01T10:00:00Z")
    enter_elm_road("desk", :ready)
    send_all("desk", trial_in_a_copy)
    send_all("desk", ["OPEN elm-road"])
    expect left_over(send("desk", "COMMIT 12")) == ["5,000.00", "4,743.50", "300,000.00"]
    expect send("desk", "COPY later") == "OK opened later"
    expect send("desk", "DATES cara 2027-03-24") == "OK version 1"

    restart()
    sign_in("after")
    expect without_commit_times(send("after", "CHAINS")) == without_commit_times("""
        elm-road: committed at 2027-03-01T10:00:00Z for Fri 2027-03-19
        later: drafting
        what-if: version 3, exchanging for Fri 2027-03-19
      OK 3 chains
      """)
    send_all("after", ["OPEN later"])
    expect send("after", "DAYS")
      == "  Wed 2027-03-24\nOK 1 workable day in the year from 2027-03-01"
    send_all("after", ["OPEN elm-road"])
    expect send("after", "SHOW").contains("  DATES cara 2027-03-19 2027-03-24..2027-04-30\n")

    send_all("after", ["DISCARD what-if", "OPEN elm-road", "COPY what-if"])
    expect send("after", "HOUSEHOLD ann 26,000") == "OK version 5"
  })
}

test "a copy outlasts its original, and counts towards the quota" {
  with_server(() => {
    sign_in("desk")
    send_all("desk", ["NEW empty", "COPY twin"])
    expect send("desk", "SHOW") == "OK 0 households, 0 sales"
    send_all("desk", ["DISCARD empty"])
    expect send("desk", "HOUSEHOLD ann 1") == "OK version 1"

    for number in 1..1_000 { send_all("desk", ["COPY c{number}"]) }
    expect_refused("desk", "full", ["COPY extra"])
    expect send("desk", "SHOW") == no_chain_is_open
    send_all("desk", ["OPEN twin"])
    expect_refused("desk", "exists", ["COPY c1"])
  })
}

test "COPY's name is read first, then it needs an open chain, and then a free name" {
  with_server(() => {
    enter_elm("first", :drafted)
    sign_in("second")
    expect send("second", "COPY oak road") == "ERR usage: COPY chain"
    expect_refused("second", "bad", ["COPY é"])
    expect send("second", "COPY elm") == no_chain_is_open

    send_all("second", ["DISCARD elm", "NEW elm"])
    expect send("first", "COPY elm") == "ERR missing: the chain that was open has been discarded"
    expect send("second", "copy Oak") == "OK opened oak"
  })
}

test "no change to a copy or its original shows in the other" {
  (changed, watched) = each(("elm", "oak"), ("oak", "elm"))
  with_server(() => {
    enter_elm("desk", :ready)
    send_all("desk", ["COPY oak", "OPEN {changed}"])
    sign_in_and_open("other", "{watched}")
    before = entries_and_status("other")

    send_all("desk", ["HOUSEHOLD ann 30,000", "DROP DEBT ben agent", "DATES dev 2027-03-24"])
    send_all("desk", ["PRICE flat 201,000", "ASSIGN ann quin", "EXCHANGE 2027-03-24"])
    expect entries_and_status("other") == before
    send_all("desk", ["DISCARD {changed}"])
    expect entries_and_status("other") == before
  })
}

// ## Copying a shared chain

test "a copy of a shared chain has what its maker could see, and is theirs alone" {
  firm = each("pat", "quin", "ros")
  with_server(() => {
    share_elm_road_draft_three_ways()
    seen = send(firm, "SHOW").replace("  ASSIGN ann quin\n  ASSIGN cara ros\n", "")
    expect send(firm, "COPY what-if") == "OK opened what-if"
    expect send(firm, "SHOW") == seen.replace(" private\n", " 0.00\n")
    for name in ["ann", "ben", "cara"] {
      send_all(firm, ["STATEMENT {name} 2027-03-19", "HOUSEHOLD {name} 1"])
    }

    for other in ["pat", "quin", "ros", "sam"].filter(name => name != firm) {
      expect_refused(other, "missing", ["OPEN {firm}/what-if"])
    }
  })
}

test "a firm that has ceased to act in a chain can't copy it" {
  with_server(() => {
    share_elm_road(:drafted)
    send_all("quin", ["ASSIGN ann ros"])
    expect send("quin", "COPY what-if") == no_elm_road
    expect send("quin", "CHAINS") == "OK 0 chains"
  })
}

test "a copy's lead can't commit it on the permissions that other firms gave in the original" {
  with_server(() => {
    share_elm_road(:ready)
    send_all("quin", ["COPY what-if", "HOUSEHOLD ben 100,000"])
    send_all("quin", ["EXCHANGE 2027-03-19", "PERMIT ann 2 2h"])
    expect send("quin", "COMMIT 2").ends_with("\nERR held: held up by ben, cara")
    expect send("pat", "STATUS").ends_with("ready to commit")
  })
}

test "a copy has none of the finances of another firm's client, even after commitment" {
  (savings, offer) = each(("15,000", "210,000"), ("16,000", "250,000"))
  is_committed = each(false, true)
  entries = elm_road_entries.map(line => line.replace("15,000", savings).replace("210,000", offer))
  with_server(() => {
    share_elm_road(:ready, entries)
    if is_committed { send_all("pat", ["COMMIT 13"]) }
    expect send("quin", "COPY probe") == "OK opened probe"
    expect send("quin", "SHOW") == """
        HOUSEHOLD ann 25,000.00
        OFFER ann county 180,000.00 2027-03-31
        DATES ann 2027-03-15..2027-04-30
        HOUSEHOLD ben 0.00
        DATES ben 2027-03-17..2027-04-09
        HOUSEHOLD cara 0.00
        DATES cara 2027-03-19 2027-03-24..2027-04-30
        SALE flat ben ann 200,000.00 20,000.00
        SALE terrace cara ben 300,000.00 30,000.00
      OK 3 households, 2 sales
      """
    expect send("quin", "CHECK 2027-03-19") == """
        ben (selling flat, buying terrace): 10,000.00 short of the deposit
        ben (selling flat, buying terrace): 100,000.00 short in all
      OK held up by ben
      """
    expect send("pat", "CHAINS").lines() is [only, "OK 1 chain"]
      and only.starts_with("  elm-road: ")
    expect send("pat", "OPEN quin/probe") == "ERR missing: there's no chain quin/probe"
  })
}

test "the lead tries a price with figures of its own for another's client, and isn't watched" {
  with_server(() => {
    share_elm_road(:ready)
    send_all("pat", ["COPY what-if", "PRICE flat 195,000"])
    expect send("quin", "CHAINS")
      == "  pat/elm-road: version 13, exchanging for Fri 2027-03-19\nOK 1 chain"
    expect send("pat", "CHECK 2027-03-19") == """
        ann (buying flat): 20,000.00 short of the deposit
        ann (buying flat): 195,000.00 short in all
        ben (selling flat, buying terrace): 256.50 short in all
      OK held up by ann, ben
      """
    send_all("pat", ["HOUSEHOLD ann 200,000"])
    expect send("pat", "CHECK 2027-03-19")
      == "  ben (selling flat, buying terrace): 256.50 short in all\nOK held up by ben"

    expect send("quin", "SHOW").starts_with("  HOUSEHOLD ann 25,000.00\n")
    send_all("pat", ["OPEN elm-road"])
    expect left_over(send("pat", "COMMIT 13")) == ["4,743.50", "300,000.00"]
  })
}

test "a copy can be shared in its turn, and has just the figures that were copied" {
  with_server(() => {
    share_elm_road(:drafted)
    send_all("pat", ["COPY what-if"])
    expect send("pat", "ASSIGN ann quin") == "OK version 1"
    expect send("pat", "CHECK 2027-03-19")
      == "  ann (buying flat): funds aren't ready\nOK held up by ann"
    expect send("quin", "CHAINS")
      == "  pat/elm-road: drafting\n  pat/what-if: drafting\nOK 2 chains"

    send_all("quin", ["OPEN pat/what-if"])
    shown = send("quin", "SHOW")
    expect shown.contains("  HOUSEHOLD ann 0.00\n") and shown.contains("  HOUSEHOLD ben private\n")
    expect not shown.contains("OFFER")
  })
}
