// These tests run the real main on a simulated network, disk and clock. Each begins on Monday
// 2027-03-01, just after 09:00.
import server/scenarios { move_clock, set_disk_fault, write_bytes }
import ./helpers { is_ok }
import ./scenes/console {
  entries_and_status, expect_refused, left_over, no_chain_is_open, restart, send, send_all,
  set_clock, sign_in, sign_in_and_open, with_files, with_server, without_commit_times,
}
import ./scenes/samples {
  elm_road_entries, elm_road_is_ready, enter_elm, enter_elm_road, no_elm_road, share_elm_road,
  share_elm_road_draft_three_ways,
}

with scenarios

test "a chain is still there after a power failure" {
  with_server(() => {
    enter_elm("before", :drafted)
    entered = send("before", "SHOW")
    restart()
    sign_in_and_open("after", "elm")
    expect send("after", "SHOW") == entered
    expect send("after", "NEW Elm") == "ERR exists: there's already a chain elm"
  })
}

test "permissions outlast a restart, and expire by the server's clock" {
  with_server(() => {
    enter_elm("before", :ready)
    restart()
    sign_in_and_open("after", "elm")
    expect send("after", "STATUS").ends_with("ready to commit")
    move_clock(2h)
    expect send("after", "COMMIT 17").ends_with("ERR held: held up by ann, ben, cara, dev")
  })
}

test "when a commit races with a change, a revocation or another commit, just one wins" {
  rival = each("PRICE flat 201000", "EXCHANGE 2027-03-24", "REVOKE ben", "COMMIT 17")
  with_server(() => {
    enter_elm("first", :ready)
    sign_in_and_open("second", "elm")
    (commit, other) = simulate(only: [], () => {
      tasks.all(() => send("first", "COMMIT 17"), () => send("second", rival))
    })

    expect is_ok(commit) != is_ok(other)

    contracts = send("first", "STATUS").count("contract:")
    expect contracts == if is_ok(commit) or rival == "COMMIT 17" { 3 } else { 0 }
  })
}

// These run many times, with a crash, a power loss or a bad disk at each step inside `simulate`.
test "whatever fails, every sale is committed or none is, and a confirmed commit is kept" {
  with_server(() => {
    enter_elm("before", :ready)
    answer = simulate(() => send("before", "COMMIT 17"))
    sign_in_and_open("after", "elm")
    status = send("after", "STATUS")
    expect status.count("contract:") == 3
      or (status.ends_with("ready to commit") and not is_ok(answer))
  })
}

test "whatever fails, a chain that's said to be already committed stays committed" {
  with_server(() => {
    enter_elm("first", :ready)
    sign_in_and_open("second", "elm")
    answers = simulate(() => tasks.map(["first", "second"], desk => send(desk, "COMMIT 17")))
    already = "ERR stage: the chain is already committed"
    was_told = answers.any(answer => is_ok(answer) or answer == already)

    sign_in_and_open("after", "elm")
    again = send("after", "COMMIT 17")
    expect again == already or (is_ok(again) and not was_told)
  })
}

// A change whose reply was lost may still be on its way to the disk, and land between two reads.
fn expect_price_and_permissions_agree(answer: Str) {
  sign_in_and_open("after", "elm")
  was_saved = send("after", "SHOW").contains("201,000.00")
  status = send("after", "STATUS")
  is_saved = send("after", "SHOW").contains("201,000.00")

  expect was_saved or not is_ok(answer)
  if status.contains("OK version 18, ") {
    expect is_saved and status.ends_with("held up by ann, ben")
  } else {
    expect not was_saved and status.ends_with("ready to commit")
  }
}

test "whatever fails, a new price is never saved without cancelling its permissions" {
  with_server(() => {
    enter_elm("before", :ready)
    expect_price_and_permissions_agree(simulate(() => send("before", "PRICE flat 201000")))
  })
}

test "a price that's saved after its connection was reset still cancels its permissions" {
  with_server(() => {
    enter_elm("before", :ready)
    answer = simulate(
      replay: "random_fault(step, 1), random_fault(step, 2), random_fault(step, 4), order(4027085824), dice(738336)",
      () => send("before", "PRICE flat 201000"),
    )
    expect_price_and_permissions_agree(answer)
    expect not is_ok(answer) and send("after", "SHOW").contains("201,000.00")
  })
}

test "if a revocation can't be saved, a commit that was sent behind it isn't run" {
  with_server(() => {
    enter_elm("desk", :ready)
    set_disk_fault(:full)
    answer = write_bytes("desk", "REVOKE ann\nCOMMIT 17\n", 10s)
    expect answer.bytes() == "ERR down: the change wasn't saved\n"
    expect answer.is_closed()
  })
}

// ## Keeping conveyancers apart

test "conveyancers who use one name at the same time each get their own chain" {
  with_server(() => {
    names = ["pat", "patrick", "sam"]
    for name in names { sign_in(name, name) }
    simulate(only: [], () => {
      _ = tasks.map(names, name => send_all(name, ["NEW elm", "HOUSEHOLD client-of-{name} 1"]))
    })

    for name in names {
      expect send(name, "SHOW") == "  HOUSEHOLD client-of-{name} 1.00\nOK 1 household, 0 sales"
    }
  })
}

// ## Sharing a chain

// The last build that had no ASSIGN wrote this folder, with elm-road ready to commit.
const saved_before_sharing = embed "../test/before-sharing/"

test "a chain that was saved before there was ASSIGN is all its lead's" {
  paths = saved_before_sharing.map(((name, _)) => "data/{name}")
  files = List.filled_by(paths.size, at => (paths[at][..], saved_before_sharing[at].1))
  with_files(files, () => {
    sign_in_and_open("desk", "elm-road")
    shown = send("desk", "SHOW")
    expect not shown.contains("ASSIGN") and not shown.contains("private")
    expect left_over(send("desk", "COMMIT 12")) == ["5,000.00", "4,743.50", "300,000.00"]
  })
}

test "when the lead's commit races with another firm's change, just one wins" {
  rival = each("ASSIGN ann ros", "REVOKE ann", "PRICE flat 201000", "HOUSEHOLD ann 1")
  with_server(() => {
    share_elm_road(:ready)
    (commit, other) = simulate(only: [], () => {
      tasks.all(() => send("pat", "COMMIT 13"), () => send("quin", rival))
    })

    expect is_ok(commit) != is_ok(other)
    expect send("pat", "STATUS").contains("contract:") == is_ok(commit)
  })
}

test "a permission that races with its household's handover never outlasts it" {
  version = each(13, 14)
  with_server(() => {
    share_elm_road(:ready)
    sign_in_and_open("laptop", "pat/elm-road", "quin")
    (handover, _) = simulate(only: [], () => {
      tasks.all(
        () => send("quin", "ASSIGN ann ros"),
        () => send("laptop", "PERMIT ann {version} 2h"),
      )
    })

    expect is_ok(handover)
    expect send("pat", "COMMIT 14").ends_with("\nERR held: held up by ann")
  })
}

test "whatever fails, a household is with just one firm, and has a permission only from that one" {
  with_server(() => {
    share_elm_road(:ready)
    answer = simulate(() => send("quin", "ASSIGN ann ros"))
    restart()
    for firm in ["pat", "quin", "ros"] { sign_in("{firm}-again", firm) }
    (stayed, moved) = (send("quin-again", "CHAINS"), send("ros-again", "CHAINS"))
    has_moved = moved.ends_with("OK 1 chain")
    expect stayed.ends_with("OK 1 chain") != has_moved
    expect has_moved or not is_ok(answer)

    send_all("pat-again", ["OPEN elm-road"])
    expect send("pat-again", "STATUS")
      .ends_with(if has_moved { "held up by ann" } else { "ready to commit" })
  })
}

// ## Copying a chain

test "a change is tried in a copy, which leaves the original ready and has none of its permissions" {
  with_server(() => {
    enter_elm_road("desk", :ready)
    entered = send("desk", "SHOW")
    expect send("desk", "COPY what-if") == "OK opened what-if"
    expect send("desk", "SHOW") == entered
    expect send("desk", "STATUS") == "OK drafting"
    expect_refused("desk", "stage", ["COMMIT 0"])
    expect send("desk", "CHAINS") == """
        elm-road: version 12, exchanging for Fri 2027-03-19
        what-if: drafting
      OK 2 chains
      """

    expect send("desk", "PRICE flat 195,000") == "OK version 1"
    expect send("desk", "CHECK 2027-03-19")
      == "  ben (selling flat, buying terrace): 256.50 short in all\nOK held up by ben"
    send_all("desk", ["OPEN elm-road"])
    expect send("desk", "SHOW").contains("  SALE flat ben ann 200,000.00 ")
    expect send("desk", "STATUS").ends_with(elm_road_is_ready)

    send_all("desk", ["OPEN what-if"])
    expect send("desk", "PRICE flat 197,500") == "OK version 2"
    expect send("desk", "EXCHANGE 2027-03-19") == "OK version 3, exchanging for Fri 2027-03-19"
    expect send("desk", "COMMIT 3") == """
        ann (buying flat): no permission
        ben (selling flat, buying terrace): no permission
        cara (selling terrace): no permission
      ERR held: held up by ann, ben, cara
      """
  })
}

// These leave a copy called what-if at version 3.
const trial_in_a_copy: List<Text> = [
  "COPY what-if",
  "PRICE flat 195,000",
  "PRICE flat 197,500",
  "EXCHANGE 2027-03-19",
]

test "a refused COPY makes nothing, and closes the chain that was open" {
  with_server(() => {
    enter_elm_road("desk", :ready)
    send_all("desk", trial_in_a_copy)
    for (line, code) in [
      ("COPY what-if", "exists"),
      ("COPY elm-road", "exists"),
      ("COPY", "usage"),
      ("COPY what_if", "bad"),
      ("COPY pat/spare", "bad"),
    ] {
      send_all("desk", ["OPEN elm-road"])
      expect_refused("desk", code, [line])
      expect_refused("desk", "missing", ["PRICE flat 195,000", "COPY spare"])
    }

    expect send("desk", "CHAINS") == """
        elm-road: version 12, exchanging for Fri 2027-03-19
        what-if: version 3, exchanging for Fri 2027-03-19
      OK 2 chains
      """
  })
}

test "the original commits as it was, and can still be copied, before and after a restart" {
  with_server(() => {
    set_clock("2027-03-01T10:00:00Z")
    enter_elm_road("desk", :ready)
    send_all("desk", trial_in_a_copy)
    send_all("desk", ["OPEN elm-road"])
    expect left_over(send("desk", "COMMIT 12")) == ["5,000.00", "4,743.50", "300,000.00"]
    expect send("desk", "COPY later") == "OK opened later"
    expect send("desk", "DATES cara 2027-03-24") == "OK version 1"

    restart()
    sign_in("after")
    expect without_commit_times(send("after", "CHAINS")) == without_commit_times("""
        elm-road: committed at 2027-03-01T10:00:00Z for Fri 2027-03-19
        later: drafting
        what-if: version 3, exchanging for Fri 2027-03-19
      OK 3 chains
      """)
    send_all("after", ["OPEN later"])
    expect send("after", "DAYS")
      == "  Wed 2027-03-24\nOK 1 workable day in the year from 2027-03-01"
    send_all("after", ["OPEN elm-road"])
    expect send("after", "SHOW").contains("  DATES cara 2027-03-19 2027-03-24..2027-04-30\n")

    send_all("after", ["DISCARD what-if", "OPEN elm-road", "COPY what-if"])
    expect send("after", "HOUSEHOLD ann 26,000") == "OK version 5"
  })
}

test "a copy outlasts its original, and counts towards the quota" {
  with_server(() => {
    sign_in("desk")
    send_all("desk", ["NEW empty", "COPY twin"])
    expect send("desk", "SHOW") == "OK 0 households, 0 sales"
    send_all("desk", ["DISCARD empty"])
    expect send("desk", "HOUSEHOLD ann 1") == "OK version 1"

    for number in 1..1_000 { send_all("desk", ["COPY c{number}"]) }
    expect_refused("desk", "full", ["COPY extra"])
    expect send("desk", "SHOW") == no_chain_is_open
    send_all("desk", ["OPEN twin"])
    expect_refused("desk", "exists", ["COPY c1"])
  })
}

test "COPY's name is read first, then it needs an open chain, and then a free name" {
  with_server(() => {
    enter_elm("first", :drafted)
    sign_in("second")
    expect send("second", "COPY oak road") == "ERR usage: COPY chain"
    expect_refused("second", "bad", ["COPY é"])
    expect send("second", "COPY elm") == no_chain_is_open

    send_all("second", ["DISCARD elm", "NEW elm"])
    expect send("first", "COPY elm") == "ERR missing: the chain that was open has been discarded"
    expect send("second", "copy Oak") == "OK opened oak"
  })
}

test "a copy of a shared chain has what its maker could see, and is theirs alone" {
  firm = each("pat", "quin", "ros")
  with_server(() => {
    share_elm_road_draft_three_ways()
    seen = send(firm, "SHOW").replace("  ASSIGN ann quin\n  ASSIGN cara ros\n", "")
    expect send(firm, "COPY what-if") == "OK opened what-if"
    expect send(firm, "SHOW") == seen.replace(" private\n", " 0.00\n")
    for name in ["ann", "ben", "cara"] {
      send_all(firm, ["STATEMENT {name} 2027-03-19", "HOUSEHOLD {name} 1"])
    }

    for other in ["pat", "quin", "ros", "sam"].filter(name => name != firm) {
      expect_refused(other, "missing", ["OPEN {firm}/what-if"])
    }
  })
}

test "a firm that has ceased to act in a chain can't copy it" {
  with_server(() => {
    share_elm_road(:drafted)
    send_all("quin", ["ASSIGN ann ros"])
    expect send("quin", "COPY what-if") == no_elm_road
    expect send("quin", "CHAINS") == "OK 0 chains"
  })
}

test "a copy's lead can't commit it on the permissions that other firms gave in the original" {
  with_server(() => {
    share_elm_road(:ready)
    send_all("quin", ["COPY what-if", "HOUSEHOLD ben 100,000"])
    send_all("quin", ["EXCHANGE 2027-03-19", "PERMIT ann 2 2h"])
    expect send("quin", "COMMIT 2").ends_with("\nERR held: held up by ben, cara")
    expect send("pat", "STATUS").ends_with("ready to commit")
  })
}

test "no change to a copy or its original shows in the other" {
  (changed, watched) = each(("elm", "oak"), ("oak", "elm"))
  with_server(() => {
    enter_elm("desk", :ready)
    send_all("desk", ["COPY oak", "OPEN {changed}"])
    sign_in_and_open("other", "{watched}")
    before = entries_and_status("other")

    send_all("desk", ["HOUSEHOLD ann 30,000", "DROP DEBT ben agent", "DATES dev 2027-03-24"])
    send_all("desk", ["PRICE flat 201,000", "ASSIGN ann quin", "EXCHANGE 2027-03-24"])
    expect entries_and_status("other") == before
    send_all("desk", ["DISCARD {changed}"])
    expect entries_and_status("other") == before
  })
}

test "of two copies that race for one name, just one is made, and the other's entries go nowhere" {
  with_server(() => {
    enter_elm("first", :drafted)
    sign_in_and_open("second", "elm")
    desks = ["first", "second"]
    answers = simulate(only: [], () => {
      tasks.map(desks, desk => (send(desk, "COPY oak"), send(desk, "HOUSEHOLD eve 1")))
    })

    expect answers.sorted() == [
      ("ERR exists: there's already a chain oak", no_chain_is_open),
      ("OK opened oak", "OK version 1"),
    ]
  })
}

test "a copy that races with a handover has a household's finances only if its maker had them" {
  successor = each("ros", "pat")
  with_server(() => {
    share_elm_road(:ready)
    simulate(only: [], () => {
      _ = tasks.all(() => send("pat", "COPY what-if"), () => send("quin", "ASSIGN ann {successor}"))
    })

    shown = send("pat", "SHOW")
    expect shown.starts_with("  HOUSEHOLD ann 0.00\n  DATES ann ")
      or (successor == "pat" and shown.starts_with("  HOUSEHOLD ann 25,000.00\n  OFFER ann "))
    for firm in ["quin", "ros"] { expect_refused(firm, "missing", ["OPEN pat/what-if"]) }
    expect not shown.contains("ASSIGN ") and send("pat", "STATUS") == "OK drafting"
  })
}

test "whatever fails, a copy is whole or isn't there, and the original is as it was" {
  with_server(() => {
    enter_elm("before", :ready)
    (entered, status) = entries_and_status("before")
    answer = simulate(() => send("before", "COPY oak"))
    restart()
    sign_in_and_open("after", "elm")
    expect entries_and_status("after") == (entered, status)
    if is_ok(send("after", "OPEN oak")) {
      expect entries_and_status("after") == (entered, "OK drafting")
    } else {
      expect not is_ok(answer)
    }
  })
}

// ## Copying a shared chain

test "a copy has none of the finances of another firm's client, even after commitment" {
  (savings, offer) = each(("15,000", "210,000"), ("16,000", "250,000"))
  is_committed = each(false, true)
  entries = elm_road_entries.map(line => line.replace("15,000", savings).replace("210,000", offer))
  with_server(() => {
    share_elm_road(:ready, entries)
    if is_committed { send_all("pat", ["COMMIT 13"]) }
    expect send("quin", "COPY probe") == "OK opened probe"
    expect send("quin", "SHOW") == """
        HOUSEHOLD ann 25,000.00
        OFFER ann county 180,000.00 2027-03-31
        DATES ann 2027-03-15..2027-04-30
        HOUSEHOLD ben 0.00
        DATES ben 2027-03-17..2027-04-09
        HOUSEHOLD cara 0.00
        DATES cara 2027-03-19 2027-03-24..2027-04-30
        SALE flat ben ann 200,000.00 20,000.00
        SALE terrace cara ben 300,000.00 30,000.00
      OK 3 households, 2 sales
      """
    expect send("quin", "CHECK 2027-03-19") == """
        ben (selling flat, buying terrace): 10,000.00 short of the deposit
        ben (selling flat, buying terrace): 100,000.00 short in all
      OK held up by ben
      """
    expect send("pat", "CHAINS").lines() is [only, "OK 1 chain"]
      and only.starts_with("  elm-road: ")
    expect send("pat", "OPEN quin/probe") == "ERR missing: there's no chain quin/probe"
  })
}

test "the lead tries a price with figures of its own for another's client, and isn't watched" {
  with_server(() => {
    share_elm_road(:ready)
    send_all("pat", ["COPY what-if", "PRICE flat 195,000"])
    expect send("quin", "CHAINS")
      == "  pat/elm-road: version 13, exchanging for Fri 2027-03-19\nOK 1 chain"
    expect send("pat", "CHECK 2027-03-19") == """
        ann (buying flat): 20,000.00 short of the deposit
        ann (buying flat): 195,000.00 short in all
        ben (selling flat, buying terrace): 256.50 short in all
      OK held up by ann, ben
      """
    send_all("pat", ["HOUSEHOLD ann 200,000"])
    expect send("pat", "CHECK 2027-03-19")
      == "  ben (selling flat, buying terrace): 256.50 short in all\nOK held up by ben"

    expect send("quin", "SHOW").starts_with("  HOUSEHOLD ann 25,000.00\n")
    send_all("pat", ["OPEN elm-road"])
    expect left_over(send("pat", "COMMIT 13")) == ["4,743.50", "300,000.00"]
  })
}

// ## Withdrawing a permission

test "a permission that races with its withdrawal never outlasts it" {
  with_server(() => {
    share_elm_road(:exchanging)
    sign_in_and_open("laptop", "pat/elm-road", "quin")
    (withdrawal, _) = simulate(only: [], () => {
      tasks.all(() => send("quin", "REVOKE ann"), () => send("laptop", "PERMIT ann 13 2h"))
    })

    expect is_ok(withdrawal)
    expect send("pat", "STATUS").contains("  ann (buying flat): no permission\n")
  })
}

test "whatever fails, a confirmed withdrawal is kept, and an old PERMIT can't undo it" {
  with_server(() => {
    enter_elm("before", :ready)
    answer = simulate(() => send("before", "REVOKE ann"))
    restart()
    sign_in_and_open("after", "elm")
    was_withdrawn = send("after", "STATUS").ends_with("held up by ann")
    expect was_withdrawn or not is_ok(answer)
    expect is_ok(send("after", "PERMIT ann 17 2h")) != was_withdrawn
  })
}
