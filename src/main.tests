// Races and failures, on the real main with a simulated network, disk and clock. The other tests
// that need a server are in scenes/.
import server/scenarios { move_clock, set_disk_fault, write_bytes }
import ./helpers { is_ok }
import ./scenes/console {
  entries_and_status, expect_refused, no_chain_is_open, restart, send, send_all, sign_in,
  sign_in_and_open, with_server,
}
import ./scenes/samples { enter_elm, share_elm_road }

with scenarios

// ## Races

test "when a commit races with a change, a revocation or another commit, just one wins" {
  rival = each("PRICE flat 201000", "EXCHANGE 2027-03-24", "REVOKE ben", "COMMIT 17")
  with_server(() => {
    enter_elm("first", :ready)
    sign_in_and_open("second", "elm")
    (commit, other) = simulate(only: [], () => {
      tasks.all(() => send("first", "COMMIT 17"), () => send("second", rival))
    })

    expect is_ok(commit) != is_ok(other)

    contracts = send("first", "STATUS").count("contract:")
    expect contracts == if is_ok(commit) or rival == "COMMIT 17" { 3 } else { 0 }
  })
}

test "when the lead's commit races with another firm's change, just one wins" {
  rival = each("ASSIGN ann ros", "REVOKE ann", "PRICE flat 201000", "HOUSEHOLD ann 1")
  with_server(() => {
    share_elm_road(:ready)
    (commit, other) = simulate(only: [], () => {
      tasks.all(() => send("pat", "COMMIT 13"), () => send("quin", rival))
    })

    expect is_ok(commit) != is_ok(other)
    expect send("pat", "STATUS").contains("contract:") == is_ok(commit)
  })
}

test "a permission that races with its household's handover never outlasts it" {
  version = each(13, 14)
  with_server(() => {
    share_elm_road(:ready)
    sign_in_and_open("laptop", "pat/elm-road", "quin")
    (handover, _) = simulate(only: [], () => {
      tasks.all(
        () => send("quin", "ASSIGN ann ros"),
        () => send("laptop", "PERMIT ann {version} 2h"),
      )
    })

    expect is_ok(handover)
    expect send("pat", "COMMIT 14").ends_with("\nERR held: held up by ann")
  })
}

test "a permission that races with its withdrawal never outlasts it" {
  with_server(() => {
    share_elm_road(:exchanging)
    sign_in_and_open("laptop", "pat/elm-road", "quin")
    (withdrawal, _) = simulate(only: [], () => {
      tasks.all(() => send("quin", "REVOKE ann"), () => send("laptop", "PERMIT ann 13 2h"))
    })

    expect is_ok(withdrawal)
    expect send("pat", "STATUS").contains("  ann (buying flat): no permission\n")
  })
}

test "conveyancers who use one name at the same time each get their own chain" {
  with_server(() => {
    names = ["pat", "patrick", "sam"]
    for name in names { sign_in(name, name) }
    simulate(only: [], () => {
      _ = tasks.map(names, name => send_all(name, ["NEW elm", "HOUSEHOLD client-of-{name} 1"]))
    })

    for name in names {
      expect send(name, "SHOW") == "  HOUSEHOLD client-of-{name} 1.00\nOK 1 household, 0 sales"
    }
  })
}

test "of two copies that race for one name, just one is made, and the other's entries go nowhere" {
  with_server(() => {
    enter_elm("first", :drafted)
    sign_in_and_open("second", "elm")
    desks = ["first", "second"]
    answers = simulate(only: [], () => {
      tasks.map(desks, desk => (send(desk, "COPY oak"), send(desk, "HOUSEHOLD eve 1")))
    })

    expect answers.sorted() == [
      ("ERR exists: there's already a chain oak", no_chain_is_open),
      ("OK opened oak", "OK version 1"),
    ]
  })
}

test "a copy that races with a handover has a household's finances only if its maker had them" {
  successor = each("ros", "pat")
  with_server(() => {
    share_elm_road(:ready)
    simulate(only: [], () => {
      _ = tasks.all(() => send("pat", "COPY what-if"), () => send("quin", "ASSIGN ann {successor}"))
    })

    shown = send("pat", "SHOW")
    expect shown.starts_with("  HOUSEHOLD ann 0.00\n  DATES ann ")
      or (successor == "pat" and shown.starts_with("  HOUSEHOLD ann 25,000.00\n  OFFER ann "))
    for firm in ["quin", "ros"] { expect_refused(firm, "missing", ["OPEN pat/what-if"]) }
    expect not shown.contains("ASSIGN ") and send("pat", "STATUS") == "OK drafting"
  })
}

// ## Failures

test "a chain is still there after a power failure" {
  with_server(() => {
    enter_elm("before", :drafted)
    entered = send("before", "SHOW")
    restart()
    sign_in_and_open("after", "elm")
    expect send("after", "SHOW") == entered
    expect send("after", "NEW Elm") == "ERR exists: there's already a chain elm"
  })
}

test "permissions outlast a restart, and expire by the server's clock" {
  with_server(() => {
    enter_elm("before", :ready)
    restart()
    sign_in_and_open("after", "elm")
    expect send("after", "STATUS").ends_with("ready to commit")
    move_clock(2h)
    expect send("after", "COMMIT 17").ends_with("ERR held: held up by ann, ben, cara, dev")
  })
}

test "if a revocation can't be saved, a commit that was sent behind it isn't run" {
  with_server(() => {
    enter_elm("desk", :ready)
    set_disk_fault(:full)
    answer = write_bytes("desk", "REVOKE ann\nCOMMIT 17\n", 10s)
    expect answer.bytes() == "ERR down: the change wasn't saved\n"
    expect answer.is_closed()
  })
}

// ## Any failure, at any step

// These run many times, with a crash, a power loss or a bad disk at each step inside `simulate`.
test "whatever fails, every sale is committed or none is, and a confirmed commit is kept" {
  with_server(() => {
    enter_elm("before", :ready)
    answer = simulate(() => send("before", "COMMIT 17"))
    sign_in_and_open("after", "elm")
    status = send("after", "STATUS")
    expect status.count("contract:") == 3
      or (status.ends_with("ready to commit") and not is_ok(answer))
  })
}

test "whatever fails, a chain that's said to be already committed stays committed" {
  with_server(() => {
    enter_elm("first", :ready)
    sign_in_and_open("second", "elm")
    answers = simulate(() => tasks.map(["first", "second"], desk => send(desk, "COMMIT 17")))
    already = "ERR stage: the chain is already committed"
    was_told = answers.any(answer => is_ok(answer) or answer == already)

    sign_in_and_open("after", "elm")
    again = send("after", "COMMIT 17")
    expect again == already or (is_ok(again) and not was_told)
  })
}

// A change whose reply was lost may still be on its way to the disk, and land between two reads.
fn expect_price_and_permissions_agree(answer: Str) {
  sign_in_and_open("after", "elm")
  was_saved = send("after", "SHOW").contains("201,000.00")
  status = send("after", "STATUS")
  is_saved = send("after", "SHOW").contains("201,000.00")

  expect was_saved or not is_ok(answer)
  if status.contains("OK version 18, ") {
    expect is_saved and status.ends_with("held up by ann, ben")
  } else {
    expect not was_saved and status.ends_with("ready to commit")
  }
}

test "whatever fails, a new price is never saved without cancelling its permissions" {
  with_server(() => {
    enter_elm("before", :ready)
    expect_price_and_permissions_agree(simulate(() => send("before", "PRICE flat 201000")))
  })
}

test "a price that's saved after its connection was reset still cancels its permissions" {
  with_server(() => {
    enter_elm("before", :ready)
    answer = simulate(
      replay: "random_fault(step, 1), random_fault(step, 2), random_fault(step, 4), order(4027085824), dice(738336)",
      () => send("before", "PRICE flat 201000"),
    )
    expect_price_and_permissions_agree(answer)
    expect not is_ok(answer) and send("after", "SHOW").contains("201,000.00")
  })
}

test "whatever fails, a household is with just one firm, and has a permission only from that one" {
  with_server(() => {
    share_elm_road(:ready)
    answer = simulate(() => send("quin", "ASSIGN ann ros"))
    restart()
    for firm in ["pat", "quin", "ros"] { sign_in("{firm}-again", firm) }
    (stayed, moved) = (send("quin-again", "CHAINS"), send("ros-again", "CHAINS"))
    has_moved = moved.ends_with("OK 1 chain")
    expect stayed.ends_with("OK 1 chain") != has_moved
    expect has_moved or not is_ok(answer)

    send_all("pat-again", ["OPEN elm-road"])
    expect send("pat-again", "STATUS")
      .ends_with(if has_moved { "held up by ann" } else { "ready to commit" })
  })
}

test "whatever fails, a copy is whole or isn't there, and the original is as it was" {
  with_server(() => {
    enter_elm("before", :ready)
    (entered, status) = entries_and_status("before")
    answer = simulate(() => send("before", "COPY oak"))
    restart()
    sign_in_and_open("after", "elm")
    expect entries_and_status("after") == (entered, status)
    if is_ok(send("after", "OPEN oak")) {
      expect entries_and_status("after") == (entered, "OK drafting")
    } else {
      expect not is_ok(answer)
    }
  })
}

test "whatever fails, a confirmed withdrawal is kept, and an old PERMIT can't undo it" {
  with_server(() => {
    enter_elm("before", :ready)
    answer = simulate(() => send("before", "REVOKE ann"))
    restart()
    sign_in_and_open("after", "elm")
    was_withdrawn = send("after", "STATUS").ends_with("held up by ann")
    expect was_withdrawn or not is_ok(answer)
    expect is_ok(send("after", "PERMIT ann 17 2h")) != was_withdrawn
  })
}
