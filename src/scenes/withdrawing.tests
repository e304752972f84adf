// A withdrawal can't be missed, or undone by a line that was sent before it.
import server/scenarios
import ./console { expect_refused, no_chain_is_open, restart, send, send_all, sign_in, with_server }
import ./samples { elm_road_is_ready, enter_elm_road, share_elm_road }

with scenarios

test "a COMMIT that's pasted behind a refused REVOKE binds nobody" {
  (line, code) = each(("REVOKE anne", "missing"), ("REVOKE", "usage"), ("REVOKE a_n", "bad"))
  with_server(() => {
    enter_elm_road("desk", :ready)
    expect_refused("desk", code, [line])
    expect send("desk", "COMMIT 12") == no_chain_is_open
    send_all("desk", ["OPEN elm-road"])
    expect send("desk", "STATUS").ends_with(elm_road_is_ready)
  })
}

test "a REVOKE that lands in a copy can't be taken for a withdrawal from the original" {
  with_server(() => {
    enter_elm_road("desk", :ready)
    send_all("desk", ["COPY what-if"])
    expect_refused("desk", "stage", ["REVOKE ann"])
    expect send("desk", "SHOW") == no_chain_is_open
    send_all("desk", ["OPEN what-if", "EXCHANGE 2027-03-19"])
    expect send("desk", "REVOKE ann") == "OK version 2, ann: no permission in what-if"
    send_all("desk", ["OPEN elm-road"])
    expect send("desk", "REVOKE ann") == "OK version 13, ann: no permission in elm-road"
  })
}

test "a refused REVOKE closes the chain on just its own connection" {
  with_server(() => {
    share_elm_road(:ready)
    expect_refused("quin", "denied", ["REVOKE ben"])
    expect send("quin", "STATUS") == no_chain_is_open
    expect send("pat", "STATUS")
      .ends_with("\nOK version 13, exchanging for Fri 2027-03-19, ready to commit")
    send_all("pat", ["COMMIT 13"])
    expect_refused("pat", "stage", ["REVOKE ben"])
    expect send("pat", "STATUS") == no_chain_is_open
  })
}

test "a PERMIT that's repeated after a withdrawal is stale, even after a restart" {
  with_server(() => {
    share_elm_road(:ready)
    answer = send("quin", "REVOKE ann")
    expect_refused("quin", "stale", ["PERMIT ann 13 2h"])
    expect answer == "OK version 14, ann: no permission in pat/elm-road"
    expect_refused("pat", "stale", ["COMMIT 13"])
    expect send("pat", "COMMIT 14")
      == "  ann (buying flat): no permission\nERR held: held up by ann"
    expect send("quin", "REVOKE ann") == "OK version 15, ann: no permission in pat/elm-road"

    restart()
    for firm in ["pat", "quin"] {
      sign_in("{firm}-again", firm)
      send_all("{firm}-again", ["OPEN pat/elm-road"])
    }

    expect_refused("quin-again", "stale", ["PERMIT ann 14 2h"])
    send_all("quin-again", ["PERMIT ann 15 2h"])
    send_all("pat-again", ["COMMIT 15"])
  })
}
