// Data that an earlier build saved still opens.
import server/scenarios
import ../helpers { is_ok }
import ./console {
  expect_refused, left_over, send, send_all, set_clock, sign_in, sign_in_and_open, with_saved_data,
}

with scenarios

// The last build that had no ASSIGN wrote this folder, with elm-road ready to commit.
const saved_before_sharing = embed "../../test/before-sharing/"

test "a chain that was saved before there was ASSIGN is all its lead's" {
  with_saved_data(saved_before_sharing, () => {
    sign_in_and_open("desk", "elm-road")
    shown = send("desk", "SHOW")
    expect not shown.contains("ASSIGN") and not shown.contains("private")
    expect left_over(send("desk", "COMMIT 12")) == ["5,000.00", "4,743.50", "300,000.00"]
  })
}

// In this folder, elm-road is at version 14: Ben and Cara have given permission until moving day,
// and Quin has withdrawn Ann's. Pat has discarded a chain at version 1. The build that wrote it
// kept each chain's key as a tuple.
const saved_before_tidying = embed "../../test/before-tidying/"

test "who acts for whom, permissions, withdrawals and discarded versions all outlast an upgrade" {
  with_saved_data(saved_before_tidying, () => {
    set_clock("2027-03-01T10:00:00Z")
    sign_in("quin", "quin")
    expect send("quin", "CHAINS")
      == "  pat/elm-road: version 14, exchanging for Fri 2027-03-19\nOK 1 chain"
    send_all("quin", ["OPEN pat/elm-road"])
    expect_refused("quin", "stale", ["PERMIT ann 13 2h"])
    send_all("quin", ["PERMIT ann 14 2h"])

    sign_in_and_open("pat", "elm-road")
    answer = send("pat", "COMMIT 14")
    expect is_ok(answer) and left_over(answer) == ["4,743.50", "300,000.00"]
    send_all("pat", ["NEW oak"])
    expect send("pat", "HOUSEHOLD eve 1") == "OK version 3"
  })
}
