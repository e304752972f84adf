// How a conveyancer names another's chain, as lead/chain.
import server/scenarios
import ./console { expect_refused, left_over, restart_with, send, send_all, sign_in, with_server }
import ./samples { elm_road_entries, no_elm_road, share_elm_road }

with scenarios

test "a shared chain is reached as lead/chain, by just those who are in it" {
  with_server(() => {
    share_elm_road(:drafted)
    expect send("quin", "OPEN elm-road") == "ERR missing: there's no chain elm-road"
    expect send("quin", "open PAT/Elm-Road") == "ERR missing: there's no chain PAT/elm-road"
    expect send("quin", "open pat/Elm-Road") == "OK opened pat/elm-road"
    expect send("quin", "DISCARD pat/elm-road") == "ERR denied: only the lead, pat, may do that"
    expect send("quin", "OPNE oak")
      == "ERR unknown: HELP lists the commands, and pat/elm-road is now closed, so OPEN it again"
    for verb in ["OPEN", "DISCARD"] { expect send("sam", "{verb} pat/elm-road") == no_elm_road }
    expect send("pat", "OPEN pat/elm-road") == "OK opened elm-road"
    expect send("pat", "DISCARD pat/elm-road") == "OK discarded elm-road"
    expect send("quin", "CHAINS") == "OK 0 chains"
  })
}

test "a malformed lead/chain is explained" {
  with_server(() => {
    sign_in("desk")
    for line in ["OPEN pat/", "OPEN /elm", "DISCARD pat/é", "NEW pat/elm"] {
      expect send("desk", line).starts_with("ERR bad: ")
    }

    for line in ["OPEN", "OPEN elm road", "OPEN pat/elm road"] {
      expect send("desk", line) == "ERR usage: OPEN chain"
    }

    for name in ["a/b/c", "oak pat/elm"] {
      expect send("desk", "OPEN {name}") == "ERR missing: there's no chain {name}"
    }
  })
}

test "CHAINS lists one's own, and then the others once each, by lead and then name" {
  with_server(() => {
    for lead in ["sam", "quin", "patrick", "pat"] {
      sign_in(lead, lead)
      for name in ["oak", "elm"] {
        send_all(lead, ["NEW {name}", "HOUSEHOLD ann 0", "HOUSEHOLD ben 0"])
        if lead == "sam" and name == "oak" { continue }
        send_all(lead, ["ASSIGN ann quin", "ASSIGN ben quin"])
      }
    }

    expect send("quin", "CHAINS") == """
        elm: drafting
        oak: drafting
        pat/elm: drafting
        pat/oak: drafting
        patrick/elm: drafting
        patrick/oak: drafting
        sam/elm: drafting
      OK 7 chains
      """
  })
}

// ## When TOKENS changes

test "a firm can still reach a chain whose lead has left TOKENS" {
  with_server(() => {
    share_elm_road(:drafted)
    restart_with(["quin"])
    sign_in("after", "quin")
    send_all("after", ["OPEN pat/elm-road", "STATEMENT ann 2027-03-19"])
    expect send("after", "ASSIGN ann pat") == "ERR missing: there's no such conveyancer"
  })
}

test "a firm that has left TOKENS isn't taken for one whose name differs only in case" {
  with_server(() => {
    restart_with(["Pat", "pat"])
    for firm in ["Pat", "pat"] {
      sign_in(firm, firm)
      send_all(firm, elm_road_entries)
    }

    send_all("Pat", ["ASSIGN cara pat"])
    restart_with(["pat"])
    sign_in("desk")
    expect send("desk", "DISCARD Pat/elm-road") == "ERR denied: only the lead, Pat, may do that"
    expect send("desk", "DISCARD PAT/elm-road") == "ERR missing: there's no chain PAT/elm-road"
    expect send("desk", "CHAINS") == "  elm-road: drafting\n  Pat/elm-road: drafting\nOK 2 chains"
    expect send("desk", "OPEN Pat/ELM-ROAD") == "OK opened Pat/elm-road"
    expect send("desk", "HOUSEHOLD cara 5") == "OK version 13"
    expect send("desk", "OPEN pat/elm-road") == "OK opened elm-road"
    expect send("desk", "SHOW").contains("  HOUSEHOLD cara 0.00\n")
  })
}

test "a chain keeps its lead's spelling when the firm is respelled in TOKENS" {
  with_server(() => {
    restart_with(["Pat", "quin"])
    sign_in("lead", "Pat")
    send_all("lead", elm_road_entries + ["ASSIGN ann QUIN"])
    restart_with(["pat", "quin"])
    sign_in("quin", "quin")
    expect send("quin", "OPEN Pat/elm-road") == "OK opened Pat/elm-road"
    expect send("quin", "OPEN pat/elm-road") == no_elm_road
  })
}

test "a chain opens once its lead has left TOKENS, even if the name has spaces or a slash" {
  lead = each("Lee & Co", "a/b")
  with_server(() => {
    restart_with([lead, "quin"])
    sign_in("lead", lead)
    send_all("lead", elm_road_entries + ["ASSIGN ann quin", "EXCHANGE 2027-03-19"])
    sign_in("before", "quin")
    send_all("before", ["OPEN {lead}/elm-road", "PERMIT ann 13 2h"])
    send_all("lead", ["PERMIT ben 13 2h", "PERMIT cara 13 2h", "COMMIT 13"])

    restart_with(["quin"])
    sign_in("quin", "quin")
    expect send("quin", "OPEN {lead}/elm-road") == "OK opened {lead}/elm-road"
    expect left_over(send("quin", "STATEMENT ann")) == ["5,000.00"]
    expect_refused("quin", "denied", ["DISCARD {lead}/elm-road"])
    expect_refused("quin", "usage", ["OPEN elm road"])
  })
}
