// Signing in, and what a slip in typing does to the connection and to the chain that's open.
import server/scenarios { write_bytes }
import ../helpers { is_ok }
import ./console {
  expect_refused, no_chain_is_open, send, send_all, sign_in, sign_in_and_open, with_server,
}
import ./samples { elm_road_is_ready, enter_elm, enter_elm_road }

with scenarios

// ## The connection

test "a caller who doesn't sign in is cut off, and their later lines aren't run" {
  with_server(() => {
    for (line, why) in [
      ("NEW elm", "begin with LOGIN token"),
      ("LOGIN guess", "that token isn't known"),
    ] {
      answer = write_bytes(line, "{line}\nNEW elm\n", 1s)
      expect answer.bytes() == "ERR login: {why}\n"
      expect answer.is_closed()
    }

    sign_in("desk")
    expect send("desk", "NEW elm") == "OK opened elm"
  })
}

test "a typing mistake is explained, and the console stays open until QUIT" {
  with_server(() => {
    sign_in("desk")
    expect send("desk", "\nNWE elm") == "ERR unknown: HELP lists the commands"
    expect send("desk", "new") == "ERR usage: NEW chain"
    expect send("desk", "new é") == "ERR bad: a name is 1 to 64 of a-z, 0-9 and -"
    expect send("desk", "help\r").starts_with("  NEW chain ")
    expect send("desk", "HELP").contains("\n  COPY chain ")
    expect send("desk", "HELP").contains("\n  COMMIT version ")
    expect send("desk", "HELP").contains("\n  ASSIGN household conveyancer ")

    answer = write_bytes("desk", "QUIT\nNEW elm\n", 1s)
    expect answer.bytes() == "OK goodbye\n"
    expect answer.is_closed()
  })
}

test "a line that's too long ends the connection" {
  with_server(() => {
    sign_in("desk")
    expect send("desk", "x".repeat(5_000)) == "ERR bad: a line may have 4096 bytes"
  })
}

// ## Which chain is open

test "after a refused NEW or OPEN, entries don't land in the chain that was open" {
  with_server(() => {
    enter_elm("desk", :drafted)
    expect not is_ok(send("desk", each("NEW elm", "OPEN oak", "OPEN oak road", "NEW é")))
    expect send("desk", "HOUSEHOLD ann 1") == no_chain_is_open
  })
}

test "the wrong number of arguments closes the chain for REVOKE, and not for most commands" {
  with_server(() => {
    enter_elm_road("desk", :drafted)
    expect send("desk", "SHOW all") == "ERR usage: SHOW"
    expect send("desk", "QUIT now") == "ERR usage: QUIT"
    expect send("desk", "DISCARD elm road") == "ERR usage: DISCARD chain"
    expect_refused("desk", "usage", ["ASSIGN a_n quin ros", "DROP ann"])
    expect send("desk", "STATUS") == "OK drafting"
    expect send("desk", "  rEvOkE ann ben") == "ERR usage: REVOKE household"
    expect send("desk", "STATUS") == no_chain_is_open
  })
}

test "after a mistyped OPEN or NEW, the next lines don't reach the chain that was open" {
  slip = each("OPNE oak", "NWE ash")
  with_server(() => {
    enter_elm_road("first", :ready)
    sign_in_and_open("second", "elm-road")

    answer = send("first", slip)
    for line in ["COMMIT 12", "HOUSEHOLD ann 5,000"] {
      expect send("first", line) == no_chain_is_open
    }

    expect answer
      == "ERR unknown: HELP lists the commands, and elm-road is now closed, so OPEN it again"
    expect send("first", slip) == "ERR unknown: HELP lists the commands"
    expect send("second", "STATUS").ends_with(elm_road_is_ready)
    send_all("first", ["OPEN elm-road"])
    expect send("first", "SHOW").starts_with("  HOUSEHOLD ann 25,000.00\n")
  })
}

// What a line does to the choice of chain, where there are two that have an Ann.
type Effect = opens(Text) | closes | keeps

table Typed     | line: Str        | effect: Effect {
  open_elm      | "OPEN elm"       | :opens("elm")
  open_oak      | "open oak"       | :opens("oak")
  open_missing  | "OPEN ash"       | :closes
  new_taken     | "NEW oak"        | :closes
  copy_taken    | "copy oak"       | :closes
  copy_unnamed  | "COPY"           | :closes
  revoke_early  | "revoke ann"     | :closes
  revoke_nobody | "REVOKE"         | :closes
  misspelled    | "OPNE oak"       | :closes
  run_together  | "OPENoak"        | :closes
  not_a_word    | "é"              | :closes
  login_again   | "LOGIN token"    | :closes
  blank         | " \t\nCHAINS"    | :keeps
  help          | "HELP"           | :keeps
  wrong_usage   | "COMMIT"         | :keeps
  bad_amount    | "PRICE flat 1,0" | :keeps
  wrong_stage   | "COMMIT 1"       | :keeps
  no_such_chain | "DISCARD ash"    | :keeps
}

type Typing = List<Typed> where it.size <= 12

test "an entry lands in the chain that was last chosen, or in none if a choice may have been missed" (
  typing: Typing,
) {
  with_server(() => {
    var savings = Map<Text, Int>(), chosen: Text? = "oak"
    for desk in ["desk", "other"] { sign_in(desk) }
    for name in ["elm", "oak"] {
      send_all("desk", ["NEW {name}", "HOUSEHOLD ann 0"])
      savings[name] = 0
    }

    for at, typed in typing {
      _ = send("desk", typed.line)
      match typed.effect {
        :opens(name) => chosen = name
        :closes => chosen = none
        :keeps => {}
      }

      answer = send("desk", "HOUSEHOLD ann {at + 1}")
      if chosen is some(name) {
        expect is_ok(answer)
        savings[name] = at + 1
      } else {
        expect answer == no_chain_is_open
      }
    }

    for name, amount in savings {
      send_all("other", ["OPEN {name}"])
      expect send("other", "SHOW").starts_with("  HOUSEHOLD ann {amount}.00\n")
    }
  })
}

test "a connection whose chain was discarded can't reach a new one of the same name" {
  with_server(() => {
    enter_elm("first", :drafted)
    sign_in("second")
    send_all("second", ["DISCARD elm", "NEW elm"])
    expect send("first", "HOUSEHOLD ann 1")
      == "ERR missing: the chain that was open has been discarded"
  })
}
