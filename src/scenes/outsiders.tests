// A conveyancer who isn't in a chain can't see it or disturb it.
import server/scenarios
import ../protocol
import ../reply
import ../session { Session }
import ../state { State }
import ./console { send, send_all, sign_in, with_server, without_commit_times }
import ./samples { enter_elm }

with scenarios

test "a conveyancer can't see or change another's chain" {
  with_server(() => {
    enter_elm("pat", :drafted)
    entered = send("pat", "SHOW")
    sign_in("sam", "sam")
    expect send("sam", "OPEN elm") == "ERR missing: there's no chain elm"
    expect send("sam", "DISCARD elm") == "ERR missing: there's no chain elm"
    expect send("sam", "CHAINS") == "OK 0 chains"
    send_all("sam", ["NEW elm", "HOUSEHOLD ann 1"])
    expect send("sam", "SHOW") == "  HOUSEHOLD ann 1.00\nOK 1 household, 0 sales"
    expect send("pat", "SHOW") == entered
  })
}

// ## Against a server for each conveyancer

// One name begins with the other, and Pat has two connections.
table Desk | conveyancer: Str {
  office   | "pat"
  home     | "pat"
  rival    | "patrick"
}

table Task | lines: Str {
  start    | "NEW elm; HOUSEHOLD ann 50; HOUSEHOLD ben 0; SALE flat ben ann 40 4"
  another  | "NEW oak"
  try_out  | "COPY oak; PRICE flat 35"
  slip     | "OPNE oak"
  open     | "OPEN elm"
  discard  | "DISCARD elm"
  amend    | "PRICE flat 30; REVOKE ann"
  exchange | "DATES ann 2027-03-19; DATES ben 2027-03-19; EXCHANGE 2027-03-19"
  commit   | "PERMIT ann LATEST 2027-03-02T00:00:00Z; PERMIT ben LATEST 2027-03-02T00:00:00Z; COMMIT LATEST"
  look     | "CHAINS; SHOW; DAYS; CHECK 2027-03-19; TRACE; STATEMENT ann; STATUS"
}

// A server for each conveyancer, which nobody else has ever used.
data OwnServers { states: Map<Text, State> = Map(), sessions: List<Session> }

fn OwnServers.respond(edit self, desk: Desk, line: Str) -> Text {
  edit own = @states.get_or_insert(desk.conveyancer, State())
  edit current = @sessions[Int(desk)]
  if line.starts_with("OPNE ") and current.open is some(handle) {
    closed = "{handle.caller.key.name} is now closed, so OPEN it again"
    current.close_chain()
    return "ERR unknown: HELP lists the commands, and {closed}"
  }

  asker = copy current
  if line.words().first() is some("NEW" | "OPEN" | "COPY" | "REVOKE") { current.close_chain() }
  answer = match protocol.parse(protocol.Line(line), [desk.conveyancer]) {
    :read(request) => asker.look_up(own, request, Clock.now())
    :write(request) => asker.change(edit own, request, Clock.now())
    :help | :quit => panic("no task sends that")
  }

  current = answer.session
  answer.reply
}

// The version of the chain that's open at this desk, or 0 if none is.
fn OwnServers.latest_version(self, desk: Desk) -> Int {
  own = @states.get(desk.conveyancer) else return 0
  handle = @sessions[Int(desk)].open else return 0
  (own.chain(handle) catch _ { return 0 }).version
}

fn compare_with_own_servers(steps: [(Desk, Task)]) {
  for desk in Desk.all { sign_in(desk.name, desk.conveyancer) }

  var alone = OwnServers { sessions: Desk.all.map(desk => Session(desk.conveyancer)) }
  for (desk, task) in steps + Desk.all.map(desk => (desk, Task.look)) {
    for part in task.lines.split(';') {
      line = part.replace("LATEST", "{alone.latest_version(desk)}")
      expected = alone.respond(desk, line) catch refusal { reply.refused(refusal) }
      expect without_commit_times(send(desk.name, line)) == without_commit_times(expected)
    }
  }
}

type Steps = List<(Desk, Task)> where it.size <= 20

test "each conveyancer gets the replies that a server of their own would give" (steps: Steps) {
  with_server(() => compare_with_own_servers(steps))
}

test "nothing that a conveyancer tries shows or disturbs another's chain, at any stage" {
  (owner, other) = each((Desk.office, Desk.rival), (Desk.rival, Desk.office))
  var steps = List<(Desk, Task)>()
  for stage in [Task.start, :exchange, :commit] {
    steps.push((owner, stage))
    for task in Task.all[..] + [Task.open, :discard] { steps.push((other, task)) }
  }

  with_server(() => {
    compare_with_own_servers(steps)
    expect send(owner.name, "STATUS").contains("OK committed at ")
  })
}
