// Takes the largest chain that the limits allow through every command of the built server, and
// then has many connections try to commit it at once. Then it commits another, in which each
// household has its own firm. The program's path is in PROGRAM, and a free port is in PORT.
import exec
import net
import settings
import unix

const token = "a-token-just-for-this-test"
const households = 50
const debts_each = 20
const moving_day = "2999-03-19"

fn long_name(kind: Str, number: Int) -> Text { "{kind}-{number}".pad_end(64, '-') }

fn receive(client: net.Conn) -> Text {
  var reply = ""
  while not reply.ends_with("\n") or last_line(reply).starts_with(" ") {
    reply.add((client.next() else panic("the server hung up")).utf8_lossy())
  }

  reply
}

fn last_line(reply: Str) -> Str { reply.lines().last() else "" }

fn ask(client: net.Conn, request: Str) -> Text {
  client.add("{request}\n".bytes)
  reply = receive(client)
  if not last_line(reply).starts_with("OK ") {
    Log.line("{request.first_bytes(80)} got {last_line(reply)}")
    panic("a request was refused")
  }

  reply
}

fn firm(number: Int) -> Text { "firm-{number}".pad_end(255, '-') }

fn sign_in(port: net.Port, conveyancer: Str = "pat") -> net.Conn {
  client = net.connect("127.0.0.1", port)
  _ = ask(client, "LOGIN {token}-{conveyancer}")
  client
}

fn enter_household(client: net.Conn, number: Int) {
  name = long_name("household", number)
  _ = ask(client, "HOUSEHOLD {name} 1000000000")
  _ = ask(client, "OFFER {name} {long_name("lender", number)} 999999999 9999-12-31")
  _ = ask(client, "DATES {name}{" 2999-01-01".repeat(365)} {moving_day}")
  for debt in 0..debts_each {
    _ = ask(client, "DEBT {name} {long_name("creditor", debt)} 1000 0.01 2027-01-01")
  }

  if number > 0 {
    seller = long_name("household", number - 1)
    _ = ask(client, "SALE {long_name("home", number)} {seller} {name} 1000000000 {1000 - number}")
  }
}

fn share_among_firms(port: net.Port, lead: net.Conn) {
  _ = ask(lead, "NEW shared")
  for number in 0..households {
    enter_household(lead, number)
    _ = ask(lead, "ASSIGN {long_name("household", number)} {firm(number)}")
  }

  exchanging = ask(lead, "EXCHANGE {moving_day}")
  (version, _) = exchanging.trim_prefix("OK version ").cut(',')
  for number in 0..households {
    (desk, client) = (sign_in(port, firm(number)), long_name("household", number))
    if not ask(desk, "CHAINS").ends_with("OK 1 chain\n") { panic("wrong chains") }
    _ = ask(desk, "OPEN pat/shared")
    if ask(desk, "SHOW").count(" private\n") != households - 1 { panic("wrong entries") }
    for request in [
      "DAYS 2999-01-01",
      "TRACE",
      "STATUS",
      "STATEMENT {client}",
      "PERMIT {client} {version} 1h",
    ] {
      _ = ask(desk, request)
    }
  }

  guest = sign_in(port, firm(0))
  for request in ["OPEN pat/shared", "COPY what-if"] { _ = ask(guest, request) }
  copied = ask(guest, "SHOW")
  if copied.count(" 0.00\n") != households - 1 or copied.count("  DEBT ") != debts_each {
    panic("wrong entries in a copy")
  }

  answer = ask(lead, "COMMIT {version}")
  if answer.count("contract: ") != households - 1 { panic("a contract is missing") }
  if answer.contains("statement for ") { panic("the lead saw another's statement") }
}

fn main() {
  program = Env.get("PROGRAM") else panic("PROGRAM isn't set")
  port = settings.port("PORT") else panic("PORT isn't set")
  names = List.filled_by(households, number => firm(number)) + ["pat"]
  command = exec.any_program("env", [
    "TOKENS={names.map(name => "{name}:{token}-{name}").join(",")}",
    copy Str(program),
    "--listen",
    "127.0.0.1:{port}",
  ])
  :started(server) = exec.start(command, exec.Start { output: :pipe, error: :inherit })
    else panic("the server didn't start")
  if Exec.stream(server, :output)?.next() is none { panic("the server didn't start") }

  desk = sign_in(port)
  _ = ask(desk, "NEW largest")
  for number in 0..households { enter_household(desk, number) }
  if not ask(desk, "DAYS 2999-01-01").contains("OK 1 workable day ") { panic("wrong days") }

  top = long_name("household", 0)
  for request in [
    "PRICE {long_name("home", 1)} 999999999",
    "DROP OFFER {top}",
    "CHECK {moving_day}",
  ] {
    _ = ask(desk, request)
  }

  _ = ask(desk, "EXCHANGE {moving_day}")
  withdrawn = ask(desk, "REVOKE {top}")
  (version, _) = withdrawn.trim_prefix("OK version ").cut(',')
  for number in 0..households {
    _ = ask(desk, "PERMIT {long_name("household", number)} {version} 1h")
  }

  entered = ask(desk, "SHOW")
  _ = ask(desk, "COPY twin")
  if ask(desk, "SHOW") != entered { panic("the copy differs") }

  for request in [
    "OPEN largest",
    "TRACE",
    "STATEMENT {top}",
    "STATUS",
    "NEW spare",
    "CHAINS",
    "DISCARD spare",
  ] {
    _ = ask(desk, request)
  }

  var rivals = List<net.Conn>()
  for _ in 0..50 { rivals.push(sign_in(port)) }
  for rival in rivals { _ = ask(rival, "OPEN largest") }
  for rival in rivals { rival.add("COMMIT {version}\n".bytes) }

  var statements = 0
  for rival in rivals { statements += receive(rival).count("statement for ") }
  if statements != households { panic("the chain wasn't committed exactly once") }
  share_among_firms(port, desk)

  // On Windows, :term is a kill.
  stopped = exec.stop(server, :term, 10s)
  if stopped is not :exited(0) and Process.system() is not :windows {
    panic("the server didn't stop cleanly")
  }
}
