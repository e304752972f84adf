// Handles one connection. A change gets its reply only once it's safely on disk.
import error
import net
import server/auth_throttle
import server/config
import server/listener
import server/rules
import server/saved_state
import ./protocol { Line, Read, Request, Write }
import ./refusal { Refusal }
import ./reply
import ./session { Answer, Session }
import ./state { database }

const max_line_size = 4_096
const signed_in_idle_timeout = 1h  // A conveyancer may be on the phone between commands.

pub const options: listener.Options = listener.Options { shutdown_timeout: 4s }

type Conversation {
  session: Session,
  conveyancers: List<Text>,  // The names in TOKENS.
  has_ended: Bool = false,
}

pub fn handle_connection(edit connection: listener.Connection, tokens: config.Tokens) {
  // Every request is made as the conveyancer whose token this connection gave.
  claim before look_up(asker, _) {
    any sign_in(_, _, _) returned name { name == asker.conveyancer }
  }

  claim before save(asker, _) {
    any sign_in(_, _, _) returned name { name == asker.conveyancer }
  }

  // It has no other way to the saved chains.
  claim never uses saved_state.Store except [look_up, save]

  // No line is run after a change that couldn't be saved.
  claim before Conversation.respond(_, _) { Conversation.respond never failed }

  connection.mark_idle()
  first_line = connection.read_line(max_line_size)
  conveyancer = sign_in(connection.socket, first_line, tokens) catch refusal {
    return connection.send(reply.refused(refusal))
  }

  connection.send(reply.ok("signed in as {conveyancer}"))
  connection.idle_timeout = signed_in_idle_timeout
  var conversation = Conversation { session: Session(conveyancer), conveyancers: tokens.names() }
  while not conversation.has_ended {
    connection.mark_idle()  // A shutdown doesn't wait for a connection that is between requests.
    line = connection.read_line(max_line_size).utf8_lossy()
    if line.is_blank() { continue }
    answer = conversation.respond(Line(line)) catch failure {
      // The lines that follow may count on this change, so they mustn't run.
      return connection.send(report_unsaved(failure))
    }

    connection.send(answer)
  }
}

fn report_unsaved(failure: error.Error) -> Text {
  Log.line("can't save a change: {failure}")
  outcome = if failure.had_no_effect() { "wasn't" } else { "may not have been" }
  reply.refused(Refusal(:down, "the change {outcome} saved"))
}

// Returns the conveyancer's name.
fn sign_in(socket: net.Conn, line: [u8], tokens: config.Tokens) -> Text {
  claim if succeeds { auth_throttle.verify_token_text returned :valid(result) }

  token = protocol.parse_login(line) else fail Refusal(:login, "begin with LOGIN token")
  match auth_throttle.verify_token_text(socket, token, tokens) {
    :valid(conveyancer) => conveyancer
    :invalid => fail Refusal(:login, "that token isn't known")
    :try_later => fail Refusal(:login, "try again later")
  }
}

// Fails if a change can't be saved.
fn Conversation.respond(edit self, line: Line) -> Text {
  // An unknown command leaves no chain open.
  claim every protocol.parse(_, _) failed refusal {
    if refusal.code == :unknown { @session.open is none }
  }

  // So does a NEW, an OPEN, a COPY or a REVOKE that's refused.
  claim if line.verb is some(:new | :open | :copy | :revoke) and @session.open is not none {
    fails or Conversation.run returned _
  }

  // With none open, only a NEW or an OPEN that succeeds can open one.
  claim if old @session.open is none and @session.open is not none {
    (any look_up(_, request) returned _ { request is :open(_) })
      or (any save(_, request) returned _ { request is :new(_) })
  }

  // A change isn't sent to a chain that has been closed.
  claim before save(asker, _) { asker.open is none or asker == old @session }

  // Whatever the line, it's run as the same conveyancer, and so is the next.
  claim before save(asker, _) { asker.conveyancer == old @session.conveyancer }
  claim @session.conveyancer == old @session.conveyancer

  @run(protocol.parse(line, @conveyancers)) catch Refusal(refusal) { @refuse(line, refusal) }
}

fn Conversation.refuse(edit self, line: Line, take refusal: Refusal) -> Text {
  if line.closes_chain_if_refused() and @session.open is some(handle) {
    if refusal.code == :unknown {
      refusal.message.add(", and {handle.caller.chain_name()} is now closed, so OPEN it again")
    }

    @session.close_chain()
  }

  reply.refused(refusal)
}

fn Conversation.run(edit self, request: Request) -> Text {
  match request {
    :read(lookup) => @go_on(look_up(@session, lookup))
    :write(change) => @go_on(save(@session, change))
    :help => reply.ok("amounts are pounds, and days are YYYY-MM-DD", protocol.help())
    :quit => {
      @has_ended = true
      reply.ok("goodbye")
    }
  }
}

fn Conversation.go_on(edit self, take answer: Answer) -> Text {
  @session = answer.session
  answer.reply
}

fn look_up(session: Session, request: Read) -> Answer {
  claim if succeeds { Session.look_up(session, _, request, _) returned result }

  session.look_up(database.state(), request, Clock.now())
}

fn save(session: Session, request: Write) -> Answer {
  claim if succeeds { Session.change(session, _, request, _) returned result }

  database.change(rules.no_caller(), (state, tx) => session.change(edit state, request, tx.now))
}

pub fn send_goodbye(socket: net.Conn, reason: listener.EndReason) {
  refusal = match reason {
    :full => Refusal(:full, "the server is busy")
    :too_long => Refusal(:bad, "a line may have {max_line_size} bytes")
    :draining | :idle | :stopped(_) | :closed | :aborted => return
  }

  _ = Net.write(socket, reply.refused(refusal))
}
