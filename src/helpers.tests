// Lets a test type commands at one chain, with no server.
import time
import ./access { Caller }
import ./chain { Chain }
import ./commands
import ./names { ChainKey }
import ./protocol
import ./queries
import ./refusal { Refusal }
import ./reply

// Ann buys her first home from Ben, who buys from Cara, who buys from Dev, who is leaving.
pub const sample: List<Text> = [
  "HOUSEHOLD ann 25,000.00",
  "OFFER ann county 180,000.00 2027-03-31",
  "DEBT ann legal-fees 1,500.00",
  "DATES ann 2027-03-15..2027-04-30",
  "HOUSEHOLD ben 15,000.00",
  "OFFER ben northern 210,000.00 2027-06-30",
  "DEBT ben old-bank 120,000.00 14.25 2027-03-01",
  "DEBT ben agent 2,400.50",
  "DATES ben 2027-03-17..2027-04-09",
  "HOUSEHOLD cara 20,000.00",
  "DATES cara 2027-03-19 2027-03-24..2027-04-30",
  "HOUSEHOLD dev 0.00",
  "DATES dev 2027-03-01..2027-12-31",
  "SALE flat ben ann 200,000.00 20,000.00",
  "SALE terrace cara ben 300,000.00 30,000.00",
  "SALE cottage dev cara 250,000.00 25,000.00",
]

pub const everyone: List<Text> = ["ann", "ben", "cara", "dev"]

// A day in March 2027, which begins on a Monday.
pub fn march(day: Int) -> time.Date { time.Date.of(2027, 3, day) else panic("no such day") }

pub fn monday_morning() -> Moment { march(1).start_of_day() + 9h }

// Pat leads the chain.
pub const conveyancers: List<Text> = ["pat", "quin", "ros", "sam"]

// Returns the reply to a line that Pat types this long after Monday morning.
pub fn ask(edit chain: Chain, line: Str, later: Duration = 0s) -> Text {
  ask_as(edit chain, "pat", line, later)
}

pub fn ask_as(edit chain: Chain, conveyancer: Str, line: Str, later: Duration = 0s) -> Text {
  caller = Caller(conveyancer, ChainKey("pat", "elm"))
  answer = respond(edit chain, caller, line, monday_morning() + later) catch e { reply.refused(e) }
  answer.trim_end()
}

fn respond(edit chain: Chain, caller: Caller, line: Str, now: Moment) -> Text {
  match protocol.parse(protocol.Line(line), conveyancers) {
    :write(:command(command)) => commands.run(edit chain, caller, command, now)
    :read(:query(query)) => queries.run(chain, caller, query, now)
    else => fail Refusal(:down, "that request needs a server")
  }
}

pub fn is_ok(answer: Str) -> Bool {
  answer.lines().last() is some(last) and last.starts_with("OK ")
}

pub fn enter(edit chain: Chain, lines: [Text]) {
  for line in lines { expect is_ok(ask(edit chain, line)) }
}

// The sample chain, after these further commands.
pub fn sample_with(lines: [Text]) -> Chain {
  var chain = Chain()
  enter(edit chain, sample + lines)
  chain
}

// The lines that give these households' permission for the next two hours.
pub fn permits(version: Int, households: [Text] = everyone) -> List<Text> {
  households.map(name => "PERMIT {name} {version} 2h")
}

// The sample, with everyone's permission for 19 March until 11:00. It's at version 17.
pub fn ready_sample() -> Chain { sample_with(["EXCHANGE 2027-03-19"] + permits(17)) }
