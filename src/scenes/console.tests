// Lets a test run the real main on a simulated network, disk and clock, and type at its console.
// Each scene begins on Monday 2027-03-01, just after 09:00.
import time
import server/scenarios { move_clock, power_loss, start, write_bytes }
import ../helpers { is_ok }
import ../main

// ## The server

pub fn with_server(scene: fn()) { with_saved_data([], scene) }

// `saved` has the name and contents of each file in the data folder.
pub fn with_saved_data(saved: [(Str, [u8])], scene: fn()) {
  paths = saved.map(((name, _)) => "data/{name}")
  files = List.filled_by(paths.size, at => (paths[at][..], saved[at].1))
  tokens = tokens_setting(["pat", "patrick", "quin", "ros", "sam"])
  scenarios.run(main.main, settings: ["--listen", "127.0.0.1:8090", tokens], files: files, scene)
}

// Cuts the power, and starts the server again. Every connection is lost.
pub fn restart() {
  power_loss()
  start([])
}

// The same, but then just these conveyancers are in TOKENS.
pub fn restart_with(conveyancers: [Str]) {
  power_loss()
  start([tokens_setting(conveyancers)])
}

pub fn set_clock(moment: Str) {
  move_clock((time.parse(moment) else panic("that's a time")) - Clock.now())
}

fn token_of(conveyancer: Str) -> Text { "token-of-{conveyancer.replace(" ", "-")}-0123456789" }

fn tokens_setting(conveyancers: [Str]) -> Text {
  "TOKENS={conveyancers.map(name => "{name}:{token_of(name)}").join(",")}"
}

// ## Requests

// Sends a request on the named connection, which stays open, and returns the reply.
pub fn send(connection: Str, request: Str) -> Text {
  write_bytes(connection, "{request}\n", 10s).bytes().utf8_lossy().trim_end()
}

pub fn sign_in(connection: Str, conveyancer: Str = "pat") {
  expect send(connection, "LOGIN {token_of(conveyancer)}") == "OK signed in as {conveyancer}"
}

// Signs in on a new connection, and opens a chain there.
pub fn sign_in_and_open(connection: Str, chain: Str, conveyancer: Str = "pat") {
  sign_in(connection, conveyancer)
  expect send(connection, "OPEN {chain}") == "OK opened {chain}"
}

// Each request has to be accepted.
pub fn send_all(connection: Str, requests: [Text]) {
  for request in requests { expect is_ok(send(connection, request)) }
}

pub fn expect_refused(connection: Str, code: Str, requests: [Text]) {
  for request in requests { expect send(connection, request).starts_with("ERR {code}: ") }
}

pub fn entries_and_status(connection: Str) -> (Text, Text) {
  (send(connection, "SHOW"), send(connection, "STATUS"))
}

// ## Replies

pub const no_chain_is_open = "ERR missing: no chain is open, so use NEW or OPEN"

// What each statement in a reply leaves over.
pub fn left_over(answer: Str) -> List<Str> {
  answer.lines()
    .filter(line => line.ends_with("left over"))
    .map(line => line.words().get(1) else "")
}

// Each request takes a moment, so a test can't tell just when a chain commits.
pub fn without_commit_times(answer: Str) -> List<Text> {
  answer.trim_end()
    .split(' ')
    .filter(word => not word.starts_with("2027-03-01T"))
    .map(word => copy word)
}
