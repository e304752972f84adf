// The two chains that scenes begin with. Pat leads both.
import ../helpers { permits, sample }
import ./console { send_all, sign_in }

// How far a chain is taken.
pub type Progress =
  | drafted     // Everything has been entered.
  | exchanging  // It has a moving day, and no permission yet.
  | ready       // Everyone has given permission for the next two hours.

// ## elm: the sample of helpers.tests, with Ann, Ben, Cara and Dev

// Pat signs in and enters it. It's at version 16 when it's drafted, and then at 17.
pub fn enter_elm(connection: Str, progress: Progress) {
  sign_in(connection)
  send_all(connection, ["NEW elm"] + sample)
  if progress is :drafted { return }
  send_all(connection, ["EXCHANGE 2027-03-19"])
  if progress is :ready { send_all(connection, permits(17)) }
}

// ## elm-road: Ann buys from Ben, who buys from Cara

pub const elm_road_entries: List<Text> = [
  "NEW elm-road",
  "HOUSEHOLD ann 25,000",
  "HOUSEHOLD ben 15,000",
  "HOUSEHOLD cara 0",
  "SALE flat ben ann 200,000 20,000",
  "SALE terrace cara ben 300,000 30,000",
  "OFFER ann county 180,000 2027-03-31",
  "OFFER ben northern 210,000 2027-06-30",
  "DEBT ben old-bank 120,000 14.25 2027-03-01",
  "DATES ann 2027-03-15..2027-04-30",
  "DATES ben 2027-03-17..2027-04-09",
  "DATES cara 2027-03-19 2027-03-24..2027-04-30",
]

// Pat signs in and enters it. It's at version 11 when it's drafted, and then at 12.
pub fn enter_elm_road(connection: Str, progress: Progress, moving_day: Str = "2027-03-19") {
  sign_in(connection)
  send_all(connection, elm_road_entries)
  if progress is :drafted { return }
  send_all(connection, ["DAYS", "EXCHANGE {moving_day}", "TRACE"])
  if progress is :ready { send_all(connection, permits(12, ["ann", "ben", "cara"])) }
}

// How STATUS then ends.
pub const elm_road_is_ready = "\nOK version 12, exchanging for Fri 2027-03-19, ready to commit"

// Each firm signs in on a connection of its own name. Pat enters the chain and hands Ann to Quin,
// who opens it. It's at version 12 when it's drafted, and then at 13.
pub fn share_elm_road(progress: Progress, entries: [Text] = elm_road_entries) {
  for firm in ["pat", "quin", "ros", "sam"] { sign_in(firm, firm) }
  send_all("pat", entries + ["ASSIGN ann quin"])
  send_all("quin", ["OPEN pat/elm-road"])
  if progress is :drafted { return }
  send_all("pat", ["EXCHANGE 2027-03-19"])
  if progress is :exchanging { return }
  send_all("pat", permits(13, ["ben", "cara"]))
  send_all("quin", permits(13, ["ann"]))
}

// The same as a draft, with Cara handed to Ros, who opens it too. It's at version 13.
pub fn share_elm_road_draft_three_ways() {
  share_elm_road(:drafted)
  send_all("pat", ["ASSIGN cara ros"])
  send_all("ros", ["OPEN pat/elm-road"])
}

pub const no_elm_road = "ERR missing: there's no chain pat/elm-road"
