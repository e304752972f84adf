import ./helpers { monday_morning }
import ./protocol

// Names that TOKENS allows, and that are easily taken for one another or for a chain.
table Firm  | spelling: Str {
  lower     | "pat"
  capital   | "Pat"
  upper     | "PAT"
  spaced    | "Pat & Co"
  wide      | "Pat  & Co"
  last_word | "Co"
  slashed   | "pat/elm"
  trailing  | "pat/"
  slash     | "/"
  chain     | "elm"
  accented  | "Émile"
}

// Returns the reply, or none if the line is refused.
fn Session.send(edit self, edit state: State, line: Str, tokens: [Text]) -> Text? {
  answer = match protocol.parse(protocol.Line(line), tokens) {
    :read(request) => @look_up(state, request, monday_morning())
    :write(request) => @change(edit state, request, monday_morning())
    :help | :quit => panic("no test sends that")
  } catch _ {
    return none
  }

  self = answer.session
  answer.reply
}

// Every firm leads an elm, in which the guest acts.
fn every_firm_shares_with(guest: Str) -> State {
  var state = State()
  for firm in Firm.all {
    var lead = Session(firm.spelling)
    for line in ["NEW elm", "HOUSEHOLD ann 0", "ASSIGN ann {guest}"] {
      expect lead.send(edit state, line, [guest]) is not none
    }
  }

  state
}

test "a name that CHAINS lists means that chain and no other, whoever is in TOKENS" (
  caller: Firm,
  others: List<Firm>,
) {
  tokens =
    Firm.all.filter(firm => firm == caller or others.has(firm)).map(firm => Text(firm.spelling))
  var state = every_firm_shares_with(caller.spelling), desk = Session(caller.spelling)
  listed = chain_lines(state, caller.spelling)
  expect listed.size == Firm.all.size

  for firm in Firm.all {
    name: Text = if firm == caller { "elm" } else { "{firm.spelling}/elm" }
    expect listed.has("{name}: drafting")
    expect desk.send(edit state, "OPEN {name}", tokens) == "OK opened {name}\n"
    expect desk.open?.caller.key == ChainKey(firm.spelling, "elm")

    var trial = copy state
    expect (desk.send(edit trial, "DISCARD {name}", tokens) is not none) == (firm == caller)
    expect chain_lines(trial, caller.spelling)
      == listed.filter(line => firm != caller or line != "elm: drafting")
  }
}
