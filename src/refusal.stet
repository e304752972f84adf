// Why a request was refused. A refused request changes no chain.

pub type Code =
  | login    // The caller hasn't signed in with a known token.
  | unknown  // There's no such command.
  | usage    // The command has the wrong number of arguments.
  | bad      // An argument is malformed or out of range.
  | denied   // The command isn't the caller's to give.
  | missing  // The request names something that isn't there.
  | exists   // The name is taken.
  | linked   // The change doesn't fit the way that the sales are linked.
  | stage    // The chain isn't at the stage for that.
  | stale    // The chain has changed since the version that was quoted.
  | held     // Something holds the chain up.
  | full     // A quota has been reached.
  | down     // The server couldn't do the work.

// The code is for programs, and the rest is for people.
pub data Refusal { code: Code, message: Text, details: List<Text> = [] }

pub fn Refusal.new(code: Code, take message: Text) -> Refusal { Refusal { code, message } }
