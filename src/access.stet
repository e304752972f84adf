// Who may do what in a chain that several conveyancers share.

// The conveyancer who is asking, and the one who leads the chain that they're asking about.
pub data Caller { name: Text, lead: Text }
