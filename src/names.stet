// The name of a chain, a household, a property, a lender or a creditor. A name has one spelling,
// and nothing in it can break a line of a reply.
pub type Name = Text where is_name(it)

fn is_name(text: Str) -> Bool {
  1 <= text.size <= 64 and text.bytes.all(c => c is 'a'..='z' | '0'..='9' | '-')
}

// What tells one chain from all the others: the conveyancer who leads it, and its name.
pub data ChainKey { lead: Text, name: Name }

pub ChainKey is Ordered

pub fn ChainKey.new(take lead: Text, take name: Name) -> ChainKey { ChainKey { lead, name } }

// What this conveyancer calls the chain.
pub fn ChainKey.spelled_for(self, conveyancer: Str) -> Text {
  if @lead == conveyancer { @name } else { "{@lead}/{@name}" }
}
