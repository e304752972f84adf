// The name of a chain, a household, a property, a lender or a creditor. A name has one spelling,
// and nothing in it can break a line of a reply.
pub type Name = Text where is_name(it)

fn is_name(text: Str) -> Bool {
  1 <= text.size <= 64 and text.bytes.all(c => c is 'a'..='z' | '0'..='9' | '-')
}
