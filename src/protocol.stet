// Parses a line into a request. Commands, and names other than a lead's, may be in either case.
import time
import ./household { Debt, Interest, Offer, Span }
import ./money { Amount }
import ./names { Name }
import ./plan { Sale }
import ./refusal { Refusal }

pub table Verb | arguments: Str                            | purpose: Str {
  new          | "chain"                                   | "start a chain, and open it"
  open         | "chain"                                   | "work on a chain, or another's as lead/chain"
  copy         | "chain"                                   | "copy the open chain, and open the copy"
  chains       | ""                                        | "list those that you lead or act in"
  discard      | "chain"                                   | "delete a chain that you lead"
  household    | "household savings"                       | "add one, or change its savings"
  sale         | "property seller buyer price deposit"     | "link two households"
  price        | "property price [deposit]"                | "change a sale's figures"
  offer        | "household lender amount expires"         | "set a mortgage offer"
  debt         | "household creditor amount [daily as-of]" | "set a sum to pay on moving day"
  dates        | "household day|first..last ..."           | "set when a household can move"
  drop         | "HOUSEHOLD|SALE|OFFER|DEBT name [creditor]" | "remove an entry"
  assign       | "household conveyancer"                   | "hand a household to another firm"
  show         | ""                                        | "list all that has been entered"
  days         | "[from]"                                  | "find workable moving days"
  check        | "day"                                     | "say what holds up a day"
  trace        | "[day]"                                   | "follow the money up the chain"
  statement    | "household [day]"                         | "show money in and out"
  exchange     | "day"                                     | "begin to collect permissions"
  permit       | "household version time-limit"            | "record a permission to commit"
  revoke       | "household"                               | "withdraw a permission"
  status       | ""                                        | "say who the chain is waiting for"
  commit       | "version"                                 | "exchange every contract at once"
  help         | ""                                        | "list the commands"
  quit         | ""                                        | "hang up"
}

pub type Request = read(Read) | write(Write) | help | quit

// A chain as a request names it. With no lead, it's the caller's own.
pub data Address { lead: Text?, name: Name }

pub type Read = open(Address) | chains | query(Query)

pub type Write = new(Name) | copy(Name) | discard(Address) | command(Command)

pub type Command =
  | amend(Amendment)
  | assign(household: Name, conveyancer: Text?)  // It's none if there's no such conveyancer.
  | exchange(day: time.Date)
  | permit(household: Name, version: Int, limit: TimeLimit)
  | revoke(household: Name)
  | commit(version: Int)

pub type TimeLimit = lasting(Duration) | until(Moment)

pub type Amendment =
  | set_savings(household: Name, savings: Amount)
  | set_offer(household: Name, offer: Offer)
  | drop_offer(household: Name)
  | set_debt(household: Name, debt: Debt)
  | drop_debt(household: Name, creditor: Name)
  | set_dates(household: Name, dates: List<Span>)
  | drop_household(household: Name)
  | add_sale(sale: Sale)
  | set_price(property: Name, price: Amount, deposit: Amount?)
  | drop_sale(property: Name)

pub type Query =
  | show
  | days(from: time.Date?)
  | check(day: time.Date)
  | trace(day: time.Date?)
  | statement(household: Name, day: time.Date?)
  | status

// Returns the token, if the line is a LOGIN.
pub fn parse_login(line: [u8]) -> Text? {
  [verb, token] = (try line.utf8()).words().list() else return none
  if verb.equals_no_case_ascii("login") { token } else { none }
}

// A line's command, if its first word is one, and the rest as it was typed.
pub data Line { verb: Verb?, rest: Str }

pub fn Line.new(text: Str) -> Line {
  (word, rest) = cut_word(text)
  Line { verb: Verb.from_name(word.lower_ascii()), rest }
}

// The first word, and what follows it, with no spaces around either.
fn cut_word(text: Str) -> (Str, Str) {
  word = text.words().first() else ""
  (word, text.trim().trim_prefix(word).trim())
}

// The lines behind one of these were meant for another chain, or count on a withdrawal. An unknown
// command may be any of them, mistyped.
pub fn Line.closes_chain_if_refused(self) -> Bool {
  @verb is none | some(:new | :open | :copy | :revoke)
}

// `conveyancers` has the names in TOKENS.
pub fn parse(line: Line, conveyancers: [Text]) -> Request {
  verb = line.verb else fail Refusal(:unknown, "HELP lists the commands")
  request(verb, line.rest, conveyancers) else fail Refusal(:usage, verb.usage())
}

// This and the functions below return none if the arguments don't fit the command's usage, and
// fail if one of them is malformed.
fn request(verb: Verb, typed: Str, conveyancers: [Text]) -> Request? {
  // These three end in a firm's name, which may have capitals and spaces.
  match verb {
    :open => :read(:open(try address(typed)))
    :discard => :write(:discard(try address(typed)))
    :assign => :write(:command(try assignment(typed, conveyancers)))
    else => plain_request(verb, typed.lower_ascii().words().list())
  }
}

fn plain_request(verb: Verb, arguments: [Str]) -> Request? {
  match (verb, arguments) {
    (:new, [chain]) => :write(:new(name(chain)))
    (:copy, [chain]) => :write(:copy(name(chain)))
    (:chains, []) => :read(:chains)
    (:show | :days | :check | :trace | :statement | :status, _) =>
      :read(:query(try query(verb, arguments)))
    (:household | :sale | :price | :offer | :debt | :dates | :drop, _) =>
      :write(:command(:amend(try amendment(verb, arguments))))
    (:exchange, [when]) => :write(:command(:exchange(day(when))))
    (:permit, [who, seen, limit]) =>
      :write(:command(:permit(name(who), version(seen), time_limit(limit))))
    (:revoke, [who]) => :write(:command(:revoke(name(who))))
    (:commit, [seen]) => :write(:command(:commit(version(seen))))
    (:help, []) => :help
    (:quit, []) => :quit
    else => none
  }
}

fn query(verb: Verb, arguments: [Str]) -> Query? {
  match (verb, arguments) {
    (:show, []) => :show
    (:days, []) => :days(none)
    (:days, [from]) => :days(day(from))
    (:check, [when]) => :check(day(when))
    (:trace, []) => :trace(none)
    (:trace, [when]) => :trace(day(when))
    (:statement, [who]) => :statement(name(who), none)
    (:statement, [who, when]) => :statement(name(who), day(when))
    (:status, []) => :status
    else => none
  }
}

fn amendment(verb: Verb, arguments: [Str]) -> Amendment? {
  match (verb, arguments) {
    (:household, [who, savings]) => :set_savings(name(who), amount(savings))
    (:sale, [property, seller, buyer, price, deposit]) =>
      :add_sale(sale(name(property), name(seller), name(buyer), amount(price), amount(deposit)))
    (:price, [property, price]) => :set_price(name(property), amount(price), none)
    (:price, [property, price, deposit]) =>
      :set_price(name(property), amount(price), amount(deposit))
    (:offer, [who, lender, sum, expires]) => :set_offer(name(who), Offer {
      lender: name(lender),
      amount: amount(sum),
      expires: day(expires),
    })
    (:debt, [who, creditor, sum]) =>
      :set_debt(name(who), Debt { creditor: name(creditor), amount: amount(sum), interest: none })
    (:debt, [who, creditor, sum, daily, as_of]) => {
      interest = Interest { daily: amount(daily), as_of: day(as_of) }
      :set_debt(name(who), Debt { creditor: name(creditor), amount: amount(sum), interest })
    }
    (:dates, [who, _, ..]) => :set_dates(name(who), arguments[1..].map(word => span(word)))
    (:drop, ["offer", who]) => :drop_offer(name(who))
    (:drop, ["debt", who, creditor]) => :drop_debt(name(who), name(creditor))
    (:drop, ["household", who]) => :drop_household(name(who))
    (:drop, ["sale", property]) => :drop_sale(name(property))
    else => none
  }
}

// The lead is taken exactly as it's typed, since one that has left TOKENS still has chains.
fn address(typed: Str) -> Address? {
  (before, after) = typed.cut_last('/')
  chain = after else typed
  if typed.is_empty() or chain.words().count() > 1 { return none }
  lead: Text? = if after is none { none } else { before }
  if lead == "" { fail Refusal(:bad, "a chain is like elm or pat/elm") }
  Address { lead, name: name(chain.lower_ascii()) }
}

// Several words are too many arguments, unless they name a conveyancer.
fn assignment(typed: Str, conveyancers: [Text]) -> Command? {
  (who, firm) = cut_word(typed)
  successor = conveyancer(firm, conveyancers)
  if successor is none and firm.words().count() != 1 { return none }
  :assign(name(who.lower_ascii()), successor)
}

fn Verb.usage(self) -> Text { "{@name.upper_ascii()} {@arguments}".trim_end() }

pub fn help() -> List<Text> {
  Verb.all.map(verb => "{verb.usage().pad_end(52)}{verb.purpose}")
}

// ## Arguments

fn name(word: Str) -> Name {
  Name.of(word) else fail Refusal(:bad, "a name is 1 to 64 of a-z, 0-9 and -")
}

// The one that's spelled exactly so, or else the only one that differs just in case.
fn conveyancer(typed: Str, known: [Text]) -> Text? {
  if known.any(other => other == typed) { return typed }
  if known.filter(other => other.equals_no_case_ascii(typed)) is [only] { only } else { none }
}

fn amount(word: Str) -> Amount {
  money.read_amount(word)
    else fail Refusal(:bad, "an amount is like 1250 or 1,250.50, and at most a billion")
}

fn day(word: Str) -> time.Date {
  time.Date.parse(word) else fail Refusal(:bad, "a day is a real date, like 2027-03-19")
}

fn span(word: Str) -> Span {
  (from, to) = word.cut_text("..")
  (first, last) = (day(from), day(to else from))
  if last < first { fail Refusal(:bad, "a span can't end before it begins") }
  Span { first, last }
}

fn version(word: Str) -> Int {
  word.parse_digits(10) else fail Refusal(:bad, "a version is the number that STATEMENT shows")
}

fn time_limit(word: Str) -> TimeLimit {
  if time.parse(word.upper_ascii()) is some(moment) { return :until(moment) }
  if time.parse_duration(word) is some(duration) { return :lasting(duration) }
  fail Refusal(:bad, "a time limit is like 2h, 1h30m or 2027-03-01T17:00:00Z")
}

fn sale(property: Name, seller: Name, buyer: Name, price: Amount, deposit: Amount) -> Sale {
  plan.check_deposit(deposit, price)
  Sale { property, seller, buyer, price, deposit }
}
