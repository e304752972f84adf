// Parses a line into a request. Commands, and names other than a lead's, may be in either case.
import time
import ./household { Debt, Interest, Offer, Span }
import ./money { Amount }
import ./names { Name }
import ./plan { Sale }
import ./refusal { Refusal }

pub table Verb | arguments: Str                            | purpose: Str {
  new          | "chain"                                   | "start a chain, and open it"
  open         | "chain"                                   | "work on a chain, or another's as lead/chain"
  copy         | "chain"                                   | "copy the open chain, and open the copy"
  chains       | ""                                        | "list those that you lead or act in"
  discard      | "chain"                                   | "delete a chain that you lead"
  household    | "household savings"                       | "add one, or change its savings"
  sale         | "property seller buyer price deposit"     | "link two households"
  price        | "property price [deposit]"                | "change a sale's figures"
  offer        | "household lender amount expires"         | "set a mortgage offer"
  debt         | "household creditor amount [daily as-of]" | "set a sum to pay on moving day"
  dates        | "household day|first..last ..."           | "set when a household can move"
  drop         | "HOUSEHOLD|SALE|OFFER|DEBT name [creditor]" | "remove an entry"
  assign       | "household conveyancer"                   | "hand a household to another firm"
  show         | ""                                        | "list all that has been entered"
  days         | "[from]"                                  | "find workable moving days"
  check        | "day"                                     | "say what holds up a day"
  trace        | "[day]"                                   | "follow the money up the chain"
  statement    | "household [day]"                         | "show money in and out"
  exchange     | "day"                                     | "begin to collect permissions"
  permit       | "household version time-limit"            | "record a permission to commit"
  revoke       | "household"                               | "withdraw a permission"
  status       | ""                                        | "say who the chain is waiting for"
  commit       | "version"                                 | "exchange every contract at once"
  help         | ""                                        | "list the commands"
  quit         | ""                                        | "hang up"
}

pub type Request = read(Read) | write(Write) | help | quit

// A chain as a request names it. With no lead, it's the caller's own.
pub data Address { lead: Text?, name: Name }

pub type Read = open(Address) | chains | query(Query)

pub type Write = new(Name) | copy(Name) | discard(Address) | command(Command)

pub type Command =
  | amend(Amendment)
  | assign(household: Name, conveyancer: Text?)  // It's none if there's no such conveyancer.
  | exchange(day: time.Date)
  | permit(household: Name, version: Int, limit: TimeLimit)
  | revoke(household: Name)
  | commit(version: Int)

pub type TimeLimit = lasting(Duration) | until(Moment)

pub type Amendment =
  | set_savings(household: Name, savings: Amount)
  | set_offer(household: Name, offer: Offer)
  | drop_offer(household: Name)
  | set_debt(household: Name, debt: Debt)
  | drop_debt(household: Name, creditor: Name)
  | set_dates(household: Name, dates: List<Span>)
  | drop_household(household: Name)
  | add_sale(sale: Sale)
  | set_price(property: Name, price: Amount, deposit: Amount?)
  | drop_sale(property: Name)

pub type Query =
  | show
  | days(from: time.Date?)
  | check(day: time.Date)
  | trace(day: time.Date?)
  | statement(household: Name, day: time.Date?)
  | status

// Returns the token, if the line is a LOGIN.
pub fn parse_login(line: [u8]) -> Text? {
  [verb, token] = (try line.utf8()).words().list() else return none
  if verb.equals_no_case_ascii("login") { token } else { none }
}

// The lines behind one of these were meant for another chain, or count on a withdrawal.
pub fn closes_chain_if_refused(line: Str) -> Bool {
  verb_of(line) is some(:new | :open | :copy | :revoke)
}

pub fn verb_of(line: Str) -> Verb? { Verb.from_name((try line.words().first()).lower_ascii()) }

// `conveyancers` has the names in TOKENS.
pub fn parse(line: Str, conveyancers: [Text]) -> Request {
  verb = verb_of(line) else fail Refusal(:unknown, "HELP lists the commands")
  lowered = line.lower_ascii()
  words = lowered.words().list()
  arguments = words[1..]

  match (verb, arguments) {
    (:new, [chain]) => :write(:new(name(chain)))
    (:open, [_, ..]) => :read(:open(address(verb, after_first_word(line))))
    (:copy, [chain]) => :write(:copy(name(chain)))
    (:chains, []) => :read(:chains)
    (:discard, [_, ..]) => :write(:discard(address(verb, after_first_word(line))))
    (:show, []) => :read(:query(:show))
    (:days, []) => :read(:query(:days(none)))
    (:days, [from]) => :read(:query(:days(day(from))))
    (:check, [when]) => :read(:query(:check(day(when))))
    (:trace, []) => :read(:query(:trace(none)))
    (:trace, [when]) => :read(:query(:trace(day(when))))
    (:statement, [who]) => :read(:query(:statement(name(who), none)))
    (:statement, [who, when]) => :read(:query(:statement(name(who), day(when))))
    (:status, []) => :read(:query(:status))
    (:assign, [who, _, ..]) => {
      successor = conveyancer(verb, after_first_word(after_first_word(line)), conveyancers)
      :write(:command(:assign(name(who), successor)))
    }
    (:exchange, [when]) => :write(:command(:exchange(day(when))))
    (:permit, [who, seen, limit]) =>
      :write(:command(:permit(name(who), version(seen), time_limit(limit))))
    (:revoke, [who]) => :write(:command(:revoke(name(who))))
    (:commit, [seen]) => :write(:command(:commit(version(seen))))
    (:help, []) => :help
    (:quit, []) => :quit
    else => :write(:command(:amend(amendment(verb, arguments))))
  }
}

fn amendment(verb: Verb, arguments: [Str]) -> Amendment {
  match (verb, arguments) {
    (:household, [who, savings]) => :set_savings(name(who), amount(savings))
    (:sale, [property, seller, buyer, price, deposit]) =>
      :add_sale(sale(name(property), name(seller), name(buyer), amount(price), amount(deposit)))
    (:price, [property, price]) => :set_price(name(property), amount(price), none)
    (:price, [property, price, deposit]) =>
      :set_price(name(property), amount(price), amount(deposit))
    (:offer, [who, lender, sum, expires]) => :set_offer(name(who), Offer {
      lender: name(lender),
      amount: amount(sum),
      expires: day(expires),
    })
    (:debt, [who, creditor, sum]) =>
      :set_debt(name(who), Debt { creditor: name(creditor), amount: amount(sum), interest: none })
    (:debt, [who, creditor, sum, daily, as_of]) => {
      interest = Interest { daily: amount(daily), as_of: day(as_of) }
      :set_debt(name(who), Debt { creditor: name(creditor), amount: amount(sum), interest })
    }
    (:dates, [who, _, ..]) => :set_dates(name(who), arguments[1..].map(word => span(word)))
    (:drop, ["offer", who]) => :drop_offer(name(who))
    (:drop, ["debt", who, creditor]) => :drop_debt(name(who), name(creditor))
    (:drop, ["household", who]) => :drop_household(name(who))
    (:drop, ["sale", property]) => :drop_sale(name(property))
    else => fail Refusal(:usage, verb.usage())
  }
}

fn Verb.usage(self) -> Text { "{@name.upper_ascii()} {@arguments}".trim_end() }

pub fn help() -> List<Text> {
  Verb.all.map(verb => "{verb.usage().pad_end(52)}{verb.purpose}")
}

// ## Arguments

fn name(word: Str) -> Name {
  Name.of(word) else fail Refusal(:bad, "a name is 1 to 64 of a-z, 0-9 and -")
}

// The lead is taken exactly as it's typed, since one that has left TOKENS still has chains.
fn address(verb: Verb, typed: Str) -> Address {
  (before, after) = typed.cut_last('/')
  chain = after else typed
  if chain.words().count() > 1 { fail Refusal(:usage, verb.usage()) }
  lead: Text? = if after is none { none } else { before }
  if lead == "" { fail Refusal(:bad, "a chain is like elm or pat/elm") }
  Address { lead, name: name(chain.lower_ascii()) }
}

// A name in TOKENS may have capitals and spaces, so it's read from the line as it was typed.
fn conveyancer(verb: Verb, typed: Str, known: [Text]) -> Text? {
  if known.any(other => other == typed) { return typed }
  if known.filter(other => other.equals_no_case_ascii(typed)) is [only] { return only }
  if typed.words().count() > 1 { fail Refusal(:usage, verb.usage()) }
  none
}

fn after_first_word(text: Str) -> Str {
  text.trim().trim_prefix(text.words().first() else "").trim()
}

fn amount(word: Str) -> Amount {
  money.read_amount(word)
    else fail Refusal(:bad, "an amount is like 1250 or 1,250.50, and at most a billion")
}

fn day(word: Str) -> time.Date {
  time.Date.parse(word) else fail Refusal(:bad, "a day is a real date, like 2027-03-19")
}

fn span(word: Str) -> Span {
  (from, to) = word.cut_text("..")
  (first, last) = (day(from), day(to else from))
  if last < first { fail Refusal(:bad, "a span can't end before it begins") }
  Span { first, last }
}

fn version(word: Str) -> Int {
  word.parse_digits(10) else fail Refusal(:bad, "a version is the number that STATEMENT shows")
}

fn time_limit(word: Str) -> TimeLimit {
  if time.parse(word.upper_ascii()) is some(moment) { return :until(moment) }
  if time.parse_duration(word) is some(duration) { return :lasting(duration) }
  fail Refusal(:bad, "a time limit is like 2h, 1h30m or 2027-03-01T17:00:00Z")
}

fn sale(property: Name, seller: Name, buyer: Name, price: Amount, deposit: Amount) -> Sale {
  plan.check_deposit(deposit, price)
  Sale { property, seller, buyer, price, deposit }
}
