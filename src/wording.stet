// Puts results into the lines that a conveyancer reads. It's never given a Chain, which has every
// household's finances. It gets a View, or facts that everyone in the chain shares.
import time
import zone
import ./chain { Contract, Stage }
import ./flow { Deposit }
import ./holdups { Holdup, Problem, Search }
import ./household { Debt, Span }
import ./money { pounds }
import ./names { Name }
import ./plan { Position }
import ./statement { Item, Line, Statement }
import ./view { View }

fn date(day: time.Date) -> Text { "{zone.format("%a", day.start_of_day())} {day}" }

fn moment(at: Moment) -> Text { zone.format("%Y-%m-%dT%H:%M:%SZ", at) }

pub fn stage(reached: Stage) -> Text {
  match reached {
    :drafting => "drafting"
    :exchanging(number, day) => "{version(number)}, exchanging for {date(day)}"
    :committed(at, day) => "committed at {moment(at)} for {date(day)}"
  }
}

pub fn listing(name: Str, reached: Stage) -> Text { "{name}: {stage(reached)}" }

pub fn version(number: Int) -> Text { "version {number}" }

// Figures for any other day than the chain's have no version, so that nobody agrees to them.
pub fn standing(reached: Stage, day: time.Date) -> Text {
  is_moving_day = reached is :exchanging(_, named) | :committed(_, named) and named == day
  if is_moving_day { stage(reached) } else { "estimate" }
}

// ## Permissions and contracts

pub fn permission(name: Str, expires: Moment) -> Text {
  "{name}: permission until {moment(expires)}"
}

pub fn permissions(given: [(Name, Moment)]) -> List<Text> {
  given.map(((name, expires)) => permission(name, expires))
}

pub fn cancellations(lost: [Name]) -> List<Text> {
  if lost.is_empty() { [] } else { ["permissions cancelled: {lost.join(", ")}"] }
}

pub fn withdrawal(number: Int, name: Name, chain_name: Str) -> Text {
  "{version(number)}, {name}: no permission in {chain_name}"
}

pub fn contracts(made: [Contract]) -> List<Text> {
  made.map(contract => {
    sale = contract.sale
    terms = "for {pounds(sale.price)} on {date(contract.day)}"
    "contract: {sale.buyer} buys {sale.property} from {sale.seller} {terms}"
  })
}

// ## Entries

pub fn entry_count(view: View) -> Text {
  households = view.plan.households.size.with_noun("household", "households")
  "{households}, {view.plan.sales.size.with_noun("sale", "sales")}"
}

// The plan, as the commands that would enter it again.
pub fn entries(view: View) -> List<Text> {
  var lines = List<Text>()
  for name, household in view.plan.households {
    savings: Text = if view.private.has(name) { "private" } else { pounds(household.savings) }
    lines.push("HOUSEHOLD {name} {savings}")
    if household.offer is some(offer) {
      lines.push("OFFER {name} {offer.lender} {pounds(offer.amount)} {offer.expires}")
    }

    for debt in household.debts { lines.push("DEBT {name} {debt_entry(debt)}") }
    if not household.dates.is_empty() {
      lines.push("DATES {name} {household.dates.map(span => span_entry(span)).join(" ")}")
    }
  }

  for sale in view.plan.sales {
    figures = "{pounds(sale.price)} {pounds(sale.deposit)}"
    lines.push("SALE {sale.property} {sale.seller} {sale.buyer} {figures}")
  }

  lines
}

pub fn assignments(view: View, assigned: Map<Name, Text>) -> List<Text> {
  view.plan.households.keys().filter_map(name => "ASSIGN {name} {try assigned.get(name)}")
}

fn debt_entry(debt: Debt) -> Text {
  quoted = "{debt.creditor} {pounds(debt.amount)}"
  interest = debt.interest else return quoted
  "{quoted} {pounds(interest.daily)} {interest.as_of}"
}

fn span_entry(span: Span) -> Text {
  if span.first == span.last { "{span.first}" } else { "{span.first}..{span.last}" }
}

// ## Statements

pub fn statements(view: View, day: time.Date) -> List<Text> {
  clients = flow.bottom_up(view.plan).filter(position => not view.private.has(position.name))
  clients.flat_map(position => statement_for(position, day))
}

pub fn statement_for(position: Position, day: time.Date) -> List<Text> {
  figures = Statement(position, day)
  total_in = figures.money_in.sum(line => line.amount)
  total_out = figures.money_out.sum(line => line.amount)

  var lines: List<Text> = ["statement for {position.name}, moving on {date(day)}"]
  for line in figures.money_in { lines.push("  in  {statement_line(line)}") }
  for line in figures.money_out { lines.push("  out {statement_line(line)}") }
  lines.push("  total in {pounds(total_in)}, total out {pounds(total_out)}")
  for warning in warnings(position, day) { lines.push("  {warning}") }
  lines
}

fn warnings(position: Position, day: time.Date) -> List<Text> {
  holdups.funding_problems(position, day).map(problem => "WARNING: {reason(problem)}")
}

fn statement_line(line: Line) -> Text {
  "{pounds(line.amount).pad_start(15)}  {description(line.item)}"
}

fn description(item: Item) -> Text {
  match item {
    :savings => "savings"
    :mortgage(lender) => "mortgage from {lender}"
    :deposit(sale) => "deposit on {sale.property}, {sale.buyer} to {sale.seller}"
    :balance(sale) => "balance on {sale.property}, {sale.buyer} to {sale.seller}"
    :debt(creditor) => "owed to {creditor}"
    :shortfall => "SHORTFALL, still to be found"
    :left_over => "left over"
  }
}

// ## Following the money

// `unready` has the private households whose funds aren't ready that day.
pub fn money_trail(view: View, unready: [Name], day: time.Date) -> List<Text> {
  var lines: List<Text> = ["at exchange"]
  for deposit in flow.deposits(view.plan) { lines.push("  {deposit_trail(deposit)}") }
  lines.push("on {date(day)}")
  for position in flow.bottom_up(view.plan) {
    if view.private.has(position.name) {
      lines.push("  {position.name}: private")
      if unready.has(position.name) { lines.push("    WARNING: {reason(:funds_not_ready)}") }
    } else {
      lines.push("  {moving_day_trail(position, day)}")
      for warning in warnings(position, day) { lines.push("    {warning}") }
    }
  }

  lines
}

fn deposit_trail(deposit: Deposit) -> Text {
  sale = deposit.sale
  payment = "{sale.property}: {sale.buyer} pays {sale.seller}"
  if sale.deposit == 0 { return "{payment} no deposit" }

  sources = deposit.sources.map(source => {
    origin: Str = if source.is_missing { "MISSING from" } else { "from" }
    "{pounds(source.amount)} {origin} {source.household}"
  })

  "{payment} {pounds(sale.deposit)} ({sources.join(", ")})"
}

fn moving_day_trail(position: Position, day: time.Date) -> Text {
  var sum = "{position.name}: {pounds(flow.in_hand_after_exchange(position))} in hand"
  for sale in position.sales { sum.add(" + {pounds(sale.balance())} from {sale.buyer}") }
  if position.loan() > 0 { sum.add(" + {pounds(position.loan())} mortgage") }

  owed = position.household.owed_on(day)
  if owed > 0 { sum.add(" - {pounds(owed)} debts") }
  if position.purchase is some(sale) { sum.add(" - {pounds(sale.balance())} to {sale.seller}") }

  left = statement.surplus(position, day)
  "{sum} = {pounds(left.abs())} {if left < 0 { "SHORT" } else { "left over" }}"
}

// ## Days

// Lists the workable days, or if there are none, explains the one that comes closest.
pub fn days(view: View, found: Search) -> List<Text> {
  var lines = found.workable.map(day => date(day))
  if found.closest is some(closest) {
    lines.push("the closest is {date(closest.day)}, {held_up_by(closest.holdups)}")
    lines.append(holdup_lines(view, closest.holdups))
  }

  lines
}

pub fn day_count(found: Search, first: time.Date) -> Text {
  "{found.workable.size.with_noun("workable day", "workable days")} in the year from {first}"
}

// ## Holdups

pub fn workability(found: [Holdup]) -> Text {
  if found.is_empty() { "workable" } else { held_up_by(found) }
}

pub fn readiness(reached: Stage, found: [Holdup]) -> Text {
  verdict: Text = if found.is_empty() { "ready to commit" } else { held_up_by(found) }
  "{stage(reached)}, {verdict}"
}

pub fn held_up_by(found: [Holdup]) -> Text {
  var households = List<Text>()
  for holdup in found {
    if holdup is :household(name, _) { households.push_unique(name) }
  }

  if households.is_empty() { "held up" } else { "held up by {households.join(", ")}" }
}

pub fn holdup_lines(view: View, found: [Holdup]) -> List<Text> {
  found.map(holdup => holdup_line(view, holdup))
}

fn holdup_line(view: View, holdup: Holdup) -> Text {
  match holdup {
    :no_sales => "no sale has been entered"
    :in_pieces(tops) => "no sale joins the parts of the chain that end with {tops.join(", ")}"
    :day_has_passed => "the day has passed"
    :too_late_today => "it's too late to send money today"
    :banks_closed => "the banks are closed that day"
    :household(name, problem) => "{name} ({link(view.plan.position(name))}): {reason(problem)}"
  }
}

fn link(position: Position) -> Text {
  var roles = position.sales.map(sale => "selling {sale.property}")
  if position.purchase is some(sale) { roles.push("buying {sale.property}") }
  if roles.is_empty() { "in no sale" } else { roles.join(", ") }
}

fn reason(problem: Problem) -> Text {
  match problem {
    :unavailable => "not available that day"
    :offer_expired(offer) => "the offer from {offer.lender} is good only until {offer.expires}"
    :offer_over_price(offer) => "the offer from {offer.lender} is for more than the price"
    :deposit_short(amount) => "{pounds(amount)} short of the deposit"
    :short(amount) => "{pounds(amount)} short in all"
    :funds_not_ready => "funds aren't ready"
    :no_permission => "no permission"
    :permission_cancelled => "permission was cancelled by a change"
    :permission_expired(at) => "permission expired at {moment(at)}"
  }
}
