// Puts results into the lines that a conveyancer reads.
import ./household { Debt, Span }
import ./money { pounds }
import ./plan { Plan }

// The plan, as the commands that would enter it again.
pub fn entries(plan: Plan) -> List<Text> {
  var lines = List<Text>()
  for name, household in plan.households {
    lines.push("HOUSEHOLD {name} {pounds(household.savings)}")
    if household.offer is some(offer) {
      lines.push("OFFER {name} {offer.lender} {pounds(offer.amount)} {offer.expires}")
    }

    for debt in household.debts { lines.push("DEBT {name} {debt_entry(debt)}") }
    if not household.dates.is_empty() {
      lines.push("DATES {name} {household.dates.map(span => span_entry(span)).join(" ")}")
    }
  }

  for sale in plan.sales {
    figures = "{pounds(sale.price)} {pounds(sale.deposit)}"
    lines.push("SALE {sale.property} {sale.seller} {sale.buyer} {figures}")
  }

  lines
}

fn debt_entry(debt: Debt) -> Text {
  quoted = "{debt.creditor} {pounds(debt.amount)}"
  interest = debt.interest else return quoted
  "{quoted} {pounds(interest.daily)} {interest.as_of}"
}

fn span_entry(span: Span) -> Text {
  if span.first == span.last { "{span.first}" } else { "{span.first}..{span.last}" }
}
