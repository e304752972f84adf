// Puts results into the lines that a conveyancer reads.
import ./money { pounds }
import ./plan { Plan }

// The plan, as the commands that would enter it again.
pub fn entries(plan: Plan) -> List<Text> {
  var lines = List<Text>()
  for name, household in plan.households {
    lines.push("HOUSEHOLD {name} {pounds(household.savings)}")
  }

  for sale in plan.sales {
    figures = "{pounds(sale.price)} {pounds(sale.deposit)}"
    lines.push("SALE {sale.property} {sale.seller} {sale.buyer} {figures}")
  }

  lines
}
