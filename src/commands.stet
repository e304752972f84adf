// The requests that change a chain. Each returns its reply.
import ./chain { Chain }
import ./plan { Plan }
import ./protocol { Amendment, Command }
import ./reply

pub fn run(edit chain: Chain, command: Command, _now: Moment) -> Text {
  match command {
    :amend(amendment) => {
      chain.amend(amended(chain.plan, amendment))
      reply.ok("saved")
    }
  }
}

fn amended(take plan: Plan, amendment: Amendment) -> Plan {
  match amendment {
    :set_savings(name, savings) => plan.set_savings(name, savings)
    :set_offer(name, offer) => plan.update_household(name, household => { household.offer = offer })
    :drop_offer(name) => plan.update_household(name, household => household.drop_offer())
    :set_debt(name, debt) => plan.update_household(name, household => household.set_debt(debt))
    :drop_debt(name, creditor) =>
      plan.update_household(name, household => household.drop_debt(creditor))
    :set_dates(name, dates) => plan.update_household(name, household => { household.dates = dates })
    :drop_household(name) => plan.drop_household(name)
    :add_sale(sale) => plan.add_sale(sale)
    :set_price(property, price, deposit) => plan.set_price(property, price, deposit)
    :drop_sale(property) => plan.drop_sale(property)
  }

  plan
}
