// The requests that change a chain. Each returns its reply.
import ./chain { Chain }
import ./plan { Plan }
import ./protocol { Amendment, Command }
import ./reply

pub fn run(edit chain: Chain, command: Command, _now: Moment) -> Text {
  match command {
    :amend(amendment) => {
      chain.amend(amended(chain.plan, amendment))
      reply.ok("saved")
    }
  }
}

fn amended(take plan: Plan, amendment: Amendment) -> Plan {
  match amendment {
    :set_savings(name, savings) => plan.set_savings(name, savings)
    :drop_household(name) => plan.drop_household(name)
    :add_sale(sale) => plan.add_sale(sale)
    :set_price(property, price, deposit) => plan.set_price(property, price, deposit)
    :drop_sale(property) => plan.drop_sale(property)
  }

  plan
}
