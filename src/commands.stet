// The requests that change a chain. Each returns its reply.
import ./amendments
import ./chain { Chain, HeldUp }
import ./flow
import ./names { Name }
import ./plan { Plan }
import ./protocol { Amendment, Command }
import ./refusal { Refusal }
import ./reply
import ./wording

pub fn run(edit chain: Chain, command: Command, now: Moment) -> Text {
  carry_out(edit chain, command, now) catch HeldUp(held) {
    details = wording.holdup_lines(chain.plan, held.holdups)
    fail Refusal { code: :held, message: wording.held_up_by(held.holdups), details }
  }
}

fn carry_out(edit chain: Chain, command: Command, now: Moment) -> Text {
  had_permission = chain.permissions.keys()
  match command {
    :amend(amendment) => {
      chain.amend(amended(chain.plan, amendment))
      reply.ok("version {chain.version}", cancellations(had_permission, chain))
    }
    :exchange(day) => {
      chain.propose(day, now)
      reply.ok(wording.stage(chain), cancellations(had_permission, chain))
    }
    :permit(name, version, limit) => {
      expires = match limit {
        :lasting(duration) => now + duration
        :until(moment) => moment
      }

      chain.permit(name, version, expires, now)
      reply.ok(wording.permission(name, expires))
    }
    :revoke(name) => {
      chain.revoke(name)
      reply.ok("{name}: no permission")
    }
    :commit => {
      chain.commit(now)
      var lines = wording.contracts(chain)
      for position in flow.bottom_up(chain.plan) {
        lines.append(wording.statement_for(position, chain.moving_day()))
      }

      reply.ok(wording.stage(chain), lines)
    }
  }
}

fn cancellations(had_permission: [Name], chain: Chain) -> List<Text> {
  lost = had_permission.filter(name => not chain.permissions.has(name))
  if lost.is_empty() { [] } else { ["permissions cancelled: {lost.join(", ")}"] }
}

fn amended(take plan: Plan, amendment: Amendment) -> Plan {
  claim succeeds == amendments.is_valid(amendment, old plan)
  claim if succeeds { amendments.was_made(amendment, old plan, result) }

  match amendment {
    :set_savings(name, savings) => plan.set_savings(name, savings)
    :set_offer(name, offer) => plan.update_household(name, household => { household.offer = offer })
    :drop_offer(name) => plan.update_household(name, household => household.drop_offer())
    :set_debt(name, debt) => plan.update_household(name, household => household.set_debt(debt))
    :drop_debt(name, creditor) =>
      plan.update_household(name, household => household.drop_debt(creditor))
    :set_dates(name, dates) => plan.update_household(name, household => { household.dates = dates })
    :drop_household(name) => plan.drop_household(name)
    :add_sale(sale) => plan.add_sale(sale)
    :set_price(property, price, deposit) => plan.set_price(property, price, deposit)
    :drop_sale(property) => plan.drop_sale(property)
  }

  plan
}
