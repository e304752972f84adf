// The requests that change a chain. Each returns its reply.
import ./access { Caller }
import ./calendar
import ./chain { Chain, has_terms, HeldUp }
import ./holdups
import ./plan { Plan }
import ./proofs/amendments
import ./protocol { Amendment, Command, TimeLimit }
import ./refusal { Refusal }
import ./reply
import ./view { View }
import ./wording

pub fn run(edit chain: Chain, caller: Caller, command: Command, now: Moment) -> Text {
  // A command is accepted exactly when it's valid. Then it's carried out, and otherwise nothing is.
  claim succeeds == is_valid(caller, command, old chain, now)
  claim if succeeds {
    was_done(caller, command, old chain, chain, now) and did_no_more(command, old chain, chain)
  } else {
    identical(chain, old chain)
  }

  // Whatever the command, nobody acts for a household but its own conveyancer.
  claim leaves_other_clients_alone(caller, old chain, chain)

  // A command that isn't the caller's to give is refused for that, before anything else.
  claim if not caller.may_give(old chain, command) { fails Refusal { code: :denied, .. } }

  caller.check_command(chain, command)
  carry_out(edit chain, caller, command, now) catch HeldUp(held) {
    view = View(chain, caller)
    details = wording.holdup_lines(view, held.holdups)
    fail Refusal { code: :held, message: wording.held_up_by(held.holdups), details }
  }
}

pub spec fn is_valid(caller: Caller, command: Command, chain: Chain, now: Moment) -> Bool {
  caller.may_give(chain, command) and chain.committed_at is none and match command {
    :amend(amendment) => amendments.is_valid(amendment, chain.plan)
    :assign(name, conveyancer) => chain.plan.households.has(name) and conveyancer is not none
    :exchange(day) => holdups.is_workable(chain.plan, day, calendar.wall_clock(now))
    :permit(name, version, limit) => chain.may_permit(name, version, expiry(limit, now), now)
    :revoke(name) => chain.day is not none and chain.plan.households.has(name)
    :commit(version) => version == chain.version and chain.is_ready(now)
  }
}

pub spec fn was_done(
  caller: Caller,
  command: Command,
  before: Chain,
  after: Chain,
  now: Moment,
) -> Bool {
  match command {
    :amend(amendment) => amendments.was_made(amendment, before.plan, after.plan)
    :assign(name, conveyancer) => conveyancer == after.conveyancer_for(name, caller.key.lead)
    :exchange(day) => after.day == day
    :permit(name, _, limit) => after.permissions.get(name)?.expires == expiry(limit, now)
    :revoke(name) => not after.permissions.has(name) and after.version == before.version + 1
    :commit(version) => after.committed_at == now and after.version == version
  }
}

pub spec fn did_no_more(command: Command, before: Chain, after: Chain) -> Bool {
  // Each part of a chain is changed only by its own command.
  keeps_to_its_part = (command is :amend(_) or identical(after.plan, before.plan))
    and (command is :exchange(_) or after.day == before.day)
    and (command is :commit(_) or after.committed_at == before.committed_at)

  // A household changes hands only by an ASSIGN that names it.
  keeps_conveyancers = every name, _ in after.plan.households {
    after.assigned.get(name) == before.assigned.get(name)
      or (command is :assign(who, _) and who == name)
  }

  has_same_terms =
    after.plan == before.plan and after.day == before.day and after.assigned == before.assigned
  version_follows_terms = if has_same_terms and command is not :revoke(_) {
    after.version == before.version
  } else {
    after.version > before.version
  }

  // A permission comes only from a PERMIT that names the household.
  invents_no_permission = every name, permission in after.permissions {
    before.permissions.get(name) == permission or (command is :permit(who, _, _) and who == name)
  }

  // It stays until it's withdrawn or replaced, or its day, terms or conveyancer change.
  loses_no_permission = every name, permission in before.permissions {
    after.permissions.get(name) == permission
      or (command is :permit(who, _, _) | :revoke(who) and who == name)
      or after.day != permission.day
      or after.assigned.get(name) != before.assigned.get(name)
      or not has_terms(after.plan, name, permission.terms)
  }

  keeps_to_its_part
    and keeps_conveyancers
    and version_follows_terms
    and invents_no_permission
    and loses_no_permission
}

pub spec fn leaves_other_clients_alone(caller: Caller, before: Chain, after: Chain) -> Bool {
  // Until a household is dropped, nobody else changes its details or hands it on.
  keeps_details = every name, household in after.plan.households {
    if before.plan.households.has(name) and not caller.is_conveyancer_of(before, name) {
      before.plan.households.get(name) == household
        and after.assigned.get(name) == before.assigned.get(name)
    }
  }

  // A permission is new from the household's conveyancer, or else has been in the same hands since.
  keeps_permissions = every name, permission in after.permissions {
    after.assigned.get(name) == before.assigned.get(name)
      and (before.permissions.get(name) == permission or caller.is_conveyancer_of(after, name))
  }

  keeps_details and keeps_permissions
}

spec fn expiry(limit: TimeLimit, now: Moment) -> Moment {
  match limit {
    :lasting(duration) => now + duration
    :until(moment) => moment
  }
}

fn carry_out(edit chain: Chain, caller: Caller, command: Command, now: Moment) -> Text {
  had_permission = chain.permissions.keys()
  match command {
    :amend(amendment) => {
      chain.amend(amended(chain.plan, amendment))
      lost = chain.unpermitted(had_permission)
      reply.ok(wording.version(chain.version), wording.cancellations(lost))
    }
    :assign(name, conveyancer) => {
      chain.assign(name, conveyancer, caller.key.lead)
      lost = chain.unpermitted(had_permission)
      reply.ok(wording.version(chain.version), wording.cancellations(lost))
    }
    :exchange(day) => {
      chain.propose(day, now, caller.private_households(chain))
      lost = chain.unpermitted(had_permission)
      reply.ok(wording.stage(chain.stage()), wording.cancellations(lost))
    }
    :permit(name, version, limit) => {
      expires = match limit {
        :lasting(duration) => now + duration
        :until(moment) => moment
      }

      chain.permit(name, version, expires, now)
      reply.ok(wording.permission(name, expires))
    }
    :revoke(name) => {
      chain.revoke(name)
      reply.ok(wording.withdrawal(chain.version, name, caller.chain_name()))
    }
    :commit(version) => {
      view = View(chain, caller)
      chain.commit(version, now, view.private)
      lines = wording.contracts(chain.contracts()) + wording.statements(view, chain.moving_day())
      reply.ok(wording.stage(chain.stage()), lines)
    }
  }
}

// It's pub only for proofs/hidden_finances.stet.
pub fn amended(take plan: Plan, amendment: Amendment) -> Plan {
  claim succeeds == amendments.is_valid(amendment, old plan)
  claim if succeeds { amendments.was_made(amendment, old plan, result) }

  match amendment {
    :set_savings(name, savings) => plan.set_savings(name, savings)
    :set_offer(name, offer) => plan.update_household(name, household => { household.offer = offer })
    :drop_offer(name) => plan.update_household(name, household => household.drop_offer())
    :set_debt(name, debt) => plan.update_household(name, household => household.set_debt(debt))
    :drop_debt(name, creditor) =>
      plan.update_household(name, household => household.drop_debt(creditor))
    :set_dates(name, dates) => plan.update_household(name, household => { household.dates = dates })
    :drop_household(name) => plan.drop_household(name)
    :add_sale(sale) => plan.add_sale(sale)
    :set_price(property, price, deposit) => plan.set_price(property, price, deposit)
    :drop_sale(property) => plan.drop_sale(property)
  }

  plan
}
