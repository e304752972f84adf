// The requests that only read a chain. Each returns its reply.
import time
import zone { LocalTime }
import ./access { Caller }
import ./calendar
import ./chain { Chain }
import ./holdups
import ./plan { Plan }
import ./protocol { Query }
import ./reply
import ./view { View }
import ./wording

pub fn run(chain: Chain, caller: Caller, query: Query, now: Moment) -> Text {
  plan = chain.plan
  view = View(chain, caller)
  clock = calendar.wall_clock(now)
  match query {
    :show => {
      households = plan.households.size.with_noun("household", "households")
      lines = wording.entries(view) + wording.assignments(view, chain.assigned)
      reply.ok("{households}, {plan.sales.size.with_noun("sale", "sales")}", lines)
    }
    :days(some(from)) if from > clock.date => days(plan, view, from, clock)
    :days(_) => days(plan, view, calendar.earliest_day(clock), clock)
    :check(day) => {
      found = holdups.find(plan, day, clock, view.private)
      if found.is_empty() { return reply.ok("workable") }
      reply.ok(wording.held_up_by(found), wording.holdup_lines(view, found))
    }
    :trace(chosen) => {
      day = chosen else chain.moving_day()
      unready = holdups.unready(plan, day, view.private)
      reply.ok(standing(chain, day), wording.money_trail(view, unready, day))
    }
    :statement(name, chosen) => {
      caller.check_acts_for(chain, name)
      plan.check_has(name)
      day = chosen else chain.moving_day()
      reply.ok(standing(chain, day), wording.statement_for(view.plan.position(name), day))
    }
    :status => status(chain, view, now)
  }
}

// Figures for any other day than the chain's have no version, so that nobody agrees to them.
fn standing(chain: Chain, day: time.Date) -> Text {
  if chain.day == day { wording.stage(chain.stage()) } else { "estimate" }
}

fn status(chain: Chain, view: View, now: Moment) -> Text {
  if chain.day is none { return reply.ok(wording.stage(chain.stage())) }
  if chain.committed_at is not none {
    return reply.ok(wording.stage(chain.stage()), wording.contracts(chain.contracts()))
  }

  lines = wording.permissions(chain.live_permissions(now))
  found = chain.holdups(now, view.private)
  verdict: Text = if found.is_empty() { "ready to commit" } else { wording.held_up_by(found) }
  reply.ok("{wording.stage(chain.stage())}, {verdict}", lines + wording.holdup_lines(view, found))
}

// Lists the workable days, or if there are none, explains the one that comes closest.
fn days(plan: Plan, view: View, first: time.Date, clock: LocalTime) -> Text {
  found = holdups.search(plan, first, clock, view.private)
  var lines = found.workable.map(day => wording.date(day))
  if found.closest is some(closest) {
    lines.push("the closest is {wording.date(closest.day)}, {wording.held_up_by(closest.holdups)}")
    lines.append(wording.holdup_lines(view, closest.holdups))
  }

  count = found.workable.size.with_noun("workable day", "workable days")
  reply.ok("{count} in the year from {first}", lines)
}
