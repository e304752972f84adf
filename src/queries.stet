// The requests that only read a chain. Each returns its reply.
import time
import zone { LocalTime }
import ./access { Caller }
import ./calendar
import ./chain { Chain }
import ./holdups
import ./plan { Plan }
import ./protocol { Query }
import ./reply
import ./view { View }
import ./wording

pub fn run(chain: Chain, caller: Caller, query: Query, now: Moment) -> Text {
  plan = chain.plan
  view = View(chain, caller)
  clock = calendar.wall_clock(now)
  match query {
    :show => {
      lines = wording.entries(view) + wording.assignments(view, chain.assigned)
      reply.ok(wording.entry_count(view), lines)
    }
    :days(some(from)) if from > clock.date => days(plan, view, from, clock)
    :days(_) => days(plan, view, calendar.earliest_day(clock), clock)
    :check(day) => {
      found = holdups.find(plan, day, clock, view.private)
      reply.ok(wording.workability(found), wording.holdup_lines(view, found))
    }
    :trace(chosen) => {
      day = chosen else chain.moving_day()
      unready = holdups.unready(plan, day, view.private)
      reply.ok(wording.standing(chain.stage(), day), wording.money_trail(view, unready, day))
    }
    :statement(name, chosen) => {
      caller.check_acts_for(chain, name)
      plan.check_has(name)
      day = chosen else chain.moving_day()
      lines = wording.statement_for(view.plan.position(name), day)
      reply.ok(wording.standing(chain.stage(), day), lines)
    }
    :status => status(chain, view, now)
  }
}

fn status(chain: Chain, view: View, now: Moment) -> Text {
  stage = chain.stage()
  if stage is not :exchanging(_, _) {
    return reply.ok(wording.stage(stage), wording.contracts(chain.contracts()))
  }

  found = chain.holdups(now, view.private)
  lines = wording.permissions(chain.live_permissions(now)) + wording.holdup_lines(view, found)
  reply.ok(wording.readiness(stage, found), lines)
}

fn days(plan: Plan, view: View, first: time.Date, clock: LocalTime) -> Text {
  found = holdups.search(plan, first, clock, view.private)
  reply.ok(wording.day_count(found, first), wording.days(view, found))
}
