// A chain on its way to a moving day. Exchange mode names the day, and collects each household's
// permission to commit to it.
import time
import server/store
import ./calendar
import ./holdups { Holdup, Problem }
import ./names { Name }
import ./plan { Plan, Position }
import ./refusal { Refusal }

// A household's permission to commit it to these terms on this day, until the moment it expires.
pub data Permission { terms: Position, day: time.Date, expires: Moment }

pub fn Permission.is_live(self, now: Moment) -> Bool { now < @expires }

pub data HeldUp { holdups: List<Holdup> }

pub type Chain {
  pub readonly plan: Plan = Plan(),
  pub readonly day: time.Date? = none,  // The moving day, once exchange mode has begun.
  pub readonly version: Int = 0,        // Counts the changes to the plan and the day.
  pub readonly permissions: Map<Name, Permission> = Map(),
  cancelled: Set<Name> = Set(),  // Those whose latest permission was ended by a change.
}
  // No permission outlives the terms or the day that it was given for.
  claim every name, permission in @permissions {
    @day == permission.day and has_terms(@plan, name, permission.terms)
  }

pub Chain is store.Row

pub fn Chain.new() -> Chain { Chain {} }

fn has_terms(plan: Plan, name: Name, terms: Position) -> Bool {
  plan.households.has(name) and plan.position(name) == terms
}

// ## Changing the terms

// Every change to the plan comes through here.
pub fn Chain.amend(edit self, plan: Plan) fails Refusal {
  claim if succeeds { @plan == plan }

  // If a sale changes in any way, its buyer and its seller have to be asked again.
  claim every sale in old @plan.sales {
    if not @plan.sales.has(sale) {
      not @permissions.has(sale.buyer) and not @permissions.has(sale.seller)
    }
  }

  // A household whose terms are the same keeps its permission, and nobody gains one.
  claim every name, permission in old @permissions {
    if has_terms(plan, name, permission.terms) { @permissions.get(name) == permission }
  }

  claim every name, permission in @permissions { (old @permissions).get(name) == permission }

  if plan == @plan { return }
  for name, permission in @permissions {
    if not has_terms(plan, name, permission.terms) { @cancelled.add(name) }
  }

  @cancelled.retain(name => plan.households.has(name))
  @permissions.retain((name, permission) => has_terms(plan, name, permission.terms))
  @plan = plan
  @version += 1
}

// Begins exchange mode, or moves it to another day.
pub fn Chain.propose(edit self, day: time.Date, now: Moment) {
  claim if succeeds { @day == day }
  claim if @day == old @day { @permissions == old @permissions } else { @permissions.is_empty() }

  found = holdups.find(@plan, day, calendar.today(now))
  if not found.is_empty() { fail HeldUp { holdups: found } }
  if @day == day { return }

  @cancelled.extend(@permissions.keys())
  @permissions = Map()
  @day = day
  @version += 1
}

// ## Permissions

// `version` is the one that the household was shown, since another connection may have changed the
// chain after that.
pub fn Chain.permit(edit self, name: Name, version: Int, expires: Moment, now: Moment) {
  claim if succeeds {
    version == @version and @permissions.get(name)?.expires == expires
  }

  claim every other: Name {
    if other != name { @permissions.get(other) == (old @permissions).get(other) }
  }

  day = @moving_day()
  @plan.check_has(name)
  if version != @version {
    fail Refusal(:stale, "the chain is at version {@version}, so check the terms with {name} again")
  }

  if expires <= now or expires > calendar.end_of(day) {
    fail Refusal(:bad, "a permission has to expire after now, and no later than moving day")
  }

  @permissions[name] = Permission { terms: @plan.position(name), day, expires }
  @cancelled.swap_remove(name)
}

pub fn Chain.revoke(edit self, name: Name) {
  claim if succeeds { not @permissions.has(name) }

  @plan.check_has(name)
  _ = @permissions.swap_remove(name)
}

pub fn Chain.moving_day(self) -> time.Date {
  @day else fail Refusal(:stage, "there's no moving day until EXCHANGE names one")
}

// All that stops the chain from being committed now.
pub fn Chain.holdups(self, now: Moment) -> List<Holdup> {
  var found = holdups.find(@plan, @moving_day(), calendar.today(now))
  for name, _ in @plan.households {
    if @permission_problem(name, now) is some(problem) { found.push(:household(name, problem)) }
  }

  found
}

fn Chain.permission_problem(self, name: Name, now: Moment) -> Problem? {
  if @permissions.get(name) is some(permission) {
    return if permission.is_live(now) { none } else { :permission_expired(permission.expires) }
  }

  if @cancelled.has(name) { :permission_cancelled } else { :no_permission }
}
