// A chain on its way to a moving day. Exchange mode names the day, and collects each household's
// permission to commit to it. Then every sale is committed in one step, or none is.
import time
import server/store
import ./calendar
import ./holdups { Holdup, Problem }
import ./names { Name }
import ./plan { Plan, Position, Sale }
import ./refusal { Refusal }

// A household's permission to commit it to these terms on this day, until the moment it expires.
pub data Permission { terms: Position, day: time.Date, expires: Moment }

fn Permission.is_live(self, now: Moment) -> Bool { now < @expires }

// A sale that its buyer and seller are bound to complete on this day.
pub data Contract { sale: Sale, day: time.Date }

pub type Stage =
  | drafting
  | exchanging(version: Int, day: time.Date)
  | committed(at: Moment, day: time.Date)

pub data HeldUp { holdups: List<Holdup> }

pub type Chain {
  pub readonly plan: Plan = Plan(),
  pub readonly day: time.Date? = none,  // The moving day, once exchange mode has begun.
  pub readonly version: Int = 0,  // Goes up with a new plan, day or `assigned`, or a withdrawal.
  pub readonly permissions: Map<Name, Permission> = Map(),
  // Those whose latest permission was ended by a change.
  cancelled: Set<Name> = Set(),
  pub readonly committed_at: Moment? = none,
  pub readonly assigned: Map<Name, Text> = Map(),  // Who acts for a household, if the lead doesn't.
}
  // No assignment outlives its household.
  claim every name, _ in @assigned { @plan.households.has(name) }
  // No permission outlives the terms or the day that it was given for.
  claim every name, permission in @permissions {
    @day == permission.day and has_terms(@plan, name, permission.terms)
  }
  // Everyone in a committed chain had given a permission that was still in time.
  claim if @committed_at is some(moment) {
    @day is not none and every name, _ in @plan.households {
      @permissions.get(name) is some(permission) and moment < permission.expires
    }
  }
  // A version always stands for the same plan, day and conveyancers.
  claim every method {
    @version > old @version
      or (@version == old @version
        and @plan == old @plan
        and @day == old @day
        and @assigned == old @assigned)
  }
  // It stays current until one of them changes, or a household withdraws.
  claim every method except [revoke] {
    if @plan == old @plan and @day == old @day and @assigned == old @assigned {
      @version == old @version
    }
  }
  // Nothing but `permit` gives or extends a permission.
  claim every method except [permit] {
    every name, permission in @permissions { (old @permissions).get(name) == permission }
  }
  // Once it's committed, nothing changes.
  claim every method {
    if old @committed_at is not none { identical(self, old self) }
  }
  // Nothing but `commit` commits it, not even the last permission.
  claim every method except [commit] { @committed_at == old @committed_at }
  // It never becomes committed at or after 17:00 in London on its moving day. This is claimed of
  // the change and not of the chain, since one that was saved before there was a cut-off has to
  // load.
  claim every method {
    if old @committed_at is none and @committed_at is some(moment) {
      clock = calendar.wall_clock(moment)
      @day is some(day) and (clock.date, clock.time.hour) < (day, 17)
    }
  }
  // Nothing but `amend` changes the plan, and nothing but `propose` changes the day.
  claim every method except [amend] { identical(@plan, old @plan) }
  claim every method except [propose] { @day == old @day }
  // Nothing but `assign` hands a household to someone else.
  claim every method except [assign] {
    every name, _ in @plan.households { @assigned.get(name) == (old @assigned).get(name) }
  }
  // A request that's refused changes nothing.
  claim every method {
    if fails { identical(self, old self) }
  }

pub Chain is store.Row

pub fn Chain.new(version: Int = 0) -> Chain { Chain { version } }

// It's pub only for claims and proofs.
pub fn has_terms(plan: Plan, name: Name, terms: Position) -> Bool {
  plan.households.has(name) and plan.position(name) == terms
}

pub fn Chain.conveyancer_for(self, name: Name, lead: Text) -> Text { @assigned.get(name) else lead }

pub fn Chain.stage(self) -> Stage {
  day = @day else return :drafting
  if @committed_at is some(at) { :committed(at, day) } else { :exchanging(@version, day) }
}

// A draft of the same plan, whose lead acts for everyone. A lead can work out any figure in a chain
// by trying sales and prices, so it has none of the finances of the `private` households.
pub fn Chain.redraft(self, version: Int, private: [Name]) -> Chain {
  claim result.version == version and result.is_fresh()

  Chain { plan: @plan.with_stand_ins(private, savings: 0), version }
}

// It has no moving day, commitment or trace of a permission, and nobody's in it but its lead.
pub spec fn Chain.is_fresh(self) -> Bool {
  @day is none
    and @committed_at is none
    and @permissions.is_empty()
    and @cancelled.is_empty()
    and @assigned.is_empty()
}

// ## Changing the terms

// Every change to the plan comes through here.
pub fn Chain.amend(edit self, plan: Plan) {
  claim succeeds == (old @committed_at is none)
  claim if succeeds {
    @plan == plan and @version == old @version + if plan == old @plan { 0 } else { 1 }
  } else {
    fails refusal and refusal == already_committed()
  }

  // If a sale changes in any way, its buyer and its seller have to be asked again.
  claim every sale in old @plan.sales {
    if not @plan.sales.has(sale) {
      not @permissions.has(sale.buyer) and not @permissions.has(sale.seller)
    }
  }

  // A household has to be asked again if its savings, offer, debts or dates change.
  claim every name, _ in @permissions {
    @plan.households.get(name) == (old @plan).households.get(name)
  }

  // A household whose terms are the same keeps its permission.
  claim every name, permission in old @permissions {
    if has_terms(plan, name, permission.terms) { @permissions.get(name) == permission }
  }

  @check_not_committed()
  if plan == @plan { return }
  for name, permission in @permissions {
    if not has_terms(plan, name, permission.terms) { @cancelled.add(name) }
  }

  @cancelled.retain(name => plan.households.has(name))
  @permissions.retain((name, permission) => has_terms(plan, name, permission.terms))
  @assigned.retain((name, _) => plan.households.has(name))
  @plan = plan
  @version += 1
}

// Begins exchange mode, or moves it to another day.
pub fn Chain.propose(edit self, day: time.Date, now: Moment, private: [Name]) {
  // Until the chain is committed, every workable day is accepted, and no other.
  claim succeeds
    == (old @committed_at is none and holdups.is_workable(old @plan, day, calendar.wall_clock(now)))
  claim if succeeds { @day == day }
  claim if @day == old @day { @permissions == old @permissions } else { @permissions.is_empty() }

  @check_not_committed()
  found = holdups.find(@plan, day, calendar.wall_clock(now), private)
  if not found.is_empty() { fail HeldUp { holdups: found } }
  if @day == day { return }

  @cancelled.extend(@permissions.keys())
  @permissions = Map()
  @day = day
  @version += 1
}

// `conveyancer` is none if the request named one that the server doesn't know.
pub fn Chain.assign(edit self, name: Name, conveyancer: Text?, lead: Text) {
  claim succeeds
    == (old @committed_at is none and (old @plan).households.has(name) and conveyancer is not none)
  claim if succeeds { conveyancer == @conveyancer_for(name, lead) }

  // The household has to be asked again if it changes hands, and nobody else is affected.
  claim if @conveyancer_for(name, lead) == (old self).conveyancer_for(name, lead) {
    identical(self, old self)
  } else {
    not @permissions.has(name)
  }

  claim every other: Name {
    if other != name {
      @permissions.get(other) == (old @permissions).get(other)
        and @assigned.get(other) == (old @assigned).get(other)
    }
  }

  @check_not_committed()
  @plan.check_has(name)
  successor = conveyancer else fail Refusal(:missing, "there's no such conveyancer")
  if successor == @conveyancer_for(name, lead) { return }

  if @permissions.has(name) { @cancelled.add(name) }
  @permissions.retain((other, _) => other != name)
  if successor == lead { @assigned.swap_remove(name) } else { @assigned[name] = successor }
  @version += 1
}

// ## Permissions

// `version` is the one that the household was shown, since another connection may have changed the
// chain after that.
pub fn Chain.permit(edit self, name: Name, version: Int, expires: Moment, now: Moment) {
  claim succeeds == (old self).may_permit(name, version, expires, now)
  claim if succeeds {
    version == @version and @permissions.get(name)?.expires == expires
  }

  claim every other: Name {
    if other != name { @permissions.get(other) == (old @permissions).get(other) }
  }

  @check_not_committed()
  day = @moving_day()
  @plan.check_has(name)
  if version != @version {
    fail Refusal(:stale, "the chain is at version {@version}, so check the terms with {name} again")
  }

  if expires <= now or expires > calendar.end_of(day) {
    fail Refusal(:bad, "a permission has to expire after now, and no later than moving day")
  }

  @permissions[name] = Permission { terms: @plan.position(name), day, expires }
  @cancelled.swap_remove(name)
}

pub spec fn Chain.may_permit(self, name: Name, version: Int, expires: Moment, now: Moment) -> Bool {
  @committed_at is none
    and @plan.households.has(name)
    and version == @version
    and @day is some(day)
    and now < expires <= calendar.end_of(day)
}

// It raises the version even if there's no permission, since a PERMIT may be late or be repeated.
pub fn Chain.revoke(edit self, name: Name) {
  // A household can always withdraw during exchange, and withdraws only itself.
  claim succeeds
    == (old @day is not none and old @committed_at is none and (old @plan).households.has(name))
  claim if succeeds { not @permissions.has(name) and @version == old @version + 1 }
  claim every other: Name {
    if other != name { @permissions.get(other) == (old @permissions).get(other) }
  }

  @check_not_committed()
  _ = @moving_day()  // A draft has nothing to withdraw, so it's probably the wrong chain.
  @plan.check_has(name)
  _ = @permissions.swap_remove(name)
  @version += 1
}

// The households whose permissions are still in time, and when each expires.
pub fn Chain.live_permissions(self, now: Moment) -> List<(Name, Moment)> {
  @permissions.filter_map((name, given) => if given.is_live(now) {
    (name, given.expires)
  } else {
    none
  })
}

// Those of these households that have no permission, not even one that has expired.
pub fn Chain.unpermitted(self, among: [Name]) -> List<Name> {
  among.filter(name => not @permissions.has(name))
}

pub fn Chain.moving_day(self) -> time.Date {
  @day else fail Refusal(:stage, "there's no moving day until EXCHANGE names one")
}

// ## Committing

// `version` is the one that the conveyancer means to commit, since a change that they sent may have
// been refused, or another connection may have made one.
pub fn Chain.commit(edit self, version: Int, now: Moment, private: [Name]) {
  // It commits exactly when that's the latest, the day is workable and every permission is in time.
  claim succeeds
    == (old @committed_at is none and version == old @version and (old self).is_ready(now))
  claim if succeeds { @committed_at == now and @version == version }

  // Nobody is bound to a move that they can't pay for or can't make.
  claim if succeeds and @day is some(day) {
    every name, _ in @plan.households { holdups.can_move(@plan.position(name), day) }
  }

  @check_not_committed()
  _ = @moving_day()  // The stage comes before the version.
  if version != @version {
    fail Refusal(:stale, "the chain is at version {@version}, so check the terms again")
  }

  found = @holdups(now, private)
  if not found.is_empty() { fail HeldUp { holdups: found } }
  @committed_at = now
}

pub spec fn Chain.is_ready(self, now: Moment) -> Bool {
  @day is some(day)
    and holdups.is_workable(@plan, day, calendar.wall_clock(now))
    and @has_every_permission(now)
}

spec fn Chain.has_every_permission(self, now: Moment) -> Bool {
  every name, _ in @plan.households { @has_permission(name, now) }
}

spec fn Chain.has_permission(self, name: Name, now: Moment) -> Bool {
  @permissions.get(name) is some(permission) and now < permission.expires
}

pub fn Chain.contracts(self) -> List<Contract> {
  // Every sale has its contract, or none has.
  claim result.size == if @committed_at is none { 0 } else { @plan.sales.size }
  claim every at, contract in result { @plan.sales.get(at) == contract.sale }

  // Nobody is committed to buying unless each sale that funds it is committed for the same day.
  claim every purchase in result {
    every sale in @plan.sales {
      if sale.seller == purchase.sale.buyer { result.has(Contract { sale, day: purchase.day }) }
    }
  }

  // The buyer and the seller both agreed to that very price, deposit and day.
  claim every contract in result {
    @permissions.get(contract.sale.buyer) is some(buyer)
      and buyer.day == contract.day
      and buyer.terms.purchase == contract.sale
  }

  claim every contract in result {
    @permissions.get(contract.sale.seller) is some(seller)
      and seller.day == contract.day
      and seller.terms.sales.has(contract.sale)
  }

  if @committed_at is none { return [] }
  day = @day else panic("a committed chain has a day")
  @plan.sales.map(sale => Contract { sale, day })
}

fn Chain.check_not_committed(self) {
  if @committed_at is not none { fail already_committed() }
}

// It's pub only for proofs/hidden_finances.stet.
pub fn already_committed() -> Refusal { Refusal(:stage, "the chain is already committed") }

// All that stops the chain from being committed now. Here and in `propose` and `commit`, `private`
// has the households whose finances a holdup mustn't give away.
pub fn Chain.holdups(self, now: Moment, private: [Name]) -> List<Holdup> {
  claim succeeds == (@day is not none)
  claim if succeeds { result.is_empty() == @is_ready(now) }

  // It names each household that can't move or has no permission in time, and blames no other.
  claim if succeeds and @day is some(day) {
    every name, _ in @plan.households {
      holdups.blames(result, name)
        == not (holdups.can_move(@plan.position(name), day) and @has_permission(name, now))
    }
  }

  // This is how a proof compares two calls (proofs/hidden_finances.stet).
  claim if succeeds and @day is some(day) {
    result
      == holdups.find(@plan, day, calendar.wall_clock(now), private) + @missing_permissions(now)
  }

  holdups.find(@plan, @moving_day(), calendar.wall_clock(now), private) + @missing_permissions(now)
}

pub spec fn Chain.was_cancelled(self, name: Name) -> Bool { @cancelled.has(name) }

// It's pub only for proofs/hidden_finances.stet.
pub fn Chain.missing_permissions(self, now: Moment) -> List<Holdup> {
  claim result.is_empty() == @has_every_permission(now)
  claim every name, _ in @plan.households {
    holdups.blames(result, name) == not @has_permission(name, now)
  }

  claim result == @plan.households.keys().flat_map(name => @missing_permission(name, now))

  names = @plan.households.keys()
  found = names.flat_map(name => @missing_permission(name, now))
  prove every holdup in found {
    any name in names { @missing_permission(name, now).has(holdup) }
  }

  prove every name in names {
    @has_permission(name, now) or found.has(@missing_permission(name, now)[0])
  }

  found
}

fn Chain.missing_permission(self, name: Name, now: Moment) -> List<Holdup> {
  if @permission_problem(name, now) is some(problem) { [:household(name, problem)] } else { [] }
}

fn Chain.permission_problem(self, name: Name, now: Moment) -> Problem? {
  if @permissions.get(name) is some(permission) {
    return if permission.is_live(now) { none } else { :permission_expired(permission.expires) }
  }

  if @cancelled.has(name) { :permission_cancelled } else { :no_permission }
}

// Which permissions are missing doesn't depend on anyone's finances.
pub proof fn Chain.same_missing_permissions(self, other: Chain, now: Moment) {
  require @plan.households.keys() == other.plan.households.keys()
  require every name: Name {
    @permissions.get(name)?.expires == other.permissions.get(name)?.expires
      and @was_cancelled(name) == other.was_cancelled(name)
  }

  claim @missing_permissions(now) == other.missing_permissions(now)

  prove every name: Name {
    @missing_permission(name, now) == other.missing_permission(name, now)
  }
}
