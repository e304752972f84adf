// Each part of a reply is the same for two chains that look alike. These make the calls that they
// compare, since a proof knows about only the calls that return.
part of hidden_finances

proof fn same_names(one: Plan, other: Plan) {
  require one.households.keys() == other.households.keys()
  claim every name: Name { one.households.has(name) == other.households.has(name) }
}

fn view_both(caller: Caller, one: Chain, other: Chain) -> List<Name> {
  proved require look_alike(caller, one, other)
  claim result == caller.private_households(one) and result == caller.private_households(other)
  claim holdups.look_alike(one.plan, other.plan, result)
  claim identical(View(one, caller), View(other, caller))

  private = caller.private_households(one)
  _private = caller.private_households(other)
  conceal_both(one.plan, other.plan, private, view.ample_savings)
  _views = (View(one, caller), View(other, caller))
  private
}

fn conceal_both(one: Plan, other: Plan, private: List<Name>, savings: Amount) {
  proved require holdups.look_alike(one, other, private)
  claim identical(one.with_stand_ins(private, savings), other.with_stand_ins(private, savings))

  _households =
    (one.households_or_stand_ins(private, savings), other.households_or_stand_ins(private, savings))
  _plans = (one.with_stand_ins(private, savings), other.with_stand_ins(private, savings))
}

fn list_terms_both(one: Chain, other: Chain, now: Moment) {
  proved require have_same_shared_facts(one, other)
  claim one.contracts() == other.contracts()
  claim one.live_permissions(now) == other.live_permissions(now)

  _contracts = (one.contracts(), other.contracts())
  _permissions = (one.live_permissions(now), other.live_permissions(now))
}

fn check_both(one: Plan, other: Plan, private: List<Name>, day: time.Date, clock: LocalTime) {
  proved require holdups.look_alike(one, other, private)
  claim holdups.find(one, day, clock, private) == holdups.find(other, day, clock, private)

  _found = (holdups.find(one, day, clock, private), holdups.find(other, day, clock, private))
  proof holdups.same_holdups(one, other, private, day, clock)
}

fn search_both(one: Plan, other: Plan, private: List<Name>, first: time.Date, clock: LocalTime) {
  proved require holdups.look_alike(one, other, private)
  claim holdups.search(one, first, clock, private) == holdups.search(other, first, clock, private)

  _found =
    (holdups.search(one, first, clock, private), holdups.search(other, first, clock, private))
  proof holdups.same_search(one, other, private, first, clock)
}

fn hold_up_both(one: Chain, other: Chain, private: List<Name>, now: Moment) fails nothing {
  proved require have_same_shared_facts(one, other),
    holdups.look_alike(one.plan, other.plan, private)
  claim if one.day is not none { one.holdups(now, private) == other.holdups(now, private) }

  day = one.day else return
  check_both(one.plan, other.plan, private, day, calendar.wall_clock(now))
  _missing = (one.missing_permissions(now), other.missing_permissions(now))
  proof one.same_missing_permissions(other, now)
  _found = (one.holdups(now, private), other.holdups(now, private)) catch _ { return }
}

fn fund_both(one: Plan, other: Plan, private: List<Name>, day: time.Date) {
  proved require holdups.look_alike(one, other, private)
  proved require every name in private { one.households.has(name) }
  claim holdups.unready(one, day, private) == holdups.unready(other, day, private)

  _names = (holdups.unready(one, day, private), holdups.unready(other, day, private))
}

fn cancel_both(had_permission: List<Name>, one: Chain, other: Chain) {
  proved require every name: Name { one.permissions.has(name) == other.permissions.has(name) }
  claim one.unpermitted(had_permission) == other.unpermitted(had_permission)

  _lost = (one.unpermitted(had_permission), other.unpermitted(had_permission))
  proof filter_same(
    had_permission,
    name => not one.permissions.has(name),
    name => not other.permissions.has(name),
  )
}

// ## Changes to the plan

fn is_allowed(caller: Caller, chain: Chain, command: Command) -> Bool {
  caller.check_command(chain, command) catch _ { return false }
  true
}

// Whether the amendment gets the same reply from both.
fn amend_both(
  caller: Caller,
  edit one: Chain,
  edit other: Chain,
  amendment: Amendment,
  now: Moment,
) -> Bool fails nothing {
  proved require look_alike(caller, one, other), caller.may_give(one, :amend(amendment))
  claim result

  proof same_names(one.plan, other.plan)
  prove every name: Name { one.permissions.has(name) == other.permissions.has(name) }
  amend_plans(caller, one, other, amendment)
  _plans = (try_amendment(one.plan, amendment), try_amendment(other.plan, amendment))
  proof if _plans is (:made(plan), :made(twin)) {
    same_terms_change(one.plan, plan, other.plan, twin)
  }

  had_permission = one.permissions.keys()
  outcomes =
    (amend_one(caller, edit one, amendment, now), amend_one(caller, edit other, amendment, now))
  cancel_both(had_permission, one, other)
  outcomes.0 == outcomes.1
}

fn amend_one(caller: Caller, edit chain: Chain, amendment: Amendment, now: Moment) -> Outcome
    fails nothing {
  proved require caller.may_give(chain, :amend(amendment))
  spec tried = try_amendment(old chain.plan, amendment)
  claim if tried is :refused(refusal) { result == :refused(refusal) }
  claim if tried is :made(_) and old chain.committed_at is not none {
    result == :refused(already_committed())
  }

  claim if tried is :made(plan) and old chain.committed_at is none {
    chain.version == old chain.version + if plan == old chain.plan { 0 } else { 1 }
  }

  claim if tried is :made(plan) and old chain.committed_at is none {
    every name: Name {
      chain.permissions.has(name)
        == ((old chain).permissions.has(name)
          and has_terms(plan, name, (old chain).plan.position(name)))
    }
  }

  claim if tried is :made(_) and old chain.committed_at is none {
    lost = chain.unpermitted((old chain).permissions.keys())
    result == :replied(reply.ok(wording.version(chain.version), wording.cancellations(lost)))
  }

  _tried = try_amendment(chain.plan, amendment)
  tell(edit chain, caller, :amend(amendment), now)
}

type Amended = made(Plan) | refused(Refusal)

fn try_amendment(plan: Plan, amendment: Amendment) -> Amended {
  :made(commands.amended(plan, amendment) catch refusal { return :refused(refusal) })
}

fn amend_plans(caller: Caller, one: Chain, other: Chain, amendment: Amendment) {
  proved require look_alike(caller, one, other), caller.may_give(one, :amend(amendment))
  claim match (try_amendment(one.plan, amendment), try_amendment(other.plan, amendment)) {
    (:refused(refusal), :refused(twin)) => refusal == twin
    (:made(plan), :made(twin)) => changed_alike(one.plan, plan, other.plan, twin)
    else => false
  }

  proof same_names(one.plan, other.plan)
  _plans = (try_amendment(one.plan, amendment), try_amendment(other.plan, amendment))
  prove (_plans.0 is :made(_)) == (_plans.1 is :made(_))
  prove if _plans.0 is :refused(_) { _plans.0 == _plans.1 } by { cases amendment }
  proof if _plans is (:made(plan), :made(twin)) {
    prove if amendment is :set_savings(_, _) { changed_alike(one.plan, plan, other.plan, twin) }
    prove if amendment is :set_offer(_, _) { changed_alike(one.plan, plan, other.plan, twin) }
    prove if amendment is :drop_offer(_) { changed_alike(one.plan, plan, other.plan, twin) }
    prove if amendment is :set_debt(_, _) { changed_alike(one.plan, plan, other.plan, twin) }
    prove if amendment is :drop_debt(_, _) { changed_alike(one.plan, plan, other.plan, twin) }
    prove if amendment is :set_dates(_, _) { changed_alike(one.plan, plan, other.plan, twin) }
    prove if amendment is :drop_household(_) { changed_alike(one.plan, plan, other.plan, twin) }
    prove if amendment is :set_price(_, _, _) { changed_alike(one.plan, plan, other.plan, twin) }
    prove if amendment is :drop_sale(_) { changed_alike(one.plan, plan, other.plan, twin) }
    prove if amendment is :add_sale(_) { changed_alike(one.plan, plan, other.plan, twin) }
  }
}

spec fn changed_alike(one: Plan, plan: Plan, other: Plan, twin: Plan) -> Bool {
  plan.sales == twin.sales and every name: Name {
    plan.households.has(name) == twin.households.has(name)
      and (plan.households.get(name) == one.households.get(name))
        == (twin.households.get(name) == other.households.get(name))
  }
}

proof fn same_terms_change(one: Plan, plan: Plan, other: Plan, twin: Plan) {
  require one.sales == other.sales, changed_alike(one, plan, other, twin)
  require every name: Name { one.households.has(name) == other.households.has(name) }
  claim (plan == one) == (twin == other)
  claim every name, _ in one.households {
    has_terms(plan, name, one.position(name)) == has_terms(twin, name, other.position(name))
  }
}
