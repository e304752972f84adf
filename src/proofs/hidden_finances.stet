// Proves that no reply gives away the finances of a household that the caller doesn't act for.
// Nothing calls this code.
//
// A request is made of two chains that differ only in those finances, which are ready on the same
// days. It gets the same reply from both. Each proof first compares the parts of that reply.
part hidden_finances_lemmas

import time
import zone { LocalTime }
import ../access { Caller }
import ../calendar
import ../chain { already_committed, Chain, has_terms }
import ../commands
import ../holdups { can_pay }
import ../money { Amount }
import ../names { ChainKey, Name }
import ../plan { Plan }
import ../protocol { Amendment, Command, Query }
import ../queries
import ../refusal { Refusal }
import ../reply
import ../session { Session }
import ../state { State }
import ../view { View }
import ../wording
import ./outcome { Outcome }

spec fn look_alike(caller: Caller, one: Chain, other: Chain) -> Bool {
  have_same_shared_facts(one, other) and every name, household in one.plan.households {
    other.plan.households.get(name) is some(twin)
      and if caller.is_conveyancer_of(one, name) {
        household == twin
      } else {
        household.dates == twin.dates and every day: time.Date {
          can_pay(one.plan.position(name), day) == can_pay(other.plan.position(name), day)
        }
      }
  }
}

// The version and the cancelled permissions are what tells that a household's entries changed.
spec fn have_same_shared_facts(one: Chain, other: Chain) -> Bool {
  one.plan.households.keys() == other.plan.households.keys()
    and one.plan.sales == other.plan.sales
    and one.day == other.day
    and one.version == other.version
    and one.committed_at == other.committed_at
    and identical(one.assigned, other.assigned)
    and one.permissions.keys() == other.permissions.keys()
    and every name: Name {
      one.permissions.get(name)?.expires == other.permissions.get(name)?.expires
        and one.was_cancelled(name) == other.was_cancelled(name)
    }
}

fn ask(chain: Chain, caller: Caller, query: Query, now: Moment) -> Outcome {
  :replied(queries.run(chain, caller, query, now) catch refusal { return :refused(refusal) })
}

pub fn queries_keep_confidence(
  caller: Caller,
  one: Chain,
  other: Chain,
  query: Query,
  now: Moment,
) -> Bool fails nothing {
  proved require look_alike(caller, one, other)
  claim result

  (private, clock) = (view_both(caller, one, other), calendar.wall_clock(now))
  list_terms_both(one, other, now)
  match query {
    :days(some(from)) if from > clock.date =>
      search_both(one.plan, other.plan, private, from, clock)
    :days(_) => search_both(one.plan, other.plan, private, calendar.earliest_day(clock), clock)
    :check(day) => check_both(one.plan, other.plan, private, day, clock)
    :trace(chosen) => if (chosen else one.day) is some(day) {
      fund_both(one.plan, other.plan, private, day)
    }
    :status => hold_up_both(one, other, private, now)
    :show | :statement(_, _) => {}
  }

  proof same_names(one.plan, other.plan)
  outcomes = (ask(one, caller, query, now), ask(other, caller, query, now))

  // Each kind of query is compared by itself, so a failure says which one gives something away.
  prove if query is :show { outcomes.0 == outcomes.1 }
  prove if query is :days(_) { outcomes.0 == outcomes.1 }
  prove if query is :check(_) { outcomes.0 == outcomes.1 }
  prove if query is :trace(_) { outcomes.0 == outcomes.1 }
  prove if query is :statement(_, _) { outcomes.0 == outcomes.1 }
  prove if query is :status { outcomes.0 == outcomes.1 }
  outcomes.0 == outcomes.1
}

fn tell(edit chain: Chain, caller: Caller, command: Command, now: Moment) -> Outcome {
  :replied(commands.run(edit chain, caller, command, now) catch refusal {
    return :refused(refusal)
  })
}

pub fn commands_keep_confidence(
  caller: Caller,
  edit one: Chain,
  edit other: Chain,
  command: Command,
  now: Moment,
) -> Bool fails nothing {
  proved require look_alike(caller, one, other)
  claim result

  proof same_names(one.plan, other.plan)
  prove every name: Name { one.permissions.has(name) == other.permissions.has(name) }
  prove caller.may_give(one, command) == caller.may_give(other, command)
  private = view_both(caller, one, other)
  match command {
    :amend(amendment) if is_allowed(caller, one, command) =>
      return amend_both(caller, edit one, edit other, amendment, now)
    :exchange(day) => check_both(one.plan, other.plan, private, day, calendar.wall_clock(now))
    :commit(_) => hold_up_both(one, other, private, now)
    else => {}
  }

  had_permission = one.permissions.keys()
  outcomes = (tell(edit one, caller, command, now), tell(edit other, caller, command, now))
  prove (outcomes.0 is :replied(_)) == (outcomes.1 is :replied(_)) by { cases command }
  prove if outcomes.0 is :refused(_) { outcomes.0 == outcomes.1 } by { cases command }
  prove one.version == other.version by { cases command }
  prove every name: Name { one.permissions.has(name) == other.permissions.has(name) } by {
    cases command
  }

  cancel_both(had_permission, one, other)
  prove outcomes.0 == outcomes.1 by { cases command }
  outcomes.0 == outcomes.1
}

// ## Copies

// A copy's lead may try any sale or price in it, so here the finances needn't even be ready on the
// same days.
spec fn differ_only_in_secrets(caller: Caller, one: Chain, other: Chain) -> Bool {
  have_same_shared_facts(one, other) and every name, household in one.plan.households {
    other.plan.households.get(name) is some(twin)
      and household.dates == twin.dates
      and if caller.is_conveyancer_of(one, name) { household == twin }
  }
}

fn make_copy(session: Session, edit state: State, name: Name, now: Moment) -> Outcome {
  answer = session.change(edit state, :copy(name), now) catch refusal { return :refused(refusal) }
  :replied(answer.reply)
}

// COPY gets the same reply and makes the same chain, so no later reply about it can differ either.
pub fn copies_hold_no_secrets(
  session: Session,
  edit one: State,
  edit other: State,
  name: Name,
  now: Moment,
) -> ProofOnly<Bool> fails nothing {
  proved require session.open is some(handle)
    and session.open_chain(one) is some(original)
    and session.open_chain(other) is some(twin)
    and differ_only_in_secrets(handle.caller, original, twin)
  proved require one.first_version(session.conveyancer) == other.first_version(session.conveyancer)
  proved require one.has_room_for(session.conveyancer, name)
  proved require other.has_room_for(session.conveyancer, name)
  claim result

  key = ChainKey(session.conveyancer, name)
  outcomes = (make_copy(session, edit one, name, now), make_copy(session, edit other, name, now))
  prove outcomes.0 == outcomes.1
  proof if one.chain_at(key) is some(draft) and other.chain_at(key) is some(twin) {
    prove draft.plan.households.keys() == twin.plan.households.keys()
    proof same_names(draft.plan, twin.plan)

    // Without these two steps, the next takes a long search.
    proof if session.open_chain(old one) is some(original) { same_names(draft.plan, original.plan) }
    proof if session.open_chain(old other) is some(original) {
      same_names(twin.plan, original.plan)
    }

    prove every household: Name {
      draft.plan.households.get(household) == twin.plan.households.get(household)
    }

    prove draft.plan == twin.plan
    prove draft == twin
  }

  proof_only(outcomes.0 == outcomes.1 and one.chain_at(key) == other.chain_at(key))
}
