// Proves that a conveyancer can't see or change a chain that they neither lead nor act in. Nothing
// calls this code.
//
// A request is made in two worlds that have only the caller's chains in common. It gets the same
// reply in both, and leaves them alike in that way, so the same goes for the next request.
import ../names { ChainKey }
import ../protocol { Read, Write }
import ../session { chain_lines, Session }
import ../state { State }
import ./outcome { Outcome }

pub data World { state: State, session: Session }

// Chains that the caller isn't in may differ in any way. So may the serial numbers, which count
// theirs.
spec fn are_alike(one: World, other: World) -> Bool {
  caller = one.session.conveyancer
  same_chain_is_open = match (one.session.open, other.session.open) {
    (none, none) => true
    (some(handle), some(twin)) =>
      handle.caller == twin.caller and one.state.is_current(handle) == other.state.is_current(twin)
    else => false
  }

  other.session.conveyancer == caller
    and same_chain_is_open
    and have_same_chains(caller, one.state, other.state)
}

spec fn have_same_chains(conveyancer: Text, one: State, other: State) -> Bool {
  one.first_version(conveyancer) == other.first_version(conveyancer) and every key: ChainKey {
    identical(one.chain_for(conveyancer, key), other.chain_for(conveyancer, key))
  }
}

fn World.look_up(edit self, request: Read, now: Moment) -> Outcome {
  answer = @session.look_up(@state, request, now) catch refusal { return :refused(refusal) }
  @session = answer.session
  :replied(answer.reply)
}

fn World.change(edit self, request: Write, now: Moment) -> Outcome {
  answer = @session.change(edit @state, request, now) catch refusal { return :refused(refusal) }
  @session = answer.session
  :replied(answer.reply)
}

pub fn reads_reveal_nothing(
  edit one: World,
  edit other: World,
  request: Read,
  now: Moment,
) -> ProofOnly<Bool> fails nothing {
  proved require are_alike(one, other)
  claim result

  list_both(one.session.conveyancer, one.state, other.state)
  outcomes = (one.look_up(request, now), other.look_up(request, now))
  proof_only(outcomes.0 == outcomes.1 and are_alike(one, other))
}

pub fn writes_reveal_nothing(
  edit one: World,
  edit other: World,
  request: Write,
  now: Moment,
) -> ProofOnly<Bool> fails nothing {
  proved require are_alike(one, other)
  claim result

  list_both(one.session.conveyancer, one.state, other.state)
  outcomes = (one.change(request, now), other.change(request, now))

  // Without this step, the one for COPY takes a long search.
  prove if request is :copy(_) { (outcomes.0 is :replied(_)) == (outcomes.1 is :replied(_)) }
  prove if request is :new(_) { outcomes.0 == outcomes.1 }
  prove if request is :copy(_) { outcomes.0 == outcomes.1 }
  prove if request is :discard(_) { outcomes.0 == outcomes.1 }
  prove if request is :command(_) { outcomes.0 == outcomes.1 }
  prove if request is :new(_) { are_alike(one, other) }
  prove if request is :copy(_) { are_alike(one, other) }
  prove if request is :discard(_) { are_alike(one, other) }
  prove if request is :command(_) { are_alike(one, other) }
  proof_only(outcomes.0 == outcomes.1 and are_alike(one, other))
}

pub fn writes_leave_others_alone(
  edit world: World,
  request: Write,
  now: Moment,
  bystander: Text,
) -> ProofOnly<Bool> fails nothing {
  claim result

  caller = copy world.session.conveyancer
  if bystander == caller { return proof_only(true) }
  _ = world.change(request, now)
  proof_only(
    world.state.first_version(bystander) == (old world.state).first_version(bystander)
      and every key: ChainKey {
        if key.lead == bystander and (old world.state).chain_for(caller, key) is none {
          identical(world.state.chain_at(key), (old world.state).chain_at(key))
        }
      }
  )
}

// Lists the conveyancer's keys in each state, to show that CHAINS and the quota find the same ones.
fn list_both(conveyancer: Text, one: State, other: State) {
  proved require have_same_chains(conveyancer, one, other)
  claim chain_lines(one, conveyancer) == chain_lines(other, conveyancer)
  claim one.chain_count(conveyancer) == other.chain_count(conveyancer)

  _keys = (one.keys_of(conveyancer), other.keys_of(conveyancer))
  proof same_members_sorted(_keys.0, _keys.1, (a, b) => a < b)
  _shared = (one.keys_shared_with(conveyancer), other.keys_shared_with(conveyancer))
  proof same_members_sorted(_shared.0, _shared.1, (a, b) => a < b)
  _lines = (chain_lines(one, conveyancer), chain_lines(other, conveyancer))
}
