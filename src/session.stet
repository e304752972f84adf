// What a signed-in conveyancer's requests do to the saved chains, and the replies that they get.
import ./access { Caller }
import ./chain { Chain }
import ./commands
import ./household { Household }
import ./protocol { Address, Read, Write }
import ./queries
import ./refusal { Refusal }
import ./reply
import ./state { Handle, State }
import ./wording
import ./names { ChainKey, Name }

pub type Session { pub readonly conveyancer: Text, pub readonly open: Handle? = none }
  // A chain is only ever open for the conveyancer who signed in.
  claim if @open is some(handle) { handle.caller.name == @conveyancer }

// A reply, and the session to go on with. A write's may be used only once the write has been saved.
pub data Answer { reply: Text, session: Session }

pub fn Session.new(take conveyancer: Text) -> Session { Session { conveyancer } }

pub fn Session.close_chain(edit self) { @open = none }

pub fn Session.look_up(self, state: State, request: Read, now: Moment) -> Answer {
  claim if succeeds { result.session.conveyancer == @conveyancer }

  // OPEN opens the chain that it names, and nothing else here changes which one is open.
  claim if succeeds {
    if request is :open(address) {
      result.session.has_open(@key_of(address), state)
    } else {
      result.session == self
    }
  }

  // A chain opens for just its lead and those who act in it.
  claim if request is :open(address) {
    succeeds == (state.chain_for(@conveyancer, @key_of(address)) is not none)
  }

  // A query is answered as this conveyancer, and about the chain that's open.
  claim before queries.run(_, caller, _, _) { @asks_as(caller) }

  match request {
    :open(address) => @opened(state.open(@caller_for(address)))
    :chains => {
      lines = chain_lines(state, @conveyancer)
      @answer(reply.ok(lines.size.with_noun("chain", "chains"), lines))
    }
    :query(query) => {
      handle = @handle()
      @answer(queries.run(state.chain(handle), handle.caller, query, now))
    }
  }
}

pub fn Session.change(self, edit state: State, request: Write, now: Moment) -> Answer {
  claim if succeeds { result.session.conveyancer == @conveyancer }

  // A valid command is carried out on the chain that's open, and what comes of it is stored.
  claim if request is :command(command)
      and @open is some(handle)
      and @open_chain(old state) is some(before) {
    caller = handle.caller
    succeeds == commands.is_valid(caller, command, before, now)
      and if succeeds {
        state.chain_at(handle.caller.key) is some(after)
          and commands.was_done(caller, command, before, after, now)
          and commands.did_no_more(command, before, after)
          and commands.leaves_other_clients_alone(caller, before, after)
      }
  }

  // It's carried out as this conveyancer, and about the chain that's open.
  claim before commands.run(_, caller, _, _) { @asks_as(caller) }

  // With no chain open, COPY and every command are refused. Only NEW and COPY change which is open.
  claim if request is :command(_) | :copy(_) and @open_chain(old state) is none { fails }
  claim if succeeds and request is not :new(_) | :copy(_) { result.session == self }

  // NEW opens an empty chain of that name, and DISCARD removes the one that it names.
  claim if succeeds and request is :new(name) {
    result.session.has_open(ChainKey(@conveyancer, name), state)
      and state.chain_at(ChainKey(@conveyancer, name)) is some(chain)
      and chain == Chain(chain.version)
  }

  claim if succeeds and request is :discard(address) {
    @key_of(address).lead == @conveyancer and state.chain_at(@key_of(address)) is none
  }

  // COPY is accepted when NEW would be, and opens a draft of the chain that was open.
  claim if request is :copy(name)
      and @open is some(handle)
      and @open_chain(old state) is some(original) {
    key = ChainKey(@conveyancer, name)
    succeeds == (old state).has_room_for(@conveyancer, name)
      and if succeeds {
        result.session.has_open(key, state)
          and state.chain_at(key) is some(chain)
          and chain.is_fresh()
          and holds_what_is_seen(chain, original, handle.caller)
          and chain.version == (old state).first_version(@conveyancer)
      }
  }

  // Nobody else is in the copy, to watch what's tried in it.
  claim if succeeds and request is :copy(name) {
    every other: Text {
      if other != @conveyancer { state.chain_for(other, ChainKey(@conveyancer, name)) is none }
    }
  }

  // It changes no chain that was already there, such as the original.
  claim every key: ChainKey {
    if request is :copy(_) and (old state).chain_at(key) is not none {
      identical(state.chain_at(key), (old state).chain_at(key))
    }
  }

  // No other chain changes, and a refusal changes none at all.
  claim every key: ChainKey {
    (succeeds and @is_aimed_at(request, key))
      or identical(state.chain_at(key), (old state).chain_at(key))
  }

  // Under one name, a version never comes back with other terms, even if the chain is discarded.
  claim every key: ChainKey { state.version_at(key) >= (old state).version_at(key) }
  claim every key: ChainKey {
    if (old state).chain_at(key) is some(before) and state.version_at(key) == before.version {
      state.chain_at(key) is some(after)
        and after.plan == before.plan
        and after.day == before.day
        and after.assigned == before.assigned
    }
  }

  match request {
    :new(name) => @opened(state.create(@conveyancer, name))
    :copy(name) => @opened(state.duplicate(@handle(), name))
    :discard(address) => {
      state.discard(@caller_for(address), now)
      @answer(reply.ok("discarded {address.name}"))
    }
    :command(command) => {
      handle = @handle()
      @answer(state.update(handle, chain => commands.run(edit chain, handle.caller, command, now)))
    }
  }
}

// The caller's own clients come whole, and the others with just their dates.
spec fn holds_what_is_seen(draft: Chain, original: Chain, caller: Caller) -> Bool {
  draft.plan.sales == original.plan.sales
    and draft.plan.households.keys() == original.plan.households.keys()
    and every name, household in original.plan.households {
      draft.plan.households.get(name)
        == if caller.is_conveyancer_of(original, name) {
          household
        } else {
          Household { savings: 0, offer: none, debts: [], dates: household.dates }
        }
    }
}

spec fn Session.asks_as(self, caller: Caller) -> Bool {
  caller.name == @conveyancer and @open?.caller == caller
}

pub spec fn Session.open_chain(self, state: State) -> Chain? {
  if @open is some(handle) and state.is_current(handle) {
    state.chain_at(handle.caller.key)
  } else {
    none
  }
}

spec fn Session.has_open(self, key: ChainKey, state: State) -> Bool {
  @open is some(handle) and handle.caller.key == key and state.is_current(handle)
}

spec fn Session.is_aimed_at(self, request: Write, key: ChainKey) -> Bool {
  match request {
    :new(name) | :copy(name) => key == ChainKey(@conveyancer, name)
    :discard(address) => key == ChainKey(address.lead else @conveyancer, address.name)
    :command(_) => @open?.caller.key == key
  }
}

// It's pub only for proofs/hidden_chains.stet.
pub fn chain_lines(state: State, conveyancer: Str) -> List<Text> {
  // There's a line for each chain that the conveyancer leads or acts in, and no other.
  spec keys = state.keys_of(conveyancer) + state.keys_shared_with(conveyancer)
  claim result.size == keys.size and every at, key in keys {
    state.chain_at(key) is some(chain)
      and result[at] == wording.listing(key.spelled_for(conveyancer), chain.stage())
  }

  listed = state.keys_of(conveyancer) + state.keys_shared_with(conveyancer)
  listed.map(key => wording.listing(key.spelled_for(conveyancer), state.stage_of(key)))
}

fn Session.answer(self, take text: Text) -> Answer { Answer { reply: text, session: self } }

fn Session.key_of(self, address: Address) -> ChainKey {
  ChainKey(address.lead else @conveyancer, address.name)
}

fn Session.caller_for(self, address: Address) -> Caller { Caller(@conveyancer, @key_of(address)) }

fn Session.opened(self, take handle: Handle) -> Answer {
  proved require handle.caller.name == @conveyancer

  name = handle.caller.chain_name()
  Answer { reply: reply.ok("opened {name}"), session: Session { ..self, open: handle } }
}

fn Session.handle(self) -> Handle {
  @open else fail Refusal(:missing, "no chain is open, so use NEW or OPEN")
}
