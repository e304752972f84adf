// What a signed-in conveyancer's requests do to the saved chains, and the replies that they get.
import ./access { Caller }
import ./chain { Chain }
import ./commands
import ./protocol { Read, Write }
import ./queries
import ./refusal { Refusal }
import ./reply
import ./state { Handle, State }
import ./wording
import ./names { Name }

pub type Session { pub readonly conveyancer: Text, pub readonly open: Handle? = none }
  // The chain that's open is the conveyancer's own.
  claim if @open is some(handle) { handle.key.0 == @conveyancer }

// A reply, and the session to go on with. A write's may be used only once the write has been saved.
pub data Answer { reply: Text, session: Session }

pub fn Session.new(take conveyancer: Text) -> Session { Session { conveyancer } }

pub fn Session.close_chain(edit self) { @open = none }

pub fn Session.look_up(self, state: State, request: Read, now: Moment) -> Answer {
  claim if succeeds { result.session.conveyancer == @conveyancer }

  // OPEN opens the chain that it names, and nothing else here changes which one is open.
  claim if succeeds {
    if request is :open(name) {
      result.session.has_open(name, state)
    } else {
      result.session == self
    }
  }

  match request {
    :open(name) => @opened(name, state.open(@conveyancer, name))
    :chains => {
      lines = chain_lines(state, @conveyancer)
      @answer(reply.ok(lines.size.with_noun("chain", "chains"), lines))
    }
    :query(query) => {
      handle = @handle()
      @answer(queries.run(state.chain(handle), @caller(handle), query, now))
    }
  }
}

pub fn Session.change(self, edit state: State, request: Write, now: Moment) -> Answer {
  claim if succeeds { result.session.conveyancer == @conveyancer }

  // A valid command is carried out on the chain that's open, and what comes of it is stored.
  claim if request is :command(command)
      and @open is some(handle)
      and @open_chain(old state) is some(before) {
    caller = Caller { name: @conveyancer, lead: handle.key.0 }
    succeeds == commands.is_valid(caller, command, before, now)
      and if succeeds {
        @open_chain(state) is some(after)
          and commands.was_done(caller, command, before, after, now)
          and commands.did_no_more(command, before, after)
          and commands.leaves_other_clients_alone(caller, before, after)
      }
  }

  // With no chain open, every command is refused. Only NEW changes which one is open.
  claim if request is :command(_) and @open is none { fails }
  claim if succeeds and request is not :new(_) { result.session == self }

  // NEW opens an empty chain of that name, and DISCARD removes the one that it names.
  claim if succeeds and request is :new(name) {
    result.session.has_open(name, state)
      and state.chain_at((@conveyancer, name)) is some(chain)
      and chain == Chain(chain.version)
  }

  claim if succeeds and request is :discard(name) { state.chain_at((@conveyancer, name)) is none }

  // No other chain changes, and a refusal changes none at all.
  claim every key: (Text, Name) {
    (succeeds and @is_aimed_at(request, key))
      or identical(state.chain_at(key), (old state).chain_at(key))
  }

  // Under one name, a version never comes back with other terms, even if the chain is discarded.
  claim every key: (Text, Name) { state.version_at(key) >= (old state).version_at(key) }
  claim every key: (Text, Name) {
    if (old state).chain_at(key) is some(before) and state.version_at(key) == before.version {
      state.chain_at(key) is some(after)
        and after.plan == before.plan
        and after.day == before.day
        and after.assigned == before.assigned
    }
  }

  match request {
    :new(name) => @opened(name, state.create(@conveyancer, name))
    :discard(name) => {
      state.discard(@conveyancer, name, now)
      @answer(reply.ok("discarded {name}"))
    }
    :command(command) => {
      handle = @handle()
      @answer(
        state.update(handle, chain => commands.run(edit chain, @caller(handle), command, now))
      )
    }
  }
}

spec fn Session.open_chain(self, state: State) -> Chain? {
  if @open is some(handle) and state.is_current(handle) { state.chain_at(handle.key) } else { none }
}

spec fn Session.has_open(self, name: Name, state: State) -> Bool {
  @open is some(handle) and handle.key.1 == name and state.is_current(handle)
}

spec fn Session.is_aimed_at(self, request: Write, key: (Text, Name)) -> Bool {
  match request {
    :new(name) | :discard(name) => key == (@conveyancer, name)
    :command(_) => @open?.key == key
  }
}

pub fn chain_lines(state: State, conveyancer: Str) -> List<Text> {
  // There's a line for each of the conveyancer's chains, and no other.
  spec keys = state.keys_of(conveyancer)
  claim result.size == keys.size and every at, key in keys {
    state.chain_at(key) is some(chain) and result[at] == wording.listing(key.1, chain)
  }

  state.keys_of(conveyancer).map(key => state.describe(key, chain => wording.listing(key.1, chain)))
}

fn Session.answer(self, take text: Text) -> Answer { Answer { reply: text, session: self } }

fn Session.opened(self, name: Str, take handle: Handle) -> Answer {
  proved require handle.key.0 == @conveyancer

  Answer { reply: reply.ok("opened {name}"), session: Session { ..self, open: handle } }
}

fn Session.caller(self, handle: Handle) -> Caller {
  Caller { name: @conveyancer, lead: handle.key.0 }
}

fn Session.handle(self) -> Handle {
  @open else fail Refusal(:missing, "no chain is open, so use NEW or OPEN")
}
