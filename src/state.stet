// The saved chains. Each is filed under its lead, and every way to reach one names who is asking.
import server/saved_state
import server/store
import ./access { Caller }
import ./calendar
import ./chain { Chain, Stage }
import ./names { ChainKey, Name }
import ./refusal { Refusal }

const max_chains_each = 1_000

// The serial number tells a chain from an earlier one that had its name.
data File { serial: Int, chain: Chain }

// A key as the table has it. It stays a tuple, since only that can be searched by its first part.
type RowKey = (Text, Name)

fn row_key(key: ChainKey) -> RowKey { (key.lead, key.name) }

// The names are moved and not copied, since CHAINS may list thousands.
fn chain_keys(take rows: List<RowKey>) -> List<ChainKey> {
  claim result == (old rows).map(((lead, name)) => ChainKey(lead, name))

  var keys = List<ChainKey>()
  keys.reserve(rows.size)
  for (lead, name) in take rows { keys.push(ChainKey(lead, name)) }
  keys
}

// Finds the chains in which a conveyancer acts without being the lead.
data FileIndexes { guest: store.Index<Text> }

FileIndexes is store.Indexes<RowKey, File> {
  fn add_keys(edit self, key: RowKey, file: File) {
    spec chain_key = ChainKey(key.0, key.1)
    claim every guest: Text {
      @guest.has(guest) == ((old @guest).has(guest) or is_guest(guest, chain_key, file.chain))
    }

    guests = Set.of(file.chain.assigned.values()).keys().filter(guest => guest != key.0)
    prove every guest: Text { guests.has(guest) == is_guest(guest, chain_key, file.chain) }
    for done, guest in guests {
      invariant every other: Text {
        @guest.has(other) == ((old @guest).has(other) or guests[..done].has(other))
      }

      @guest.add(guest)
    }
  }
}

spec fn is_guest(conveyancer: Text, key: ChainKey, chain: Chain) -> Bool {
  conveyancer != key.lead and Caller(conveyancer, key).is_in(chain)
}

// How a connection remembers the chain that it has open, and who opened it.
pub type Handle { pub readonly caller: Caller, serial: Int }

pub type State {
  files: store.Table<RowKey, File, store.InMemory, FileIndexes> = store.Table(),
  last_serial: Int = 0,
  first_versions: store.Table<Text, Int> = store.Table(),  // For those who have discarded a chain.
}

pub State is store.Tables

pub fn State.new() -> State { State {} }

pub const database = saved_state.Database<State>.new()

pub State is saved_state.Stored {
  // This is proved for every change. It also runs after each, and nothing is saved if it's broken.
  fn rules(before: State, after: State, edit tx: saved_state.Tx) {
    contracts_stand = after.files.all_changes(before.files, (_, was, now) => {
      old_file = was else return true
      if old_file.chain.committed_at is none { return true }
      now == was
        or (now is none and old_file.chain.day is some(day) and day < calendar.today(tx.now))
    })

    kept = tx.keeps_rule(
      "a committed chain never changes, and is kept until after moving day",
      contracts_stand,
    )
    proved require kept
  }
}

pub fn State.create(edit self, conveyancer: Str, name: Name) -> Handle {
  claim succeeds == (old self).has_room_for(conveyancer, name)

  @add(conveyancer, name, Chain(@first_version(conveyancer)))
}

pub fn State.duplicate(edit self, original: Handle, name: Name) -> Handle {
  caller = original.caller
  version = @first_version(caller.name)
  draft = @read(original, chain => chain.redraft(version, caller.private_households(chain)))
  @add(caller.name, name, draft)
}

fn State.add(edit self, conveyancer: Str, name: Name, take chain: Chain) -> Handle {
  if @files.has((conveyancer, name)) { fail Refusal(:exists, "there's already a chain {name}") }
  if @files.count_under(conveyancer) >= max_chains_each {
    fail Refusal(:full, "a conveyancer may keep {max_chains_each} chains")
  }

  @last_serial += 1
  @files.insert((conveyancer, name), File { serial: @last_serial, chain })
  @open(Caller(conveyancer, ChainKey(conveyancer, name)))
}

// Only the conveyancer's own chains can take the name or use up the quota.
pub spec fn State.has_room_for(self, conveyancer: Str, name: Name) -> Bool {
  @chain_at(ChainKey(conveyancer, name)) is none and @chain_count(conveyancer) < 1_000
}

pub fn State.discard(edit self, caller: Caller, now: Moment) {
  claim succeeds
    == (caller.key.lead == caller.name
      and (old self).chain_at(caller.key) is some(found)
      and not is_binding(found, now))
  claim if succeeds { @chain_at(caller.key) is none }

  chain = @chain(@open(caller))
  caller.check_leads()
  if chain.committed_at is not none and chain.moving_day() >= calendar.today(now) {
    fail Refusal(:stage, "a committed chain is kept until after its moving day")
  }

  @first_versions.put(caller.name, max(@first_version(caller.name), chain.version + 1))
  @files.remove(row_key(caller.key))
}

// A household may still have a discarded chain's statement, so a new chain begins above every
// version that its lead has discarded.
pub fn State.first_version(self, conveyancer: Str) -> Int {
  @first_versions.get(conveyancer) else 0
}

spec fn is_binding(chain: Chain, now: Moment) -> Bool {
  chain.committed_at is not none and chain.day is some(day) and calendar.today(now) <= day
}

// The keys of the chains that a conveyancer leads, in order.
pub fn State.keys_of(self, conveyancer: Str) -> List<ChainKey> {
  claim every key: ChainKey {
    result.has(key) == (key.lead == conveyancer and @chain_at(key) is not none)
  }

  claim every i in 1..result.size { result[i - 1] < result[i] }
  claim result.size == @chain_count(conveyancer)

  chain_keys(@files.keys_in(:under(conveyancer)))
}

// The keys of the others in which they act, in order.
pub fn State.keys_shared_with(self, conveyancer: Str) -> List<ChainKey> {
  claim every key: ChainKey {
    result.has(key) == (key.lead != conveyancer and @chain_for(conveyancer, key) is not none)
  }

  claim every i in 1..result.size { result[i - 1] < result[i] }

  chain_keys(@files.all_with_key(it => it.guest, conveyancer).keys())
}

// The chain with this key, if the conveyancer leads it or acts in it.
pub spec fn State.chain_for(self, conveyancer: Str, key: ChainKey) -> Chain? {
  chain = try @chain_at(key)
  if key.lead == conveyancer or is_guest(conveyancer, key, chain) { chain } else { none }
}

pub spec fn State.chain_at(self, key: ChainKey) -> Chain? { @files.row(row_key(key))?.chain }

// The version of the chain with this key, or else the one at which it would begin.
pub spec fn State.version_at(self, key: ChainKey) -> Int {
  @chain_at(key)?.version else @first_version(key.lead)
}

pub spec fn State.chain_count(self, conveyancer: Str) -> Int {
  @files.count_in(:under(conveyancer))
}

// Whether the chain that was opened is still there, and whoever opened it is still in it.
pub spec fn State.is_current(self, handle: Handle) -> Bool {
  caller = handle.caller
  @files.row(row_key(caller.key))?.serial == handle.serial
    and @chain_for(caller.name, caller.key) is not none
}

pub fn State.stage_of(self, key: ChainKey) -> Stage {
  @files.read(row_key(key), file => file.chain.stage()) else panic("the key was just listed")
}

fn no_such_chain(caller: Caller) -> Refusal {
  Refusal(:missing, "there's no chain {caller.chain_name()}")
}

pub fn State.open(self, take caller: Caller) -> Handle {
  found = @files.read(row_key(caller.key), file => (file.serial, caller.is_in(file.chain)))
  some((serial, true)) = found else fail no_such_chain(caller)
  Handle { caller, serial }
}

pub fn State.chain(self, handle: Handle) -> Chain { @read(handle, chain => chain) }

// Every use of a handle comes through here, since the conveyancer may have ceased to act.
fn State.read<T: Owned>(self, handle: Handle, look: fn(Chain) -> T) -> T {
  caller = handle.caller
  found = @files.read(row_key(caller.key), file => {
    if file.serial != handle.serial or not caller.is_in(file.chain) { fail lost_chain(caller) }
    look(file.chain)
  })

  found else fail lost_chain(caller)
}

// Someone who has left a chain isn't told whether it's still there.
fn lost_chain(caller: Caller) -> Refusal {
  if caller.name != caller.key.lead { return no_such_chain(caller) }
  Refusal(:missing, "the chain that was open has been discarded")
}

pub fn State.update<T: Owned>(
  edit self,
  handle: Handle,
  change: fn(edit Chain) -> T fails Refusal,
) -> T {
  var chain = @chain(handle)
  outcome = change(edit chain)
  @files.put(row_key(handle.caller.key), File { serial: handle.serial, chain })
  outcome
}
