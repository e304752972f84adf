// The saved chains. Each is filed under its conveyancer, and every way to reach one names them.
import server/saved_state
import server/store
import ./calendar
import ./chain { Chain }
import ./names { Name }
import ./refusal { Refusal }

const max_chains_each = 1_000

// The serial number tells a chain from an earlier one that had its name.
data File { serial: Int, chain: Chain }

// How a connection remembers the chain that it has open.
pub type Handle { pub readonly key: (Text, Name), serial: Int }

pub type State {
  files: store.Table<(Text, Name), File> = store.Table(),
  last_serial: Int = 0,
  first_versions: store.Table<Text, Int> = store.Table(),  // For those who have discarded a chain.
}

pub State is store.Tables

pub fn State.new() -> State { State {} }

pub const database = saved_state.Database<State>.new()

pub State is saved_state.Stored {
  // This is proved for every change. It also runs after each, and nothing is saved if it's broken.
  fn rules(before: State, after: State, edit tx: saved_state.Tx) {
    contracts_stand = after.files.all_changes(before.files, (_, was, now) => {
      old_file = was else return true
      if old_file.chain.committed_at is none { return true }
      now == was
        or (now is none and old_file.chain.day is some(day) and day < calendar.today(tx.now))
    })

    kept = tx.keeps_rule(
      "a committed chain never changes, and is kept until after moving day",
      contracts_stand,
    )
    proved require kept
  }
}

pub fn State.create(edit self, conveyancer: Str, name: Name) -> Handle {
  // Only the conveyancer's own chains can take the name or use up the quota.
  claim succeeds
    == ((old self).chain_at((conveyancer, name)) is none
      and (old self).chain_count(conveyancer) < 1_000)

  if @files.has((conveyancer, name)) { fail Refusal(:exists, "there's already a chain {name}") }
  if @files.count_under(conveyancer) >= max_chains_each {
    fail Refusal(:full, "a conveyancer may keep {max_chains_each} chains")
  }

  @last_serial += 1
  chain = Chain(@first_version(conveyancer))
  @files.insert((conveyancer, name), File { serial: @last_serial, chain })
  @open(conveyancer, name)
}

pub fn State.discard(edit self, conveyancer: Str, name: Name, now: Moment) {
  claim succeeds
    == ((old self).chain_at((conveyancer, name)) is some(found) and not is_binding(found, now))
  claim if succeeds { @chain_at((conveyancer, name)) is none }

  chain = @chain(@open(conveyancer, name))
  if chain.committed_at is not none and chain.moving_day() >= calendar.today(now) {
    fail Refusal(:stage, "a committed chain is kept until after its moving day")
  }

  @first_versions.put(conveyancer, max(@first_version(conveyancer), chain.version + 1))
  @files.remove((conveyancer, name))
}

// A household may still have a discarded chain's statement, so a new chain begins above every
// version that its conveyancer has discarded.
pub fn State.first_version(self, conveyancer: Str) -> Int {
  @first_versions.get(conveyancer) else 0
}

spec fn is_binding(chain: Chain, now: Moment) -> Bool {
  chain.committed_at is not none and chain.day is some(day) and calendar.today(now) <= day
}

// The keys of a conveyancer's chains, in order.
pub fn State.keys_of(self, conveyancer: Str) -> List<(Text, Name)> {
  claim every key: (Text, Name) {
    result.has(key) == (key.0 == conveyancer and @chain_at(key) is not none)
  }

  claim every i in 1..result.size { result[i - 1] < result[i] }
  claim result.size == @chain_count(conveyancer)

  @files.keys_in(:under(conveyancer))
}

pub spec fn State.chain_at(self, key: (Text, Name)) -> Chain? { @files.row(key)?.chain }

// The version of the chain with this key, or else the one at which it would begin.
pub spec fn State.version_at(self, key: (Text, Name)) -> Int {
  @chain_at(key)?.version else @first_version(key.0)
}

pub spec fn State.chain_count(self, conveyancer: Str) -> Int {
  @files.count_in(:under(conveyancer))
}

// Whether the chain that was opened is still there.
pub spec fn State.is_current(self, handle: Handle) -> Bool {
  @files.row(handle.key)?.serial == handle.serial
}

pub fn State.describe(self, key: (Text, Name), to_text: fn(Chain) -> Text) -> Text {
  @files.read(key, file => to_text(file.chain)) else panic("the key is from `keys_of`")
}

pub fn State.open(self, conveyancer: Str, name: Name) -> Handle {
  serial = @files.read((conveyancer, name), file => file.serial)
    else fail Refusal(:missing, "there's no chain {name}")
  Handle { key: (conveyancer, name), serial }
}

pub fn State.chain(self, handle: Handle) -> Chain {
  if @files.get(handle.key) is some(file) and file.serial == handle.serial { return file.chain }
  fail Refusal(:missing, "the chain that was open has been discarded")
}

pub fn State.update<T: Owned>(
  edit self,
  handle: Handle,
  change: fn(edit Chain) -> T fails Refusal,
) -> T {
  var chain = @chain(handle)
  outcome = change(edit chain)
  @files.put(handle.key, File { serial: handle.serial, chain })
  outcome
}
