// The saved chains. Each is filed under its conveyancer, and every way to reach one names them.
import server/saved_state
import server/store
import ./names { Name }
import ./refusal { Refusal }

const max_chains_each = 1_000

// The serial number tells a chain from an earlier one that had its name.
data File { serial: Int }

pub type State { files: store.Table<(Text, Name), File> = store.Table(), last_serial: Int = 0 }

pub State is store.Tables

pub const database = saved_state.Database<State>.new()

pub State is saved_state.Stored {
  fn rules(_before: State, _after: State, edit _tx: saved_state.Tx) {}
}

pub fn State.create(edit self, conveyancer: Str, name: Name) {
  if @files.has((conveyancer, name)) { fail Refusal(:exists, "there's already a chain {name}") }
  if @files.count_under(conveyancer) >= max_chains_each {
    fail Refusal(:full, "a conveyancer may keep {max_chains_each} chains")
  }

  @last_serial += 1
  @files.insert((conveyancer, name), File { serial: @last_serial })
}
