// chain-exchange --listen HOST:PORT [--data DIR]
//
// A console that takes a chain of house sales to a common moving day. TOKENS lists the conveyancers
// who may sign in, as name:token pairs with commas between them.
import cli
import net
import system
import tasks
import server/config
import server/listener
import server/saved_state
import ./state { database }
import ./talk

// Nothing calls these. They're imported so that their claims are proved with the program's.
import ./proofs/hidden_chains
import ./proofs/hidden_finances
import ./proofs/withdrawals

data Options is cli.Cli {
  listen: net.Address,  // where conveyancers connect
  data: cli.File?,      // the folder that holds the chains (data by default)
}

fn serve(address: net.Address, tokens: config.Tokens) {
  has_listened = listener.serve(
    address.host,
    address.port,
    talk.options,
    port => Console.line("listening on {address.line_with_port(port)}"),
    connection => talk.handle_connection(edit connection, tokens),
    talk.send_goodbye,
  )
  if not has_listened { tasks.quit(1) }
}

fn main() {
  system.private_file_modes()  // so that this machine's other users can't read what it saves
  options = cli.read<Options>("chain-exchange")
  tokens = config.tokens_from_env("TOKENS")
  folder: Path = options.data?.path() else "data"
  with saved_state.Store = database.open_in(folder, saved_state.Options {}) {
    database.upkeep().run(() => serve(options.listen, tokens))
  }
}
