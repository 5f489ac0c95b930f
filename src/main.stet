// TOKENS=NAME:TOKEN,… batchq --listen HOST:PORT [--data DIR]
//
// A queue of simulation batches that stops at a target precision. README.md has the protocol.
import cli
import net
import runtime
import serving
import system
import tasks
import server/config
import server/listener
import server/saved_state
import ./dispatch { Dispatch, Dispatcher }
import ./state { database }
import ./talk
import ./turns { RestTimes, Rests }

data Options is cli.Cli {
  listen: net.Address,  // where clients connect
  data: cli.File?,      // the folder that holds the studies (data by default)
}

fn run_listener(address: net.Address, tokens: config.Tokens) {
  has_listened = listener.serve(
    address.host,
    address.port,
    talk.options,
    port => Console.line("listening on {address.line_with_port(port)}"),
    connection => talk.handle_connection(edit connection, tokens),
    talk.send_goodbye,
  )
  if not has_listened { tasks.quit(1) }
}

// It takes about this many more bytes to listen, and to answer one connection.
const room_to_serve = 1 << 20

// The store loads its data whatever the memory limit, but the runtime stops every connection once
// `Split.last` of that is in use.
fn check_memory() {
  limit = runtime.read(:memory_limit) else return
  used = runtime.read(:memory) else return
  if used + room_to_serve > serving.Split.last.of(limit) {
    fail config.exit_error(
      102,
      "with its data, the server takes {used >> 20} MB, and a limit of {limit >> 20} MB leaves no room for connections, so give it more memory (STET_MEMORY, or its container's limit)",
    )
  }
}

// The exit code is 2 for a bad setting, 3 if the data is in use, 4 if it's damaged, 102 if it needs
// more memory, and 1 for any other failure.
fn main() {
  system.private_file_modes()  // so that this machine's other users can't read what it saves
  options = cli.read<Options>("batchq")
  tokens = config.tokens_from_env("TOKENS")
  data: Path = options.data?.path() else "data"
  with saved_state.Store = database.open_in(data),
      Dispatch = Dispatcher.new(),
      Rests = RestTimes.new() {
    check_memory()
    database.upkeep().run(() => run_listener(options.listen, tokens))
  }
}
