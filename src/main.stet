// clipdesk --listen HOST:PORT --staff FILE [--data DIR]
//
// The clip retrieval desk of a tape archive. README.md describes the dialogue.
import cli
import net
import system
import tasks
import server/config
import server/listener
import server/saved_state
import ./privacy  // only for its proof
import ./session
import ./state { database }
import ./talk

// Every change goes through `save`, where it's proved to be within its user's rights.
claim never uses saved_state.Database.change except [session.save]

data Options is cli.Cli {
  listen: net.Address,  // where clients connect
  staff: cli.File,      // who may sign in, as lines of `name role token`
  data: cli.File?,      // the folder that holds what's saved (data by default)
}

fn serve(address: net.Address, limits: listener.Options, tokens: config.Tokens) {
  has_listened = listener.serve(
    address.host,
    address.port,
    limits,
    port => Console.line("listening on {address.line_with_port(port)}"),
    connection => talk.handle_connection(edit connection, tokens),
    talk.send_goodbye,
  )
  if not has_listened { tasks.quit(1) }
}

fn run_desk(limits: listener.Options) {
  system.private_file_modes()
  options = cli.read<Options>("clipdesk")
  tokens = config.tokens_from_file(options.staff.path())
  folder: Path = options.data?.path() else "data"
  with saved_state.Store = database.open_in(folder, saved_state.Options {}) {
    database.upkeep().run(() => serve(options.listen, limits, tokens))
  }
}

fn main() { run_desk(talk.options) }
