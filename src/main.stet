// CURATORS=name:token,… STATIONS=name:token,… herbarium --listen HOST:PORT [--data DIR]
//
// Hands specimen folders to imaging stations in taxonomic order. README.md has the protocol.
import cli
import net
import system
import tasks
import unix { Stderr }
import server/listener
import server/saved_state
import ./access { Seats }
import ./commands
import ./folders { Folders }
import ./state { database, store_options, State }
import ./talk
import ./waiting { Line }

// The claims of `talk.respond` say who may change what, so there mustn't be a way around them.
claim never uses saved_state.Database.change except [talk.respond]
claim never uses talk.respond except [talk.answer_requests]
claim never uses State.add_folder except [commands.apply]
claim never uses State.remove_folder except [commands.apply]
claim never uses State.repair_folder except [commands.apply]
claim never uses Folders.repair except [State.repair_folder]
claim never uses State.spell except [commands.apply]
claim never uses State.make_synonym except [commands.apply]
claim never uses State.accept except [commands.apply]
claim never uses State.set_name_disputed except [commands.apply]
claim never uses State.set_genus_disputed except [commands.apply]
claim never uses State.move_genus except [commands.apply]
claim never uses State.unmove except [commands.apply]

data Options is cli.Cli {
  listen: net.Address,  // where stations and curators connect
  data: cli.File?,      // the directory to save in (data by default)
}

// A folder never goes to a second station, so one whose station can't sign in is stuck.
fn log_stranded_folders(tokens: access.Tokens) {
  for station, count in database.state().folders.count_outstanding() {
    if tokens.has_station(station) { continue }

    // `Log.line` would put a name such as north@kew in quotes. A name is one printable word.
    _ = Stderr.write("stranded station={station} folders={count}\n")
  }
}

fn run_listener(address: net.Address, tokens: access.Tokens) {
  has_listened = listener.serve(
    address.host,
    address.port,
    talk.options,
    port => Console.line("listening on {address.line_with_port(port)}"),
    connection => talk.handle_connection(edit connection, tokens),
    talk.send_goodbye,
  )
  if not has_listened { tasks.quit(1) }
}

// The exit code is 2 for a bad setting, 3 if the data is in use, 4 if it's damaged, and 1 for any
// other failure.
fn main() {
  system.private_file_modes()  // so that this machine's other users can't read what it saves
  options = cli.read<Options>("herbarium")
  tokens = access.read_tokens()
  data: Path = options.data?.path() else "data"
  with saved_state.Store = database.open_in(data, store_options),
      Line = waiting.new_line(),
      Seats = access.new_seats() {
    log_stranded_folders(tokens)
    database.upkeep().run(() => run_listener(options.listen, tokens))
  }
}
