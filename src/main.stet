// DIRECTOR_TOKEN=… room --listen HOST:PORT [--data DIR]
//
// Runs one word game tournament. README.md describes the protocol.
import cli
import net
import system
import tasks
import server/config
import server/listener
import server/saved_state
import ./live
import ./privacy
import ./state { database }
import ./talk

data Options is cli.Cli {
  listen: net.Address,  // where phones and screens connect
  data: cli.File?,      // the folder that holds the tournament (data by default)
}

fn serve(address: net.Address, director: config.Tokens) {
  has_listened = listener.serve(
    address.host,
    address.port,
    talk.options,
    port => Console.line("listening on {address.line_with_port(port)}"),
    connection => talk.handle_connection(edit connection, director),
    talk.send_goodbye,
  )
  if not has_listened { tasks.quit(1) }
}

fn main() {
  system.private_file_modes()
  options = cli.read<Options>("room")
  director = config.token_from_env("DIRECTOR_TOKEN", "director")
  folder: Path = options.data?.path() else "data"
  with saved_state.Store = database.open_in(folder, saved_state.Options {}),
      live.Mirrors = live.Latest() {
    database.upkeep().run(() => serve(options.listen, director))
  }
}
