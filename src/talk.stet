// Handles one connection. A change gets its reply only once it's on disk.
import error
import net
import server/listener
import server/rules
import ./protocol
import ./refusal { Refusal }
import ./state { database }

const max_line_size = 512

pub const options: listener.Options = listener.Options {
  files_per_connection: 0,
  shutdown_timeout: 4s,
}

pub fn handle_connection(edit connection: listener.Connection) {
  loop {
    connection.mark_idle()
    line = connection.read_line(max_line_size)
    reply = respond(line) catch e {
      match e {
        // The client may be speaking another protocol, so its later lines mustn't run as commands.
        Refusal(:unknown) => return connection.send(refused(:unknown))
        Refusal(reason) => refused(reason)
        error.Error(failure) => not_saved(failure)
      }
    }

    connection.send(reply)
  }
}

fn respond(line: [u8]) -> Text {
  match protocol.parse(line) {
    :add(name) => {
      database.change(rules.no_caller(), (state, _) => state.add_player(name))
      "OK\n"
    }
  }
}

fn refused(reason: Refusal) -> Text { "ERR {reason.name} {reason.explanation}\n" }

fn not_saved(failure: error.Error) -> Text {
  Log.line("can't save a change: {failure}")
  if failure.had_no_effect() { return "ERR unsaved the server couldn't save that\n" }
  "ERR unsure that may not have been saved, so check\n"
}

pub fn send_goodbye(socket: net.Conn, reason: listener.EndReason) {
  match reason {
    :full => _ = Net.write(socket, "ERR busy the server is full\n")
    :too_long => _ = Net.write(socket, "ERR long that line is too long\n")
    :draining | :idle | :stopped(_) | :closed | :aborted => {}
  }
}
