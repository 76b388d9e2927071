// Handles one connection. A change gets its reply only once it's on disk.
import error
import net
import server/config
import server/listener
import ./access { Credential }
import ./changes
import ./live { Follower }
import ./protocol
import ./refusal { Refusal }
import ./sheet
import ./state { database }

const max_line_size = 512

pub const options: listener.Options = listener.Options {
  evict_when_full: :any_idle,  // Spectators mustn't be able to keep the players out.
  max_per_address: 8,          // Nor must one device. This applies once the server is 3/4 full.
  files_per_connection: 0,
  request_read_timeout: 30s,
  shutdown_timeout: 4s,
}

type Session { credential: Credential = Credential.anonymous(), follower: Follower? = none }

pub fn handle_connection(edit connection: listener.Connection, director: config.Tokens) {
  var session = Session {}
  loop {
    line = session.read_line(edit connection)
    if line.trim().is_empty() { continue }
    reply = session.respond(edit connection, line, director) catch e {
      match e {
        Refusal(reason) if ends_connection(reason) => return connection.send(refused(reason))
        Refusal(reason) => refused(reason)
        error.Error(failure) => not_saved(failure)
      }
    }

    connection.send(reply)
  }
}

fn Session.read_line(edit self, edit connection: listener.Connection) -> List<u8> {
  if edit @follower is some(follower) { return follower.read_line(edit connection, max_line_size) }
  connection.mark_idle()
  connection.read_line(max_line_size)
}

fn Session.respond(
  edit self,
  edit connection: listener.Connection,
  line: [u8],
  director: config.Tokens,
) -> Text {
  // A change is the one that this line asks for, and is made for whoever signed in here.
  claim before changes.save(credential, command) {
    credential == old @credential
      and protocol.parse(line) returns :change(asked)
      and asked == command
  }

  match protocol.parse(line) {
    :login(token) => {
      state = database.state()
      @credential = access.sign_in(state, connection.socket, token, director)
      connection.idle_timeout = forever  // A phone is silent for the whole of a game.
      connection.evict_when_full = :never
      match @credential.caller(state) {
        :director => "OK director\n"
        :player(name) => "OK player {name}\n"
      }
    }
    :ping => "OK\n"
    :watch => {
      @follower = Follower()
      connection.idle_timeout = forever  // A screen only listens.
      "OK\n"
    }
    :standings => sheet.list_players(database.state())
    :tables(wanted) => sheet.list_tables(database.state(), wanted)
    :change(command) => changes.save(@credential, command)
  }
}

// The client may be guessing tokens or speaking another protocol, so its later lines mustn't run.
fn ends_connection(reason: Refusal) -> Bool { reason is :unknown | :bad_token | :throttled }

fn refused(reason: Refusal) -> Text { "ERR {reason.name} {reason.explanation}\n" }

fn not_saved(failure: error.Error) -> Text {
  Log.line("can't save a change: {failure}")
  if failure.had_no_effect() { return "ERR unsaved the server couldn't save that\n" }
  "ERR unsure that may not have been saved, so check\n"
}

pub fn send_goodbye(socket: net.Conn, reason: listener.EndReason) {
  match reason {
    :full => _ = Net.write(socket, "ERR busy the server is full\n")
    :too_long => _ = Net.write(socket, "ERR long that line is too long\n")
    :draining | :idle | :stopped(_) | :closed | :aborted => {}
  }
}
