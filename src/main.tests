// These tests run the real main on a simulated network, disk and clock.
import server/scenarios { checkpoint, power_loss, send_sigterm, start, write_bytes }

with scenarios

fn with_server(scenario: fn()) {
  scenarios.run(main, settings: ["--listen", "127.0.0.1:8090"], scenario)
}

// Sends a request on the named connection, which stays open, and returns all that comes back.
fn send(connection: Str, request: Str) -> Text {
  write_bytes(connection, "{request}\n", 10s).bytes().utf8_lossy().trim_end()
}

// Returns the word that says why the request was refused.
fn refusal_of(connection: Str, request: Str) -> Text {
  reply = send(connection, request)
  ["ERR", reason, ..] = reply.words().list()[..] else return "not refused: {reply}"
  reason
}

test "a name is taken once, whatever its case, even after a power failure" {
  with_server(() => {
    expect send("director", "ADD Ada") == "OK"
    expect refusal_of("director", "ADD") == "usage"
    expect refusal_of("director", "ADD a=b") == "bad_name"

    power_loss()
    start([])
    expect refusal_of("later", "add ADA") == "taken"
  })
}

test "a line that isn't a command closes the connection, and later lines aren't run" {
  with_server(() => {
    reply = write_bytes("stranger", "HELLO\nADD ada\n", 1s)
    expect reply.bytes() == "ERR unknown that isn't a command\n"
    expect reply.is_closed()
    expect refusal_of("rambler", "ADD {"a".repeat(600)}") == "long"
  })
}

test "a shutdown doesn't wait for an idle client" {
  with_server(() => {
    expect refusal_of("idler", "ADD") == "usage"
    since = checkpoint()
    send_sigterm()
    expect since.exit_codes() == [0]
    expect checkpoint().at - since.at < 1000
  })
}
