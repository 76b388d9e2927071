// How lines are read, and when a connection ends.
import server/scenarios { checkpoint, send_sigterm, wait, write_bytes }
import ../main { four_players, receive, send, watch, with_room }

with scenarios

test "a line that isn't a command closes the connection, and later lines aren't run" {
  with_room([], room => {
    reply = write_bytes("stranger", "HELLO\nADD ada\n", 1s)
    expect reply.bytes() == "ERR unknown that isn't a command\n"
    expect reply.is_closed()
    expect write_bytes("binary", [0xff, '\n'], 1s).is_closed()
    expect room.refusal_of("ADD {"a".repeat(600)}", from: "rambler") == "long"
  })
}

test "a blank line is ignored, and a line may end in CR LF" {
  with_room([], _ => { expect send("typist", "\r\n \nping\r") == "OK" })
}

test "a quiet minute closes a stranger's connection, but not one that has signed in or follows" {
  with_room(four_players, _ => {
    _ = watch("wall")
    expect send("stranger", "PING") == "OK"

    // An empty write only listens, and returns as soon as the connection is closed.
    expect not write_bytes("stranger", "", 50s).is_closed()
    expect write_bytes("stranger", "", 20s).is_closed()

    wait(10s)
    for connection in ["director", "ada", "wall"] { expect send(connection, "PING") == "OK" }

    // These are the same connections, and not new ones.
    expect send("director", "PAIR 1").starts_with("OK")
    expect send("ada", "START 1 ada bola").starts_with("OK")
    expect receive("wall").contains("TABLE 1 1 ada bola playing -")
  })
}

test "a shutdown doesn't wait for an idle client or a screen" {
  with_room([], room => {
    expect room.refusal_of("ADD", from: "idler") == "usage"
    expect room.line("ROUND") == "ROUND 0"
    since = checkpoint()
    send_sigterm()
    expect since.exit_codes() == [0]
    expect checkpoint().at - since.at < 1000
  })
}
