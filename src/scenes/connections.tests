// How lines are read, and when a connection ends.
import server/scenarios { checkpoint, send_sigterm, write_bytes }
import ../main { send, with_room }

with scenarios

test "a line that isn't a command closes the connection, and later lines aren't run" {
  with_room([], room => {
    reply = write_bytes("stranger", "HELLO\nADD ada\n", 1s)
    expect reply.bytes() == "ERR unknown that isn't a command\n"
    expect reply.is_closed()
    expect write_bytes("binary", [0xff, '\n'], 1s).is_closed()
    expect room.refusal_of("ADD {"a".repeat(600)}", from: "rambler") == "long"
  })
}

test "a blank line is ignored, and a line may end in CR LF" {
  with_room([], _ => { expect send("typist", "\r\n \nping\r") == "OK" })
}

test "a shutdown doesn't wait for an idle client or a screen" {
  with_room([], room => {
    expect room.refusal_of("ADD", from: "idler") == "usage"
    expect room.line("ROUND") == "ROUND 0"
    since = checkpoint()
    send_sigterm()
    expect since.exit_codes() == [0]
    expect checkpoint().at - since.at < 1000
  })
}
