// What a token lets its holder do.
import server/scenarios { write_bytes }
import ../access
import ../main { director_token, send, with_room }

with scenarios

test "only the director manages the players and pairs" {
  with_room(["ada"], room => {
    for request in [
      "ADD bola", "TOKEN ada", "REMOVE ada", "AWAY 1 ada", "BACK 1 ada", "PAIR 1",
      "UNSTART 1 ada bola",
    ] {
      expect room.refusal_of(request, from: "stranger") == "sign_in"
      expect room.refusal_of(request, from: "ada") == "forbidden"
    }

    expect room.refusal_of("TOKEN bola") == "no_player"
    expect room.refusal_of("REMOVE bola") == "no_player"
  })
}

test "a token that's replaced or removed stops working, even on an open connection" {
  with_room(["ada"], room => {
    token = room.ask("TOKEN ada").trim_prefix("OK ")
    expect room.refusal_of("ADD bola", from: "ada") == "sign_in"
    expect send("new phone", "LOGIN {token}") == "OK player ada"

    expect room.ask("REMOVE ada") == "OK"
    room.add("ada")
    expect room.refusal_of("ADD bola", from: "new phone") == "sign_in"
  })
}

test "a token's hash is no use as a token" {
  with_room(["ada"], room => {
    hash = Text(access.hash(room.token_of("ada")))
    expect room.refusal_of("LOGIN {hash}", from: "thief") == "bad_token"
  })
}

test "a wrong token closes the connection" {
  with_room([], _ => {
    reply = write_bytes("guesser", "LOGIN guess\nLOGIN {director_token}\n", 1s)
    expect reply.bytes() == "ERR bad_token that token wasn't accepted\n"
    expect reply.is_closed()
  })
}
