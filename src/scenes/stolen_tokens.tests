// TOKEN withdraws the player's entries, since a thief may have made them.
import tasks
import server/scenarios { wait }
import ../main {
  both_waiting, first_playing, four_players, prepare, reach_round_two, reversal, send, with_room,
}

with scenarios

test "a score that was entered with a stolen token is withdrawn with it" {
  with_room(four_players, room => {
    room.accepts(["PAIR 1"])
    room.accepts(["SCORE 1 ada 0 bola 500"], from: "ada")
    room.replace_token("ada")
    expect room.line("TABLE 1 1") == "TABLE 1 1 ada bola playing -"
    room.restart()

    expect room.ask("SCORE 1 ada 0 bola 500", from: "bola")
      == "OK 1\nTABLE 1 1 ada bola playing - bola=0:500"
    expect room.refusal_of("UNSTART 1 ada bola") == "scored"
    room.replace_token("bola")
    expect room.ask("UNSTART 1 ada bola") == both_waiting
  })
}

test "a result outlasts a token, and an entry that disputes it doesn't" {
  with_room(four_players, room => {
    room.accepts(["PAIR 1"])
    for name in ["ada", "bola"] { room.accepts(["SCORE 1 ada 450 bola 350"], from: name) }
    agreed = "TABLE 1 1 ada bola agreed 450:350"
    room.replace_token("ada")
    expect room.line("TABLE 1 1") == agreed

    expect room.ask(reversal, from: "ada")
      == "OK 1\nTABLE 1 1 ada bola disputed 450:350 ada=350:450"
    room.replace_token("ada")
    expect room.line("TABLE 1 1") == agreed
    expect room.ask(reversal, from: "bola") == "OK 1\n{agreed} bola=350:450"
  })
}

test "when a stolen token's score races its replacement, it never stands" {
  with_room(four_players, _ => {
    prepare(["PAIR 1"])
    prepare(["START 1 ada bola"], from: "ada")
    _ = simulate(only: [], () => {
      tasks.all(() => send("ada", "SCORE 1 ada 0 bola 500"), () => send("director", "TOKEN ada"))
    })

    expect send("reader", "TABLES") == first_playing
  })
}

test "whatever fails, a new token is saved with its withdrawals or not at all, and OK means saved" {
  with_room(four_players, room => {
    reach_round_two()
    login = "LOGIN {room.token_of("ada")}"
    prepare([login, reversal, "SCORE 2 ada 0 chidi 500"], from: "thief")
    reply = simulate(() => send("director", "TOKEN ada"))

    wait(1s)
    entries = send("reader", "WATCH").count(" ada=")
    if send("later thief", login) == "OK player ada" {
      expect entries == 2 and not reply.starts_with("OK")
    } else {
      expect entries == 0 and not reply.starts_with("ERR unsaved")
    }
  })
}
