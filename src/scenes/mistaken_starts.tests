// The director takes back a start with UNSTART.
import tasks
import server/scenarios
import ../main {
  both_waiting, first_playing, four_players, prepare, reach_round_two, repaired, reversal, send,
  unrepaired, with_room,
}

with scenarios

test "UNSTART puts a table back to waiting, and changes nothing if it's sent again" {
  with_room(four_players, room => {
    room.accepts(["PAIR 1"])
    room.accepts(["START 1 ada bola"], from: "ada")
    for _ in 0..2 { expect room.ask("UNSTART 1 bola ada") == both_waiting }
  })
}

test "once a start is taken back, an opponent who never came can be sent away" {
  with_room(four_players, room => {
    room.accepts(["PAIR 1"])
    room.accepts(["START 1 chidi dayo"], from: "chidi")
    expect room.refusal_of("AWAY 1 dayo") == "begun"

    room.accepts(["UNSTART 1 chidi dayo"])
    expect room.ask("AWAY 1 dayo") == """
      OK 4
      PLAYER dayo place=1 won=0 drawn=0 lost=0 spread=0 away
      TABLE 1 1 ada bola waiting -
      BYE 1 chidi
      ABSENT 1 dayo
      """
    room.accepts(["BACK 1 dayo"])
    expect room.ask("TABLES") == both_waiting
  })
}

test "the other table plays on, and both outlast a restart" {
  with_room(four_players, room => {
    room.accepts(["PAIR 1", "START 1 ada bola", "START 1 chidi dayo"])
    expect room.ask("UNSTART 1 chidi dayo") == first_playing
    room.restart()
    expect room.ask("TABLES") == first_playing
  })
}

test "UNSTART makes the repair that the start held off" {
  with_room(four_players, room => {
    reach_round_two()
    room.accepts(["START 2 ada chidi"], from: "chidi")
    expect room.ask(reversal) == "OK 1\nTABLE 1 1 ada bola ruled 350:450"

    standings = room.ask("STANDINGS")
    expect room.ask("UNSTART 2 ada chidi") == repaired
    expect room.ask("STANDINGS") == standings
    expect room.refusal_of("UNSTART 2 ada chidi") == "no_game"
  })
}

test "an UNSTART for the wrong game, or from anyone but the director, changes nothing" {
  with_room(four_players, room => {
    room.accepts(["PAIR 1"])
    room.accepts(["START 1 ada bola"], from: "ada")
    for (sender, request, reason) in [
      ("ada", "UNSTART 1 ada bola", "forbidden"),
      ("screen", "UNSTART 1 ada bola", "sign_in"),
      ("director", "UNSTART 1 ada", "usage"),
      ("director", "UNSTART 2 ada bola", "no_round"),
      ("director", "UNSTART 1 ada chidi", "no_game"),
      ("director", "UNSTART 1 ada zed", "no_game"),
    ] {
      expect room.refusal_of(request, from: sender) == reason
    }

    expect room.ask("TABLES") == first_playing
  })
}

test "it's too late for UNSTART once the game has an entry or a result" {
  with_room(four_players, room => {
    room.accepts(["PAIR 1", "START 1 ada bola"])
    room.accepts(["SCORE 1 ada 450 bola 350"], from: "ada")
    expect room.refusal_of("UNSTART 1 ada bola") == "scored"
    expect room.line("TABLE 1 1") == "TABLE 1 1 ada bola playing - ada=450:350"

    room.accepts(["SCORE 1 ada 450 bola 350"], from: "bola")
    expect room.refusal_of("UNSTART 1 ada bola") == "scored"

    room.accepts(["SCORE 1 chidi 420 dayo 380"])
    expect room.ask("PAIR 2") == unrepaired
    expect room.refusal_of("UNSTART 1 chidi dayo") == "scored"
  })
}

test "when a score races an UNSTART, it's never lost" {
  with_room(four_players, _ => {
    prepare(["PAIR 1"])
    prepare(["START 1 ada bola"], from: "ada")
    (_, reply) = simulate(only: [], () => {
      tasks.all(
        () => send("ada", "SCORE 1 ada 450 bola 350"),
        () => send("director", "UNSTART 1 ada bola"),
      )
    })

    expect reply == both_waiting or reply.starts_with("ERR scored")
    expect send("reader", "TABLES") == first_playing.replace("playing -", "playing - ada=450:350")
  })
}

test "whatever fails, an UNSTART is saved with its repair or not at all, and OK means saved" {
  with_room(four_players, _ => {
    reach_round_two()
    prepare(["START 2 ada chidi", reversal])
    reply = simulate(() => send("director", "UNSTART 2 ada chidi"))

    tables = send("reader", "TABLES")
    if tables == repaired {
      expect not reply.starts_with("ERR unsaved")
    } else {
      expect not reply.starts_with("OK")
      expect tables == unrepaired.replace("chidi waiting", "chidi playing")
    }
  })
}
