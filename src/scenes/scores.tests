// How a game begins, and how its score comes to count.
import tasks
import server/scenarios
import ../main { both_waiting, four_players, prepare, send, with_room }

with scenarios

test "players start a game and agree its score, and the director settles a dispute" {
  with_room(four_players, room => {
    prepare(["PAIR 1"])
    expect room.ask("START 1 bola ada", from: "bola") == "OK 1\nTABLE 1 1 ada bola playing -"
    expect room.ask("SCORE 1 ada 412 bola 388", from: "ada")
      == "OK 1\nTABLE 1 1 ada bola playing - ada=412:388"
    expect room.ask("score 1 Bola 388 Ada 412", from: "bola")
      == "OK 1\nTABLE 1 1 ada bola agreed 412:388"

    expect room.ask("SCORE 1 chidi 350 dayo -5", from: "chidi")
      == "OK 1\nTABLE 1 2 chidi dayo playing - chidi=350:-5"
    expect room.ask("SCORE 1 chidi 305 dayo 0", from: "dayo")
      == "OK 1\nTABLE 1 2 chidi dayo disputed - chidi=350:-5 dayo=305:0"
    expect room.refusal_of("PAIR 2") == "unfinished"
    expect room.ask("SCORE 1 dayo 0 chidi 350") == "OK 1\nTABLE 1 2 chidi dayo ruled 350:0"
    expect room.refusal_of("SCORE 1 chidi 305 dayo 0", from: "dayo") == "ruled"

    expect room.ask("STANDINGS") == """
      OK 4
      PLAYER chidi place=1 won=1 drawn=0 lost=0 spread=350
      PLAYER ada place=2 won=1 drawn=0 lost=0 spread=24
      PLAYER bola place=3 won=0 drawn=0 lost=1 spread=-24
      PLAYER dayo place=4 won=0 drawn=0 lost=1 spread=-350
      """
    expect room.ask("PAIR 2")
      == "OK 2\nTABLE 2 1 chidi ada waiting -\nTABLE 2 2 bola dayo waiting -"
  })
}

test "a score for the wrong game, or from the wrong person, changes nothing" {
  with_room(four_players, room => {
    prepare(["PAIR 1"])
    for (sender, request, reason) in [
      ("stranger", "START 1 ada bola", "sign_in"),
      ("stranger", "SCORE 1 ada 1 bola 2", "sign_in"),
      ("chidi", "START 1 ada bola", "not_yours"),
      ("chidi", "SCORE 1 ada 1 bola 2", "not_yours"),
      ("ada", "SCORE 1 ada 1 chidi 2", "no_game"),
      ("ada", "SCORE 1 ada 1 ada 2", "no_game"),
      ("ada", "SCORE 2 ada 1 bola 2", "no_round"),
      ("ada", "SCORE -9223372036854775808 ada 1 bola 2", "no_round"),
      ("ada", "SCORE 1 ada 10000 bola 2", "bad_number"),
      ("ada", "SCORE 1 ada 1 bola", "usage"),
    ] {
      expect room.refusal_of(request, from: sender) == reason
    }

    expect room.ask("TABLES") == both_waiting
  })
}

test "a score is from -9,999 to 9,999" {
  with_room(four_players, room => {
    room.accepts(["PAIR 1"])
    expect room.refusal_of("SCORE 1 ada -10000 bola 0") == "bad_number"
    room.accepts(["SCORE 1 ada -9999 bola 9999"])
    expect room.ask("STANDINGS").lines()[1]
      == "PLAYER bola place=1 won=1 drawn=0 lost=0 spread=19998"
  })
}

test "when both players enter a score at once, neither entry is lost" {
  with_room(four_players, _ => {
    prepare(["PAIR 1"])
    simulate(only: [], () => {
      _ = tasks.map(["ada", "bola"], name => send(name, "SCORE 1 ada 412 bola 388"))
    })

    expect send("reader", "TABLES").contains("ada bola agreed 412:388\n")
  })
}
