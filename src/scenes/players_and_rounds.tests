// Adding players, and pairing each round.
import server/scenarios
import ../main { four_players, prepare, with_room }

with scenarios

test "a name is taken once, whatever its case, even after a power failure" {
  with_room(["ada"], room => {
    expect room.refusal_of("ADD") == "usage"
    expect room.refusal_of("ADD a=b") == "bad_name"

    room.restart()
    expect room.refusal_of("add ADA") == "taken"
  })
}

test "a name begins with a letter, has up to 32 characters and is listed in lower case" {
  with_room(four_players, room => {
    room.add("a".repeat(32))
    for name in ["a".repeat(33), "7up"] { expect room.refusal_of("ADD {name}") == "bad_name" }

    room.accepts(["ADD Ade-Ola.2"])
    expect room.line("PLAYER ade-ola.2") == "PLAYER ade-ola.2 place=1 won=0 drawn=0 lost=0 spread=0"
  })
}

test "the director pairs round 1, after which nobody is removed, and anyone can read the sheet" {
  with_room(["chidi"], room => {
    expect room.refusal_of("PAIR 1") == "too_few"
    for name in ["ada", "bola"] { room.add(name) }
    expect room.refusal_of("TABLES", from: "stranger") == "no_round"
    expect room.refusal_of("PAIR 2") == "not_next"
    expect room.refusal_of("PAIR one") == "bad_number"

    tables = "OK 2\nTABLE 1 1 chidi ada waiting -\nBYE 1 bola"
    expect room.ask("PAIR 1") == tables
    for request in ["TABLES", "TABLES 1"] { expect room.ask(request, from: "stranger") == tables }
    expect room.ask("STANDINGS", from: "stranger") == """
      OK 3
      PLAYER chidi place=1 won=0 drawn=0 lost=0 spread=0
      PLAYER ada place=1 won=0 drawn=0 lost=0 spread=0
      PLAYER bola place=1 won=0 drawn=0 lost=0 spread=0
      """

    expect room.refusal_of("PAIR 1") == "not_next"
    expect room.refusal_of("PAIR 2") == "unfinished"
    expect room.refusal_of("REMOVE ada") == "closed"
  })
}

test "after round 100, a player can be away from round 101, but it can't be paired" {
  with_room(["ada", "bola"], room => {
    for number in 1..=100 {
      prepare(["PAIR {number}", "SCORE {number} ada 400 bola 390"])
    }

    expect room.ask("AWAY 101 bola")
      == "OK 1\nPLAYER bola place=2 won=0 drawn=0 lost=100 spread=-1000 away"
    expect room.refusal_of("AWAY 102 bola") == "not_next"
    expect room.refusal_of("PAIR 101") == "limit"
  })
}
