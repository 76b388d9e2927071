// Players who leave, come back and join late.
import tasks
import server/scenarios { close }
import ../main {
  five_players, four_players, play_round_one, prepare, reach_round_two, receive, repaired, reversal,
  Room, send, watch, with_room,
}

with scenarios

const six_players: List<Text> = five_players + ["femi"]

// For `six_players`. gozie has come late, and has taken the place of bola, who is away.
fn reach_last_waiting_table(edit room: Room) {
  room.accepts(["PAIR 1", "START 1 efe femi", "AWAY 1 bola ada", "BACK 1 ada", "ADD gozie"])
  room.accepts(["BACK 1 gozie", "SCORE 1 efe 400 femi 300", "SCORE 1 ada 420 gozie 400"])
  expect room.ask("TABLES") == """
    OK 4
    TABLE 1 1 ada gozie ruled 420:400
    TABLE 1 2 chidi dayo waiting -
    TABLE 1 3 efe femi ruled 400:300
    ABSENT 1 bola
    """
}

// For `six_players`. In round 1, femi beat efe, ada beat gozie, chidi had the bye, and bola and
// dayo were absent.
fn reach_round_two_with_a_bye_and_absences(edit room: Room) {
  reach_last_waiting_table(edit room)
  room.accepts(["AWAY 1 dayo", "BACK 2 dayo", "PAIR 2", "AWAY 2 gozie", "SCORE 1 efe 300 femi 400"])
  expect room.ask("TABLES") == """
    OK 5
    TABLE 2 1 femi dayo waiting -
    TABLE 2 2 chidi ada waiting -
    BYE 2 efe
    ABSENT 2 bola
    ABSENT 2 gozie
    """
}

// ## Missing the next round

test "a player can be away before round 1, and isn't once removed and added again" {
  with_room(["ada", "bola"], room => {
    expect room.refusal_of("AWAY 0 bola") == "not_next"
    expect room.ask("AWAY 1 bola") == "OK 1\nPLAYER bola place=1 won=0 drawn=0 lost=0 spread=0 away"
    expect room.refusal_of("PAIR 1") == "too_few"

    expect room.ask("REMOVE bola") == "OK"
    room.add("bola")
    expect not room.ask("STANDINGS").contains("away")
    expect room.ask("PAIR 1") == "OK 1\nTABLE 1 1 ada bola waiting -"
  })
}

test "AWAY and BACK take each name once, or none of them, and PAIR seats those who are left" {
  with_room(five_players, room => {
    for verb in ["AWAY", "BACK"] {
      for (rest, reason) in [
        ("", "usage"),
        ("1", "usage"),
        ("one ada", "bad_number"),
        ("2 ada a=b", "bad_name"),
        ("2 zed", "not_next"),
        ("1 ada zed", "no_player"),
      ] {
        expect room.refusal_of("{verb} {rest}") == reason
      }
    }

    expect room.ask("away 1 Efe bola efe chidi") == """
      OK 3
      PLAYER efe place=1 won=0 drawn=0 lost=0 spread=0 away
      PLAYER bola place=1 won=0 drawn=0 lost=0 spread=0 away
      PLAYER chidi place=1 won=0 drawn=0 lost=0 spread=0 away
      """
    expect room.ask("BACK 1 chidi") == "OK 1\nPLAYER chidi place=1 won=0 drawn=0 lost=0 spread=0"
    expect room.ask("PAIR 1")
      == "OK 4\nTABLE 1 1 ada chidi waiting -\nBYE 1 dayo\nABSENT 1 bola\nABSENT 1 efe"
  })
}

test "a player who is back for the next round stays absent from the latest" {
  with_room(six_players, room => {
    reach_last_waiting_table(edit room)
    room.accepts(["AWAY 1 dayo"])
    expect room.ask("BACK 2 dayo") == "OK 1\nPLAYER dayo place=5 won=0 drawn=0 lost=1 spread=-50"
    expect room.line("ABSENT 1 dayo") is not none
    expect room.ask("PAIR 2") == """
      OK 4
      TABLE 2 1 gozie efe waiting -
      TABLE 2 2 chidi ada waiting -
      TABLE 2 3 femi dayo waiting -
      ABSENT 2 bola
      """
  })
}

test "a player can leave after the game that they're playing, and absences outlast a restart" {
  with_room(six_players, room => {
    reach_round_two_with_a_bye_and_absences(edit room)
    room.accepts(["ADD hauwa", "START 2 chidi ada", "START 2 femi dayo", "AWAY 3 ada"])
    expect room.line("TABLE 2 2") == "TABLE 2 2 chidi ada playing -"

    room.accepts(["SCORE 2 chidi 400 ada 400", "SCORE 2 femi 400 dayo 400"])
    room.restart()
    expect room.ask("STANDINGS") == """
      OK 8
      PLAYER femi place=1 won=1 drawn=1 lost=0 spread=100
      PLAYER chidi place=2 won=1 drawn=1 lost=0 spread=50
      PLAYER ada place=3 won=1 drawn=1 lost=0 spread=20 away
      PLAYER efe place=4 won=1 drawn=0 lost=1 spread=-50
      PLAYER dayo place=5 won=0 drawn=1 lost=1 spread=-50
      PLAYER gozie place=6 won=0 drawn=0 lost=2 spread=-70 away
      PLAYER bola place=7 won=0 drawn=0 lost=2 spread=-100 away
      PLAYER hauwa place=7 won=0 drawn=0 lost=2 spread=-100
      """
  })
}

// ## Leaving or joining the latest round

test "two no-shows close their table, and saying so again changes nothing" {
  with_room(six_players, room => {
    expect room.ask("PAIR 1") == """
      OK 3
      TABLE 1 1 ada bola waiting -
      TABLE 1 2 chidi dayo waiting -
      TABLE 1 3 efe femi waiting -
      """
    room.accepts(["START 1 efe femi"])
    for _ in 0..2 {
      expect room.ask("AWAY 1 bola ada") == """
        OK 6
        PLAYER bola place=1 won=0 drawn=0 lost=0 spread=0 away
        PLAYER ada place=1 won=0 drawn=0 lost=0 spread=0 away
        TABLE 1 2 chidi dayo waiting -
        TABLE 1 3 efe femi playing -
        ABSENT 1 ada
        ABSENT 1 bola
        """
    }

    expect room.line("TABLE 1 1") is none and room.refusal_of("START 1 ada bola") == "no_game"
  })
}

test "a no-show who turns up has the bye, until a latecomer gives them a game" {
  with_room(six_players, room => {
    room.accepts(["PAIR 1", "START 1 efe femi", "AWAY 1 bola ada"])
    expect room.ask("BACK 1 ada") == """
      OK 5
      PLAYER ada place=1 won=0 drawn=0 lost=0 spread=0
      TABLE 1 2 chidi dayo waiting -
      TABLE 1 3 efe femi playing -
      BYE 1 ada
      ABSENT 1 bola
      """

    room.add("gozie")
    expect room.line("ABSENT 1 gozie") is not none
    expect room.ask("BACK 1 gozie") == """
      OK 5
      PLAYER gozie place=1 won=0 drawn=0 lost=0 spread=0
      TABLE 1 1 ada gozie waiting -
      TABLE 1 2 chidi dayo waiting -
      TABLE 1 3 efe femi playing -
      ABSENT 1 bola
      """
  })
}

test "an AWAY that closes the last waiting table is final at once" {
  with_room(six_players, room => {
    reach_last_waiting_table(edit room)
    reply = room.ask("AWAY 1 dayo")
    expect room.line("TABLE 1 2") is none and room.line("BYE 1") == "BYE 1 chidi"
    expect room.ask("STANDINGS") == """
      OK 7
      PLAYER efe place=1 won=1 drawn=0 lost=0 spread=100
      PLAYER chidi place=2 won=1 drawn=0 lost=0 spread=50
      PLAYER ada place=3 won=1 drawn=0 lost=0 spread=20
      PLAYER gozie place=4 won=0 drawn=0 lost=1 spread=-20
      PLAYER bola place=5 won=0 drawn=0 lost=1 spread=-50 away
      PLAYER dayo place=5 won=0 drawn=0 lost=1 spread=-50 away
      PLAYER femi place=7 won=0 drawn=0 lost=1 spread=-100
      """
    for request in ["BACK 1 dayo", "AWAY 1 chidi", "AWAY 1 efe"] {
      expect room.refusal_of(request) == "begun"
    }

    before = room.sheet()
    expect room.ask("AWAY 1 dayo") == reply and room.sheet() == before
  })
}

test "when the leader's opponent leaves, the bye goes to the last player, even after a correction" {
  with_room(six_players, room => {
    reach_last_waiting_table(edit room)
    room.accepts(["AWAY 1 dayo", "BACK 2 dayo", "PAIR 2"])
    expect room.line("TABLE 2 1") == "TABLE 2 1 gozie efe waiting -"

    room.accepts(["AWAY 2 gozie"])
    expect room.ask("TABLES") == """
      OK 5
      TABLE 2 1 dayo efe waiting -
      TABLE 2 2 chidi ada waiting -
      BYE 2 femi
      ABSENT 2 bola
      ABSENT 2 gozie
      """

    room.accepts(["SCORE 1 efe 300 femi 400"])
    expect room.line("TABLE 2 1") == "TABLE 2 1 femi dayo waiting -"
    expect room.line("BYE 2") == "BYE 2 efe"
  })
}

test "naming the latest round decides the later ones, even if it changes nothing in that round" {
  with_room(four_players, room => {
    room.accepts(["PAIR 1", "AWAY 2 ada"])
    expect room.ask("BACK 1 ada") == """
      OK 3
      PLAYER ada place=1 won=0 drawn=0 lost=0 spread=0
      TABLE 1 1 ada bola waiting -
      TABLE 1 2 chidi dayo waiting -
      """

    room.accepts(["AWAY 1 dayo", "BACK 2 dayo"])
    expect room.ask("AWAY 1 dayo") == """
      OK 4
      PLAYER dayo place=1 won=0 drawn=0 lost=0 spread=0 away
      TABLE 1 1 ada bola waiting -
      BYE 1 chidi
      ABSENT 1 dayo
      """
  })
}

test "AWAY and BACK are for the latest round or the next, and have to leave two players in it" {
  with_room(four_players, room => {
    reach_round_two()
    room.accepts(["AWAY 2 bola"])
    expect room.refusal_of("AWAY 2 ada", from: "ada") == "forbidden"
    for (request, reason) in [
      ("AWAY 1 ada", "not_next"),
      ("BACK 4 bola", "not_next"),
      ("AWAY 2 ada zed", "no_player"),
      ("AWAY 2 ada chidi", "too_few"),
      ("REMOVE bola", "closed"),
    ] {
      expect room.refusal_of(request) == reason
    }
  })
}

test "when a start races an AWAY, exactly one of them is accepted" {
  with_room(four_players, _ => {
    prepare(["PAIR 1"])
    (started, left) = simulate(only: [], () => {
      tasks.all(() => send("bola", "START 1 ada bola"), () => send("director", "AWAY 1 ada"))
    })

    tables = send("reader", "TABLES")
    if started.starts_with("OK") {
      expect left.starts_with("ERR begun")
      expect tables == "OK 2\nTABLE 1 1 ada bola playing -\nTABLE 1 2 chidi dayo waiting -"
    } else {
      expect started.starts_with("ERR no_game") and left.starts_with("OK")
      expect tables == "OK 3\nTABLE 1 2 chidi dayo waiting -\nBYE 1 bola\nABSENT 1 ada"
    }
  })
}

test "whatever fails, an AWAY is saved with its repair or not at all, and OK means saved" {
  with_room(four_players, _ => {
    prepare(["PAIR 1"])
    before = watch("first reader").trim_prefix("SHEET ")
    close("first reader")
    reply = simulate(() => send("director", "AWAY 1 ada dayo"))

    // A save that finishes late sends a second sheet.
    sheet = send("reader", "WATCH").split_text("\nSHEET ").list()[1]
    if sheet == before {
      expect not reply.starts_with("OK")
    } else {
      expect not reply.starts_with("ERR unsaved")
      expect sheet.count(" away\n") == 2
      expect sheet.ends_with("away\nTABLE 1 1 bola chidi waiting -\nABSENT 1 ada\nABSENT 1 dayo")
    }
  })
}

// ## Latecomers

test "a latecomer is absent from every round so far, moves no table and plays in the next" {
  with_room(four_players, room => {
    reach_round_two()
    _ = watch("wall")
    room.add("efe")
    expect receive("wall") == """
      UPDATE 4
      PLAYER efe place=4 won=0 drawn=0 lost=1 spread=-50
      PLAYER bola place=5 won=0 drawn=0 lost=1 spread=-100
      ABSENT 1 efe
      ABSENT 2 efe
      """

    room.accepts([reversal])
    expect room.ask("TABLES", from: "efe") == "{repaired.replace("OK 2", "OK 3")}\nABSENT 2 efe"
    room.accepts(["SCORE 2 bola 1 chidi 0", "SCORE 2 dayo 1 ada 0"])
    expect room.ask("STANDINGS", from: "efe")
      .contains("PLAYER efe place=4 won=0 drawn=0 lost=2 spread=-100")
    expect room.ask("PAIR 3").contains(" efe")
  })
}

test "a latecomer isn't paired with the player who has the bye, and is the last absence listed" {
  with_room(six_players, room => {
    reach_round_two_with_a_bye_and_absences(edit room)
    tables = room.ask("TABLES").trim_prefix("OK 5")
    room.add("hauwa")
    expect room.ask("TABLES") == "OK 6{tables}\nABSENT 2 hauwa"
    expect room.line("ABSENT 1 hauwa") is not none
    expect room.line("PLAYER hauwa") == "PLAYER hauwa place=5 won=0 drawn=0 lost=1 spread=-50"
  })
}

test "a latecomer can't join a round that's finished, and their absence from it counts at once" {
  with_room(four_players, room => {
    play_round_one()
    room.add("efe")
    expect room.refusal_of("BACK 1 efe") == "begun"
    expect room.ask("BACK 2 efe") == "OK 1\nPLAYER efe place=4 won=0 drawn=0 lost=1 spread=-50"
  })
}
