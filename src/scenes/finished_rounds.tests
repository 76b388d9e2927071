// A bye or an absence counts, and is final, once every game of its round has a result.
import server/scenarios
import ../main { five_players, four_players, receive, reversal, watch, with_room }

with scenarios

fn listing_of_no_games(names: [Text]) -> Text {
  lines = names.map(name => "PLAYER {name} place=1 won=0 drawn=0 lost=0 spread=0")
  "OK {lines.size}\n{lines.join("\n")}"
}

test "an AWAY for the wrong name can be put right, though the only other table has begun" {
  with_room(four_players, room => {
    room.accepts(["PAIR 1", "START 1 ada bola"])
    expect room.ask("AWAY 1 dayo") == """
      OK 4
      PLAYER dayo place=1 won=0 drawn=0 lost=0 spread=0 away
      TABLE 1 1 ada bola playing -
      BYE 1 chidi
      ABSENT 1 dayo
      """
    expect room.ask("BACK 1 dayo") == """
      OK 3
      PLAYER dayo place=1 won=0 drawn=0 lost=0 spread=0
      TABLE 1 1 ada bola playing -
      TABLE 1 2 chidi dayo waiting -
      """
  })
}

test "the round's last result makes its bye and its absence count, in the same update" {
  with_room(four_players, room => {
    room.accepts(["PAIR 1", "START 1 ada bola", "AWAY 1 chidi"])
    room.accepts(["SCORE 1 ada 450 bola 350"], from: "ada")
    expect room.ask("STANDINGS").replace(" away", "") == listing_of_no_games(four_players)

    _ = watch("wall")
    room.accepts(["SCORE 1 ada 450 bola 350"], from: "bola")
    expect receive("wall") == """
      UPDATE 5
      PLAYER ada place=1 won=1 drawn=0 lost=0 spread=100
      PLAYER dayo place=2 won=1 drawn=0 lost=0 spread=50
      PLAYER chidi place=3 won=0 drawn=0 lost=1 spread=-50 away
      PLAYER bola place=4 won=0 drawn=0 lost=1 spread=-100
      TABLE 1 1 ada bola agreed 450:350
      """
    for request in ["BACK 1 chidi", "AWAY 1 dayo"] { expect room.refusal_of(request) == "begun" }
  })
}

test "the player with the bye takes the place of a no-show, though every table had begun" {
  with_room(five_players, room => {
    room.accepts(["PAIR 1", "START 1 ada bola", "START 1 chidi dayo"])
    expect room.line("BYE 1") == "BYE 1 efe"
    expect room.ask("STANDINGS") == listing_of_no_games(five_players)

    room.accepts(["UNSTART 1 chidi dayo"])
    expect room.ask("AWAY 1 dayo") == """
      OK 4
      PLAYER dayo place=1 won=0 drawn=0 lost=0 spread=0 away
      TABLE 1 1 ada bola playing -
      TABLE 1 2 chidi efe waiting -
      ABSENT 1 dayo
      """
  })
}

test "after mistaken starts at every table, the bye still goes to the player who is now last" {
  with_room(five_players, room => {
    room.accepts(["PAIR 1", "SCORE 1 ada 450 bola 350", "SCORE 1 chidi 420 dayo 380", "PAIR 2"])
    room.accepts(["START 2 dayo ada", "START 2 efe chidi"])
    expect room.ask(reversal) == "OK 1\nTABLE 1 1 ada bola ruled 350:450"
    expect room.line("BYE 2") == "BYE 2 bola"
    expect room.ask("UNSTART 2 dayo ada") == """
      OK 3
      TABLE 2 1 bola dayo waiting -
      TABLE 2 2 efe chidi playing -
      BYE 2 ada
      """
  })
}

test "a bye and an absence outlast an UNSTART and a restart, and once they count, a correction" {
  with_room(four_players, room => {
    room.accepts(["AWAY 1 dayo", "PAIR 1", "SCORE 1 ada 450 bola 350", "PAIR 2"])
    room.accepts(["START 2 ada chidi"])
    standings = room.ask("STANDINGS")
    expect room.ask("UNSTART 2 ada chidi")
      == "OK 3\nTABLE 2 1 chidi ada waiting -\nBYE 2 bola\nABSENT 2 dayo"
    room.restart()
    expect room.ask("STANDINGS") == standings

    // This would give ada the bye, if the round weren't finished.
    room.accepts(["SCORE 2 chidi 400 ada 300"])
    expect room.ask(reversal) == "OK 1\nTABLE 1 1 ada bola ruled 350:450"
    for request in ["AWAY 2 bola", "BACK 2 dayo", "AWAY 2 chidi"] {
      expect room.refusal_of(request) == "begun"
    }
  })
}
