// Once the following round is finished, a game is locked, and only the director can score it.
import tasks
import server/scenarios
import ../main { four_players, play_round_one, prepare, reach_round_two, reversal, send, with_room }

with scenarios

test "two players can correct their result until the following round is finished" {
  with_room(four_players, room => {
    room.accepts(["PAIR 1"])
    for name in ["ada", "bola"] { room.accepts(["SCORE 1 ada 450 bola 350"], from: name) }
    room.accepts(["SCORE 1 chidi 420 dayo 380", "PAIR 2", "SCORE 2 ada 400 chidi 410"])
    for name in ["ada", "bola"] { room.accepts(["SCORE 1 ada 460 bola 350"], from: name) }
    expect room.line("TABLE 1 1") == "TABLE 1 1 ada bola agreed 460:350"

    room.accepts(["SCORE 2 dayo 400 bola 300"])
    for (sender, reason) in [("ada", "locked"), ("bola", "locked"), ("chidi", "not_yours")] {
      expect room.refusal_of("SCORE 1 ada 9999 bola 0", from: sender) == reason
    }

    expect room.refusal_of("SCORE 1 chidi 500 dayo 380", from: "chidi") == "ruled"
    expect room.refusal_of("SCORE 1 ada 500 dayo 380", from: "ada") == "no_game"
    expect room.ask("SCORE 1 ada 450 bola 350") == "OK 1\nTABLE 1 1 ada bola ruled 450:350"
  })
}

test "an entry that's there stays on the sheet once its game is locked, and the last round isn't" {
  with_room(four_players, room => {
    reach_round_two()
    room.accepts([reversal], from: "bola")
    for name in ["ada", "chidi"] { room.accepts(["SCORE 2 ada 400 chidi 410"], from: name) }

    // This closes the remaining table, and so finishes round 2.
    room.accepts(["AWAY 2 dayo"])
    for name in ["ada", "bola"] { expect room.refusal_of(reversal, from: name) == "locked" }
    expect room.ask("START 1 ada bola", from: "ada")
      == "OK 1\nTABLE 1 1 ada bola disputed 450:350 bola=350:450"

    room.accepts(["SCORE 2 ada 410 chidi 400"], from: "ada")
    expect room.ask("SCORE 2 ada 410 chidi 400", from: "chidi")
      == "OK 1\nTABLE 2 1 ada chidi agreed 410:400"
  })
}

test "a locked game refuses even the score that counts, but TOKEN still withdraws its dispute" {
  with_room(four_players, room => {
    play_round_one()
    room.accepts([reversal], from: "bola")
    room.accepts(["PAIR 2", "SCORE 2 ada 400 chidi 410", "SCORE 2 dayo 400 bola 300"])
    expect room.refusal_of("SCORE 1 ada 450 bola 350", from: "bola") == "locked"
    expect room.line("TABLE 1 1") == "TABLE 1 1 ada bola disputed 450:350 bola=350:450"

    room.replace_token("bola")
    expect room.line("TABLE 1 1") == "TABLE 1 1 ada bola agreed 450:350"
  })
}

test "when a correction races the following round's last result, it counts or it's locked out" {
  with_room(four_players, _ => {
    reach_round_two()
    prepare(["SCORE 2 ada 400 chidi 410"])
    prepare([reversal], from: "bola")
    (reply, _) = simulate(only: [], () => {
      tasks.all(() => send("ada", reversal), () => send("director", "SCORE 2 dayo 400 bola 300"))
    })

    if reply.starts_with("ERR locked") {
      expect send("reader", "TABLES 1").contains("ada bola disputed 450:350 bola=350:450\n")
    } else {
      expect reply == "OK 1\nTABLE 1 1 ada bola agreed 350:450"
    }
  })
}
