// Correcting a result, and the repair that follows.
import tasks
import server/scenarios { close, set_disk_fault, wait, write_bytes }
import ../main {
  four_players, play_round_one, reach_round_two, repaired, reversal, send, unrepaired, with_room,
}

with scenarios

test "a correction repairs the latest round once both players have entered it" {
  with_room(four_players, room => {
    reach_round_two()
    expect room.ask(reversal, from: "bola")
      == "OK 1\nTABLE 1 1 ada bola disputed 450:350 bola=350:450"
    expect room.ask("TABLES") == unrepaired

    expect room.ask(reversal, from: "ada") == """
      OK 3
      TABLE 1 1 ada bola agreed 350:450
      TABLE 2 1 bola chidi waiting -
      TABLE 2 2 dayo ada waiting -
      """
    expect room.ask("STANDINGS").contains("PLAYER bola place=1 won=1 drawn=0 lost=0 spread=100")
    expect room.refusal_of("START 2 ada chidi", from: "chidi") == "no_game"
  })
}

test "a dispute over a result that counts doesn't hold up the next round" {
  with_room(four_players, room => {
    play_round_one()
    room.accepts([reversal], from: "bola")
    expect room.ask("PAIR 2") == unrepaired
    expect room.line("TABLE 1 1") == "TABLE 1 1 ada bola disputed 450:350 bola=350:450"
  })
}

test "when a start races a correction, either the table stays or the start is refused" {
  with_room(four_players, _ => {
    reach_round_two()
    (reply, _) = simulate(only: [], () => {
      tasks.all(() => send("chidi", "START 2 ada chidi"), () => send("director", reversal))
    })

    if reply.starts_with("ERR no_game") {
      expect send("reader", "TABLES") == repaired
    } else {
      expect reply == "OK 1\nTABLE 2 1 ada chidi playing -"
      expect send("reader", "TABLES") == unrepaired.replace("chidi waiting", "chidi playing")
    }
  })
}

// A save can finish after its connection has gone, and so between two requests for tables. The
// sheet has both rounds as of one moment.
fn check_reversal_is_whole(reply: Str) {
  for reader in ["prompt reader", "later reader"] {
    (sheet, _) = send(reader, "WATCH").cut_text("\nUPDATE")
    if sheet.contains("TABLE 1 1 ada bola ruled 350:450") {
      expect sheet.ends_with(repaired.trim_prefix("OK 2"))
      expect not reply.starts_with("ERR unsaved")
    } else {
      expect sheet.ends_with(unrepaired.trim_prefix("OK 2"))
      expect not reply.starts_with("OK")
    }

    wait(1s)
  }
}

// This runs many times, with a crash, a power loss or a bad disk at each write in turn.
test "whatever fails, a correction is saved with its repair or not at all, and OK means saved" {
  with_room(four_players, _ => {
    reach_round_two()
    check_reversal_is_whole(simulate(() => send("director", reversal)))
  })
}

test "a correction and its repair appear together when a slow save outlasts its connection" {
  with_room(four_players, _ => {
    reach_round_two()
    set_disk_fault(:slow(500ms))
    reply = write_bytes("director", "{reversal}\n", 10ms).bytes().utf8_lossy()
    close("director")
    expect reply == "" and send("reader", "TABLES") == unrepaired

    check_reversal_is_whole(reply)
    expect send("reader", "TABLES") == repaired
  })
}
