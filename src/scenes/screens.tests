// The very messages that follow a WATCH. Most other scenes check only what they add up to.
import server/scenarios { set_disk_fault, wait }
import ../main { four_players, prepare, reach_round_two, receive, reversal, send, watch, with_room }

with scenarios

test "a screen gets the sheet, and then a correction and its repair as one update" {
  with_room(four_players, _ => {
    reach_round_two()
    expect send("wall", "WATCH") == """
      OK
      SHEET 9
      ROUND 2
      PLAYER ada place=1 won=1 drawn=0 lost=0 spread=100
      PLAYER chidi place=2 won=1 drawn=0 lost=0 spread=40
      PLAYER dayo place=3 won=0 drawn=0 lost=1 spread=-40
      PLAYER bola place=4 won=0 drawn=0 lost=1 spread=-100
      TABLE 1 1 ada bola agreed 450:350
      TABLE 1 2 chidi dayo agreed 420:380
      TABLE 2 1 ada chidi waiting -
      TABLE 2 2 dayo bola waiting -
      """

    wait(2h)
    _ = send("director", reversal)
    expect receive("wall") == """
      UPDATE 5
      PLAYER bola place=1 won=1 drawn=0 lost=0 spread=100
      PLAYER ada place=4 won=0 drawn=0 lost=1 spread=-100
      TABLE 1 1 ada bola ruled 350:450
      TABLE 2 1 bola chidi waiting -
      TABLE 2 2 dayo ada waiting -
      """

    _ = send("director", reversal)
    expect receive("wall") == "" and send("wall", "PING") == "OK"
  })
}

test "a phone can follow and play on one connection" {
  with_room(four_players, _ => {
    prepare(["PAIR 1"])
    _ = watch("ada")
    line = "TABLE 1 1 ada bola playing -"
    expect send("ada", "START 1 ada bola") == "OK 1\n{line}\nUPDATE 1\n{line}"
  })
}

test "a screen gets a new sheet when a player is removed, and sees nothing that wasn't saved" {
  with_room([], room => {
    expect send("wall", "WATCH") == "OK\nSHEET 1\nROUND 0"
    room.add("ada")
    expect receive("wall") == "UPDATE 1\nPLAYER ada place=1 won=0 drawn=0 lost=0 spread=0"

    set_disk_fault(:full)
    expect room.refusal_of("REMOVE ada") == "unsaved"
    expect receive("wall") == ""

    set_disk_fault(:ok)
    expect room.ask("REMOVE ada") == "OK"
    expect receive("wall") == "SHEET 1\nROUND 0"
  })
}

test "a screen that stops reading holds nobody up, and skips ahead when it reads again" {
  with_room(List.filled_by(50, number => "player-{number}"), _ => {
    _ = watch("stalled")
    for _ in 0..40 {
      _ = send("director", "ADD typo")
      expect send("director", "REMOVE typo") == "OK"
    }

    backlog = receive("stalled")
    expect backlog.count("SHEET") < 40
    expect backlog.ends_with(watch("fresh"))
  })
}
