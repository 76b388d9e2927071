import ./game { Game, Score }
import ./values { Points }

const names: List<Name> = ["ada", "bola", "chidi", "dayo", "efe"]

fn played(first: Name, first_points: Points, second: Name, second_points: Points) -> Game {
  var game = Game(first, second)
  game.enter(:director, Score { first: first_points, second: second_points })
  game
}

fn summary(rounds: [Round]) -> List<Text> {
  standings = after(names, rounds)
  standings.map(
    it => "{place_of(it, standings)} {it.name} {it.wins}-{it.draws}-{it.losses} {it.spread}"
  )
}

test "wins come before spread, and a draw is half a win" {
  rounds = [
    Round([played("ada", 700, "bola", 200), played("chidi", 401, "dayo", 400)], "efe"),
    Round([played("ada", 300, "chidi", 301), played("efe", 350, "dayo", 350)], "bola"),
  ]
  expect summary(rounds) == [
    "1 chidi 2-0-0 2", "2 efe 1-1-0 50", "3 ada 1-0-1 499", "4 bola 1-0-1 -450", "5 dayo 0-1-1 -1",
  ]
}

test "an unconfirmed score doesn't count, and nor does a bye that could still move" {
  var unconfirmed = Game("ada", "bola")
  unconfirmed.enter(:player("ada"), Score { first: 500, second: 300 })
  expect summary([Round([unconfirmed, Game("chidi", "dayo")], "efe")])
    == names.map(name => "1 {name} 0-0-0 0")
}

test "players who are level share a place" {
  round = Round([played("ada", -5, "bola", 45), played("chidi", 400, "dayo", 390)], "efe")
  expect summary([round]) == [
    "1 bola 1-0-0 50", "1 efe 1-0-0 50", "3 chidi 1-0-0 10", "4 dayo 0-0-1 -10", "5 ada 0-0-1 -50",
  ]
}

test "a bye or an absence that counts goes on counting when starts are taken back" {
  var round = Round([Game("ada", "bola")], "chidi", ["dayo"])
  round.begin(:director, "ada", "bola")
  counted = summary([round])
  expect counted[0] == "1 chidi 1-0-0 50" and counted[4] == "5 dayo 0-0-1 -50"
  expect round.unstart("bola", "ada") and summary([round]) == counted

  // A later absence waits for the table to begin again.
  round.add_latecomer("efe")
  expect not round.unstart("ada", "bola") and summary([round]) == counted
  round.begin(:director, "ada", "bola")
  expect summary([round])[4] == "4 efe 0-0-1 -50"
}

test "taking back a start doesn't make a bye count that didn't" {
  var round = Round([Game("ada", "bola"), Game("chidi", "dayo")], "efe")
  round.begin(:director, "ada", "bola")
  expect round.unstart("ada", "bola")
  round.begin(:director, "chidi", "dayo")
  expect summary([round]) == names.map(name => "1 {name} 0-0-0 0")
}
