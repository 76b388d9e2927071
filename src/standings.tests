import ./game { Game, Score }
import ./values { Points, Report }

const names: List<Name> = ["ada", "bola", "chidi", "dayo", "efe"]

fn played(first: Name, first_points: Points, second: Name, second_points: Points) -> Game {
  var game = Game(first, second)
  game.enter(:director, Score { first: first_points, second: second_points })
  game
}

fn summary(rounds: [Round]) -> List<Text> {
  standings = after(names, rounds)
  standings.map(
    it => "{place_of(it, standings)} {it.name} {it.wins}-{it.draws}-{it.losses} {it.spread}"
  )
}

test "wins come before spread, and a draw is half a win" {
  rounds = [
    Round([played("ada", 700, "bola", 200), played("chidi", 401, "dayo", 400)], "efe"),
    Round([played("ada", 300, "chidi", 301), played("efe", 350, "dayo", 350)], "bola"),
  ]
  expect summary(rounds) == [
    "1 chidi 2-0-0 2", "2 efe 1-1-0 50", "3 ada 1-0-1 499", "4 bola 1-0-1 -450", "5 dayo 0-1-1 -1",
  ]
}

test "an unconfirmed score doesn't count, and nor does a bye that could still move" {
  var unconfirmed = Game("ada", "bola")
  unconfirmed.enter(:player("ada"), Score { first: 500, second: 300 })
  expect summary([Round([unconfirmed, Game("chidi", "dayo")], "efe")])
    == names.map(name => "1 {name} 0-0-0 0")
}

test "players who are level share a place" {
  round = Round([played("ada", -5, "bola", 45), played("chidi", 400, "dayo", 390)], "efe")
  expect summary([round]) == [
    "1 bola 1-0-0 50", "1 efe 1-0-0 50", "3 chidi 1-0-0 10", "4 dayo 0-0-1 -10", "5 ada 0-0-1 -50",
  ]
}

test "a bye and an absence count once every game has a result, and a latecomer's then counts at once" {
  var round = Round([Game("ada", "bola")], "chidi", ["dayo"])
  uncounted = names.map(name => "1 {name} 0-0-0 0")
  round.begin(:director, "ada", "bola")
  expect summary([round]) == uncounted
  expect round.unstart("bola", "ada") and summary([round]) == uncounted

  draw = Report { one: "ada", one_points: 400, other: "bola", other_points: 400 }
  expect not round.enter(:player("ada"), draw) and summary([round]) == uncounted
  expect round.enter(:player("bola"), draw)
  expect summary([round])[0] == "1 chidi 1-0-0 50" and summary([round])[4] == "5 dayo 0-0-1 -50"

  round.add_latecomer("efe")
  expect summary([round])[4] == "4 efe 0-0-1 -50"
}

test "taking back a start doesn't make a bye count that didn't" {
  var round = Round([Game("ada", "bola"), Game("chidi", "dayo")], "efe")
  round.begin(:director, "ada", "bola")
  expect round.unstart("ada", "bola")
  round.begin(:director, "chidi", "dayo")
  expect summary([round]) == names.map(name => "1 {name} 0-0-0 0")
}
