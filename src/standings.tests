import ./game { Game, Score }
import ./values { Points, Report }

const names: List<Name> = ["ada", "bola", "chidi", "dayo", "efe"]

fn played(first: Name, first_points: Points, second: Name, second_points: Points) -> Game {
  var game = Game(first, second)
  game.enter(:director, Score { first: first_points, second: second_points })
  game
}

fn summary(rounds: [Round], players: [Name] = names) -> List<Text> {
  standings = after(players, rounds)
  standings.map(
    it => "{place_of(it, standings)} {it.name} {it.wins}-{it.draws}-{it.losses} {it.spread}"
  )
}

test "wins come before spread, and a draw is half a win" {
  rounds = [
    Round([played("ada", 700, "bola", 200), played("chidi", 401, "dayo", 400)], "efe"),
    Round([played("ada", 300, "chidi", 301), played("efe", 350, "dayo", 350)], "bola"),
  ]
  expect summary(rounds) == [
    "1 chidi 2-0-0 2", "2 efe 1-1-0 50", "3 ada 1-0-1 499", "4 bola 1-0-1 -450", "5 dayo 0-1-1 -1",
  ]
}

test "an unconfirmed score doesn't count, and nor does a bye that could still move" {
  var unconfirmed = Game("ada", "bola")
  unconfirmed.enter(:player("ada"), Score { first: 500, second: 300 })
  expect summary([Round([unconfirmed, Game("chidi", "dayo")], "efe")])
    == names.map(name => "1 {name} 0-0-0 0")
}

test "players who are level share a place" {
  round = Round([played("ada", -5, "bola", 45), played("chidi", 400, "dayo", 390)], "efe")
  expect summary([round]) == [
    "1 bola 1-0-0 50", "1 efe 1-0-0 50", "3 chidi 1-0-0 10", "4 dayo 0-0-1 -10", "5 ada 0-0-1 -50",
  ]
}

fn draw(one: Name, other: Name) -> Report {
  Report { one, one_points: 400, other, other_points: 400 }
}

test "a bye and an absence count once every game has a result, and a latecomer's then counts at once" {
  players: List<Name> = names + ["femi", "gozie"]
  var round = Round([Game("ada", "bola"), Game("chidi", "dayo")], "efe", ["femi"])
  uncounted = players.map(name => "1 {name} 0-0-0 0")
  round.begin(:director, "ada", "bola")
  expect summary([round], players) == uncounted
  expect round.unstart("bola", "ada") and summary([round], players) == uncounted
  round.begin(:director, "chidi", "dayo")
  expect summary([round], players) == uncounted

  // Every table has now begun.
  expect not round.enter(:player("ada"), draw("ada", "bola"))
  expect summary([round], players) == uncounted
  expect round.enter(:director, draw("chidi", "dayo"))
  expect summary([round], players)[4..6] == ["3 efe 0-0-0 0", "3 femi 0-0-0 0"]

  expect round.enter(:player("bola"), draw("ada", "bola"))
  finished = summary([round], players)
  expect finished[0] == "1 efe 1-0-0 50" and finished[6] == "7 femi 0-0-1 -50"

  round.add_latecomer("gozie")
  expect summary([round], players)[6] == "6 gozie 0-0-1 -50"
}
