fn five_players() -> Round { Round([Game("ada", "bola"), Game("chidi", "dayo")], "efe") }

test "a report can name its players in either order" {
  var round = five_players()
  expect not round.enter(:player("ada"), Report {
    one: "ada",
    one_points: 412,
    other: "bola",
    other_points: 388,
  })

  expect round.enter(:player("bola"), Report {
    one: "bola",
    one_points: 388,
    other: "ada",
    other_points: 412,
  })

  expect round.games[0].result() == Score { first: 412, second: 388 }
  expect not round.is_finished()
}

test "only players who are paired can begin" {
  var round = five_players()
  for other in ["ada", "chidi", "efe"] {
    expect round.begin(:director, "ada", other) fails :no_game
  }

  round.begin(:player("bola"), "bola", "ada")
  expect round.has_begun_for("ada") and not round.has_begun_for("chidi")
  round.begin(:director, "chidi", "dayo")
  expect round.has_begun_for("chidi") and not round.is_finished()
}

fn tables(round: Round) -> Text {
  round.games.map(game => "{game.table}:{game.first}-{game.second}").join(" ")
}

test "tables that remain keep their numbers, and a new one takes the lowest that's free" {
  var round = Round([Game("a", "b"), Game("c", "d"), Game("e", "f"), Game("g", "h")], none)
  round.begin(:director, "c", "d")
  round.reseat([Game("h", "g")], none, [])
  expect tables(round) == "2:c-d 4:g-h"

  round.reseat([Game("e", "f"), Game("g", "h"), Game("a", "b"), Game("i", "j")], none, [])
  expect tables(round) == "1:e-f 2:c-d 3:a-b 4:g-h 5:i-j"
}

test "no table closes while a game has to open another" {
  var round = Round([Game("a", "b"), Game("c", "d"), Game("e", "f")], none)
  round.reseat([Game("b", "e"), Game("f", "c"), Game("d", "g")], "a", [])
  expect tables(round) == "1:b-e 2:d-g 3:f-c"
}
