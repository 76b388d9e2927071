fn five_players() -> Round { Round([Game("ada", "bola"), Game("chidi", "dayo")], "efe") }

test "a report can name its players in either order" {
  var round = five_players()
  expect not round.enter(:player("ada"), Report {
    one: "ada",
    one_points: 412,
    other: "bola",
    other_points: 388,
  })

  expect round.enter(:player("bola"), Report {
    one: "bola",
    one_points: 388,
    other: "ada",
    other_points: 412,
  })

  expect round.games[0].result() == Score { first: 412, second: 388 }
  expect not round.has_every_result()
}

test "only players who are paired can begin" {
  var round = five_players()
  for other in ["ada", "chidi", "efe"] {
    expect round.begin(:director, "ada", other) fails :no_game
  }

  round.begin(:player("bola"), "bola", "ada")
  expect not round.is_settled()
  round.begin(:director, "chidi", "dayo")
  expect round.is_settled()
}
