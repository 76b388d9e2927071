const win = Score { first: 412, second: 388 }
const loss = Score { first: 388, second: 412 }

test "a score counts once both players have entered it" {
  var game = Game("ada", "bola")
  for _ in 0..2 { game.enter(:player("ada"), win) }
  expect game.has_begun() and game.result() is none and not game.is_disputed()

  game.enter(:player("bola"), loss)
  expect game.result() is none and game.is_disputed()

  game.enter(:player("bola"), win)
  expect game.result() == win and not game.is_disputed()
}

test "a result stands until both players have corrected it" {
  var game = Game("ada", "bola")
  game.enter(:player("ada"), win)
  game.enter(:player("bola"), win)
  game.enter(:player("bola"), loss)
  expect game.result() == win and game.is_disputed()

  game.enter(:player("ada"), loss)
  expect game.result() == loss
}

test "the director settles a dispute, and only the director can change that" {
  var game = Game("ada", "bola")
  game.enter(:player("ada"), win)
  game.enter(:player("bola"), loss)
  game.enter(:director, loss)
  expect game.result() == loss and not game.is_disputed()
  expect game.enter(:player("ada"), win) fails :ruled

  game.enter(:director, win)
  game.begin(:player("bola"))
  expect game.result() == win
}

test "a player from another table can't begin a game or score it" {
  var game = Game("ada", "bola")
  expect game.begin(:player("chidi")) fails :not_yours
  expect game.enter(:player("chidi"), win) fails :not_yours
  expect not game.has_begun()
}

test "a start can be taken back, but not once anyone has entered a score" {
  var game = Game("ada", "bola")
  game.begin(:player("ada"))
  game.unstart()
  expect game == Game("ada", "bola")

  game.enter(each<Caller>(:director, :player("ada"), :player("bola")), win)
  scored = copy game
  expect game.unstart() fails :scored
  expect game == scored
}
