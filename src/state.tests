// These tests break each rule in `State.rules` on purpose, which the commands never do.
import ./game { Game }

fn five_players_in_round_one() -> State {
  var state = State()
  for name in ["ada", "bola", "chidi", "dayo", "efe"] { state.add_player(name, TokenHash(name)) }
  state.pair(1)
  state
}

fn is_allowed(before: State, make_edit: fn(edit State) fails Refusal) -> Bool {
  var after = copy before, tx = saved_state.fake_tx("", Moment.epoch())
  make_edit(edit after)
  saved_state.run_rules(before, after, edit tx)
  tx.broken_rule is none
}

fn may_save(before: State, round: Round) -> Bool {
  is_allowed(before, state => state.rounds.put(1, round))
}

test "a round can't leave a player out, seat one twice or seat a stranger" {
  state = five_players_in_round_one()
  expect may_save(state, Round([Game("ada", "efe"), Game("chidi", "dayo")], "bola"))
  expect not may_save(state, Round([Game("ada", "bola"), Game("chidi", "dayo")], none))
  expect not may_save(state, Round([Game("ada", "bola"), Game("chidi", "dayo")], "ada"))
  expect not may_save(state, Round([Game("ada", "bola"), Game("chidi", "ada")], "efe"))
  expect not may_save(state, Round([Game("ada", "bola"), Game("chidi", "femi")], "efe"))
}

test "the field can't change once there's a round" {
  before = five_players_in_round_one()
  expect is_allowed(before, state => state.replace_token("ada", TokenHash("new")))
  expect not is_allowed(before, state => state.players.remove("ada"))
  expect not is_allowed(before, state => _ = state.players.update("ada", it => { it.seed = 9 }))
  expect not is_allowed(before, state => {
    state.players.put("femi", Player { seed: 6, token_hash: TokenHash("femi") })
  })
}

test "a table where play has begun can't get other players, be turned round, move or start over" {
  var state = five_players_in_round_one()
  state.begin(:director, 1, "ada", "bola")
  expect may_save(state, Round([begun("ada", "bola"), Game("chidi", "efe")], "dayo"))
  expect not may_save(state, Round([begun("ada", "efe"), Game("chidi", "dayo")], "bola"))
  expect not may_save(state, Round([begun("bola", "ada"), Game("chidi", "dayo")], "efe"))
  expect not may_save(state, Round([Game("chidi", "dayo"), begun("ada", "bola")], "efe"))
  expect not may_save(state, Round([Game("ada", "bola"), Game("chidi", "dayo")], "efe"))
}

test "the bye can't move once every table has begun" {
  var state = five_players_in_round_one()
  state.begin(:director, 1, "ada", "bola")
  moved = Round([begun("ada", "bola"), Game("chidi", "efe")], "dayo")
  expect audit.keeps_counted_bye(state.round(1), moved)

  // The other rules would refuse these too, so this one is asked directly.
  state.begin(:director, 1, "chidi", "dayo")
  settled = state.round(1)
  expect audit.keeps_counted_bye(settled, settled)
  expect not audit.keeps_counted_bye(settled, Round(settled.games, none))
  expect not audit.keeps_counted_bye(settled, Round(settled.games, "ada"))
}

fn begun(first: Name, second: Name) -> Game {
  var game = Game(first, second)
  game.begin(:director)
  game
}
