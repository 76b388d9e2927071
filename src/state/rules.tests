// These tests break each rule in rules.stet on purpose, which the commands never do.
import ../game { Game, Score }
import ../values { Points }

fn five_players_in_round_one() -> State {
  var state = State()
  for name in ["ada", "bola", "chidi", "dayo", "efe"] { state.add_player(name, TokenHash(name)) }
  state.pair(1)
  state
}

const other_command: Command = :pair(1)

// Whether the director could save this edit.
fn is_allowed(
  before: State,
  make_edit: fn(edit State) fails Refusal,
  command: Command = other_command,
) -> Bool {
  var after = copy before, tx = saved_state.fake_tx("", Moment.epoch())
  make_edit(edit after)
  saved_state.run_rules(before, after, edit tx)
  tx.skip_proof()
  after.check_rights(before, :director, command, edit tx)
  tx.broken_rule is none
}

fn may_save(before: State, round: Round, command: Command = other_command) -> Bool {
  is_allowed(before, state => state.rounds.put(1, round), command)
}

test "a round can't leave a player out, seat one twice or seat a stranger" {
  state = five_players_in_round_one()
  expect may_save(state, Round([Game("ada", "efe"), Game("chidi", "dayo")], "bola"))
  expect not may_save(state, Round([Game("ada", "bola"), Game("chidi", "dayo")], none))
  expect not may_save(state, Round([Game("ada", "bola"), Game("chidi", "dayo")], "ada"))
  expect not may_save(state, Round([Game("ada", "bola"), Game("chidi", "ada")], "efe"))
  expect not may_save(state, Round([Game("ada", "bola"), Game("chidi", "femi")], "efe"))
}

test "a player can't be both seated and absent, or absent twice" {
  state = five_players_in_round_one()
  games = [Game("ada", "bola"), Game("chidi", "dayo")]
  expect may_save(state, Round(games, none, ["efe"]))
  expect not may_save(state, Round(games, "efe", ["efe"]))
  expect not may_save(state, Round(games, "efe", ["ada"]))
  expect not may_save(state, Round(games, none, ["efe", "efe"]))
}

test "once there's a round, nobody can be removed, or added without an absence from it" {
  before = five_players_in_round_one()
  expect is_allowed(before, state => state.replace_token("ada", TokenHash("new")))
  expect is_allowed(before, state => state.add_player("femi", TokenHash("femi")))
  expect not is_allowed(before, state => state.players.remove("ada"))
  expect not is_allowed(before, state => _ = state.players.update("ada", it => { it.seed = 9 }))
  expect not is_allowed(before, state => {
    state.players.put("femi", Player { seed: 6, token_hash: TokenHash("femi") })
  })
}

test "a table where play has begun can't get other players, be turned round, move or start over" {
  var state = five_players_in_round_one()
  state.begin(:director, 1, "ada", "bola")
  expect may_save(state, Round([begun("ada", "bola"), Game("chidi", "efe")], "dayo"))
  expect not may_save(state, Round([begun("ada", "efe"), Game("chidi", "dayo")], "bola"))
  expect not may_save(state, Round([begun("bola", "ada"), Game("chidi", "dayo")], "efe"))
  expect not may_save(state, Round([Game("chidi", "dayo"), begun("ada", "bola")], "efe"))
  expect not may_save(state, Round([Game("ada", "bola"), Game("chidi", "dayo")], "efe"))
}

// efe has the bye and femi is absent. Both tables have begun, and the first `count` have a result.
fn round_one_with_results(count: Size) -> State {
  var state = five_players_in_round_one()
  state.add_player("femi", TokenHash("femi"))
  for at, (one, other) in [("ada", "bola"), ("chidi", "dayo")] {
    state.begin(:director, 1, one, other)
    report = Report { one, one_points: 400, other, other_points: 300 }
    if at < count { _ = state.enter(:director, 1, report) }
  }

  state
}

test "the bye and the absences can change until every game has a result, and not after" {
  results = each(0..=2)
  state = round_one_with_results(results)
  games = state.round(1).games
  expect may_save(state, Round(games, "efe", ["femi"]))
  for changed in [
    Round(games, "femi", ["efe"]),
    Round(games, none, ["efe", "femi"]),
    Round(games + [Game("efe", "femi")], none),
  ] {
    expect may_save(state, changed) == (results < 2)
  }
}

// The other rules would refuse these too, so this one is asked directly.
test "a finished round can't be reopened, gain a bye or lose an absence" {
  finished = round_one_with_results(2).round(1)
  expect not audit.keeps_what_counts(finished, round_one_with_results(1).round(1))
  expect not audit.keeps_what_counts(Round(finished.games, none, ["femi"]), finished)
  expect not audit.keeps_what_counts(finished, Round(finished.games, "efe"))
}

test "a player whose bye or absence counts can't leave or come back" {
  var state = round_one_with_results(2)
  expect state.set_away(1, ["efe"], true) fails :begun
  expect state.set_away(1, ["femi"], false) fails :begun
}

fn begun(first: Name, second: Name) -> Game {
  var game = Game(first, second)
  game.begin(:director)
  game
}

// ## Who may do what

const everyone: List<Caller> = [:director, :player("ada"), :player("bola"), :player("chidi")]

// Returns those who could save this edit.
fn who_may(
  before: State,
  make_edit: fn(edit State) fails Refusal,
  command: Command = other_command,
) -> List<Caller> {
  var after = copy before
  make_edit(edit after)
  everyone.filter(caller => {
    var tx = saved_state.fake_tx("", Moment.epoch())
    tx.skip_proof()
    after.check_rights(before, caller, command, edit tx)
    tx.broken_rule is none
  })
}

// Each entry has who made it and ada's points.
fn round_after(entries: [(Caller, Points)]) -> Round {
  var game = begun("ada", "bola")
  for (caller, first) in entries { game.enter(caller, Score { first, second: 400 }) }
  Round([game, Game("chidi", "dayo")], "efe")
}

fn who_may_turn(was: [(Caller, Points)], now: [(Caller, Points)]) -> List<Caller> {
  var before = five_players_in_round_one()
  before.rounds.put(1, round_after(was))
  later = round_after(now)
  who_may(before, state => state.rounds.put(1, later))
}

const ada: Caller = :player("ada")
const bola: Caller = :player("bola")

test "only a player writes their own entry" {
  expect who_may_turn([], [(ada, 1)]) == [ada]
  expect who_may_turn([(bola, 1)], [(bola, 2)]) == [bola]
  expect who_may_turn([(bola, 1)], []) == [:director, bola]
  expect who_may_turn([(bola, 1)], [(ada, 1)]).is_empty()
}

test "nobody can agree a result alone, overrule the director or erase a result" {
  agreed = [(ada, Points(1)), (bola, Points(1))]
  expect who_may_turn([(ada, 1)], agreed) == [bola]
  expect who_may_turn([], agreed).is_empty()
  expect who_may_turn(agreed, [(ada, 2), (bola, 2)]).is_empty()
  expect who_may_turn([(bola, 2)], agreed + [(bola, 2)]).is_empty()

  expect who_may_turn(agreed, [(:director, 2)]) == [:director]
  expect who_may_turn([(:director, 1)], [(:director, 2)]) == [:director]
  expect who_may_turn([(:director, 1)], agreed).is_empty()
  expect who_may_turn([(:director, 1)], []).is_empty()
  expect who_may_turn(agreed + [(ada, 2)], [(ada, 2), (bola, 1)]).is_empty()
}

test "once the following round is finished, only the director changes a result or an entry" {
  var before = round_one_with_results(2)
  agreed = [(ada, Points(1)), (bola, Points(1))]
  before.rounds.put(1, round_after(agreed + [(ada, 2)]))
  results = each(0..=2)
  before.rounds.put(2, round_one_with_results(results).round(1))

  for entry in [(ada, Points(1)), (ada, 3), (bola, 2), (:director, 2)] {
    later = round_after(agreed + [(ada, 2), entry])
    expect who_may(before, state => state.rounds.put(1, later))
      == if results < 2 or entry.0 is :director { [entry.0] } else { [] }
  }
}

test "only those at a table, or the director, can begin its play" {
  expect who_may(five_players_in_round_one(), state => state.begin(ada, 1, "ada", "bola"))
    == [:director, ada, bola]
}

test "only the director's UNSTART of a game puts its table back, and only if it has no score" {
  var state = five_players_in_round_one()
  waiting = state.round(1)
  unstart: Command = :unstart(1, "bola", "ada")
  state.begin(ada, 1, "ada", "bola")
  expect who_may(state, draft => draft.rounds.put(1, waiting), unstart) == [:director]
  expect may_save(state, waiting, unstart)
  expect not may_save(state, waiting, :unstart(2, "ada", "bola"))
  expect not may_save(state, waiting, :unstart(1, "chidi", "dayo"))

  state.rounds.put(1, round_after([(each(ada, bola, :director), 1)]))
  expect not may_save(state, waiting, unstart)
}

test "only the director makes a player absent or brings them back" {
  var state = five_players_in_round_one()
  expect who_may(state, draft => draft.set_away(2, ["ada"], true)) == [:director]
  left = Round([Game("efe", "bola"), Game("chidi", "dayo")], none, ["ada"])
  expect who_may(state, draft => draft.rounds.put(1, left)) == [:director]

  state.add_player("femi", TokenHash("femi"))
  expect who_may(state, draft => draft.set_away(1, ["femi"], false)) == [:director]
}

test "only the director changes a token or adds a round, which can't come with an entry" {
  before = five_players_in_round_one()
  expect who_may(before, state => state.replace_token("bola", TokenHash("new"))) == [:director]
  expect who_may(before, state => state.rounds.put(2, round_after([]))) == [:director]
  expect who_may(before, state => state.rounds.put(2, round_after([(ada, 1)]))).is_empty()
}

// Whether ada's token could be changed by itself, after these entries for either of two rounds.
fn may_change_token(entries: [(Caller, Points)]) -> Bool {
  var before = round_one_with_results(2)
  before.rounds.put(2, before.round(1))
  before.rounds.put(each(1, 2), round_after(entries))
  is_allowed(before, state => {
    _ = state.players.update("ada", player => { player.token_hash = TokenHash("new") })
  })
}

test "a token can't be replaced while its player has an entry that isn't the result" {
  expect may_change_token([(bola, 1)]) and may_change_token([(ada, 1), (bola, 1), (bola, 2)])
  expect not may_change_token([(ada, 1)])
  expect not may_change_token([(ada, 1), (bola, 1), (ada, 2)])
}
