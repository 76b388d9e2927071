// Plays random tournaments through the commands, beside the model in model/.
import random
import ./mirror { Mirror }
import ./model/pairings { check_pairing }
import ./model/rules { bye, games_of, is_finished, Model, Table }
import ./screen { Screen }
import ./values { max_players, max_rounds }

fn all_have_begun(round: [Table]) -> Bool { round.all(it => it.has_begun or it.second == bye) }

// A client that has sent WATCH, and the server's side of it.
type Follower { mirror: Mirror = Mirror.empty(), screen: Screen = Screen() }

// Returns the lines that it then shows.
fn Follower.catch_up(edit self, state: State) -> List<Text> {
  seen = @mirror.revision
  @mirror = @mirror.advanced_to(max(seen, 0) + 1, sheet.whole(state))
  @screen.show(@mirror.news(seen))
  @screen.shown.values()
}

// Returns the reply, or "ERR" and the reason.
fn outcome_of(edit state: State, by: Text?, request: Str) -> Text {
  :change(command) =
    (protocol.parse(request) catch e { panic("{request}: {e}") }) else panic("it isn't a change")
  caller: Caller = if by is some(name) { :player(name) } else { :director }
  var draft = copy state
  reply = run(edit draft, caller, command) catch reason { return "ERR {reason.name}" }
  state = draft
  reply
}

// Returns the reply, or none if the request is refused.
fn reply_to(edit state: State, by: Text?, request: Str) -> Text? {
  reply = outcome_of(edit state, by, request)
  if reply.starts_with("ERR") { none } else { reply }
}

fn send(edit state: State, by: Text?, request: Str) -> Bool {
  reply_to(edit state, by, request) is not none
}

fn latest_tables(state: State) -> List<Table> {
  sheet.tables(0, state.round(state.round_count())).filter_map(line => {
    match "{line.key} {line.value}".words().list()[..] {
      ["TABLE", _, number, first, second, ..] =>
        some(Table { first, second, number: try number.to_int() })
      ["BYE", _, first] => some(Table { first, second: bye })
      else => none
    }
  })
}

const scores = [(400, 400), (450, 400), (400, 410)]

// Returns how many corrections changed a table. After `patience` requests in one round, the
// director enters all of its missing results.
fn play_tournament(size: Int, rounds: Int, seed: Int, patience: Int? = none) -> Int {
  var rng = random.new(seed), state = State(), follower = Follower {}, repairs = 0, requests = 0
  var model = Model { names: List.filled_by(size, i => "p{i}") }
  for name in model.names { expect send(edit state, none, "ADD {name}") }

  while model.rounds.size < rounds {
    if requests == patience {
      last = model.rounds.size - 1
      for at in 0..size / 2 {
        if model.rounds[last][at].result is not none { continue }
        model.rule(edit state, last, at, scores[rng.below(3)])
      }
    }

    is_due = model.rounds.all(round => is_finished(round))
    expect send(edit state, none, "PAIR {model.rounds.size + 1}") == is_due
    if is_due {
      model.rounds.push([])
      check_pairing(edit model, latest_tables(state), [])
      requests = 0
    }

    requests += 1
    latest = model.rounds.size - 1
    round = if rng.below(2) == 0 { rng.below(max(latest, 1)) } else { latest }
    at = rng.below(size / 2)
    is_locked = round < latest and is_finished(model.rounds[round + 1])
    edit table = model.rounds[round][at]
    senders: List<Text?> = [none, table.first, table.second, model.names[rng.below(size)]]
    by = senders[rng.below(senders.size)]
    var reply: Text? = none
    if rng.below(5) == 0 {
      may_start = by is not some(name) or table.has(name)
      reply = reply_to(edit state, by, "START {round + 1} {table.second} {table.first}")
      expect (reply is not none) == may_start
      if may_start { table.has_begun = true }
    } else {
      score = scores[rng.below(3)]
      reply = reply_to(edit state, by, table.report(round + 1, score))
      expect (reply is not none) == ((by is none or not is_locked) and table.enter(by, score))
    }

    was = copy model.rounds[latest]
    earlier = model.lines_of(latest)
    check_pairing(edit model, latest_tables(state), was)
    if model.rounds[latest] != was { repairs += 1 }
    if reply is some(text) {
      listed =
        [model.lines_of(round)[at]] + model.lines_of(latest).filter(line => not earlier.has(line))
      expect text == "OK {listed.size}\n{listed.join("\n")}\n"
    }

    expect sheet.players(state).map(line => "{line.key.trim_prefix("PLAYER ")} {line.value}")
      == model.standings()
    if requests % 4 == 0 {
      expect follower.catch_up(state).sorted() == model.sheet().sorted()
    }
  }

  repairs
}

fn Table.report(self, round: Int, score: (Int, Int)) -> Text {
  "SCORE {round} {@second} {score.1} {@first} {score.0}"
}

test "standings, pairings and repairs are the best that the model can find" {
  size = each(2..=10)
  repairs = List.filled_by(if size > 8 { 3 } else { 20 }, seed => play_tournament(size, 7, seed))
  expect size == 2 or repairs.sum() > 0
}

test "a small field agrees with the model through the most rounds" {
  size = each(2..=7)
  repairs = List.filled_by(3, seed => play_tournament(size, max_rounds, seed, patience: 4))

  // Three players soon drift too far apart for one result to move their bye.
  expect size <= 3 or repairs.sum() > 0
}

test "a field too large to try every pairing agrees with the model" {
  set_time_limit(120s)
  (size, rounds) = each((13, 30), (20, 30), (33, 15), (64, 8), (max_players - 1, 3))
  expect play_tournament(size, rounds, size, patience: 12) > 0
}

// A repair has the most to choose from while every table is waiting, which is rare in the tests
// above.
test "corrections before a round begins change the fewest tables, with or without a bye" {
  size = each(5..=9)
  var rng = random.new(each(0..12)), state = State()
  var model = Model { names: List.filled_by(size, i => "p{i}") }
  for name in model.names { expect send(edit state, none, "ADD {name}") }

  for latest in 0..6 {
    expect send(edit state, none, "PAIR {latest + 1}")
    model.rounds.push([])
    check_pairing(edit model, latest_tables(state), [])
    for _ in 0..4 * latest {
      model.rule(edit state, rng.below(latest), rng.below(size / 2), scores[rng.below(3)])
      check_pairing(edit model, latest_tables(state), copy model.rounds[latest])
    }

    for at in 0..size / 2 { model.rule(edit state, latest, at, scores[rng.below(3)]) }
  }
}

fn Model.rule(edit self, edit state: State, round: Int, at: Int, score: (Int, Int)) {
  edit table = @rounds[round][at]
  expect send(edit state, none, table.report(round + 1, score)) and table.enter(none, score)
}

// ## Coming and going

// Sends an AWAY or a BACK, and returns what came of it.
fn Model.move(edit self, edit state: State, is_away: Bool, number: Int, named: [Text]) -> Text {
  request = "{if is_away { "AWAY" } else { "BACK" }} {number} {named.join(" ")}"
  reply = outcome_of(edit state, none, request)
  if @refusal(is_away, number, named) is some(reason) {
    expect reply == "ERR {reason}"
    return reason
  }

  for name in named {
    if is_away { @away.add(name) } else { @away.swap_remove(name) }
  }

  var tables = List<Text>(), change = 0
  if number == @rounds.size {
    was = copy @rounds[number - 1]
    others = @absent_from(number - 1).filter(name => not named.has(name))
    check_pairing(
      edit self,
      latest_tables(state),
      was,
      if is_away { others + named } else { others },
    )
    change = games_of(@rounds[number - 1]).size - games_of(was).size
    tables = @lines_of(number - 1)
  }

  standings = @standings()
  players = Set.of(named).keys().flat_map(name => standings.filter(it => it.starts_with("{name} ")))
  listed = players.map(line => "PLAYER {line}") + tables
  expect reply == "OK {listed.size}\n{listed.join("\n")}\n"
  expect outcome_of(edit state, none, request) == reply
  if change < 0 { "closed" } else if change > 0 { "opened" } else { "accepted" }
}

fn Model.pair(edit self, edit state: State) -> Text {
  reply = outcome_of(edit state, none, "PAIR {@rounds.size + 1}")
  if @names.size - @away.size < 2 {
    expect reply == "ERR too_few"
    return "nobody to pair"
  }

  @rounds.push([])
  check_pairing(edit self, latest_tables(state), [], @away.keys())
  listed = @lines_of(@rounds.size - 1)
  expect reply == "OK {listed.size}\n{listed.join("\n")}\n"
  "paired"
}

fn Model.finish_round(edit self, edit state: State, edit rng: random.Rng) {
  for at, table in games_of(@rounds.last() else return) {
    if table.result is none {
      @rule(edit state, @rounds.size - 1, at, scores[rng.below(3)])
    }
  }
}

// Corrects a result of an earlier round, or enters one for the latest.
fn Model.rule_at_random(edit self, edit state: State, edit rng: random.Rng) {
  latest = @rounds.size - 1
  round = rng.below(@rounds.size)
  @rule(edit state, round, rng.below(games_of(@rounds[round]).size), scores[rng.below(3)])
  check_pairing(edit self, latest_tables(state), copy @rounds[latest], @absent_from(latest))
}

fn Model.move_at_random(edit self, edit state: State, edit rng: random.Rng) -> Text {
  is_away = rng.below(5) < 2
  number = @rounds.size + [-1, 0, 0, 0, 0, 0, 0, 1, 1, 2][rng.below(10)]
  pool = if is_away or rng.below(3) == 0 { @names } else { @away.keys() }
  named: List<Text> = List.filled_by(1 + rng.below(4), _ => {
    if pool.is_empty() or rng.below(40) == 0 { "zed" } else { pool[rng.below(pool.size)] }
  })

  @move(edit state, is_away, number, named)
}

fn Model.add_latecomer(edit self, edit state: State) {
  name = "late{@names.size}"
  expect send(edit state, none, "ADD {name}")
  @names.push(name)
}

// Returns each kind of thing that happened.
fn play_with_absences(size: Int, steps: Int, seed: Int) -> Set<Text> {
  var rng = random.new(seed), state = State(), follower = Follower {}, seen = Set<Text>()
  var model = Model { names: List.filled_by(size, i => "p{i}") }
  for name in model.names { expect send(edit state, none, "ADD {name}") }

  for _ in 0..steps {
    match rng.below(24) {
      0 => model.add_latecomer(edit state)
      1..=3 => {
        model.finish_round(edit state, edit rng)
        seen.add(model.pair(edit state))
      }
      4..=9 if not model.rounds.is_empty() => model.rule_at_random(edit state, edit rng)
      else => seen.add(model.move_at_random(edit state, edit rng))
    }

    expect follower.catch_up(state).sorted() == model.sheet().sorted()
  }

  seen
}

test "as players come and go, replies, pairings and repairs agree with the model" {
  size = each(2..=9)
  var seen = Set<Text>()
  for seed in 0..15 { seen.add_all(play_with_absences(size, 80, seed)) }

  expect seen.has_all(Set.of<Text>([
    "not_next", "no_player", "begun", "closed", "opened", "paired",
  ]))
  expect size > 4 or (seen.has("too_few") and seen.has("nobody to pair"))
}

test "a large field agrees with the model as players come and go" {
  set_time_limit(120s)
  (size, steps) = each((14, 300), (31, 200), (64, 100), (240, 80))
  seen = play_with_absences(size, steps, size)
  expect seen.has("closed") and seen.has("opened")
}

// ## Taking back a start

// Sends an UNSTART for one of a round's games, and returns what came of it.
fn Model.unstart(edit self, edit state: State, round: Int, at: Int) -> Text {
  table = copy @rounds[round][at]
  request = "UNSTART {round + 1} {table.second} {table.first}"
  expect outcome_of(edit state, table.first, request) == "ERR forbidden"
  standings = sheet.players(state)
  reply = outcome_of(edit state, none, request)
  expect sheet.players(state) == standings
  if table.result is not none or not table.entries.is_empty() {
    expect reply == "ERR scored"
    return "scored"
  }

  had_all_begun = all_have_begun(@rounds[round])
  @rounds[round][at].has_begun = false
  was = copy @rounds[round]
  if table.has_begun {
    check_pairing(edit self, latest_tables(state), was, @absent_from(round))
  }

  listed = @lines_of(round)
  expect reply == "OK {listed.size}\n{listed.join("\n")}\n"
  if not table.has_begun { return "already waiting" }
  if @rounds[round] == was { return "taken back" }
  if had_all_begun { "bye moved after all had begun" } else { "repaired" }
}

fn Model.correct_at_random(edit self, edit state: State, edit rng: random.Rng) {
  latest = @rounds.size - 1
  round = rng.below(latest)
  @rule(edit state, round, rng.below(games_of(@rounds[round]).size), scores[rng.below(3)])
  check_pairing(edit self, latest_tables(state), copy @rounds[latest], @absent_from(latest))
}

// Returns each kind of thing that happened. Results for the latest round are rare, so that its
// tables are started and taken back many times.
fn play_with_mistaken_starts(size: Int, steps: Int, seed: Int) -> Set<Text> {
  var rng = random.new(seed), state = State(), follower = Follower {}, seen = Set<Text>()
  var model = Model { names: List.filled_by(size, i => "p{i}") }
  for name in model.names { expect send(edit state, none, "ADD {name}") }
  _ = model.pair(edit state)

  for _ in 0..steps {
    latest = model.rounds.size - 1
    games = games_of(model.rounds[latest])
    at = rng.below(games.size)
    match rng.below(40) {
      0 => model.add_latecomer(edit state)
      1..=2 => {
        model.finish_round(edit state, edit rng)
        _ = model.pair(edit state)
      }
      3 => {
        by = [games[at].first, games[at].second][rng.below(2)]
        expect send(edit state, by, games[at].report(latest + 1, scores[0]))
          == model.rounds[latest][at].enter(by, scores[0])
      }
      4..=10 if latest > 0 => {
        expect model.unstart(edit state, rng.below(latest), 0) == "scored"
        for _ in 0..size / 2 { model.correct_at_random(edit state, edit rng) }
      }
      11..=17 => {
        starts_all = rng.below(3) == 0
        for table, game in games {
          if table != at and not starts_all { continue }
          expect send(edit state, game.first, "START {latest + 1} {game.first} {game.second}")
          model.rounds[latest][table].has_begun = true
        }
      }
      18..=25 => {
        was = copy model.rounds[latest]
        _ = model.move_at_random(edit state, edit rng)
        if all_have_begun(was) and model.rounds[latest] != was {
          seen.add("moved after all had begun")
        }
      }
      else => seen.add(model.unstart(edit state, latest, at))
    }

    expect follower.catch_up(state).sorted() == model.sheet().sorted()
  }

  seen
}

test "as starts are taken back, replies, repairs and standings agree with the model" {
  size = each(2..=9)
  var seen = Set<Text>()
  for seed in 0..10 { seen.add_all(play_with_mistaken_starts(size, 120, seed)) }

  expect seen.has_all(Set.of<Text>([
    "scored",
    "already waiting",
    "taken back",
    "moved after all had begun",
  ]))
  expect size < 4 or (seen.has("repaired") and seen.has("bye moved after all had begun"))
}

test "a large field agrees with the model as starts are taken back" {
  set_time_limit(120s)
  (size, steps) = each((15, 300), (32, 400))
  seen = play_with_mistaken_starts(size, steps, size)
  expect seen.has("repaired") and seen.has("moved after all had begun")
}

// ## Replacing tokens

// Sends a TOKEN, and returns what became of the player's entries.
fn Model.replace_token(edit self, edit state: State, name: Str) -> List<Text> {
  expect send(edit state, none, "TOKEN {name}")
  var seen = List<Text>()
  for at, edit round in @rounds {
    edit table = round.first_where(table => table.entries.has(name)) else continue
    if table.entries[name] == table.result {
      seen.push("kept")
    } else {
      _ = table.entries.swap_remove(name)
      seen.push(if at == 0 { "withdrawn in round 1" } else { "withdrawn later" })
    }
  }

  seen
}

// Sends a player's score for one of a round's games, and returns what came of it.
fn Model.enter(
  edit self,
  edit state: State,
  round: Int,
  at: Int,
  by: Text,
  score: (Int, Int),
) -> Text {
  is_locked = @rounds.get(round + 1) is some(following) and is_finished(following)
  edit table = @rounds[round][at]
  reply = outcome_of(edit state, by, table.report(round + 1, score))
  if table.is_ruled or is_locked {
    expect reply == if table.is_ruled { "ERR ruled" } else { "ERR locked" }
    return reply
  }

  expect table.enter(by, score) and reply.lines()[1] == table.line(round + 1)
  latest = @rounds.size - 1
  check_pairing(edit self, latest_tables(state), copy @rounds[latest])
  "entered"
}

// Returns each kind of thing that happened.
fn play_with_stolen_tokens(size: Int, steps: Int, seed: Int) -> Set<Text> {
  var rng = random.new(seed), state = State(), follower = Follower {}, seen = Set<Text>()
  var model = Model { names: List.filled_by(size, i => "p{i}") }
  for name in model.names { expect send(edit state, none, "ADD {name}") }
  _ = model.pair(edit state)

  // What each player has last sent for each round with the token that they have now.
  var confirmed = Map<(Text, Int), (Int, Int)>()
  for _ in 0..steps {
    round = max(model.rounds.size - 1 - [0, 0, 0, 0, 1, 1, 2][rng.below(7)], 0)
    at = rng.below(size / 2)
    players = [model.rounds[round][at].first, model.rounds[round][at].second]
    name = players[rng.below(2)]
    match rng.below(20) {
      0 if is_finished(model.rounds[model.rounds.size - 1]) => _ = model.pair(edit state)
      1 if rng.below(4) == 0 => model.finish_round(edit state, edit rng)
      0..=3 => seen.add(model.unstart(edit state, round, at))
      4..=6 => {
        seen.extend(model.replace_token(edit state, name))
        confirmed.retain((key, _) => key.0 != name)
      }
      else => {
        score = scores[rng.below(2)]
        counted = state.round(round + 1).games[at].result()
        outcome = model.enter(edit state, round, at, name, score)
        seen.add(outcome)
        confirmed[(name, round)] = score

        // Whatever the rules for entries are, nothing sent with an old token decides a result.
        if state.round(round + 1).games[at].result() != counted {
          expect players.all(player => confirmed.get((player, round)) == score)
          if counted is not none { seen.add("corrected") }
        }
      }
    }

    expect follower.catch_up(state).sorted() == model.sheet().sorted()
  }

  seen
}

test "as tokens are replaced, only what was entered with the new ones makes or changes a result" {
  size = each(2..=7)
  var seen = Set<Text>()
  for seed in 0..6 { seen.add_all(play_with_stolen_tokens(size, 300, seed)) }

  expect seen.has_all(Set.of<Text>([
    "kept",
    "withdrawn in round 1",
    "withdrawn later",
    "corrected",
    "taken back",
    "ERR ruled",
    "ERR locked",
  ]))
}
