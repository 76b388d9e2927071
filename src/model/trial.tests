// Sends each request to the commands and to the model, and checks that they agree.
import ../commands
import ../mirror { Mirror }
import ../protocol
import ../screen { Screen }
import ../sheet
import ../state { State }
import ../values { Caller }
import ./pairings { check_pairing }
import ./rules { bye, games_of, Model, Table }

pub type Trial {
  pub readonly model: Model = Model { names: [] },
  pub readonly seen: Set<Text> = Set(),  // Each kind of thing that has happened.
  state: State = State(),
  mirror: Mirror = Mirror.empty(),
  screen: Screen = Screen(),

  // What each player has last entered for each round with the token that they have now.
  confirmed: Map<(Text, Int), (Int, Int)> = Map(),
}

pub fn Trial.new(size: Int) -> Trial {
  var trial = Trial {}
  for number in 0..size { trial.add("p{number}") }

  trial
}

// ## Requests
// `by` is none for the director, and `at` is a game's position in its round.

pub fn Trial.add(edit self, name: Str) {
  expect @send(none, "ADD {name}").starts_with("OK")
  @model.add(name)
}

pub fn Trial.pair(edit self) {
  reply = @send(none, "PAIR {@model.rounds.size + 1}")
  if @model.pair() is some(reason) { return @check_refusal("PAIR", reply, reason) }
  @check_latest_round(@model.away.keys())
  expect reply == listing(@model.lines_of(@model.latest()))
  @seen.add("PAIR accepted")
}

// Whoever goes first names themself first, and anyone else names the players the other way round.
pub fn Trial.start(edit self, by: Text?, round: Int, at: Int) {
  Table { first, second, .. } = copy @model.rounds[round][at]
  players = if by == first { "{first} {second}" } else { "{second} {first}" }
  reply = @send(by, "START {round + 1} {players}")
  @check_game_reply("START", reply, @model.start(by, round, at), round, at)
}

pub fn Trial.unstart(edit self, by: Text?, round: Int, at: Int) {
  table = copy @model.rounds[round][at]
  had_all_begun = all_have_begun(@model.rounds[round])
  standings = sheet.players(@state)
  reply = @send(by, "UNSTART {round + 1} {table.second} {table.first}")
  expect sheet.players(@state) == standings
  if @model.unstart(by, round, at) is some(reason) {
    verb = if round == @model.latest() { "UNSTART" } else { "old UNSTART" }
    return @check_refusal(verb, reply, reason)
  }

  was = copy @model.rounds[round]
  if table.has_begun { @check_latest_round(@model.absent_from(round)) }
  expect reply == listing(@model.lines_of(round))
  @seen.add(
    if not table.has_begun {
      "UNSTART of a waiting table"
    } else if @model.rounds[round] == was {
      "UNSTART moved nobody"
    } else if had_all_begun {
      "UNSTART moved the bye after all had begun"
    } else {
      "UNSTART repaired"
    }
  )
}

pub fn Trial.score(edit self, by: Text?, round: Int, at: Int, score: (Int, Int)) {
  table = copy @model.rounds[round][at]
  counted = @state.round(round + 1).games[at].result()
  reply = @send(by, score_request(table, round, score))
  @check_game_reply("SCORE", reply, @model.score(by, round, at, score), round, at)

  // Whatever the model's rules for entries are, nothing sent with an old token decides a result.
  name = by else return
  if reply.starts_with("OK") { @confirmed[(name, round)] = score }
  if @state.round(round + 1).games[at].result() != counted {
    expect [table.first, table.second].all(player => @confirmed.get((player, round)) == score)
    if counted is not none { @seen.add("SCORE corrected by its players") }
  }
}

// The director gives a result to each game of the latest round that has none. Unlike `score`, this
// doesn't judge the pairing after each, which would be too slow for a large field.
pub fn Trial.finish_round(edit self, next_score: fn() -> (Int, Int)) {
  round = @model.latest()
  for at, table in games_of(@model.rounds.last() else return) {
    if table.result is not none { continue }
    score = next_score()
    expect @send(none, score_request(table, round, score)).starts_with("OK")
    expect @model.score(none, round, at, score) is none
  }
}

pub fn Trial.replace_token(edit self, name: Str) {
  for at, round in @model.rounds {
    table = round.first_where(table => table.entries.has(name)) else continue
    @seen.add(
      if table.entries[name] == table.result {
        "TOKEN kept an entry"
      } else if at == 0 {
        "TOKEN withdrew in round 1"
      } else {
        "TOKEN withdrew later"
      }
    )
  }

  expect @send(none, "TOKEN {name}").starts_with("OK")
  @model.replace_token(name)
  @confirmed.retain((key, _) => key.0 != name)
}

// An AWAY or a BACK, which is sent twice if it's accepted. `number` is as it's sent, from 1.
pub fn Trial.move(edit self, is_away: Bool, number: Int, named: [Text]) {
  request = "{if is_away { "AWAY" } else { "BACK" }} {number} {named.join(" ")}"
  reply = @send(none, request)
  if @model.move(is_away, number, named) is some(reason) {
    return @check_refusal("move", reply, reason)
  }

  var tables = List<Text>()
  if number == @model.rounds.size {
    was = copy @model.rounds[number - 1]
    @check_latest_round(@model.absent_after(is_away, named))
    tables = @model.lines_of(number - 1)

    now = @model.rounds[number - 1]
    if games_of(now).size < games_of(was).size { @seen.add("move closed a table") }
    if games_of(now).size > games_of(was).size { @seen.add("move opened a table") }
    if all_have_begun(was) and now != was { @seen.add("move after all had begun") }
  }

  standings = @model.standings()
  players =
    Set.of(named).keys().flat_map(name => standings.filter(it => it.starts_with("PLAYER {name} ")))
  expect reply == listing(players + tables)
  expect @send(none, request) == reply
}

fn all_have_begun(round: [Table]) -> Bool { games_of(round).all(table => table.has_begun) }

fn score_request(table: Table, round: Int, score: (Int, Int)) -> Text {
  "SCORE {round + 1} {table.second} {score.1} {table.first} {score.0}"
}

// Returns the reply, or "ERR" and the reason.
fn Trial.send(edit self, by: Text?, request: Str) -> Text {
  :change(command) =
    (protocol.parse(request) catch e { panic("{request}: {e}") }) else panic("it isn't a change")
  caller: Caller = if by is some(name) { :player(name) } else { :director }
  var draft = copy @state
  reply = commands.run(edit draft, caller, command) catch reason { return "ERR {reason.name}" }
  @state = draft
  reply
}

// ## Checks

pub fn Trial.check_standings(self) {
  expect sheet.players(@state).map(line => "{line.key} {line.value}") == @model.standings()
}

// Sends the screen all that it has missed.
pub fn Trial.check_screen(edit self) {
  revision = @mirror.revision
  @mirror = @mirror.advanced_to(max(revision, 0) + 1, sheet.whole(@state))
  @screen.show(@mirror.news(revision))
  expect @screen.shown.values().sorted() == @model.sheet().sorted()
}

fn Trial.check_refusal(edit self, verb: Str, reply: Str, reason: Str) {
  expect reply == "ERR {reason}"
  @seen.add("{verb} {reason}")
}

// A START or a SCORE lists its game, and then whatever was repaired.
fn Trial.check_game_reply(edit self, verb: Str, reply: Str, refusal: Text?, round: Int, at: Int) {
  latest = @model.latest()
  earlier = @model.lines_of(latest)
  @check_latest_round(@model.absent_from(latest))
  if refusal is some(reason) { return @check_refusal(verb, reply, reason) }

  repaired = @model.lines_of(latest).filter(line => not earlier.has(line))
  expect reply == listing([@model.lines_of(round)[at]] + repaired)
  if not repaired.is_empty() { @seen.add("{verb} repaired") }
}

fn Trial.check_latest_round(edit self, absent: [Text]) {
  tables = sheet.tables(0, @state.round(@state.round_count())).filter_map(line => {
    match "{line.key} {line.value}".words().list()[..] {
      ["TABLE", _, number, first, second, ..] =>
        some(Table { first, second, number: try number.to_int() })
      ["BYE", _, first] => some(Table { first, second: bye })
      else => none
    }
  })

  check_pairing(edit @model, tables, absent)
}

fn listing(lines: [Text]) -> Text { "OK {lines.size}\n{lines.join("\n")}\n" }
