// Plays random tournaments through the commands, beside a model that's written from the rules in
// NOTES.md. It knows the server only by its text, and tries every possible pairing.
import random

const bye = "(bye)"

data Table {
  first: Text,
  second: Text,  // This is `bye` for the bye.
  has_begun: Bool = false,
  entries: Map<Text, (Int, Int)> = Map(),
  result: (Int, Int)? = none,
  is_ruled: Bool = false,
}

fn Table.has(self, name: Str) -> Bool { @first == name or @second == name }

type Model { names: List<Text>, rounds: List<List<Table>> = [] }

// The margins of a player's results in the first `count` rounds.
fn Model.margins(self, name: Str, count: Int) -> List<Int> {
  @rounds[..count].filter_map(round => {
    table = try round.first_where(table => table.has(name))
    if table.second == bye {
      return if round.all(other => other.has_begun or other.second == bye) {
        some(50)
      } else {
        none
      }
    }

    (first, second) = try table.result
    if table.first == name { first - second } else { second - first }
  })
}

fn Model.record(self, name: Str, count: Int) -> (Int, Int) {
  margins = @margins(name, count)
  (margins.sum(margin => margin.sign() + 1), margins.sum())
}

fn Model.extra_firsts(self, name: Str, count: Int) -> Int {
  games = @rounds[..count].flat_map(round => round.filter(table => table.second != bye))
  games.count(table => table.first == name) - games.count(table => table.second == name)
}

// How bad these tables would be in the latest round, most serious first. `was` is what they
// replace.
fn Model.faults(self, tables: [Table], was: [Table]) -> List<Int> {
  count = @rounds.size - 1
  var faults = List.filled(6, 0)
  for table in tables {
    repeats = @rounds[..count].count(round => round.any(other => same_players(table, other)))
    wins = @record(table.first, count).0
    firsts = @extra_firsts(table.first, count)
    if table.second == bye {
      faults[0] += repeats
      faults[2] += wins
    } else {
      faults[1] += repeats
      faults[3] += (wins - @record(table.second, count).0).pow(2)
      faults[5] -= (firsts - @extra_firsts(table.second, count)).abs()
    }

    if not was.any(other => same_players(table, other)) { faults[4] += 1 }
  }

  // Who gets a bye is settled before who goes first.
  if @names.size % 2 == 1 { faults[5] = 0 }
  faults
}

fn same_players(one: Table, other: Table) -> Bool { one.has(other.first) and one.has(other.second) }

// The bye, if any, is the last of `names`.
fn all_pairings(names: [Text]) -> List<List<Table>> {
  first = names.first() else return [[]]
  var found = List<List<Table>>()
  for second in names[1..] {
    for rest in all_pairings(names[1..].filter(name => name != second)) {
      found.push([Table { first, second }] + rest)
    }
  }

  found
}

// Checks the server's tables for the latest round, which were `was`, and then adopts them.
fn Model.check_pairing(edit self, now: [Table], was: [Table]) {
  latest = @rounds.size - 1
  everyone = if @names.size % 2 == 1 { @names + [bye] } else { @names }
  expect now.flat_map(table => [table.first, table.second]).sorted() == everyone.sorted()

  var adopted = copy now
  for at, table in was {
    if table.has_begun or now.any(other => same_players(table, other)) {
      expect now[at].first == table.first and now[at].second == table.second
      adopted[at] = table
    }
  }

  open = adopted.filter(table => not table.has_begun)
  free = everyone.filter(name => open.any(table => table.has(name)))
  expect @faults(open, was) == all_pairings(free).map(tables => @faults(tables, was)).min()
  for table in open.filter(table => table.second != bye) {
    expect @extra_firsts(table.first, latest) <= @extra_firsts(table.second, latest)
  }

  @rounds[latest] = adopted
}

fn Model.standings(self) -> List<Text> {
  count = @rounds.size
  @names.sorted_by(name => (-@record(name, count).0, -@record(name, count).1)).map(name => {
    place = 1 + @names.count(other => @record(other, count) > @record(name, count))
    margins = @margins(name, count)
    won = margins.count(margin => margin > 0)
    drawn = margins.count(margin => margin == 0)
    lost = margins.count(margin => margin < 0)
    "{name} place={place} won={won} drawn={drawn} lost={lost} spread={margins.sum()}"
  })
}

// Returns whether the score is accepted. `by` is none for the director.
fn Table.enter(edit self, by: Text?, score: (Int, Int)) -> Bool {
  if by is some(name) {
    if @is_ruled or not @has(name) { return false }
    @entries[name] = score
    if @entries.values() == [score, score] { @result = score }
  } else {
    @is_ruled = true
    @result = score
  }

  @has_begun = true
  true
}

// Returns whether the request is accepted.
fn send(edit state: State, by: Text?, request: Str) -> Bool {
  :change(command) =
    (protocol.parse(request) catch e { panic("{request}: {e}") }) else panic("it isn't a change")
  caller: Caller = if by is some(name) { :player(name) } else { :director }
  var draft = copy state
  _ = run(edit draft, caller, command) catch _ { return false }
  state = draft
  true
}

fn latest_tables(state: State) -> List<Table> {
  sheet.tables(0, state.round(state.round_count())).map(line => {
    words = line.value.words().list()
    Table { first: words[0], second: words.get(1) else bye }
  })
}

// Returns how many corrections changed a table.
fn play_tournament(size: Int, seed: Int) -> Int {
  var rng = random.new(seed), state = State(), repairs = 0
  var model = Model { names: List.filled_by(size, i => "p{i}") }
  for name in model.names { expect send(edit state, none, "ADD {name}") }

  while model.rounds.size < 7 {
    is_finished =
      model.rounds.all(round => round.all(it => it.result is not none or it.second == bye))
    expect send(edit state, none, "PAIR {model.rounds.size + 1}") == is_finished
    if is_finished {
      model.rounds.push([])
      model.check_pairing(latest_tables(state), [])
    }

    latest = model.rounds.size - 1
    round = if rng.below(2) == 0 { rng.below(max(latest, 1)) } else { latest }
    edit table = model.rounds[round][rng.below(size / 2)]
    senders: List<Text?> = [none, table.first, table.second, model.names[rng.below(size)]]
    by = senders[rng.below(senders.size)]
    if rng.below(5) == 0 {
      may_start = by is not some(name) or table.has(name)
      expect send(edit state, by, "START {round + 1} {table.second} {table.first}") == may_start
      if may_start { table.has_begun = true }
    } else {
      score = [(400, 400), (450, 400), (400, 410)][rng.below(3)]
      request = "SCORE {round + 1} {table.second} {score.1} {table.first} {score.0}"
      expect send(edit state, by, request) == table.enter(by, score)
    }

    was = copy model.rounds[latest]
    model.check_pairing(latest_tables(state), was)
    if model.rounds[latest] != was { repairs += 1 }
    expect sheet.players(state).map(line => "{line.key.trim_prefix("PLAYER ")} {line.value}")
      == model.standings()
  }

  repairs
}

test "standings, pairings and repairs are the best that the model can find" {
  size = each(2..=10)
  repairs = List.filled_by(if size > 8 { 3 } else { 20 }, seed => play_tournament(size, seed)).sum()
  expect size == 2 or repairs > 0
}
