// A model of the tournament, written from README.md and NOTES.md. It shares no code with the
// server, so that one slip can't be in both. It counts rounds, and the games in each, from 0.

pub const bye = "(bye)"

pub data Table {
  first: Text,
  second: Text,  // This is `bye` for the bye.
  number: Int = 0,
  has_begun: Bool = false,
  entries: Map<Text, (Int, Int)> = Map(),
  result: (Int, Int)? = none,
  is_ruled: Bool = false,
}

pub fn Table.has(self, name: Str) -> Bool { @first == name or @second == name }

pub fn games_of(round: [Table]) -> List<Table> { round.filter(table => table.second != bye) }

// Its bye and absences count only from then.
pub fn is_finished(round: [Table]) -> Bool {
  round.all(it => it.result is not none or it.second == bye)
}

// A player who is at none of a round's tables is absent from it.
pub data Model { names: List<Text>, rounds: List<List<Table>> = [], away: Set<Text> = Set() }

pub fn Model.absent_from(self, round: Int) -> List<Text> {
  seated = Set.of(@rounds[round].flat_map(table => [table.first, table.second]))
  @names.filter(name => not seated.has(name))
}

pub fn Model.latest(self) -> Int { @rounds.size - 1 }

// ## Commands
// One that can be refused returns the reason, or none once it has made its change. `by` is none for
// the director. None of them seats anyone, which is left to pairings.tests.

pub fn Model.add(edit self, name: Str) { @names.push(name) }

pub fn Model.pair(edit self) -> Text? {
  if @rounds.size == 100 { return "limit" }
  if @names.size - @away.size < 2 { return "too_few" }
  if not @rounds.all(round => is_finished(round)) { return "unfinished" }
  @rounds.push([])
  none
}

pub fn Model.start(edit self, by: Text?, round: Int, at: Int) -> Text? {
  edit table = @rounds[round][at]
  if by is some(name) and not table.has(name) { return "not_yours" }
  table.has_begun = true
  none
}

pub fn Model.unstart(edit self, by: Text?, round: Int, at: Int) -> Text? {
  edit table = @rounds[round][at]
  if by is not none { return "forbidden" }
  if table.result is not none or not table.entries.is_empty() { return "scored" }
  table.has_begun = false
  none
}

pub fn Model.score(edit self, by: Text?, round: Int, at: Int, score: (Int, Int)) -> Text? {
  is_locked = @rounds.get(round + 1) is some(following) and is_finished(following)
  edit table = @rounds[round][at]
  if by is some(name) {
    if not table.has(name) { return "not_yours" }
    if table.is_ruled { return "ruled" }
    if is_locked { return "locked" }
    table.entries[name] = score
    if table.entries.values() == [score, score] { table.result = score }
  } else {
    table.is_ruled = true
    table.entries.clear()
    table.result = score
  }

  table.has_begun = true
  none
}

pub fn Model.replace_token(edit self, name: Str) {
  for edit round in @rounds {
    edit table = round.first_where(table => table.entries.has(name)) else continue
    if table.entries[name] != table.result { _ = table.entries.swap_remove(name) }
  }
}

// An AWAY or a BACK. `number` is as it's sent, from 1.
pub fn Model.move(edit self, is_away: Bool, number: Int, named: [Text]) -> Text? {
  if @refusal_to_move(is_away, number, named) is some(reason) { return reason }
  for name in named {
    if is_away { @away.add(name) } else { @away.swap_remove(name) }
  }

  none
}

fn Model.refusal_to_move(self, is_away: Bool, number: Int, named: [Text]) -> Text? {
  if number < 1 or not (0 <= number - @rounds.size <= 1) { return "not_next" }
  if named.any(name => not @names.has(name)) { return "no_player" }
  round = try @rounds.get(number - 1)
  for name in named {
    is_final = match round.first_where(table => table.has(name)) {
      none => not is_away and is_finished(round)
      some(table) if table.second == bye => is_away and is_finished(round)
      some(table) => is_away and table.has_begun
    }

    if is_final { return "begun" }
  }

  staying = @names.count(name => not named.has(name) and round.any(table => table.has(name)))
  if is_away and staying < 2 { "too_few" } else { none }
}

// Who misses the latest round after an AWAY or a BACK that names it.
pub fn Model.absent_after(self, is_away: Bool, named: [Text]) -> List<Text> {
  others = @absent_from(@latest()).filter(name => not named.has(name))
  if is_away { others + named } else { others }
}

// ## Standings

// The margins of a player's results in the first `count` rounds.
fn Model.margins(self, name: Str, count: Int) -> List<Int> {
  @rounds[..count].filter_map(round => {
    table = round.first_where(table => table.has(name))
      else return if is_finished(round) { some(-50) } else { none }
    if table.second == bye {
      return if is_finished(round) { some(50) } else { none }
    }

    (first, second) = try table.result
    if table.first == name { first - second } else { second - first }
  })
}

fn Model.record(self, name: Str, count: Int) -> (Int, Int) {
  margins = @margins(name, count)
  (margins.sum(margin => margin.sign() + 1), margins.sum())
}

// Each name with its record, best first.
pub fn Model.ranking(self, count: Int) -> List<(Text, (Int, Int))> {
  @names
    .map(name => (name, @record(name, count)))
    .sorted_by(((_, record)) => (-record.0, -record.1))
}

pub fn Model.standings(self) -> List<Text> {
  ranking = @ranking(@rounds.size)
  ranking.map(((name, record)) => {
    place = 1 + ranking.count(other => other.1 > record)
    margins = @margins(name, @rounds.size)
    won = margins.count(margin => margin > 0)
    drawn = margins.count(margin => margin == 0)
    lost = margins.count(margin => margin < 0)
    mark = if @away.has(name) { " away" } else { "" }
    spread = margins.sum()
    "PLAYER {name} place={place} won={won} drawn={drawn} lost={lost} spread={spread}{mark}"
  })
}

// ## The sheet

// The table's line on the sheet, as README.md describes it.
fn Table.line(self, round: Int) -> Text {
  if @second == bye { return "BYE {round} {@first}" }
  status = if Set.of(@entries.values()).size > 1 {
    "disputed"
  } else if @is_ruled {
    "ruled"
  } else if @result is not none {
    "agreed"
  } else if @has_begun {
    "playing"
  } else {
    "waiting"
  }

  counted = @result.map(((first, second)) => "{first}:{second}") else "-"
  var line = "TABLE {round} {@number} {@first} {@second} {status} {counted}"
  for name in [@first, @second] {
    if @entries.get(name) is some(entry) and entry != @result {
      line.add(" {name}={entry.0}:{entry.1}")
    }
  }

  line
}

pub fn Model.lines_of(self, round: Int) -> List<Text> {
  @rounds[round].map(table => table.line(round + 1))
    + @absent_from(round).map(name => "ABSENT {round + 1} {name}")
}

pub fn Model.sheet(self) -> List<Text> {
  var lines: List<Text> = ["ROUND {@rounds.size}"]
  lines.append(@standings())
  for round in 0..@rounds.size { lines.append(@lines_of(round)) }

  lines
}
