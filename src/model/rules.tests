// A model of the tournament, written from README.md and NOTES.md. It shares no code with the
// server, so that one slip can't be in both. It counts rounds, and the games in each, from 0.

pub const bye = "(bye)"

pub data Table {
  first: Text,
  second: Text,  // This is `bye` for the bye.
  number: Int = 0,
  has_begun: Bool = false,
  entries: Map<Text, (Int, Int)> = Map(),
  result: (Int, Int)? = none,
  is_ruled: Bool = false,
}

pub fn Table.has(self, name: Str) -> Bool { @first == name or @second == name }

pub fn games_of(round: [Table]) -> List<Table> { round.filter(table => table.second != bye) }

// Its bye and absences count only from then.
pub fn is_finished(round: [Table]) -> Bool {
  round.all(it => it.result is not none or it.second == bye)
}

// A player who is at none of a round's tables is absent from it.
pub data Model { names: List<Text>, rounds: List<List<Table>> = [], away: Set<Text> = Set() }

pub fn Model.absent_from(self, round: Int) -> List<Text> {
  seated = Set.of(@rounds[round].flat_map(table => [table.first, table.second]))
  @names.filter(name => not seated.has(name))
}

// ## Commands

// Returns whether the score is accepted. `by` is none for the director.
pub fn Table.enter(edit self, by: Text?, score: (Int, Int)) -> Bool {
  if by is some(name) {
    if @is_ruled or not @has(name) { return false }
    @entries[name] = score
    if @entries.values() == [score, score] { @result = score }
  } else {
    @is_ruled = true
    @entries.clear()
    @result = score
  }

  @has_begun = true
  true
}

// Why the director's AWAY or BACK is refused, if it is.
pub fn Model.refusal(self, is_away: Bool, number: Int, named: [Text]) -> Text? {
  if number < 1 or not (0 <= number - @rounds.size <= 1) { return "not_next" }
  if named.any(name => not @names.has(name)) { return "no_player" }
  round = try @rounds.get(number - 1)
  for name in named {
    is_final = match round.first_where(table => table.has(name)) {
      none => not is_away and is_finished(round)
      some(table) if table.second == bye => is_away and is_finished(round)
      some(table) => is_away and table.has_begun
    }

    if is_final { return "begun" }
  }

  staying = @names.count(name => not named.has(name) and round.any(table => table.has(name)))
  if is_away and staying < 2 { "too_few" } else { none }
}

// ## Standings

// The margins of a player's results in the first `count` rounds.
fn Model.margins(self, name: Str, count: Int) -> List<Int> {
  @rounds[..count].filter_map(round => {
    table = round.first_where(table => table.has(name))
      else return if is_finished(round) { some(-50) } else { none }
    if table.second == bye {
      return if is_finished(round) { some(50) } else { none }
    }

    (first, second) = try table.result
    if table.first == name { first - second } else { second - first }
  })
}

fn Model.record(self, name: Str, count: Int) -> (Int, Int) {
  margins = @margins(name, count)
  (margins.sum(margin => margin.sign() + 1), margins.sum())
}

// Each name with its record, best first.
pub fn Model.ranking(self, count: Int) -> List<(Text, (Int, Int))> {
  @names
    .map(name => (name, @record(name, count)))
    .sorted_by(((_, record)) => (-record.0, -record.1))
}

pub fn Model.standings(self) -> List<Text> {
  ranking = @ranking(@rounds.size)
  ranking.map(((name, record)) => {
    place = 1 + ranking.count(other => other.1 > record)
    margins = @margins(name, @rounds.size)
    won = margins.count(margin => margin > 0)
    drawn = margins.count(margin => margin == 0)
    lost = margins.count(margin => margin < 0)
    mark = if @away.has(name) { " away" } else { "" }
    "{name} place={place} won={won} drawn={drawn} lost={lost} spread={margins.sum()}{mark}"
  })
}

// ## The sheet

// The table's line on the sheet, as README.md describes it.
pub fn Table.line(self, round: Int) -> Text {
  if @second == bye { return "BYE {round} {@first}" }
  status = if Set.of(@entries.values()).size > 1 {
    "disputed"
  } else if @is_ruled {
    "ruled"
  } else if @result is not none {
    "agreed"
  } else if @has_begun {
    "playing"
  } else {
    "waiting"
  }

  counted = @result.map(((first, second)) => "{first}:{second}") else "-"
  var line = "TABLE {round} {@number} {@first} {@second} {status} {counted}"
  for name in [@first, @second] {
    if @entries.get(name) is some(entry) and entry != @result {
      line.add(" {name}={entry.0}:{entry.1}")
    }
  }

  line
}

pub fn Model.lines_of(self, round: Int) -> List<Text> {
  @rounds[round].map(table => table.line(round + 1))
    + @absent_from(round).map(name => "ABSENT {round + 1} {name}")
}

pub fn Model.sheet(self) -> List<Text> {
  var lines: List<Text> = ["ROUND {@rounds.size}"]
  lines.append(@standings().map(line => "PLAYER {line}"))
  for round in 0..@rounds.size { lines.append(@lines_of(round)) }

  lines
}
