// The lines of the results sheet, as clients see them. README.md describes them.
import ./game { Game, Score }
import ./round { Round }
import ./standings
import ./state { State }
import ./values { Name }

// The key is the start of the line, and says what it's about. It may be the whole line.
pub data Line { key: Text, value: Text }

pub fn listing(heading: Str, lines: [Line]) -> Text {
  var text = "{heading} {lines.size}\n"
  for line in lines {
    if line.value.is_empty() {
      text.add("{line.key}\n")
    } else {
      text.add("{line.key} {line.value}\n")
    }
  }

  text
}

pub fn list_players(state: State) -> Text { listing("OK", players(state)) }

// Lists the latest round if none is wanted.
pub fn list_tables(state: State, wanted: Int?) -> Text {
  number = wanted else state.round_count()
  listing("OK", tables(number, state.round(number)))
}

pub fn whole(state: State) -> List<Line> {
  heading: List<Line> = [Line { key: "ROUND", value: "{state.round_count()}" }]
  heading + players(state) + all_tables(state.all_rounds())
}

fn all_tables(rounds: [Round]) -> List<Line> {
  var lines = List<Line>()
  for at, round in rounds { lines.append(tables(at + 1, round)) }

  lines
}

pub fn players(state: State) -> List<Line> {
  player_lines(standings.after(state.names(), state.all_rounds()), state.away())
}

pub fn named_players(state: State, names: [Name]) -> List<Line> {
  lines_about(names, players(state))
}

fn lines_about(names: [Name], players: [Line]) -> List<Line> {
  names.flat_map(name => {
    key = player_key(name)
    players.filter(line => line.key == key)
  })
}

fn player_key(name: Name) -> Text { "PLAYER {name}" }

fn player_lines(all: [standings.Standing], away: [Name]) -> List<Line> {
  all.map(standing => {
    place = standings.place_of(standing, all)
    record = "won={standing.wins} drawn={standing.draws} lost={standing.losses}"
    mark = if away.has(standing.name) { " away" } else { "" }
    Line {
      key: player_key(standing.name),
      value: "place={place} {record} spread={standing.spread}{mark}",
    }
  })
}

pub fn tables(number: Int, round: Round) -> List<Line> {
  var lines = List<Line>()
  for game in round.games {
    lines.push(Line { key: "TABLE {number} {game.table}", value: describe(game) })
  }

  if round.bye is some(name) { lines.push(Line { key: "BYE {number}", value: name }) }
  for name in round.absent {
    lines.push(Line { key: "ABSENT {number} {name}", value: "" })
  }

  lines
}

// Ends with the score that counts, and then each entry that differs from it.
fn describe(game: Game) -> Text {
  counted = game.result().map(score => score_text(score)) else "-"
  var text = "{game.first} {game.second} {status(game)} {counted}"
  for (name, entry) in [(game.first, game.first_entry), (game.second, game.second_entry)] {
    if entry is some(score) and entry != game.result() { text.add(" {name}={score_text(score)}") }
  }

  text
}

fn status(game: Game) -> Str {
  if game.is_disputed() { return "disputed" }
  match game.progress {
    :waiting => "waiting"
    :playing => "playing"
    :agreed(_) => "agreed"
    :ruled(_) => "ruled"
  }
}

fn score_text(score: Score) -> Text { "{score.first}:{score.second}" }
