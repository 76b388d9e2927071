// Judges the server's pairings and repairs. Several can be equally good, so the model doesn't make
// its own.
import ../matching
import ./rules { bye, games_of, Model, Table }

// Checks the server's tables for the latest round, and then adopts them in place of the model's.
pub fn check_pairing(edit model: Model, now: [Table], absent: [Text]) {
  latest = model.latest()
  was = copy model.rounds[latest]
  present = model.names.filter(name => not absent.has(name))
  everyone = if present.size % 2 == 1 { present + [bye] } else { present }
  expect now.flat_map(table => [table.first, table.second]).sorted() == everyone.sorted()

  var adopted = copy now
  for table in was {
    if now.find_where(other => same_players(table, other)) is some(at) {
      expect now[at].first == table.first and now[at].number == table.number
      adopted[at] = table
    } else {
      expect not table.has_begun
    }
  }

  check_numbers(games_of(now), games_of(was))

  history = model.history()
  open = adopted.filter(table => not table.has_begun)
  free = everyone.filter(name => open.any(table => table.has(name)))
  rivals = if free.size <= 10 { all_pairings(free) } else { [history.best_pairing(free, was)] }
  expect history.faults(open, was) == rivals.map(tables => history.faults(tables, was)).min()

  games = games_of(open)
  for table in games {
    (first, second) = (history.turn(table.first), history.turn(table.second))
    expect first.0 <= second.0
    expect first < second or was.any(other => same_players(table, other))
  }

  leaders = games.map(it => min(history.players[it.first].rank, history.players[it.second].rank))
  expect leaders.is_sorted() or not was.is_empty()
  model.rounds[latest] = adopted
}

// Tables close or open only as the count of games changes. One player stays at each that remains,
// and a new one takes the lowest free number.
fn check_numbers(now: [Table], was: [Table]) {
  kept = now.filter(table => was.any(other => other.number == table.number))
  expect kept.size == min(now.size, was.size)
  for table in kept {
    expect was.any(
      it => it.number == table.number and (it.has(table.first) or it.has(table.second))
    )
  }

  numbers = kept.map(table => table.number)
  free = List.filled_by(now.size, at => at + 1).filter(number => not numbers.has(number))
  expect now.map(table => table.number) == (numbers + free[..now.size - kept.size]).sorted()
}

fn same_players(one: Table, other: Table) -> Bool { one.has(other.first) and one.has(other.second) }

// ## Faults

// What the rounds before the latest say about one player.
data Past {
  rank: Int,
  half_wins: Int,
  opponents: List<Text> = [],
  extra_firsts: Int = 0,
  went_second_last: Bool = false,
}

type History { players: Map<Text, Past> }

fn Model.history(self) -> History {
  count = @latest()
  var players = Map<Text, Past>()
  for rank, (name, record) in @ranking(count) { players[name] = Past { rank, half_wins: record.0 } }

  for table in @rounds[..count].flat_map(round => round) {
    players[table.first].opponents.push(table.second)
    if table.second == bye { continue }
    players[table.second].opponents.push(table.first)
    players[table.first].extra_firsts += 1
    players[table.second].extra_firsts -= 1
    players[table.first].went_second_last = false
    players[table.second].went_second_last = true
  }

  History { players }
}

// The lower of two players' turns goes first.
fn History.turn(self, name: Str) -> (Int, Bool, Int) {
  past = @players[name]
  (past.extra_firsts, not past.went_second_last, past.rank)
}

// How badly a table does on each of README.md's nine points.
fn History.faults_at(self, first: Str, second: Str, is_new: Bool) -> [Int; 9] {
  one = @players[first]
  repeats = one.opponents.count(opponent => opponent == second)
  other = @players.get(second)
    else return [repeats, 0, one.half_wins, 0, 0, Int(is_new), @players.size - one.rank, 0, 0]
  win_gap = (one.half_wins - other.half_wins).pow(2)

  // The further apart two players are on firsts, the more their game evens those out.
  likeness = -(one.extra_firsts - other.extra_firsts).abs()
  [0, repeats, 0, win_gap, Int(is_new), 0, 0, likeness, (one.rank - other.rank).pow(2)]
}

// The totals for these tables. `was` is what they replace.
fn History.faults(self, tables: [Table], was: [Table]) -> List<Int> {
  var totals = List.filled(9, 0)
  for table in tables {
    is_new = not was.any(other => same_players(table, other))
    for point, fault in @faults_at(table.first, table.second, is_new) { totals[point] += fault }
  }

  totals
}

// ## Rivals

// The bye, if any, is the last of `names`.
fn all_pairings(names: [Text]) -> List<List<Table>> {
  first = names.first() else return [[]]
  var found = List<List<Table>>()
  for second in names[1..] {
    for rest in all_pairings(names[1..].filter(name => name != second)) {
      found.push([Table { first, second }] + rest)
    }
  }

  found
}

// A field of more than 10 has too many pairings to try. So this asks `matching`, which has tests of
// its own, with weights that are scaled to the faults in hand.
fn History.best_pairing(self, names: [Text], was: [Table]) -> List<Table> {
  size = names.size
  former = Map.of_pairs(was.flat_map(it => [(it.first, it.second), (it.second, it.first)]))
  edges = List.filled_by(size * size, edge => {
    (one, other) = (min(edge / size, edge % size), max(edge / size, edge % size))
    if one == other { return [0; 9] }
    @faults_at(names[one], names[other], former.get(names[one]) != names[other])
  })

  var weights = List.filled(edges.size, i128(0))
  for point in 0..9 {
    faults = edges.map(edge => edge[point])
    (least, most) = (faults.min() else 0, faults.max() else 0)
    room = size / 2 * (most - least) + 1
    for edge, fault in faults { weights[edge] = weights[edge] * room + (fault - least) }
  }

  var tables = List<Table>()
  for one, other in matching.cheapest(size, weights) {
    if one < other {
      tables.push(Table { first: names[one], second: names[other] })
    }
  }

  tables
}
