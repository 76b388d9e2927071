// Decides which table each game of a repair is played at.
import ./game { Game }
import ./values { Name }

// For each of `games`, returns the waiting game whose table it takes over, if any. One of a table's
// players has to stay at it, and as many tables are kept as that allows.
pub fn inherited_tables(waiting: [Game], games: [Game]) -> List<Game?> {
  claim result.size == games.size
  claim every replaced in result { replaced is not some(was) or waiting.has(was) }

  var unseated = Map<Name, Size>()
  for at, game in games {
    unseated[game.first] = at
    unseated[game.second] = at
  }

  var inherited: List<Game?> = List.filled(games.size, none), vacant = copy waiting
  loop {
    invariant inherited.size == games.size and every was in vacant { waiting.has(was) }

    choices = vacant.map(it => [it.first, it.second].filter_map(name => unseated.get(name)))

    // A table with one player left goes first, since another could take that player's game.
    next = choices.find_where(it => it.size == 1) else choices.find_last_where(it => it.size == 2)
    vacant_at = next else return inherited
    at = choices[vacant_at][0]
    inherited[at] = vacant.remove(vacant_at)
    _ = unseated.swap_remove(games[at].first)
    _ = unseated.swap_remove(games[at].second)
  }
}

pub fn lowest_free_table(games: [Game]) -> Int {
  var table = 1
  while games.any(game => game.table == table) { table += 1 }
  table
}
