// The tests that a round has to pass before it's saved. They share no helpers with the code that
// makes rounds, so that one slip can't be in both.
import ./round { Round }
import ./values { Name }

// `names` has no repeats.
pub fn seats_everyone_once(round: Round, names: [Name]) -> Bool {
  var seated = round.games.flat_map(game => [game.first, game.second])
  if round.bye is some(name) { seated.push(name) }
  seated.sorted() == names.sorted()
}

// Each keeps its number, its players and who goes first, and never goes back to waiting.
pub fn keeps_begun_tables(before: Round, after: Round) -> Bool {
  before.games.size == after.games.size and every table, was in before.games {
    now = after.games[table]
    was.progress is :waiting
      or (now.progress is not :waiting and now.first == was.first and now.second == was.second)
  }
}

// Once every table has begun, the bye counts as a win.
pub fn keeps_counted_bye(before: Round, after: Round) -> Bool {
  after.bye == before.bye or before.games.any(game => game.progress is :waiting)
}
