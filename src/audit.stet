// The tests that a round has to pass before it's saved. They share no helpers with the code that
// makes rounds, so that one slip can't be in both.
import ./round { Round }
import ./values { Name }

// `names` has no repeats.
pub fn seats_everyone_once(round: Round, names: [Name]) -> Bool {
  var seated = round.games.flat_map(game => [game.first, game.second])
  if round.bye is some(name) { seated.push(name) }
  seated.sorted() == names.sorted()
}
