// Ranks the players. Standings are never saved, so they can't disagree with the results.
import ./round { Round }
import ./values { Name }

const bye_margin = 50

// `spread` is the total of the player's margins.
pub data Standing { name: Name, wins: Size = 0, draws: Size = 0, losses: Size = 0, spread: Int = 0 }

// A draw is half a win.
pub fn Standing.half_wins(self) -> Int { 2 * @wins + @draws }

pub fn Standing.is_ahead_of(self, other: Standing) -> Bool {
  if @half_wins() == other.half_wins() { return @spread > other.spread }
  @half_wins() > other.half_wins()
}

fn Standing.add_game(edit self, margin: Int) {
  if margin > 0 { @wins += 1 } else if margin < 0 { @losses += 1 } else { @draws += 1 }
  @spread += margin
}

// Returns the standings after these rounds, best first. Players who are level stay in the order of
// `names`.
pub fn after(names: [Name], rounds: [Round]) -> List<Standing> { ranked(totals(names, rounds)) }

fn totals(names: [Name], rounds: [Round]) -> List<Standing> {
  var by_name = Map.of(names, name => (name, Standing { name }))
  for round in rounds {
    for game in round.games {
      score = game.result() else continue
      by_name[game.first].add_game(score.first - score.second)
      by_name[game.second].add_game(score.second - score.first)
    }

    if round.bye is some(name) and round.is_settled() { by_name[name].add_game(bye_margin) }
  }

  by_name.values()
}

fn ranked(standings: [Standing]) -> List<Standing> {
  claim is_permutation(result, standings)

  // Nobody is listed above a player with more wins, or with as many wins and a larger spread.
  claim every below in 0..result.size {
    every above in 0..below {
      spec lead =
        2 * (result[above].wins - result[below].wins) + result[above].draws - result[below].draws
      lead > 0 or (lead == 0 and result[above].spread >= result[below].spread)
    }
  }

  standings.sorted_by(standing => (-standing.half_wins(), -standing.spread))
}

// Players who are level share a place.
pub fn place_of(standing: Standing, standings: [Standing]) -> Int {
  1 + standings.count(other => other.is_ahead_of(standing))
}
