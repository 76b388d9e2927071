// Ranks the players. Standings are never saved, so they can't disagree with the results.
import ./game { Game }
import ./round { Round }
import ./values { Name }

const bye_margin = 50

// `spread` is the total of the player's margins.
pub data Standing { name: Name, wins: Size = 0, draws: Size = 0, losses: Size = 0, spread: Int = 0 }

// A draw is half a win.
pub fn Standing.half_wins(self) -> Int { 2 * @wins + @draws }

pub fn Standing.is_ahead_of(self, other: Standing) -> Bool {
  if @half_wins() == other.half_wins() { return @spread > other.spread }
  @half_wins() > other.half_wins()
}

fn Standing.add_game(edit self, margin: Int) {
  if margin > 0 { @wins += 1 } else if margin < 0 { @losses += 1 } else { @draws += 1 }
  @spread += margin
}

// Returns the standings after these rounds, best first. Players who are level stay in the order of
// `names`.
pub fn after(names: [Name], rounds: [Round]) -> List<Standing> {
  claim if names.all_distinct(name => name) { is_permutation(result.map(it => it.name), names) }
  claim every standing in result { adds_up(standing, margins(standing.name, rounds)) }
  claim is_in_order(result)

  ranked(totals(names, rounds))
}

fn totals(names: [Name], rounds: [Round]) -> List<Standing> {
  claim if names.all_distinct(name => name) { result.map(it => it.name) == names }
  claim every standing in result { adds_up(standing, margins(standing.name, rounds)) }

  var by_name = Map.of(names, name => (name, Standing { name }))
  spec blank = by_name
  for done, round in rounds {
    invariant has_gained(by_name, blank, name => margins(name, rounds[..done]))

    add_round(edit by_name, round)
  }

  by_name.values()
}

fn add_round(edit by_name: Map<Name, Standing>, round: Round) {
  claim has_gained(by_name, old by_name, name => round_margins(name, round))

  for done, game in round.games {
    invariant has_gained(by_name, old by_name, name => game_margins(name, round.games[..done]))

    add_result(edit by_name, game)
  }

  add_bye_and_absences(edit by_name, round)
}

fn add_bye_and_absences(edit by_name: Map<Name, Standing>, round: Round) {
  claim has_gained(by_name, old by_name, name => unplayed_margins(name, round))

  if not round.is_finished() { return }
  if round.bye is some(name) { by_name[name].add_game(bye_margin) }
  add_absences(edit by_name, round.absent)
}

// An absence is a bye that's lost.
fn add_absences(edit by_name: Map<Name, Standing>, absent: [Name]) {
  claim has_gained(by_name, old by_name, name => absence_margins(name, absent))

  for done, absentee in absent {
    invariant has_gained(by_name, old by_name, name => absence_margins(name, absent[..done]))

    by_name[absentee].add_game(-bye_margin)
  }
}

fn add_result(edit by_name: Map<Name, Standing>, game: Game) {
  claim has_gained(by_name, old by_name, name => margin_in(name, game))

  score = game.result() else return
  by_name[game.first].add_game(score.first - score.second)
  by_name[game.second].add_game(score.second - score.first)
}

fn ranked(standings: [Standing]) -> List<Standing> {
  claim is_permutation(result, standings)
  claim is_in_order(result)

  standings.sorted_by(standing => (-standing.half_wins(), -standing.spread))
}

// Players who are level share a place.
pub fn place_of(standing: Standing, standings: [Standing]) -> Int {
  claim result == 1 + standings.count(other => outranks(other, standing))

  1 + standings.count(other => other.is_ahead_of(standing))
}

// ## What the claims mean

// A player's margin in each result that counts. Once every game of a round has a result, its bye
// adds 50 and an absence adds -50.
pub spec fn margins(name: Name, rounds: [Round]) -> [Int] {
  rounds.flat_map(round => round_margins(name, round))
}

spec fn round_margins(name: Name, round: Round) -> [Int] {
  game_margins(name, round.games) + unplayed_margins(name, round)
}

spec fn game_margins(name: Name, games: [Game]) -> [Int] {
  games.flat_map(game => margin_in(name, game))
}

spec fn margin_in(name: Name, game: Game) -> [Int] {
  match game.progress {
    :agreed(score) | :ruled(score) if game.first == name => [score.first - score.second]
    :agreed(score) | :ruled(score) if game.second == name => [score.second - score.first]
    else => []
  }
}

spec fn unplayed_margins(name: Name, round: Round) -> [Int] {
  is_finished = every game in round.games { game.progress is :agreed(_) | :ruled(_) }
  if is_finished {
    bye_margins(name, round) + absence_margins(name, round.absent)
  } else {
    []
  }
}

spec fn bye_margins(name: Name, round: Round) -> [Int] {
  if round.bye == name { [50] } else { [] }
}

spec fn absence_margins(name: Name, absent: [Name]) -> [Int] {
  absent.flat_map(absentee => if absentee == name { [-50] } else { [] })
}

pub spec fn adds_up(standing: Standing, margins: [Int]) -> Bool {
  standing.wins == margins.count(margin => margin > 0)
    and standing.draws == margins.count(margin => margin == 0)
    and standing.losses == margins.count(margin => margin < 0)
    and standing.spread == margins.sum()
}

// Whether the same players are in the same order, each with the margins of `gain` added.
spec fn has_gained(
  now: Map<Name, Standing>,
  was: Map<Name, Standing>,
  gain: fn(Name) -> [Int],
) -> Bool {
  now.size == was.size and every at, entry in was.entry_list() {
    later = now.entry_list()[at]
    later.key == entry.key
      and later.value.name == entry.value.name
      and later.value.wins == entry.value.wins + gain(entry.key).count(margin => margin > 0)
      and later.value.draws == entry.value.draws + gain(entry.key).count(margin => margin == 0)
      and later.value.losses == entry.value.losses + gain(entry.key).count(margin => margin < 0)
      and later.value.spread == entry.value.spread + gain(entry.key).sum()
  }
}

// Whether `one` has more wins, or as many and a larger spread. A draw is half a win.
spec fn outranks(one: Standing, other: Standing) -> Bool {
  lead = 2 * (one.wins - other.wins) + one.draws - other.draws
  lead > 0 or (lead == 0 and one.spread > other.spread)
}

spec fn is_in_order(standings: [Standing]) -> Bool {
  every below in 0..standings.size {
    every above in 0..below { not outranks(standings[below], standings[above]) }
  }
}

// A better record always gets a better place, and only a better record does.
pub proof fn places_follow_records(one: Standing, other: Standing, standings: [Standing]) {
  require standings.has(one) and standings.has(other)
  claim (place_of(one, standings) < place_of(other, standings)) == outranks(one, other)
}
