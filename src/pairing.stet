// Decides who plays whom. Every possible table has a cost, and the cheapest set of tables wins.
import ./audit
import ./cost { Cost }
import ./game { Game }
import ./matching
import ./pairs { is_pairing }
import ./round { Round }
import ./standings
import ./values { Caller, Name }

type Turn = first | second

// What the earlier rounds say about one player.
type Entrant {
  name: Name,
  rank: Size,  // From 0, with no ties.
  half_wins: Int,
  meetings: Map<Name, Int> = Map(),
  byes: Size = 0,
  extra_firsts: Int = 0,  // How many more times they've gone first than second.
  went_second_last: Bool = false,
}

// Returns the players, best first.
fn entrants_after(names: [Name], earlier: [Round]) -> List<Entrant> {
  claim if names.all_distinct(name => name) { is_permutation(result.map(it => it.name), names) }

  ranking = standings.after(names, earlier)
  var by_name = Map<Name, Entrant>()
  for rank, standing in ranking {
    invariant if ranking.all_distinct(it => it.name) {
      lists(by_name, ranking[..rank].map(it => it.name))
    }

    by_name[standing.name] = Entrant { name: standing.name, rank, half_wins: standing.half_wins() }
  }

  for round in earlier {
    if round.bye is some(name) { by_name[name].byes += 1 }
    for game in round.games {
      by_name[game.first].add_game(game.second, :first)
      by_name[game.second].add_game(game.first, :second)
    }
  }

  prove if ranking.all_distinct(it => it.name) {
    by_name.values().map(it => it.name) == ranking.map(it => it.name)
  }

  by_name.values()
}

// Those who are to be paired. Their ranks still count everyone.
fn entrants_among(names: [Name], earlier: [Round], is_free: fn(Name) -> Bool) -> List<Entrant> {
  claim if names.all_distinct(name => name) {
    result.all_distinct(it => it.name) and every name: Name {
      result.any(it => it.name == name) == (names.has(name) and is_free(name))
    }
  }

  entrants_after(names, earlier).filter(entrant => is_free(entrant.name))
}

// Whether it has just these players, in this order.
spec fn lists(by_name: Map<Name, Entrant>, names: [Name]) -> Bool {
  by_name.size == names.size and every at, entry in by_name.entry_list() {
    entry.key == names[at] and entry.value.name == names[at]
  }
}

fn Entrant.add_game(edit self, opponent: Name, turn: Turn) {
  @meetings.increment(opponent)
  @extra_firsts += if turn is :first { 1 } else { -1 }
  @went_second_last = turn is :second
}

// ## Who goes first

// In a dead heat, that's `higher`.
fn goes_first(higher: Entrant, lower: Entrant) -> Bool {
  // A player never goes first against someone who is owed it more.
  claim if result {
    higher.extra_firsts <= lower.extra_firsts
  } else {
    lower.extra_firsts <= higher.extra_firsts
  }

  if higher.extra_firsts == lower.extra_firsts {
    return higher.went_second_last or not lower.went_second_last
  }

  higher.extra_firsts < lower.extra_firsts
}

fn new_game(higher: Entrant, lower: Entrant) -> Game {
  if goes_first(higher, lower) {
    Game(higher.name, lower.name)
  } else {
    Game(lower.name, higher.name)
  }
}

// ## Costs

fn table_cost(higher: Entrant, lower: Entrant, is_new: Bool) -> Cost {
  claim result.bye_half_wins == 0 and not result.is_new_bye and result.ranks_below_bye == 0

  turn = if goes_first(higher, lower) { 1 } else { -1 }
  Cost {
    earlier_meetings: higher.meetings.get(lower.name) else 0,
    win_gap: (higher.half_wins - lower.half_wins).pow(2),
    is_new_table: is_new,
    uneven_firsts: (higher.extra_firsts + turn).pow(2) + (lower.extra_firsts - turn).pow(2),
    rank_gap: (higher.rank - lower.rank).pow(2),
  }
}

fn bye_cost(entrant: Entrant, last_rank: Size, is_new: Bool) -> Cost {
  Cost {
    earlier_byes: entrant.byes,
    bye_half_wins: entrant.half_wins,
    is_new_bye: is_new,
    ranks_below_bye: last_rank - entrant.rank,
    uneven_firsts: entrant.extra_firsts.pow(2),
  }
}

// Returns the position of each entrant's partner. If their number is odd, the position after the
// last stands for the bye. In a repair, `former` has the partners that they have now.
fn best_partners(entrants: [Entrant], former: [Size?] = []) -> List<Size> {
  claim result.size == entrants.size + entrants.size % 2 and is_pairing(result)

  count = entrants.size.round_up(2)
  var weights = List.filled(count * count, i128(0))
  for low in 0..count {
    for high in 0..low {
      is_new = former.is_empty() or former[high] != low
      cost = match entrants.get(low) {
        some(lower) => table_cost(entrants[high], lower, is_new)
        none => bye_cost(entrants[high], entrants[low - 1].rank, is_new)
      }

      weight = cost.weight()
      weights[high * count + low] = weight
      weights[low * count + high] = weight
    }
  }

  matching.cheapest(count, weights)
}

// Returns the best games for these entrants, with the leaders' first, and who has the bye.
fn best_games(entrants: [Entrant], former: [Size?] = []) -> (List<Game>, Name?) {
  claim every game in result.0 { not game.has_begun() }
  claim entrants.size % 2 == 1 or result.1 is none
  claim if entrants.all_distinct(it => it.name) {
    every name: Name {
      audit.seats(result.0, result.1, name) == Int(entrants.any(it => it.name == name))
    }
  }

  var games = List<Game>(), bye: Name? = none
  partners = best_partners(entrants, former)
  for high, low in partners {
    invariant if entrants.all_distinct(it => it.name) {
      every at, entrant in entrants {
        audit.seats(games, bye, entrant.name) == Int(min(at, partners[at]) < high)
      }
    }

    invariant every name: Name {
      audit.seats(games, bye, name) == 0 or entrants.any(it => it.name == name)
    }

    invariant bye is none or (entrants.size < partners.size and partners[entrants.size] < high)

    if low < high { continue }
    match entrants.get(low) {
      some(lower) => games.push(new_game(entrants[high], lower))
      none => bye = entrants[high].name
    }
  }

  (games, bye)
}

// ## Rounds

// Pairs the round that follows `earlier`. The leaders get the first tables.
pub fn next_round(names: [Name], earlier: [Round], absent: [Name] = []) -> Round {
  claim result.absent == absent
  claim every game in result.games { not game.has_begun() }
  claim every caller: Caller { audit.is_within_rights(caller, none, result) }
  claim if audit.is_part_of(absent, names) { audit.is_complete(result, names) }

  (games, bye) = best_games(entrants_among(names, earlier, name => not absent.has(name)))

  Round(games, bye, absent)
}

// Brings `round` into line with the results in `earlier`, and with who is now absent, unless it's
// finished. Its waiting tables and its bye become as good as they can be in byes, rematches and
// wins, and as few of them change as that allows.
pub fn repair(edit round: Round, names: [Name], earlier: [Round], absent: [Name]) {
  claim audit.has_same_play(old round.games, round.games)
  claim if (old round).is_finished() { round == old round } else { round.absent == absent }
  claim every caller: Caller { audit.is_within_rights(caller, old round, round) }
  claim if audit.is_complete(old round, names)
      and audit.is_part_of(absent, names)
      and every name in absent {
        (old round.absent).has(name) or not (old round).is_final_for(name)
      } {
    audit.is_complete(round, names)
  }

  if round.is_finished() { return }
  entrants =
    entrants_among(names, earlier, name => not absent.has(name) and not round.has_begun_for(name))
  (games, bye) = best_games(entrants, entrants.map(it => partner_in(round, entrants, it.name)))

  // These steps are for the last claim. It counts a player's absences, begun games and new seats,
  // and needs just one of the three. First, a player who is now absent is counted once for that.
  prove if absent.all_distinct(name => name) {
    every name: Name { absent.count_of(name) == Int(absent.has(name)) }
  }

  // A player is in no more begun games than games, which is at most one.
  spec begun = round.games.filter(game => game.has_begun())
  prove every name: Name {
    audit.seats(begun, none, name) <= audit.seats(round.games, none, name)
  }

  // Those who are in a begun game are just those who were left out of `entrants` for it.
  prove every name: Name {
    (audit.seats(begun, none, name) > 0) == round.has_begun_for(name)
  }

  // A player who was already absent has no begun game, so isn't counted for both.
  prove if audit.is_complete(round, names) {
    every name in round.absent {
      audit.seats(round.games, round.bye, name) == 0 and not round.has_begun_for(name)
    }
  }

  round.reseat(games, bye, absent)
}

// The position in `entrants` of a player's opponent, or the one after the last for the bye.
fn partner_in(round: Round, entrants: [Entrant], name: Name) -> Size? {
  if round.bye == name { return entrants.size }
  game = try round.games.first_where(game => game.has(name))
  entrants.find_where(other => game.is_between(name, other.name))
}
