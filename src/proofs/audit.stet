// The lemmas for taking back a start, and for repairs around a bye that counts.
part of audit

// The players at the waiting tables are even in number, so none of them needs the bye.
pub proof fn waiting_players_pair_off(round: Round, names: [Name], free: [Name]) {
  require is_complete(round, names) and free.all_distinct(name => name)
  require every name: Name {
    free.has(name)
      == (names.has(name)
        and not round.absent.has(name)
        and not round.has_begun_for(name)
        and round.bye != name)
  }

  claim free.size % 2 == 0

  waiting = round.games.filter(game => not game.has_begun())
  begun = round.games.filter(game => game.has_begun())
  seated = waiting.map(game => game.first) + waiting.map(game => game.second)
  prove every name: Name { seated.count_of(name) == seats(waiting, none, name) }
  prove every name: Name {
    seats(waiting, none, name) + seats(begun, none, name) == seats(round.games, none, name)
  } by {
    seats_are_waiting_or_begun(round.games, name)
  }

  prove every name: Name { (seats(begun, none, name) > 0) == round.has_begun_for(name) }
  prove every name: Name { round.absent.has(name) == (round.absent.count_of(name) > 0) }
  prove every name: Name {
    seats(waiting, none, name) >= 0 and seats(begun, none, name) >= 0
  }

  prove every name: Name {
    seats(waiting, none, name)
        + seats(begun, none, name)
        + Int(round.bye == name)
        + round.absent.count_of(name)
      == Int(names.has(name))
  }

  prove every name: Name { free.count_of(name) == Int(free.has(name)) }
  prove every name: Name { free.count_of(name) == seated.count_of(name) }
  prove is_permutation(free, seated)
}

proof fn seats_are_waiting_or_begun(games: [Game], name: Name) {
  claim seats(games, none, name)
    == seats(games.filter(game => not game.has_begun()), none, name)
      + seats(games.filter(game => game.has_begun()), none, name)

  if not games.is_empty() { seats_are_waiting_or_begun(games[..games.size - 1], name) }
}

// Two names pick out at most one game.
pub proof fn names_one_game(games: [Game], one: Name, other: Name) {
  claim if seats(games, none, one) <= 1 {
    every later, game in games {
      every earlier in 0..later {
        not (has_both(game, one, other) and has_both(games[earlier], one, other))
      }
    }
  }

  if not games.is_empty() { names_one_game(games[..games.size - 1], one, other) }
}

// What holds of taking back a start still holds after its repair.
pub proof fn repair_keeps_unstart(
  before: Round,
  between: Round,
  after: Round,
  one: Name,
  other: Name,
) {
  require has_same_play(between.games, after.games)
  require has_every_score(before, between)
  require every was in before.games { has_both(was, one, other) or between.games.has(was) }
  require every now in between.games { now.progress is :waiting or before.games.has(now) }
  claim has_every_score(before, after)
  claim keeps_begun_tables(before, after, (one, other))
  claim is_within_rights(:director, before, after)
}
