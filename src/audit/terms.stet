// What the claims about a round mean. None of this runs.
part of audit

// ## Who sits where

// How many of these games a player is in, plus 1 if they have the bye.
pub spec fn seats(games: [Game], bye: Name?, name: Name) -> Int {
  games.count(game => game.first == name)
    + games.count(game => game.second == name)
    + Int(bye == name)
}

// How many opponents, byes and absences a player has in the round.
pub spec fn parts(round: Round, name: Name) -> Int {
  seats(round.games, round.bye, name) + round.absent.count_of(name)
}

// Each of `names` has exactly one opponent, the bye or an absence, and nobody else has any.
pub spec fn is_complete(round: Round, names: [Name]) -> Bool {
  every name: Name { parts(round, name) == Int(names.has(name)) }
}

// Neither has repeats, and each of `some_names` is one of `names`.
pub spec fn is_part_of(some_names: [Name], names: [Name]) -> Bool {
  names.all_distinct(name => name)
    and some_names.all_distinct(name => name)
    and every name in some_names { names.has(name) }
}

// The same players are absent, and the same ones have a game or the bye.
pub spec fn has_same_seats(before: Round, after: Round) -> Bool {
  after.absent == before.absent and every name: Name {
    seats(after.games, after.bye, name) == seats(before.games, before.bye, name)
  }
}

spec fn has_both(game: Game, one: Name, other: Name) -> Bool {
  (game.first, game.second) == (one, other) or (game.first, game.second) == (other, one)
}

// ## What a change leaves alone

// The games that have begun are just the same, with their tables, entries and results.
pub spec fn has_same_play(before: [Game], after: [Game]) -> Bool {
  (every was in before { was.progress is :waiting or after.has(was) })
    and every now in after { now.progress is :waiting or before.has(now) }
}

// Whether nothing has changed that a repair has to leave alone.
pub spec fn is_repair_of(before: Round, after: Round, names: [Name]) -> Bool {
  has_same_play(before.games, after.games)
    and keeps_what_counts(before, after)
    and (every caller: Caller { is_within_rights(caller, before, after) })
    and if names.all_distinct(name => name) and is_complete(before, names) {
      is_complete(after, names)
    }
}

// Each game that has a result or an entry is just the same.
pub spec fn has_every_score(before: Round, after: Round) -> Bool {
  every was in before.games { is_unscored(was) or after.games.has(was) }
}

// ## What a command has done

pub spec fn has_begun(round: Round, one: Name, other: Name) -> Bool {
  any game in round.games { has_both(game, one, other) and game.progress is not :waiting }
}

// The games that have begun are just the same, except that the one between these two no longer has.
pub spec fn has_taken_back(before: Round, after: Round, one: Name, other: Name) -> Bool {
  (every was in before.games {
    was.progress is :waiting or has_both(was, one, other) or after.games.has(was)
  })
    and every now in after.games {
      now.progress is :waiting or (before.games.has(now) and not has_both(now, one, other))
    }
}

// Whether the report now stands as the director's ruling or as its sender's entry, with each
// player's points under their own name.
pub spec fn has_recorded(round: Round, caller: Caller, report: Report) -> Bool {
  any game in round.games {
    recorded = match caller {
      :director => if game.progress is :ruled(score) { some(score) } else { none }
      :player(name) => entry_of(name, game)
    }

    recorded is some(score)
      and has_points(game, score, report.one, report.one_points)
      and has_points(game, score, report.other, report.other_points)
  }
}

spec fn has_points(game: Game, score: Score, name: Name, points: Int) -> Bool {
  (game.first == name and score.first == points) or (game.second == name and score.second == points)
}

// The only change is that this player's entry has gone, unless it's the result.
pub spec fn has_withdrawn(before: Round, after: Round, name: Name) -> Bool {
  after.bye == before.bye
    and after.absent == before.absent
    and after.games.size == before.games.size
    and every at, was in before.games {
      now = after.games[at]
      now.table == was.table
        and now.first == was.first
        and now.second == was.second
        and now.progress == was.progress
        and now.first_entry == entry_left(was, was.first, name)
        and now.second_entry == entry_left(was, was.second, name)
    }
}

spec fn entry_left(game: Game, owner: Name, withdrawn: Name) -> Score? {
  entry = entry_of(owner, game)
  if owner == withdrawn and is_pending(entry, game) { none } else { entry }
}

// ## Which requests are fair

// Whether these two have a game in the round that `caller` is entitled to score.
pub spec fn may_score(round: Round, caller: Caller, one: Name, other: Name) -> Bool {
  is_player = caller == :player(one) or caller == :player(other)
  (any game in round.games { has_both(game, one, other) }) and every game in round.games {
    if has_both(game, one, other) {
      caller is :director or (is_player and game.progress is not :ruled(_))
    }
  }
}

// Whether these two have a game in the round that has no result and no entry.
pub spec fn may_unstart(round: Round, one: Name, other: Name) -> Bool {
  (any game in round.games { has_both(game, one, other) })
    and every game in round.games { not has_both(game, one, other) or is_unscored(game) }
}

// Whether the round isn't finished, and none of these players has begun to play in it.
pub spec fn may_move(round: Round, named: [Name]) -> Bool {
  not is_finished(round) and every game in round.games {
    game.progress is :waiting or not (named.has(game.first) or named.has(game.second))
  }
}
