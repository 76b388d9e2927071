// The tests that a round has to pass before it's saved, and the terms that claims about rounds use.
// They share no helpers with the code that makes rounds, so that one slip can't be in both.
part proofs/audit

import ./game { Game, Progress, Score }
import ./round { Round }
import ./values { Caller, Name, Report }

// How many of these games a player is in, plus 1 if they have the bye.
pub spec fn seats(games: [Game], bye: Name?, name: Name) -> Int {
  games.count(game => game.first == name)
    + games.count(game => game.second == name)
    + Int(bye == name)
}

// How many opponents, byes and absences a player has in the round.
pub spec fn parts(round: Round, name: Name) -> Int {
  seats(round.games, round.bye, name) + round.absent.count_of(name)
}

// Each of `names` has exactly one opponent, the bye or an absence, and nobody else has any.
pub spec fn is_complete(round: Round, names: [Name]) -> Bool {
  every name: Name { parts(round, name) == Int(names.has(name)) }
}

// Neither has repeats, and each of `some_names` is one of `names`.
pub spec fn is_part_of(some_names: [Name], names: [Name]) -> Bool {
  names.all_distinct(name => name)
    and some_names.all_distinct(name => name)
    and every name in some_names { names.has(name) }
}

pub proof fn absentees_are_players(round: Round, names: [Name]) {
  claim if names.all_distinct(name => name) and is_complete(round, names) {
    is_part_of(round.absent, names)
  }
}

// The same players are absent, and the same ones have a game or the bye.
pub spec fn has_same_seats(before: Round, after: Round) -> Bool {
  after.absent == before.absent and every name: Name {
    seats(after.games, after.bye, name) == seats(before.games, before.bye, name)
  }
}

// The games that have begun are just the same, with their tables, entries and results.
pub spec fn has_same_play(before: [Game], after: [Game]) -> Bool {
  (every was in before { was.progress is :waiting or after.has(was) })
    and every now in after { now.progress is :waiting or before.has(now) }
}

// Whether nothing has changed that a repair has to leave alone.
pub spec fn is_repair_of(before: Round, after: Round, names: [Name]) -> Bool {
  has_same_play(before.games, after.games)
    and keeps_what_counts(before, after)
    and (every caller: Caller { is_within_rights(caller, before, after) })
    and if names.all_distinct(name => name) and is_complete(before, names) {
      is_complete(after, names)
    }
}

// `names` has no repeats.
pub fn seats_everyone_once(round: Round, names: [Name]) -> Bool {
  claim if names.all_distinct(name => name) { result == is_complete(round, names) }

  var seated = round.games.map(game => game.first) + round.games.map(game => game.second)
  if round.bye is some(name) { seated.push(name) }
  seated.extend(round.absent)
  prove every name: Name { seated.count_of(name) == parts(round, name) }
  prove if names.all_distinct(name => name) {
    every name: Name { names.count_of(name) == Int(names.has(name)) }
  }

  prove (seated.sorted() == names.sorted()) == is_permutation(seated, names)
  seated.sorted() == names.sorted()
}

// Each keeps its number, its players and who goes first, and never goes back to waiting. The
// exception is the game whose players are `unstarted`, so long as it has no result and no entry.
pub fn keeps_begun_tables(before: Round, after: Round, unstarted: (Name, Name)?) -> Bool {
  before.games.all(was => {
    is_named = unstarted == (was.first, was.second) or unstarted == (was.second, was.first)
    was.progress is :waiting or (is_named and is_unscored(was)) or after.games.any(now => {
      now.table == was.table
        and now.progress is not :waiting
        and now.first == was.first
        and now.second == was.second
    })
  })
}

fn is_unscored(game: Game) -> Bool {
  game.progress is :waiting | :playing and game.first_entry is none and game.second_entry is none
}

fn is_finished(round: Round) -> Bool {
  round.games.all(game => game.progress is :agreed(_) | :ruled(_))
}

// A finished round stays finished, and keeps its bye and its absences.
pub fn keeps_what_counts(before: Round, after: Round) -> Bool {
  not is_finished(before)
    or (is_finished(after)
      and after.bye == before.bye
      and before.absent.all(name => after.absent.has(name)))
}

// ## Who may do what

// `before` is none for a round that has just been paired.
pub fn is_within_rights(caller: Caller, before: Round?, after: Round) -> Bool {
  after.games.all(now => {
    was = before?.games.first_where(game => game.table == now.table)
    may_progress(caller, was?.progress else :waiting, now)
      and may_write(caller, now.first, entry_of(now.first, was), now.first_entry)
      and may_write(caller, now.second, entry_of(now.second, was), now.second_entry)
  })
}

// Play is begun by someone at the table or the director, and only the director takes that back. A
// result is set or changed only by the director, or by both entries where the director hasn't
// ruled, and is never erased.
fn may_progress(caller: Caller, was: Progress, now: Game) -> Bool {
  is_at_table = caller == :player(now.first) or caller == :player(now.second)
  now.progress == was or match now.progress {
    :waiting => was is :playing and caller is :director
    :playing => was is :waiting and (is_at_table or caller is :director)
    :agreed(score) => was is not :ruled(_)
      and is_at_table
      and now.first_entry == score
      and now.second_entry == score
    :ruled(_) => caller is :director
  }
}

fn entry_of(name: Name, table: Game?) -> Score? {
  game = try table
  if game.first == name {
    game.first_entry
  } else if game.second == name {
    game.second_entry
  } else {
    none
  }
}

// Only its owner writes an entry. The director can clear it.
fn may_write(caller: Caller, owner: Name, was: Score?, now: Score?) -> Bool {
  now == was or caller == :player(owner) or (caller is :director and now is none)
}

// Whether each entry of this player's is already its game's result. Such an entry can't help to
// change that, since a new result needs both entries to equal it.
pub fn has_no_pending_entry(round: Round, name: Name) -> Bool {
  round.games.all(game => not is_pending(entry_of(name, game), game))
}

fn is_pending(entry: Score?, game: Game) -> Bool {
  entry is some(score) and game.progress != :agreed(score) and game.progress != :ruled(score)
}

// Once the `following` round is finished, only the director changes a result or an entry.
pub fn keeps_old_scores(caller: Caller, before: Round, after: Round, following: Round?) -> Bool {
  not is_locked_for(caller, following)
    or (before.games.all(was => is_unscored(was) or after.games.has(was))
      and after.games.all(now => is_unscored(now) or before.games.has(now)))
}

pub fn is_locked_for(caller: Caller, following: Round?) -> Bool {
  caller is not :director and following is some(round) and is_finished(round)
}

// Whether the report now stands as the director's ruling or as its sender's entry, with each
// player's points under their own name.
pub spec fn has_recorded(round: Round, caller: Caller, report: Report) -> Bool {
  any game in round.games {
    recorded = match caller {
      :director => if game.progress is :ruled(score) { some(score) } else { none }
      :player(name) => entry_of(name, game)
    }

    recorded is some(score)
      and has_points(game, score, report.one, report.one_points)
      and has_points(game, score, report.other, report.other_points)
  }
}

spec fn has_points(game: Game, score: Score, name: Name, points: Int) -> Bool {
  (game.first == name and score.first == points) or (game.second == name and score.second == points)
}

pub spec fn has_begun(round: Round, one: Name, other: Name) -> Bool {
  any game in round.games { has_both(game, one, other) and game.progress is not :waiting }
}

// The games that have begun are just the same, except that the one between these two no longer has.
pub spec fn has_taken_back(before: Round, after: Round, one: Name, other: Name) -> Bool {
  (every was in before.games {
    was.progress is :waiting or has_both(was, one, other) or after.games.has(was)
  })
    and every now in after.games {
      now.progress is :waiting or (before.games.has(now) and not has_both(now, one, other))
    }
}

// Each game that has a result or an entry is just the same.
pub spec fn has_every_score(before: Round, after: Round) -> Bool {
  every was in before.games { is_unscored(was) or after.games.has(was) }
}

// The only change is that this player's entry has gone, unless it's the result.
pub spec fn has_withdrawn(before: Round, after: Round, name: Name) -> Bool {
  after.bye == before.bye
    and after.absent == before.absent
    and after.games.size == before.games.size
    and every at, was in before.games {
      now = after.games[at]
      now.table == was.table
        and now.first == was.first
        and now.second == was.second
        and now.progress == was.progress
        and now.first_entry == entry_left(was, was.first, name)
        and now.second_entry == entry_left(was, was.second, name)
    }
}

spec fn entry_left(game: Game, owner: Name, withdrawn: Name) -> Score? {
  entry = entry_of(owner, game)
  if owner == withdrawn and is_pending(entry, game) { none } else { entry }
}

// Whether these two have a game in the round that has no result and no entry.
pub spec fn may_unstart(round: Round, one: Name, other: Name) -> Bool {
  (any game in round.games { has_both(game, one, other) })
    and every game in round.games { not has_both(game, one, other) or is_unscored(game) }
}

// Whether the round isn't finished, and none of these players has begun to play in it.
pub spec fn may_move(round: Round, named: [Name]) -> Bool {
  not is_finished(round) and every game in round.games {
    game.progress is :waiting or not (named.has(game.first) or named.has(game.second))
  }
}

// Whether these two have a game in the round that `caller` is entitled to score.
pub spec fn may_score(round: Round, caller: Caller, one: Name, other: Name) -> Bool {
  is_player = caller == :player(one) or caller == :player(other)
  (any game in round.games { has_both(game, one, other) }) and every game in round.games {
    if has_both(game, one, other) {
      caller is :director or (is_player and game.progress is not :ruled(_))
    }
  }
}

spec fn has_both(game: Game, one: Name, other: Name) -> Bool {
  (game.first, game.second) == (one, other) or (game.first, game.second) == (other, one)
}
