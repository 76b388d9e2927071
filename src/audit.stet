// The tests that a round has to pass before it's saved. audit/terms.stet has the terms that claims
// about rounds use. Neither shares helpers with the code that makes rounds, so that one slip can't
// be in both.
part audit/terms, proofs/audit

import ./game { Game, Progress, Score }
import ./round { Round }
import ./values { Caller, Name, Report }

// ## Who sits where

// `names` has no repeats.
pub fn seats_everyone_once(round: Round, names: [Name]) -> Bool {
  claim if names.all_distinct(name => name) { result == is_complete(round, names) }

  var seated = round.games.map(game => game.first) + round.games.map(game => game.second)
  if round.bye is some(name) { seated.push(name) }
  seated.extend(round.absent)
  prove every name: Name { seated.count_of(name) == parts(round, name) }
  prove if names.all_distinct(name => name) {
    every name: Name { names.count_of(name) == Int(names.has(name)) }
  }

  prove (seated.sorted() == names.sorted()) == is_permutation(seated, names)
  seated.sorted() == names.sorted()
}

// ## What has to stay as it is

// Each keeps its number, its players and who goes first, and never goes back to waiting. The
// exception is the game whose players are `unstarted`, so long as it has no result and no entry.
pub fn keeps_begun_tables(before: Round, after: Round, unstarted: (Name, Name)?) -> Bool {
  before.games.all(was => {
    is_named = unstarted == (was.first, was.second) or unstarted == (was.second, was.first)
    was.progress is :waiting or (is_named and is_unscored(was)) or after.games.any(now => {
      now.table == was.table
        and now.progress is not :waiting
        and now.first == was.first
        and now.second == was.second
    })
  })
}

fn is_unscored(game: Game) -> Bool {
  game.progress is :waiting | :playing and game.first_entry is none and game.second_entry is none
}

fn is_finished(round: Round) -> Bool {
  round.games.all(game => game.progress is :agreed(_) | :ruled(_))
}

// A finished round stays finished, and keeps its bye and its absences.
pub fn keeps_what_counts(before: Round, after: Round) -> Bool {
  not is_finished(before)
    or (is_finished(after)
      and after.bye == before.bye
      and before.absent.all(name => after.absent.has(name)))
}

// ## Who may do what

// `before` is none for a round that has just been paired.
pub fn is_within_rights(caller: Caller, before: Round?, after: Round) -> Bool {
  after.games.all(now => {
    was = before?.games.first_where(game => game.table == now.table)
    may_progress(caller, was?.progress else :waiting, now)
      and may_write(caller, now.first, entry_of(now.first, was), now.first_entry)
      and may_write(caller, now.second, entry_of(now.second, was), now.second_entry)
  })
}

// Play is begun by someone at the table or the director, and only the director takes that back. A
// result is set or changed only by the director, or by both entries where the director hasn't
// ruled, and is never erased.
fn may_progress(caller: Caller, was: Progress, now: Game) -> Bool {
  is_at_table = caller == :player(now.first) or caller == :player(now.second)
  now.progress == was or match now.progress {
    :waiting => was is :playing and caller is :director
    :playing => was is :waiting and (is_at_table or caller is :director)
    :agreed(score) => was is not :ruled(_)
      and is_at_table
      and now.first_entry == score
      and now.second_entry == score
    :ruled(_) => caller is :director
  }
}

fn entry_of(name: Name, table: Game?) -> Score? {
  game = try table
  if game.first == name {
    game.first_entry
  } else if game.second == name {
    game.second_entry
  } else {
    none
  }
}

// Only its owner writes an entry. The director can clear it.
fn may_write(caller: Caller, owner: Name, was: Score?, now: Score?) -> Bool {
  now == was or caller == :player(owner) or (caller is :director and now is none)
}

// Once the `following` round is finished, only the director changes a result or an entry.
pub fn keeps_old_scores(caller: Caller, before: Round, after: Round, following: Round?) -> Bool {
  not is_locked_for(caller, following)
    or (before.games.all(was => is_unscored(was) or after.games.has(was))
      and after.games.all(now => is_unscored(now) or before.games.has(now)))
}

pub fn is_locked_for(caller: Caller, following: Round?) -> Bool {
  caller is not :director and following is some(round) and is_finished(round)
}

// ## What a replaced token leaves behind

// Whether each entry of this player's is already its game's result. Such an entry can't help to
// change that, since a new result needs both entries to equal it.
pub fn has_no_pending_entry(round: Round, name: Name) -> Bool {
  round.games.all(game => not is_pending(entry_of(name, game), game))
}

fn is_pending(entry: Score?, game: Game) -> Bool {
  entry is some(score) and game.progress != :agreed(score) and game.progress != :ruled(score)
}
