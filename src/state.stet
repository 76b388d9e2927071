// The saved tournament, and what can be done to it. state/rules.stet has the rules that every
// change has to follow, and state/terms.stet says what the claims mean.
part state/rules, state/terms, proofs/state

import server/saved_state
import server/store
import ./audit
import ./protocol { Command }
import ./refusal { Refusal }
import ./round { Round }
import ./schedule { Repair, Rounds }
import ./values { Caller, max_players, max_rounds, Name, Report, TokenHash }

data Player {
  seed: Int,  // Rises in the order that players were added.
  token_hash: TokenHash,
  is_away: Bool = false,  // Whether they're to miss the next round.
}

type Players = store.Table<Name, Player>

pub type State {
  pub readonly revision: Int = 0,  // Counts the changes.
  players: Players = store.Table(max_rows: max_players),
  rounds: Rounds = store.Table(max_rows: max_rounds),
}

pub State is store.Tables

pub fn State.new() -> State { State {} }

pub const database = saved_state.Database<State>.new()

// ## Players

// In the order that they were added.
pub fn State.names(self) -> List<Name> {
  claim result.size == @players.size() and result.all_distinct(name => name)
  claim every name: Name { result.has(name) == (@players.row(name) is not none) }

  @seeds().sorted_by(((_, seed)) => seed).map(((name, _)) => name)
}

// Those who are to miss the next round, in the order that they were added.
pub fn State.away(self) -> List<Name> {
  claim result == @names().filter(name => @is_away(name))
  claim result.all_distinct(name => name)
  claim every name: Name { result.has(name) == @is_away(name) }

  @names().filter(name => @players.get(name)?.is_away == true)
}

fn State.seeds(self) -> List<(Name, Int)> {
  claim result == seeds_in(@players.entries())

  @players.all().to_list().map(((name, player)) => (name, player.seed))
}

pub fn State.add_player(edit self, name: Name, token_hash: TokenHash) {
  claim if succeeds and (old self).is_valid() { @is_valid() }

  if @players.has(name) { fail Refusal.taken }
  if @players.size() >= max_players { fail Refusal.limit }
  last_seed = @seeds().map(((_, seed)) => seed).max() else 0
  @players.insert(name, Player { seed: last_seed + 1, token_hash })
  schedule.add_latecomer(edit @rounds, name)
}

pub fn State.remove_player(edit self, name: Name) {
  if @round_count() > 0 { fail Refusal.closed }
  if not @players.has(name) { fail Refusal.no_player }
  @players.remove(name)
}

// Has these players miss, or take part in, round `number` and every later one.
pub fn State.set_away(edit self, number: Int, named: [Name], is_away: Bool) {
  claim if succeeds and (old self).is_valid() { @is_valid() }
  claim if succeeds {
    @has_moved(old self, number, named, is_away) and @has_same_play(old self)
  }

  claim if (old self).may_move(number, named, is_away) { succeeds }

  schedule.set_absent(edit @rounds, @names(), number, named, is_away)
  mark_away(edit @players, named, is_away)
}

fn mark_away(edit players: Players, named: [Name], is_away: Bool) {
  claim is_marked(players, old players, named, is_away)

  for done, name in named {
    invariant is_marked(players, old players, named[..done], is_away)

    _ = players.update(name, player => { player.is_away = is_away })
  }
}

// Someone else may have had the old token, so the player's entries go with it.
pub fn State.replace_token(edit self, name: Name, token_hash: TokenHash) {
  claim @revision == old @revision and @has_same_roster(old self)
  claim if succeeds {
    @has_token(name, token_hash) and @has_withdrawn(old self, name)
  }

  claim if succeeds and (old self).is_valid() { @is_valid() and @has_no_pending_entry(name) }
  claim every other: Name {
    other == name or @players.row(other) == (old self).players.row(other)
  }

  exists = @players.update(name, player => { player.token_hash = token_hash })
  if not exists { fail Refusal.no_player }
  schedule.withdraw_entries(edit @rounds, name)
}

pub fn State.player_with_token(self, token_hash: TokenHash) -> Name? {
  claim if result is some(owner) {
    @has_token(owner, token_hash)
  } else {
    every name: Name { not @has_token(name, token_hash) }
  }

  for row in @players.all() {
    if row.value().token_hash == token_hash { return row.key() }
  }

  none
}

// ## Rounds

pub fn State.round_count(self) -> Size { @rounds.size() }

pub fn State.round(self, number: Int) -> Round { schedule.get(@rounds, number) }

pub fn State.all_rounds(self) -> List<Round> { @rounds.all().values() }

pub fn State.pair(edit self, number: Int) {
  claim if succeeds and (old self).is_valid() { @is_valid() }
  claim if (old self).is_due(number) { succeeds and @rounds.row(number) is not none }

  schedule.pair(edit @rounds, @names(), @away(), number)
}

// ## Games

pub fn State.begin(edit self, caller: Caller, number: Int, one: Name, other: Name) {
  claim if succeeds {
    @has_begun(number, one, other) and @keeps_old_scores(old self, caller)
  }

  schedule.begin(edit @rounds, caller, number, one, other)
}

pub fn State.unstart(edit self, number: Int, one: Name, other: Name) {
  claim if succeeds and (old self).is_valid() { @is_valid() }
  claim if succeeds {
    @has_taken_back(old self, number, one, other) and @has_every_score(old self)
  }

  claim if (old self).may_unstart(number, one, other) { succeeds }

  schedule.unstart(edit @rounds, @names(), number, one, other)
}

pub fn State.enter(edit self, caller: Caller, number: Int, report: Report) -> Repair? {
  claim if succeeds { @has_recorded(caller, number, report) }
  claim if succeeds and (old self).is_valid() { @is_valid() }
  claim if succeeds { @keeps_old_scores(old self, caller) }
  claim if (old self).may_score(caller, number, report) { succeeds }

  schedule.enter(edit @rounds, @names(), caller, number, report)
}
