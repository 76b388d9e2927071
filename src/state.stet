// The saved tournament, and the rules that every change to it has to follow.
import server/saved_state
import server/store
import ./audit
import ./protocol { Command }
import ./refusal { Refusal }
import ./round { Round }
import ./schedule
import ./values { Caller, max_players, max_rounds, Name, Report, TokenHash }

data Player {
  seed: Int,  // Rises in the order that players were added.
  token_hash: TokenHash,
  is_away: Bool = false,  // Whether they're to miss the next round.
}

type Players = store.Table<Name, Player>

pub type State {
  pub readonly revision: Int = 0,  // Counts the changes.
  players: store.Table<Name, Player> = store.Table(max_rows: max_players),
  rounds: store.Table<Int, Round> = store.Table(max_rows: max_rounds),  // Numbered from 1.
}

pub State is store.Tables

pub fn State.new() -> State { State {} }

pub const database = saved_state.Database<State>.new()

pub State is saved_state.Stored {
  fn add_to_change(_before: State, edit after: State, edit _tx: saved_state.Tx) {
    after.revision += 1
  }

  // This runs after every change, and nothing is saved if a rule is broken.
  fn rules(before: State, after: State, edit tx: saved_state.Tx) {
    names = after.names()
    has_same_field =
      after.players.all_changes(before.players, (_, was, now) => was?.seed == now?.seed)
    everyone_is_seated = if has_same_field {
      after.rounds.all_changes(
        before.rounds,
        (_, _, now) => now is some(round) and audit.seats_everyone_once(round, names),
      )
    } else {
      after.seats_everyone_in_every_round()
    }

    tx.guard_rule("each player has exactly one opponent, the bye or an absence", everyone_is_seated)

    finished_rounds_stay = after.rounds.all_changes(
      before.rounds,
      (_, was, now) => was is not some(earlier)
        or (now is some(later) and audit.keeps_what_counts(earlier, later)),
    )
    kept_counting = tx.keeps_rule("a bye or an absence that counts is final", finished_rounds_stay)
    proved require kept_counting

    players_stay = before.rounds.size() == 0
      or after.players.all_changes(
        before.players,
        (_, was, now) => was is none or was?.seed == now?.seed,
      )
    kept_field = tx.keeps_rule("nobody is removed once round 1 is paired", players_stay)
    proved require kept_field

    old_entries_go = after.players.all_changes(
      before.players,
      (name, was, now) => was is none
        or now is none
        or was?.token_hash == now?.token_hash
        or not after.has_pending_entry(name),
    )
    tx.guard_rule(
      "a token that's replaced leaves no entry that could make a result",
      old_entries_go,
    )

    // The two guarded rules only hold of a tournament that was valid, so they're proved with that.
    if not tx.skips_proof {
      proved require if before.is_valid() { after.is_valid() }
      proved require if before.is_valid() { everyone_is_seated }
      proved require if before.is_valid() { old_entries_go }
    }
  }
}

fn State.seats_everyone_in_every_round(self) -> Bool {
  claim if @is_valid() { result }

  names = @names()
  @all_rounds().all(round => audit.seats_everyone_once(round, names))
}

fn State.has_pending_entry(self, name: Name) -> Bool {
  claim if @has_no_pending_entry(name) { not result }

  not @all_rounds().all(round => audit.has_no_pending_entry(round, name))
}

// What's true of every tournament that the server can save.
spec fn State.is_valid(self) -> Bool {
  every number: Int {
    (@rounds.row(number) is not none) == (1 <= number <= @rounds.size())
      and if @rounds.row(number) is some(round) { @is_seated_in(round) }
  }
}

// Each player has exactly one opponent, the bye or an absence, and nobody else has any.
spec fn State.is_seated_in(self, round: Round) -> Bool {
  every name: Name {
    audit.parts(round, name) == Int(@players.row(name) is not none)
  }
}

pub proof fn new_state_is_valid() { claim State {}.is_valid() }

// The rules about who may do what, for a change that `caller` asked for with `command`.
pub fn State.check_rights(
  self,
  before: State,
  caller: Caller,
  command: Command,
  edit tx: saved_state.Tx,
) {
  begun_tables_stay = @rounds.all_changes(before.rounds, (number, was, now) => {
    unstarted = match (caller, command) {
      (:director, :unstart(round, one, other)) if round == number => some((one, other))
      else => none
    }

    was is not some(earlier)
      or (now is some(later) and audit.keeps_begun_tables(earlier, later, unstarted))
  })

  kept_tables = tx.keeps_rule("only its UNSTART changes a table that has begun", begun_tables_stay)
  proved require kept_tables

  results_are_confirmed = @rounds.all_changes(
    before.rounds,
    (_, was, now) => now is some(round) and audit.is_within_rights(caller, was, round),
  )
  kept_results = tx.keeps_rule("a result needs both players or the director", results_are_confirmed)
  proved require kept_results

  old_scores_stay = @rounds.all_changes(
    before.rounds,
    (number, was, now) => was is not some(earlier)
      or (now is some(later)
        and audit.keeps_old_scores(caller, earlier, later, before.rounds.get(number + 1))),
  )
  kept_scores = tx.keeps_rule("only the director changes an old result", old_scores_stay)
  proved require kept_scores

  director_manages = caller is :director
    or (@players.all_changes(before.players, (_, _, _) => false)
      and @rounds.all_changes(
        before.rounds,
        (_, was, now) => was is not none and was?.absent == now?.absent,
      ))
  kept_managing = tx.keeps_rule("only the director manages who plays", director_manages)
  proved require kept_managing
}

// ## Players

// In the order that they were added.
pub fn State.names(self) -> List<Name> {
  claim result.size == @players.size() and result.all_distinct(name => name)
  claim every name: Name { result.has(name) == (@players.row(name) is not none) }

  @seeds().sorted_by(((_, seed)) => seed).map(((name, _)) => name)
}

// Those who are to miss the next round, in the order that they were added.
pub fn State.away(self) -> List<Name> {
  claim result == @names().filter(name => @is_away(name))
  claim result.all_distinct(name => name)
  claim every name: Name { result.has(name) == @is_away(name) }

  @names().filter(name => @players.get(name)?.is_away == true)
}

pub spec fn State.is_away(self, name: Name) -> Bool { @players.row(name)?.is_away == true }

fn State.seeds(self) -> List<(Name, Int)> {
  claim result == seeds_in(@players.entries())

  @players.all().to_list().map(((name, player)) => (name, player.seed))
}

spec fn seeds_in(players: [(Name, Player)]) -> [(Name, Int)] {
  players.map(((name, player)) => (name, player.seed))
}

pub spec fn State.is_same_but_for_tokens(self, other: State) -> Bool {
  @revision == other.revision and identical(@rounds, other.rounds) and @has_same_players(other)
}

// Their tokens may differ.
spec fn State.has_same_players(self, other: State) -> Bool {
  (every name: Name { @players.row(name)?.seed == other.players.row(name)?.seed })
    and every name: Name { @is_away(name) == other.is_away(name) }
}

pub proof fn tokens_change_no_names(one: State, other: State) {
  require one.is_same_but_for_tokens(other)
  claim seeds_in(one.players.entries()) == seeds_in(other.players.entries())
  claim one.players.size() == other.players.size()
  claim one.names() == other.names()
  claim one.away() == other.away()

  same_members_sorted(
    seeds_in(one.players.entries()),
    seeds_in(other.players.entries()),
    (a, b) => a.0 < b.0,
  )
}

pub fn State.add_player(edit self, name: Name, token_hash: TokenHash) {
  claim if succeeds and (old self).is_valid() { @is_valid() }

  if @players.has(name) { fail Refusal.taken }
  if @players.size() >= max_players { fail Refusal.limit }
  last_seed = @seeds().map(((_, seed)) => seed).max() else 0
  @players.insert(name, Player { seed: last_seed + 1, token_hash })
  schedule.add_latecomer(edit @rounds, name)
}

pub fn State.remove_player(edit self, name: Name) {
  if @round_count() > 0 { fail Refusal.closed }
  if not @players.has(name) { fail Refusal.no_player }
  @players.remove(name)
}

// Has these players miss, or take part in, round `number` and every later one.
pub fn State.set_away(edit self, number: Int, named: [Name], is_away: Bool) {
  claim if succeeds and (old self).is_valid() { @is_valid() }
  claim if succeeds {
    @has_moved(old self, number, named, is_away) and @has_same_play(old self)
  }

  claim if (old self).may_move(number, named, is_away) { succeeds }

  schedule.set_absent(edit @rounds, @names(), number, named, is_away)
  mark_away(edit @players, named, is_away)
}

fn mark_away(edit players: Players, named: [Name], is_away: Bool) {
  claim is_marked(players, old players, named, is_away)

  for done, name in named {
    invariant is_marked(players, old players, named[..done], is_away)

    _ = players.update(name, player => { player.is_away = is_away })
  }
}

spec fn is_marked(now: Players, was: Players, named: [Name], is_away: Bool) -> Bool {
  every name: Name {
    now.row(name)
      == if was.row(name) is some(player) and named.has(name) {
        some(Player { ..player, is_away })
      } else {
        was.row(name)
      }
  }
}

// Someone else may have had the old token, so the player's entries go with it.
pub fn State.replace_token(edit self, name: Name, token_hash: TokenHash) {
  claim @revision == old @revision and @has_same_players(old self)
  claim if succeeds {
    @has_token(name, token_hash) and @has_withdrawn(old self, name)
  }

  claim if succeeds and (old self).is_valid() { @is_valid() and @has_no_pending_entry(name) }
  claim every other: Name {
    other == name or @players.row(other) == (old self).players.row(other)
  }

  exists = @players.update(name, player => { player.token_hash = token_hash })
  if not exists { fail Refusal.no_player }
  schedule.withdraw_entries(edit @rounds, name)
}

pub spec fn State.has_withdrawn(self, before: State, name: Name) -> Bool {
  schedule.has_withdrawn(@rounds, before.rounds, name, before.rounds.size())
}

spec fn State.has_no_pending_entry(self, name: Name) -> Bool {
  every number: Int {
    if @rounds.row(number) is some(round) { audit.has_no_pending_entry(round, name) }
  }
}

pub spec fn State.has_token(self, name: Name, token_hash: TokenHash) -> Bool {
  @players.row(name)?.token_hash == token_hash
}

pub fn State.player_with_token(self, token_hash: TokenHash) -> Name? {
  claim if result is some(owner) {
    @has_token(owner, token_hash)
  } else {
    every name: Name { not @has_token(name, token_hash) }
  }

  for row in @players.all() {
    if row.value().token_hash == token_hash { return row.key() }
  }

  none
}

// ## Rounds

pub fn State.round_count(self) -> Size { @rounds.size() }

pub fn State.round(self, number: Int) -> Round { schedule.get(@rounds, number) }

pub fn State.all_rounds(self) -> List<Round> { @rounds.all().values() }

// Whether this is the next round, within the limits, and every game so far has a result.
pub spec fn State.is_due(self, number: Int) -> Bool {
  number == @rounds.size() + 1
    and number <= max_rounds
    and @players.size() - @away().size >= 2
    and every (_, round) in @rounds.entries() {
      every game in round.games { game.progress is :agreed(_) | :ruled(_) }
    }
}

pub fn State.pair(edit self, number: Int) {
  claim if succeeds and (old self).is_valid() { @is_valid() }
  claim if (old self).is_due(number) { succeeds and @rounds.row(number) is not none }

  schedule.pair(edit @rounds, @names(), @away(), number)
}

// ## What the claims about coming and going mean

pub spec fn State.misses(self, number: Int, name: Name) -> Bool {
  @rounds.row(number) is some(round) and round.absent.has(name)
}

pub spec fn State.has_same_absences(self, before: State) -> Bool {
  every number: Int {
    if before.rounds.row(number) is some(was) { @rounds.row(number)?.absent == was.absent }
  }
}

pub spec fn State.has_same_play(self, before: State) -> Bool {
  every number: Int {
    if before.rounds.row(number) is some(was) {
      @rounds.row(number) is some(now) and audit.has_same_play(was.games, now.games)
    }
  }
}

// The named players are away or back, both in round `number` if it's paired and for the next. No
// other player is, and no other round has changed.
pub spec fn State.has_moved(
  self,
  before: State,
  number: Int,
  named: [Name],
  is_away: Bool,
) -> Bool {
  @rounds.differs_only_at(before.rounds, number) and every name: Name {
    is_named = named.has(name)
    @is_away(name) == (if is_named { is_away } else { before.is_away(name) })
      and if before.is_valid() and @rounds.row(number) is not none {
        @misses(number, name) == if is_named { is_away } else { before.misses(number, name) }
      }
  }
}

pub spec fn State.may_move(self, number: Int, named: [Name], is_away: Bool) -> Bool {
  schedule.may_move(@rounds, @names(), number, named, is_away)
}

pub spec fn State.has_joined_late(self, before: State, name: Name) -> Bool {
  schedule.has_missed(@rounds, before.rounds, name, before.rounds.size())
}

// ## Games

pub spec fn State.has_begun(self, number: Int, one: Name, other: Name) -> Bool {
  @rounds.row(number) is some(round) and audit.has_begun(round, one, other)
}

pub fn State.begin(edit self, caller: Caller, number: Int, one: Name, other: Name) {
  claim if succeeds {
    @has_begun(number, one, other) and @keeps_old_scores(old self, caller)
  }

  schedule.begin(edit @rounds, caller, number, one, other)
}

pub spec fn State.has_taken_back(self, before: State, number: Int, one: Name, other: Name) -> Bool {
  @rounds.differs_only_at(before.rounds, number)
    and before.rounds.row(number) is some(was)
    and @rounds.row(number) is some(now)
    and (audit.has_begun(was, one, other) or now == was)
    and if before.is_valid() { audit.has_taken_back(was, now, one, other) }
}

pub spec fn State.has_every_score(self, before: State) -> Bool {
  every number: Int {
    if before.rounds.row(number) is some(was) {
      @rounds.row(number) is some(now) and audit.has_every_score(was, now)
    }
  }
}

pub spec fn State.may_unstart(self, number: Int, one: Name, other: Name) -> Bool {
  @is_valid() and @rounds.row(number) is some(round) and audit.may_unstart(round, one, other)
}

pub fn State.unstart(edit self, number: Int, one: Name, other: Name) {
  claim if succeeds and (old self).is_valid() { @is_valid() }
  claim if succeeds {
    @has_taken_back(old self, number, one, other) and @has_every_score(old self)
  }

  claim if (old self).may_unstart(number, one, other) { succeeds }

  schedule.unstart(edit @rounds, @names(), number, one, other)
}

pub spec fn State.may_score(self, caller: Caller, number: Int, report: Report) -> Bool {
  @is_valid()
    and @rounds.row(number) is some(round)
    and audit.may_score(round, caller, report.one, report.other)
    and not audit.is_locked_for(caller, @rounds.row(number + 1))
}

pub spec fn State.keeps_old_scores(self, before: State, caller: Caller) -> Bool {
  schedule.keeps_old_scores(@rounds, before.rounds, caller)
}

pub spec fn State.has_recorded(self, caller: Caller, number: Int, report: Report) -> Bool {
  @rounds.row(number) is some(round) and audit.has_recorded(round, caller, report)
}

pub fn State.enter(edit self, caller: Caller, number: Int, report: Report) -> schedule.Repair? {
  claim if succeeds { @has_recorded(caller, number, report) }
  claim if succeeds and (old self).is_valid() { @is_valid() }
  claim if succeeds { @keeps_old_scores(old self, caller) }
  claim if (old self).may_score(caller, number, report) { succeeds }

  schedule.enter(edit @rounds, @names(), caller, number, report)
}
