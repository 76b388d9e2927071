// The rules that every change has to follow. Nothing is saved if one is broken.
part of state

pub State is saved_state.Stored {
  fn add_to_change(_before: State, edit after: State, edit _tx: saved_state.Tx) {
    after.revision += 1
  }

  // This runs after every change, and nothing is saved if a rule is broken.
  fn rules(before: State, after: State, edit tx: saved_state.Tx) {
    names = after.names()
    has_same_field =
      after.players.all_changes(before.players, (_, was, now) => was?.seed == now?.seed)
    everyone_is_seated = if has_same_field {
      after.rounds.all_changes(
        before.rounds,
        (_, _, now) => now is some(round) and audit.seats_everyone_once(round, names),
      )
    } else {
      after.seats_everyone_in_every_round()
    }

    tx.guard_rule("each player has exactly one opponent, the bye or an absence", everyone_is_seated)

    finished_rounds_stay = tx.keeps_rule(
      "a bye or an absence that counts is final",
      after.keeps_each_round(before, (_, was, now) => audit.keeps_what_counts(was, now)),
    )
    proved require finished_rounds_stay

    players_stay = tx.keeps_rule(
      "nobody is removed once round 1 is paired",
      before.rounds.size() == 0
        or after.players.all_changes(
          before.players,
          (_, was, now) => was is none or was?.seed == now?.seed,
        ),
    )
    proved require players_stay

    old_entries_go = after.players.all_changes(
      before.players,
      (name, was, now) => was is none
        or now is none
        or was?.token_hash == now?.token_hash
        or not after.has_pending_entry(name),
    )
    tx.guard_rule(
      "a token that's replaced leaves no entry that could make a result",
      old_entries_go,
    )

    // The two guarded rules only hold of a tournament that was valid, so they're proved with that.
    if not tx.skips_proof {
      proved require if before.is_valid() { after.is_valid() }
      proved require if before.is_valid() { everyone_is_seated }
      proved require if before.is_valid() { old_entries_go }
    }
  }
}

// The rules about who may do what, for a change that `caller` asked for with `command`.
pub fn State.check_rights(
  self,
  before: State,
  caller: Caller,
  command: Command,
  edit tx: saved_state.Tx,
) {
  begun_tables_stay = tx.keeps_rule(
    "only its UNSTART changes a table that has begun",
    @keeps_each_round(
      before,
      (number, was, now) => audit.keeps_begun_tables(was, now, unstarted(caller, command, number)),
    ),
  )
  proved require begun_tables_stay

  results_are_confirmed = tx.keeps_rule(
    "a result needs both players or the director",
    @rounds.all_changes(
      before.rounds,
      (_, was, now) => now is some(round) and audit.is_within_rights(caller, was, round),
    ),
  )
  proved require results_are_confirmed

  old_scores_stay = tx.keeps_rule(
    "only the director changes an old result",
    @keeps_each_round(
      before,
      (number, was, now) => audit.keeps_old_scores(caller, was, now, before.rounds.get(number + 1)),
    ),
  )
  proved require old_scores_stay

  director_manages = tx.keeps_rule(
    "only the director manages who plays",
    caller is :director
      or (@players.all_changes(before.players, (_, _, _) => false)
        and @rounds.all_changes(
          before.rounds,
          (_, was, now) => was is not none and was?.absent == now?.absent,
        )),
  )
  proved require director_manages
}

// Whether each round that existed is still there, and `rule` allows any change to it. That's given
// the round's number, what it was and what it is now.
inline fn State.keeps_each_round(self, before: State, rule: fn(Int, Round, Round) -> Bool) -> Bool {
  @rounds.all_changes(
    before.rounds,
    (number, was, now) => was is not some(earlier)
      or (now is some(later) and rule(number, earlier, later)),
  )
}

// The players of the game in round `number` whose start the director is taking back, if any.
fn unstarted(caller: Caller, command: Command, number: Int) -> (Name, Name)? {
  match (caller, command) {
    (:director, :unstart(round, one, other)) if round == number => some((one, other))
    else => none
  }
}

fn State.seats_everyone_in_every_round(self) -> Bool {
  claim if @is_valid() { result }

  names = @names()
  @all_rounds().all(round => audit.seats_everyone_once(round, names))
}

fn State.has_pending_entry(self, name: Name) -> Bool {
  claim if @has_no_pending_entry(name) { not result }

  not @all_rounds().all(round => audit.has_no_pending_entry(round, name))
}
