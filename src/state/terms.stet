// What the claims about a State mean. None of this runs.
part of state

// ## Every tournament

// What's true of every tournament that the server can save.
spec fn State.is_valid(self) -> Bool {
  every number: Int {
    (@rounds.row(number) is not none) == (1 <= number <= @rounds.size())
      and if @rounds.row(number) is some(round) { @is_seated_in(round) }
  }
}

// Each player has exactly one opponent, the bye or an absence, and nobody else has any.
spec fn State.is_seated_in(self, round: Round) -> Bool {
  every name: Name {
    audit.parts(round, name) == Int(@players.row(name) is not none)
  }
}

// ## Players and their tokens

spec fn seeds_in(players: [(Name, Player)]) -> [(Name, Int)] {
  players.map(((name, player)) => (name, player.seed))
}

pub spec fn State.has_token(self, name: Name, token_hash: TokenHash) -> Bool {
  @players.row(name)?.token_hash == token_hash
}

pub spec fn State.is_same_but_for_tokens(self, other: State) -> Bool {
  @revision == other.revision and identical(@rounds, other.rounds) and @has_same_roster(other)
}

// The same players were added in the same order, and the same ones are away. Tokens may differ.
spec fn State.has_same_roster(self, other: State) -> Bool {
  (every name: Name { @players.row(name)?.seed == other.players.row(name)?.seed })
    and every name: Name { @is_away(name) == other.is_away(name) }
}

pub spec fn State.has_withdrawn(self, before: State, name: Name) -> Bool {
  schedule.has_withdrawn(@rounds, before.rounds, name, before.rounds.size())
}

spec fn State.has_no_pending_entry(self, name: Name) -> Bool {
  every number: Int {
    if @rounds.row(number) is some(round) { audit.has_no_pending_entry(round, name) }
  }
}

// ## Coming and going

pub spec fn State.is_away(self, name: Name) -> Bool { @players.row(name)?.is_away == true }

pub spec fn State.misses(self, number: Int, name: Name) -> Bool {
  @rounds.row(number) is some(round) and round.absent.has(name)
}

spec fn is_marked(now: Players, was: Players, named: [Name], is_away: Bool) -> Bool {
  every name: Name {
    now.row(name)
      == if was.row(name) is some(player) and named.has(name) {
        some(Player { ..player, is_away })
      } else {
        was.row(name)
      }
  }
}

pub spec fn State.may_move(self, number: Int, named: [Name], is_away: Bool) -> Bool {
  schedule.may_move(@rounds, @names(), number, named, is_away)
}

// The named players are away or back, both in round `number` if it's paired and for the next. No
// other player is, and no other round has changed.
pub spec fn State.has_moved(
  self,
  before: State,
  number: Int,
  named: [Name],
  is_away: Bool,
) -> Bool {
  @rounds.differs_only_at(before.rounds, number) and every name: Name {
    is_named = named.has(name)
    @is_away(name) == (if is_named { is_away } else { before.is_away(name) })
      and if before.is_valid() and @rounds.row(number) is not none {
        @misses(number, name) == if is_named { is_away } else { before.misses(number, name) }
      }
  }
}

pub spec fn State.has_joined_late(self, before: State, name: Name) -> Bool {
  schedule.has_missed(@rounds, before.rounds, name, before.rounds.size())
}

pub spec fn State.has_same_absences(self, before: State) -> Bool {
  every number: Int {
    if before.rounds.row(number) is some(was) { @rounds.row(number)?.absent == was.absent }
  }
}

pub spec fn State.has_same_play(self, before: State) -> Bool {
  every number: Int {
    if before.rounds.row(number) is some(was) {
      @rounds.row(number) is some(now) and audit.has_same_play(was.games, now.games)
    }
  }
}

// ## Rounds and games

// Whether this is the next round, within the limits, and every game so far has a result.
pub spec fn State.is_due(self, number: Int) -> Bool {
  number == @rounds.size() + 1
    and number <= max_rounds
    and @players.size() - @away().size >= 2
    and every (_, round) in @rounds.entries() {
      every game in round.games { game.progress is :agreed(_) | :ruled(_) }
    }
}

pub spec fn State.has_begun(self, number: Int, one: Name, other: Name) -> Bool {
  @rounds.row(number) is some(round) and audit.has_begun(round, one, other)
}

pub spec fn State.may_unstart(self, number: Int, one: Name, other: Name) -> Bool {
  @is_valid() and @rounds.row(number) is some(round) and audit.may_unstart(round, one, other)
}

pub spec fn State.has_taken_back(self, before: State, number: Int, one: Name, other: Name) -> Bool {
  @rounds.differs_only_at(before.rounds, number)
    and before.rounds.row(number) is some(was)
    and @rounds.row(number) is some(now)
    and (audit.has_begun(was, one, other) or now == was)
    and if before.is_valid() { audit.has_taken_back(was, now, one, other) }
}

pub spec fn State.has_every_score(self, before: State) -> Bool {
  every number: Int {
    if before.rounds.row(number) is some(was) {
      @rounds.row(number) is some(now) and audit.has_every_score(was, now)
    }
  }
}

pub spec fn State.may_score(self, caller: Caller, number: Int, report: Report) -> Bool {
  @is_valid()
    and @rounds.row(number) is some(round)
    and audit.may_score(round, caller, report.one, report.other)
    and not audit.is_locked_for(caller, @rounds.row(number + 1))
}

pub spec fn State.has_recorded(self, caller: Caller, number: Int, report: Report) -> Bool {
  @rounds.row(number) is some(round) and audit.has_recorded(round, caller, report)
}

pub spec fn State.keeps_old_scores(self, before: State, caller: Caller) -> Bool {
  schedule.keeps_old_scores(@rounds, before.rounds, caller)
}
