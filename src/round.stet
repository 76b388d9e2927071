// One round: its games, in the order of their tables, the player who sits out and those who miss
// it.
import server/store
import ./audit
import ./game { Game, Score }
import ./refusal { Refusal }
import ./seating
import ./values { Caller, Name, Report }

pub type Round {
  pub readonly games: List<Game>,
  pub readonly bye: Name?,
  pub readonly absent: List<Name> = [],  // In the order that they were added to the tournament.
}
  // No two games share a table.
  // allow(slow-guard): a round has at most 128 games.
  claim every later, game in @games {
    every earlier in 0..later { @games[earlier].table != game.table }
  }

pub Round is store.Row {
  version = 2
  removed = ["still_counted"]
  fn upgrade(take old: RoundV1) -> Round { Round(old.games, old.bye) }
}

// A game had no number of its own, and was at the table of its position.
data RoundV1 { games: List<Game>, bye: Name? }
pub RoundV1 is store.Row

// Seats the games in order, from table 1.
pub fn Round.new(games: [Game], take bye: Name?, absent: [Name] = []) -> Round {
  claim result.bye == bye and result.absent == absent and result.games.size == games.size
  claim every at, game in result.games { game == games[at].at_table(at + 1) }
  claim every name: Name {
    audit.seats(result.games, bye, name) == audit.seats(games, bye, name)
  }

  Round { games: List.filled_by(games.size, at => games[at].at_table(at + 1)), bye, absent }
}

// Once every game has a result, the bye and the absences count, and from then on they're final.
pub fn Round.is_finished(self) -> Bool { @games.all(game => game.result() is not none) }

pub fn Round.has_begun_for(self, name: Name) -> Bool {
  @games.any(game => game.has_begun() and game.has(name))
}

// Whether this player's game has begun, or their bye or absence counts.
pub fn Round.is_final_for(self, name: Name) -> Bool { @is_finished() or @has_begun_for(name) }

// Returns the game's position in `games`, which isn't its table's number. A game is named by its
// players, so a request that was sent just before a repair is refused, and never lands on the
// table's new game.
pub fn Round.find_game(self, one: Name, other: Name) -> Size {
  @games.find_where(game => game.is_between(one, other)) else fail Refusal.no_game
}

pub fn Round.begin(edit self, caller: Caller, one: Name, other: Name) {
  claim audit.is_within_rights(caller, old self, self)
  claim audit.has_same_seats(old self, self)
  claim if succeeds { audit.has_begun(self, one, other) }

  at = @find_game(one, other)
  @games[at].begin(caller)
}

// Returns whether the table had begun.
pub fn Round.unstart(edit self, one: Name, other: Name) -> Bool {
  claim audit.has_same_seats(old self, self)
  claim if audit.may_unstart(old self, one, other) { succeeds }
  claim audit.is_within_rights(:director, old self, self)
  claim audit.keeps_what_counts(old self, self) and audit.has_every_score(old self, self)
  claim if succeeds and audit.seats(old @games, none, one) <= 1 {
    result == audit.has_begun(old self, one, other)
      and audit.has_taken_back(old self, self, one, other)
  }

  claim if fails or not result { self == old self }

  proof audit.names_one_game(@games, one, other)
  at = @find_game(one, other)
  if not @games[at].has_begun() { return false }
  @games[at].unstart()
  true
}

// Returns whether the result that counts has changed.
pub fn Round.enter(edit self, caller: Caller, report: Report) -> Bool {
  claim audit.is_within_rights(caller, old self, self)
  claim audit.has_same_seats(old self, self)
  claim if succeeds { audit.has_recorded(self, caller, report) }
  claim if audit.may_score(old self, caller, report.one, report.other) { succeeds }

  edit game = @games[@find_game(report.one, report.other)]
  score = if game.first == report.one {
    Score { first: report.one_points, second: report.other_points }
  } else {
    Score { first: report.other_points, second: report.one_points }
  }

  counted = game.result()
  game.enter(caller, score)
  game.result() != counted
}

pub fn Round.withdraw_entry(edit self, name: Name) {
  claim audit.has_withdrawn(old self, self, name)

  for edit game in @games { game.withdraw_entry(name) }
}

pub fn Round.add_latecomer(edit self, name: Name) { @absent.push(name) }

// Replaces the games that are waiting with these, and also the bye and the absences. A table that
// none of them takes over is closed.
pub fn Round.reseat(edit self, games: [Game], take bye: Name?, absent: [Name]) {
  require games.all(game => not game.has_begun())

  // A table where play has begun stays exactly as it is.
  claim audit.has_same_play((old self).games, @games)
  claim @bye == bye and @absent == absent
  claim every name: Name {
    audit.seats(@games, none, name)
      == audit.seats((old @games).filter(game => game.has_begun()), none, name)
        + audit.seats(games, none, name)
  }

  var seated = @games.filter(game => game.has_begun()), extra = List<Game>()
  spec begun = seated
  inherited = seating.inherited_tables(@games.filter(game => not game.has_begun()), games)
  for at, game in games {
    invariant seated.all_distinct(it => it.table) and audit.has_same_play(@games, seated)
    invariant every each in extra { not each.has_begun() }
    invariant every name: Name {
      audit.seats(seated, none, name) + audit.seats(extra, none, name)
        == audit.seats(begun, none, name) + audit.seats(games[..at], none, name)
    }

    match inherited[at] {
      some(was) if was.is_between(game.first, game.second) => seat(edit seated, was, was.table)
      some(was) => seat(edit seated, game, was.table)
      none => extra.push(game)
    }
  }

  for at, game in extra {
    invariant seated.all_distinct(it => it.table) and audit.has_same_play(@games, seated)
    invariant every name: Name {
      audit.seats(seated, none, name) + audit.seats(extra, none, name)
        == audit.seats(begun, none, name)
          + audit.seats(games, none, name)
          + audit.seats(extra[..at], none, name)
    }

    seat(edit seated, game, seating.lowest_free_table(seated))
  }

  @games = seated.sorted_by(game => game.table)
  @bye = bye
  @absent = absent
}

// Nothing proves that `seating` picks a free table, so that's checked here on every call. It's what
// keeps two games from sharing one.
// allow(slow-guard): a round has at most 128 games.
fn seat(edit seated: List<Game>, game: Game, table: Int) {
  require seated.all(other => other.table != table)

  seated.push(game.at_table(table))
}
