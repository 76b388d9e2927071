// One round: its games, in the order of their tables, and the player who sits out.
import server/store
import ./audit
import ./game { Game, Score }
import ./refusal { Refusal }
import ./values { Caller, Name, Report }

pub type Round { pub readonly games: List<Game>, pub readonly bye: Name? }
  // No two games share a table.
  // allow(slow-guard): a round has at most 128 games.
  claim every later, game in @games {
    every earlier in 0..later { @games[earlier].table != game.table }
  }

pub Round is store.Row {
  version = 2
  fn upgrade(take old: RoundV1) -> Round { Round(old.games, old.bye) }
}

// A game had no number of its own, and was at the table of its position.
data RoundV1 { games: List<Game>, bye: Name? }
pub RoundV1 is store.Row

// Seats the games in order, from table 1.
pub fn Round.new(games: [Game], take bye: Name?) -> Round {
  Round { games: List.filled_by(games.size, at => games[at].at_table(at + 1)), bye }
}

pub fn Round.has_every_result(self) -> Bool { @games.all(game => game.result() is not none) }

// A repair can give the bye to someone else for as long as any table is waiting.
pub fn Round.is_settled(self) -> Bool { @games.all(game => game.has_begun()) }

// A game is named by its players and not by its table. So a request that was sent just before a
// repair is refused, and never lands on the table's new game.
pub fn Round.find_game(self, one: Name, other: Name) -> Size {
  @games.find_where(game => game.is_between(one, other)) else fail Refusal.no_game
}

pub fn Round.begin(edit self, caller: Caller, one: Name, other: Name) {
  claim audit.is_within_rights(caller, old self, self)
  claim audit.has_same_players(old self, self)
  claim if succeeds { audit.has_begun(self, one, other) }

  table = @find_game(one, other)
  @games[table].begin(caller)
}

// Returns whether the result that counts has changed.
pub fn Round.enter(edit self, caller: Caller, report: Report) -> Bool {
  claim audit.is_within_rights(caller, old self, self)
  claim audit.has_same_players(old self, self)
  claim if succeeds { audit.has_recorded(self, caller, report) }
  claim if audit.may_score(old self, caller, report.one, report.other) { succeeds }

  edit game = @games[@find_game(report.one, report.other)]
  score = if game.first == report.one {
    Score { first: report.one_points, second: report.other_points }
  } else {
    Score { first: report.other_points, second: report.one_points }
  }

  counted = game.result()
  game.enter(caller, score)
  game.result() != counted
}

// Puts these games at the tables that are waiting, in order, and gives out the bye again.
pub fn Round.reseat(edit self, games: [Game], take bye: Name?) {
  require games.size == @games.count(game => not game.has_begun())

  // A table where play has begun stays exactly as it is.
  claim @games.size == old @games.size
  claim every table, was in old @games { not was.has_begun() or @games[table] == was }
  claim every table, was in old @games { was.has_begun() or games.has(@games[table]) }
  claim @bye == bye

  // If the new games and bye have the same players as those they replace, so does the round.
  claim every name: Name {
    if audit.seats(games, bye, name)
        == audit.seats((old @games).filter(game => not game.has_begun()), old @bye, name) {
      audit.seats(@games, @bye, name) == audit.seats(old @games, old @bye, name)
    }
  }

  var seated = List<Game>(), used = 0
  for table, game in @games {
    invariant seated.size == table and used == @games[..table].count(it => not it.has_begun())
    invariant every at, now in seated {
      if @games[at].has_begun() { now == @games[at] } else { games.has(now) }
    }

    invariant is_permutation(seated, @games[..table].filter(it => it.has_begun()) + games[..used])

    if game.has_begun() {
      seated.push(game)
    } else {
      seated.push(games[used].at_table(game.table))
      used += 1
    }
  }

  spec begun = @games.filter(it => it.has_begun())
  spec waiting = @games.filter(it => not it.has_begun())
  prove is_permutation(seated, begun + games)
  prove every name: Name {
    audit.seats(seated, none, name)
      == audit.seats(begun, none, name) + audit.seats(games, none, name)
  }

  prove every name: Name {
    audit.seats(@games, none, name)
      == audit.seats(begun, none, name) + audit.seats(waiting, none, name)
  }

  @games = seated
  @bye = bye
}
