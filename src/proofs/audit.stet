// The lemmas about rounds.
part of audit

pub proof fn absentees_are_players(round: Round, names: [Name]) {
  claim if names.all_distinct(name => name) and is_complete(round, names) {
    is_part_of(round.absent, names)
  }
}

// Two names pick out at most one game.
pub proof fn names_one_game(games: [Game], one: Name, other: Name) {
  claim if seats(games, none, one) <= 1 {
    every later, game in games {
      every earlier in 0..later {
        not (has_both(game, one, other) and has_both(games[earlier], one, other))
      }
    }
  }

  if not games.is_empty() { names_one_game(games[..games.size - 1], one, other) }
}

// What holds of taking back a start still holds after its repair.
pub proof fn repair_keeps_unstart(
  before: Round,
  between: Round,
  after: Round,
  one: Name,
  other: Name,
) {
  require has_same_play(between.games, after.games)
  require has_every_score(before, between)
  require every was in before.games { has_both(was, one, other) or between.games.has(was) }
  require every now in between.games { now.progress is :waiting or before.games.has(now) }
  claim has_every_score(before, after)
  claim keeps_begun_tables(before, after, (one, other))
  claim is_within_rights(:director, before, after)
}
