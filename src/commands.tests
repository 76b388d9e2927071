// Plays random tournaments through the commands, beside the model in model/. Each mix of requests
// makes a different kind of event common.
import random { Rng }
import ./model/rules { games_of, is_finished }
import ./model/trial { Trial }
import ./values { max_players, max_rounds }

// Plays a tournament of `size` players for each seed, and returns each kind of thing that happened.
fn play(
  size: Int,
  steps: Int,
  seeds: [Int],
  take_step: fn(edit Trial, edit Rng) fails Refusal,
) -> Set<Text> {
  var seen = Set<Text>()
  for seed in seeds {
    var trial = Trial(size), rng = random.new(seed)
    for _ in 0..steps {
      take_step(edit trial, edit rng)
      trial.check_screen()
    }

    seen.add_all(trial.seen)
  }

  seen
}

fn seeds(count: Int) -> List<Int> { List.filled_by(count, seed => seed) }

fn expect_seen(seen: Set<Text>, events: [Str]) {
  for event in events { expect seen.has(event) }
}

// ## Random requests

const scores = [(400, 400), (450, 400), (400, 410)]

fn finish_round(edit trial: Trial, edit rng: Rng) { trial.finish_round(() => scores[rng.below(3)]) }

// The director scores a game in one of the first `count` rounds.
fn rule_at_random(edit trial: Trial, edit rng: Rng, count: Int) {
  round = rng.below(count)
  at = rng.below(games_of(trial.model.rounds[round]).size)
  trial.score(none, round, at, scores[rng.below(3)])
}

fn move_at_random(edit trial: Trial, edit rng: Rng) {
  is_away = rng.below(5) < 2
  number = trial.model.rounds.size + [-1, 0, 0, 0, 0, 0, 0, 1, 1, 2][rng.below(10)]
  pool = if is_away or rng.below(3) == 0 { trial.model.names } else { trial.model.away.keys() }
  named: List<Text> = List.filled_by(1 + rng.below(4), _ => {
    if pool.is_empty() or rng.below(40) == 0 { "zed" } else { pool[rng.below(pool.size)] }
  })

  trial.move(is_away, number, named)
}

fn add_latecomer(edit trial: Trial) { trial.add("late{trial.model.names.size}") }

// The director is asked only after one of the players has been refused.
fn unstart(edit trial: Trial, round: Int, at: Int) {
  trial.unstart(trial.model.rounds[round][at].first, round, at)
  trial.unstart(none, round, at)
}

// ## Scores and corrections

// A step is a whole round, in which anyone starts or scores any game of any round. After `patience`
// requests, the director enters all of its missing results.
fn play_round(edit trial: Trial, edit rng: Rng, patience: Int? = none) {
  names = copy trial.model.names
  latest = trial.model.rounds.size
  var requests = 0
  loop {
    trial.pair()  // This is refused after the first time.
    round = if rng.below(2) == 0 { rng.below(max(latest, 1)) } else { latest }
    at = rng.below(names.size / 2)
    table = trial.model.rounds[round][at]
    senders: List<Text?> = [none, table.first, table.second, names[rng.below(names.size)]]
    by = senders[rng.below(senders.size)]
    if rng.below(5) == 0 {
      trial.start(by, round, at)
    } else {
      trial.score(by, round, at, scores[rng.below(3)])
    }

    requests += 1
    trial.check_standings()
    if requests % 4 == 0 { trial.check_screen() }
    if requests == patience { finish_round(edit trial, edit rng) }
    if is_finished(trial.model.rounds[latest]) { return }
  }
}

test "standings, pairings and repairs are the best that the model can find" {
  size = each(2..=10)
  count = if size > 8 { 3 } else { 20 }
  seen = play(size, 7, seeds(count), (trial, rng) => play_round(edit trial, edit rng))
  expect size == 2 or seen.has("SCORE repaired")
}

test "a small field agrees with the model through the most rounds" {
  size = each(2..=7)
  seen = play(size, max_rounds, seeds(3), (trial, rng) => play_round(edit trial, edit rng, 4))

  // Three players soon drift too far apart for one result to move their bye.
  expect size <= 3 or seen.has("SCORE repaired")
}

test "a field too large to try every pairing agrees with the model" {
  set_time_limit(120s)
  (size, rounds) = each((13, 30), (20, 30), (33, 15), (64, 8), (max_players - 1, 3))
  seen = play(size, rounds, [size], (trial, rng) => play_round(edit trial, edit rng, 12))
  expect seen.has("SCORE repaired")
}

// A repair has the most to choose from while every table is waiting, which is rare in the tests
// above.
test "corrections before a round begins change the fewest tables, with or without a bye" {
  _ = play(each(5..=9), 6, [each(0..12)], (trial, rng) => {
    earlier = trial.model.rounds.size
    trial.pair()
    for _ in 0..4 * earlier { rule_at_random(edit trial, edit rng, earlier) }
    finish_round(edit trial, edit rng)
  })
}

// ## Coming and going

fn come_and_go(edit trial: Trial, edit rng: Rng) {
  count = trial.model.rounds.size
  match rng.below(24) {
    0 => add_latecomer(edit trial)
    1..=3 => {
      finish_round(edit trial, edit rng)
      trial.pair()
    }
    4..=9 if count > 0 => rule_at_random(edit trial, edit rng, count)
    else => move_at_random(edit trial, edit rng)
  }
}

test "as players come and go, replies, pairings and repairs agree with the model" {
  size = each(2..=9)
  seen = play(size, 80, seeds(15), come_and_go)
  expect_seen(seen, ["move not_next", "move no_player", "move begun", "PAIR accepted"])
  expect_seen(seen, ["move closed a table", "move opened a table"])
  if size <= 4 { expect_seen(seen, ["move too_few", "PAIR too_few"]) }
}

test "a large field agrees with the model as players come and go" {
  set_time_limit(120s)
  (size, steps) = each((14, 300), (31, 200), (64, 100), (240, 80))
  seen = play(size, steps, [size], come_and_go)
  expect_seen(seen, ["move closed a table", "move opened a table"])
}

// ## Taking back a start

// Results for the latest round are rare, so that its tables are started and taken back many times.
fn start_by_mistake(edit trial: Trial, edit rng: Rng, size: Int) {
  if trial.model.rounds.is_empty() { trial.pair() }
  latest = trial.model.latest()
  games = games_of(trial.model.rounds[latest])
  at = rng.below(games.size)
  match rng.below(40) {
    0 => add_latecomer(edit trial)
    1..=2 => {
      finish_round(edit trial, edit rng)
      trial.pair()
    }
    3 => trial.score([games[at].first, games[at].second][rng.below(2)], latest, at, scores[0])
    4..=10 if latest > 0 => {
      unstart(edit trial, rng.below(latest), 0)
      for _ in 0..size / 2 { rule_at_random(edit trial, edit rng, latest) }
    }
    11..=17 => {
      starts_all = rng.below(3) == 0
      for other, game in games {
        if other == at or starts_all { trial.start(game.first, latest, other) }
      }
    }
    18..=25 => move_at_random(edit trial, edit rng)
    else => unstart(edit trial, latest, at)
  }
}

test "as starts are taken back, replies, repairs and standings agree with the model" {
  size = each(2..=9)
  seen = play(size, 120, seeds(10), (trial, rng) => start_by_mistake(edit trial, edit rng, size))
  expect_seen(seen, ["UNSTART scored", "old UNSTART scored", "UNSTART of a waiting table"])
  expect_seen(seen, ["UNSTART moved nobody", "move after all had begun"])
  if size >= 4 {
    expect_seen(seen, ["UNSTART repaired", "UNSTART moved the bye after all had begun"])
  }
}

test "a large field agrees with the model as starts are taken back" {
  set_time_limit(120s)
  (size, steps) = each((15, 300), (32, 400))
  seen = play(size, steps, [size], (trial, rng) => start_by_mistake(edit trial, edit rng, size))
  expect_seen(seen, ["UNSTART repaired", "move after all had begun"])
}

// ## Replacing tokens

// The players enter scores for the last three rounds, while their tokens are replaced.
fn steal_tokens(edit trial: Trial, edit rng: Rng) {
  if trial.model.rounds.is_empty() { trial.pair() }
  latest = trial.model.latest()
  round = max(latest - [0, 0, 0, 0, 1, 1, 2][rng.below(7)], 0)
  games = games_of(trial.model.rounds[round])
  at = rng.below(games.size)
  name = [games[at].first, games[at].second][rng.below(2)]
  match rng.below(20) {
    0 if is_finished(trial.model.rounds[latest]) => trial.pair()
    1 if rng.below(4) == 0 => finish_round(edit trial, edit rng)
    0..=3 => unstart(edit trial, round, at)
    4..=6 => trial.replace_token(name)
    else => trial.score(name, round, at, scores[rng.below(2)])
  }
}

test "as tokens are replaced, only what was entered with the new ones makes or changes a result" {
  seen = play(each(2..=7), 300, seeds(6), steal_tokens)
  expect_seen(seen, ["TOKEN kept an entry", "TOKEN withdrew in round 1", "TOKEN withdrew later"])
  expect_seen(seen, ["SCORE corrected by its players", "SCORE ruled", "SCORE locked"])
  expect seen.has("UNSTART moved nobody")
}
