import random
import ./values { max_players, max_rounds, Points, Report }

fn field(size: Int) -> List<Name> { List.filled_by(size, i => "p{i}") }

fn rule(edit round: Round, at: Size, margin: Points) {
  Game { first, second, .. } = round.games[at]
  _ = round.enter(:director, Report {
    one: first,
    one_points: margin,
    other: second,
    other_points: 0,
  })
}

// Pairs a round, and has the first player at each table win by its margin.
fn play(names: [Name], edit rounds: List<Round>, margins: [Points]) {
  var round = next_round(names, rounds)
  for at, margin in margins { rule(edit round, at, margin) }
  rounds.push(round)
}

fn play_at_random(names: [Name], count: Int, seed: Int) -> List<Round> {
  var rng = random.new(seed), rounds = List<Round>()
  for _ in 0..count {
    play(names, edit rounds, List.filled_by(names.size / 2, _ => rng.below(401) - 200))
  }

  rounds
}

fn seating(round: Round) -> Text {
  tables = round.games.map(game => "{game.first}-{game.second}").join(" ")
  if round.bye is some(name) { "{tables} ({name})" } else { tables }
}

test "round 1 goes down the list, and the last player has the bye" {
  expect seating(next_round(field(5), [])) == "p0-p1 p2-p3 (p4)"
}

test "winners meet winners, and those who went second go first" {
  var rounds = List<Round>()
  play(field(8), edit rounds, [40, 30, -20, -10])

  // By spread alone p0 would meet p2, but they both went first.
  expect seating(next_round(field(8), rounds)) == "p5-p0 p7-p2 p3-p6 p1-p4"
}

test "the bye goes to the lowest player who hasn't had one" {
  var rounds = List<Round>()
  play(field(5), edit rounds, [10, 90])
  expect next_round(field(5), rounds).bye == "p3"

  byes = play_at_random(field(5), 5, each(0..10)).filter_map(round => round.bye)
  expect byes.sorted() == field(5)
}

test "four players all meet once before any meet twice" {
  cycles = each(1, 2, 3)
  for entrant in entrants_after(field(4), play_at_random(field(4), 3 * cycles, each(0..10))) {
    expect entrant.meetings.values() == [cycles, cycles, cycles]
  }
}

test "two players take turns to go first" {
  expect play_at_random(field(2), 4, 0).map(round => seating(round))
    == ["p0-p1", "p1-p0", "p0-p1", "p1-p0"]
}

test "a player who has yet to play is owed no first" {
  rounds = [Round([Game("p1", "p0")], none, ["p2"]), Round([Game("p0", "p1")], none, ["p2"])]
  expect seating(next_round(field(3), rounds, ["p1"])) == "p0-p2"
}

test "a weekend's tournament has no rematches, and nearly even firsts" {
  names = field(each(30, 41))
  entrants = entrants_after(names, play_at_random(names, 14, each(0..10)))
  for entrant in entrants {
    expect entrant.byes <= 1 and entrant.meetings.size == 14 - entrant.byes
    expect entrant.extra_firsts.abs() <= 2
  }
}

test "the most one-sided tournament can be paired to its last round" {
  names = field(each(2, 3))
  var rounds = List<Round>()
  for _ in 0..max_rounds {
    var round = next_round(names, rounds)
    rule(edit round, 0, if round.games[0].first < round.games[0].second { 9_999 } else { -9_999 })
    rounds.push(round)
  }

  expect entrants_after(names, rounds)[0].half_wins == 2 * max_rounds
}

// No real history is this bad. Half of the players have always won and gone first, and half have
// always lost and gone second. Each has met all but one of the others in every round.
test "the worst faults that the limits allow still lose to one rematch" {
  earlier = max_rounds - 1
  size = each(max_players - 1, max_players)
  names = field(size)
  entrants = List.filled_by(size, rank => {
    is_leader = 2 * rank < size
    Entrant {
      name: names[rank],
      rank,
      half_wins: if is_leader { 2 * earlier } else { 0 },
      meetings: Map.of(
        names,
        name => (name, if name == names[size - 1 - rank] { earlier - 1 } else { earlier }),
      ),
      byes: earlier,
      extra_firsts: if is_leader { earlier } else { -earlier },
    }
  })

  partners = best_partners(entrants)
  expect every rank in 0..size / 2 { partners[rank] == size - 1 - rank }
}

// ## Repairs

// Round 2 is p5-p0 p7-p2 p3-p6 p1-p4, with the winners at the first two tables.
fn eight_players_in_round_two() -> (Round, Round) {
  var rounds = List<Round>()
  play(field(8), edit rounds, [40, 30, -20, -10])
  (rounds[0], next_round(field(8), rounds))
}

test "a correction that only changes a margin moves nobody" {
  var (first, second) = eight_players_in_round_two()
  rule(edit first, 3, -900)
  before = copy second
  repair(edit second, field(8), [first], [])
  expect second == before and second != next_round(field(8), [first])
}

test "a reversed result changes two tables, and one player stays at each" {
  var (first, second) = eight_players_in_round_two()
  rule(edit first, 0, -40)
  repair(edit second, field(8), [first], [])
  expect seating(second) == "p4-p0 p7-p2 p3-p6 p1-p5"
}

test "a table where play has begun is left alone, however wrong it has become" {
  var (first, second) = eight_players_in_round_two()
  second.begin(:director, "p5", "p0")
  before = copy second
  rule(edit first, 0, -40)
  repair(edit second, field(8), [first], [])
  expect second == before
}

test "the bye moves to the player who is now last, unless their game has begun" {
  var rounds = List<Round>()
  play(field(3), edit rounds, [10])
  var second = next_round(field(3), rounds), begun = copy second
  expect seating(second) == "p2-p0 (p1)"
  begun.begin(:director, "p0", "p2")

  rule(edit rounds[0], 0, -10)
  repair(edit second, field(3), rounds, [])
  repair(edit begun, field(3), rounds, [])
  expect seating(second) == "p1-p2 (p0)" and seating(begun) == "p2-p0 (p1)"
}

// Either way the wins are as close as they can be, but keeping the bye would change every table.
test "a repair moves the bye if that saves changing a table" {
  var rounds = List<Round>()
  for margins in [[10, -30, -60], [10, -80, 80], [30, 40, -90]] {
    play(field(7), edit rounds, margins.map(margin => Points(margin)))
  }

  var fourth = next_round(field(7), rounds)
  expect seating(fourth) == "p6-p0 p1-p4 p5-p2 (p3)"

  rule(edit rounds[0], 2, 60)
  repair(edit fourth, field(7), rounds, [])
  expect seating(fourth) == "p6-p3 p4-p0 p5-p2 (p1)"
}

test "the bye can move when a start is taken back, but not once the round is finished" {
  var rounds = List<Round>()
  play(field(3), edit rounds, [10])
  var second = next_round(field(3), rounds)
  second.begin(:director, "p0", "p2")
  expect second.unstart("p0", "p2")

  rule(edit rounds[0], 0, -10)
  repair(edit second, field(3), rounds, [])
  expect seating(second) == "p1-p2 (p0)"

  rule(edit second, 0, 10)
  finished = copy second
  repair(edit second, field(3), rounds, ["p0"])
  expect second == finished
}
