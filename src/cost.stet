// What's wrong with a table or a bye, and how a round's faults are weighed against each other.
must not panic

part proofs/cost

import ./values { max_players, max_rounds }

const max_tables = (max_players + 1) / 2

// The most that each part can be, at one table.
const max_half_wins = 2 * max_rounds
const max_win_gap = max_half_wins.pow(2)
const max_uneven_firsts = 2 * max_rounds.pow(2)
const max_rank_gap = max_players.pow(2)

// The most serious part is first. Gaps are squared, so that two small ones are better than one
// large one.
pub data Cost {
  earlier_byes: Int = 0,
  earlier_meetings: Int = 0,
  bye_half_wins: Int = 0,
  win_gap: Int = 0,
  is_new_table: Bool = false,  // Whether a repair would be changing it.
  is_new_bye: Bool = false,
  ranks_below_bye: Int = 0,
  uneven_firsts: Int,
  rank_gap: Int = 0,
}
  where 0 <= earlier_byes <= max_rounds
    and 0 <= earlier_meetings <= max_rounds
    and 0 <= bye_half_wins <= max_half_wins
    and 0 <= win_gap <= max_win_gap
    and 0 <= ranks_below_bye <= max_players
    and 0 <= uneven_firsts <= max_uneven_firsts
    and 0 <= rank_gap <= max_rank_gap

// Each digit has room for its total over a whole round.
const meetings_base = max_tables * max_rounds + 1
const bye_wins_base = max_half_wins + 1
const win_gap_base = max_tables * max_win_gap + 1
const new_tables_base = max_tables + 1
const new_bye_base = 2
const bye_rank_base = max_players + 1
const firsts_base = max_tables * max_uneven_firsts + 1
const rank_gap_base = max_tables * max_rank_gap + 1

// Packs the parts as the digits of one number.
pub fn Cost.weight(self) -> i128 {
  // The search for a matching needs room to add up twice as many of these as there are players.
  claim 0 <= result and 2 * max_players * result < 1 << 126
  claim never panics

  var weight = i128(@earlier_byes)
  weight = weight * meetings_base + @earlier_meetings
  weight = weight * bye_wins_base + @bye_half_wins
  weight = weight * win_gap_base + @win_gap
  weight = weight * new_tables_base + Int(@is_new_table)
  weight = weight * new_bye_base + Int(@is_new_bye)
  weight = weight * bye_rank_base + @ranks_below_bye
  weight = weight * firsts_base + @uneven_firsts
  weight * rank_gap_base + @rank_gap
}

// Of two ways to pair a round, the one that's better on the first point where they differ is
// lighter.
pub proof fn better_is_lighter(one: [Cost], other: [Cost]) {
  require fits_a_round(one) and fits_a_round(other)
  claim is_better(totals(one), totals(other))
    == (one.sum(it => it.weight()) < other.sum(it => it.weight()))

  weights_add_up(one)
  weights_add_up(other)
  nothing_carries(one)
  nothing_carries(other)
}

// There's at most one bye, and a table has none of a bye's faults.
spec fn fits_a_round(costs: [Cost]) -> Bool {
  2 * costs.size <= max_players + 1
    and costs.count(it => it.bye_half_wins > 0 or it.is_new_bye or it.ranks_below_bye > 0) <= 1
}

// In the order of README.md's nine points.
spec fn totals(costs: [Cost]) -> [Int] {
  [
    costs.sum(it => it.earlier_byes),
    costs.sum(it => it.earlier_meetings),
    costs.sum(it => it.bye_half_wins),
    costs.sum(it => it.win_gap),
    costs.sum(it => Int(it.is_new_table)),
    costs.sum(it => Int(it.is_new_bye)),
    costs.sum(it => it.ranks_below_bye),
    costs.sum(it => it.uneven_firsts),
    costs.sum(it => it.rank_gap),
  ]
}

spec fn is_better(one: [Int], other: [Int]) -> Bool {
  one.size > 0
    and other.size > 0
    and if one[0] == other[0] { is_better(one[1..], other[1..]) } else { one[0] < other[0] }
}
