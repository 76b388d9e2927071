// The steps of `better_is_lighter`.
part of cost

spec fn packed(digits: [Int]) -> Int {
  require digits.size == 9

  high =
    ((digits[0] * meetings_base + digits[1]) * bye_wins_base + digits[2]) * win_gap_base + digits[3]
  middle = (high * new_tables_base + digits[4]) * new_bye_base + digits[5]
  ((middle * bye_rank_base + digits[6]) * firsts_base + digits[7]) * rank_gap_base + digits[8]
}

spec fn has_room(digits: [Int]) -> Bool {
  digits.size == 9
    and 0 <= digits[1] < meetings_base
    and 0 <= digits[2] < bye_wins_base
    and 0 <= digits[3] < win_gap_base
    and 0 <= digits[4] < new_tables_base
    and 0 <= digits[5] < new_bye_base
    and 0 <= digits[6] < bye_rank_base
    and 0 <= digits[7] < firsts_base
    and 0 <= digits[8] < rank_gap_base
}

proof fn weights_add_up(costs: [Cost]) {
  claim costs.sum(it => it.weight()) == packed(totals(costs))
}

proof fn nothing_carries(costs: [Cost]) {
  require fits_a_round(costs)
  claim has_room(totals(costs))

  spec byes = costs.count(it => it.bye_half_wins > 0 or it.is_new_bye or it.ranks_below_bye > 0)
  prove costs.sum(it => it.bye_half_wins) <= max_half_wins * byes
  prove costs.sum(it => it.ranks_below_bye) <= max_players * byes
}
