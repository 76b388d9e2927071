// Proves that what clients are sent doesn't depend on the players' tokens. Nothing calls this code.
import ./commands
import ./protocol { Command }
import ./refusal { Refusal }
import ./sheet
import ./state { State }
import ./values { Caller }

type Outcome = replied(Text) | refused(Refusal)

fn outcome(reply: fn() -> Text fails Refusal) -> Outcome {
  :replied(reply() catch reason { return :refused(reason) })
}

// STANDINGS, TABLES and the sheet that WATCH follows.
pub fn tokens_change_no_listing(one: State, other: State, round: Int?) -> ProofOnly<Bool>
    fails nothing {
  proved require one.is_same_but_for_tokens(other)
  claim result

  proof state.tokens_change_no_names(one, other)
  is_same = sheet.whole(one) == sheet.whole(other)
    and sheet.list_players(one) == sheet.list_players(other)
    and outcome(() => sheet.list_tables(one, round))
      == outcome(() => sheet.list_tables(other, round))
  proof_only(is_same)
}

// The reply or the refusal is the same, unless it hands the director a new token. The two still
// differ only in their tokens afterward, so nothing that's sent later can tell them apart either.
pub fn tokens_change_no_reply(
  edit one: State,
  edit other: State,
  caller: Caller,
  command: Command,
) -> ProofOnly<Bool> fails nothing {
  proved require one.is_same_but_for_tokens(other)
  claim result

  proof state.tokens_change_no_names(one, other)
  prove identical(one.names(), other.names())
  prove identical(one.away(), other.away())
  first = reply_to(edit one, caller, command)
  second = reply_to(edit other, caller, command)

  // Without a step for each part, the search is slow.
  prove if command is :add(_) { one.is_same_but_for_tokens(other) }
  prove if command is :token(_) { one.is_same_but_for_tokens(other) }
  prove if command is :remove(_) { one.is_same_but_for_tokens(other) }
  prove if command is :away(_, _) { one.is_same_but_for_tokens(other) }
  prove if command is :back(_, _) { one.is_same_but_for_tokens(other) }
  prove if command is :pair(_) { one.is_same_but_for_tokens(other) }
  prove if command is :start(_, _, _) { one.is_same_but_for_tokens(other) }
  prove if command is :unstart(_, _, _) { one.is_same_but_for_tokens(other) }
  prove if command is :score(_, _) { one.is_same_but_for_tokens(other) }
  proof if one.is_same_but_for_tokens(other) { state.tokens_change_no_names(one, other) }
  prove if command is :add(_) { (first is :replied(_)) == (second is :replied(_)) }
  prove if command is :token(_) { (first is :replied(_)) == (second is :replied(_)) }
  prove if command is :remove(_) { first == second }
  prove if command is :pair(_) { first == second }
  prove if command is :start(_, _, _) { first == second }
  prove if command is :unstart(_, _, _) { first == second }
  prove if command is :score(_, _) { first == second }
  prove if command is :away(_, _) { first == second }
  prove if command is :back(_, _) { first == second }
  prove (first is :replied(_)) == (second is :replied(_)) by { cases command }
  prove if first is :refused(_) { first == second } by { cases command }
  hands_out_token = caller is :director
    and command is :add(_) | :token(_)
    and first is :replied(_)
    and second is :replied(_)
  proof_only((first == second or hands_out_token) and one.is_same_but_for_tokens(other))
}

inline fn reply_to(edit state: State, caller: Caller, command: Command) -> Outcome {
  :replied(commands.run(edit state, caller, command) catch reason { return :refused(reason) })
}
