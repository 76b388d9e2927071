// The lemmas about a State.
part of state

pub proof fn new_state_is_valid() { claim State {}.is_valid() }

pub proof fn tokens_change_no_names(one: State, other: State) {
  require one.is_same_but_for_tokens(other)
  claim seeds_in(one.players.entries()) == seeds_in(other.players.entries())
  claim one.players.size() == other.players.size()
  claim one.names() == other.names()
  claim one.away() == other.away()

  same_members_sorted(
    seeds_in(one.players.entries()),
    seeds_in(other.players.entries()),
    (a, b) => a.0 < b.0,
  )
}
