// The saved tournament, and the rules that every change to it has to follow.
import server/saved_state
import server/store
import ./refusal { Refusal }
import ./values { max_players, Name, TokenHash }

// `seed` rises in the order that players were added.
data Player { seed: Int, token_hash: TokenHash }

pub type State { players: store.Table<Name, Player> = store.Table(max_rows: max_players) }

pub State is store.Tables

pub const database = saved_state.Database<State>.new()

pub State is saved_state.Stored {
  fn rules(_before: State, _after: State, edit _tx: saved_state.Tx) {}
}

pub fn State.add_player(edit self, name: Name, token_hash: TokenHash) {
  if @players.has(name) { fail Refusal.taken }
  if @players.size() >= max_players { fail Refusal.limit }
  last_seed = @players.all().values().map(player => player.seed).max() else 0
  @players.insert(name, Player { seed: last_seed + 1, token_hash })
}

pub fn State.remove_player(edit self, name: Name) {
  if not @players.has(name) { fail Refusal.no_player }
  @players.remove(name)
}

pub fn State.replace_token(edit self, name: Name, token_hash: TokenHash) {
  exists = @players.update(name, player => { player.token_hash = token_hash })
  if not exists { fail Refusal.no_player }
}

pub fn State.player_with_token(self, token_hash: TokenHash) -> Name? {
  for row in @players.all() {
    if row.value().token_hash == token_hash { return row.key() }
  }

  none
}
