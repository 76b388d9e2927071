// The saved tournament, and the rules that every change to it has to follow.
import server/saved_state
import server/store
import ./refusal { Refusal }
import ./values { max_players, Name }

// `seed` rises in the order that players were added.
data Player { seed: Int }

pub type State { players: store.Table<Name, Player> = store.Table(max_rows: max_players) }

pub State is store.Tables

pub const database = saved_state.Database<State>.new()

pub State is saved_state.Stored {
  fn rules(_before: State, _after: State, edit _tx: saved_state.Tx) {}
}

pub fn State.add_player(edit self, name: Name) {
  if @players.has(name) { fail Refusal.taken }
  if @players.size() >= max_players { fail Refusal.limit }
  last_seed = @players.all().values().map(player => player.seed).max() else 0
  @players.insert(name, Player { seed: last_seed + 1 })
}
