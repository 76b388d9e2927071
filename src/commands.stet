// The commands that change the tournament. Each edits a draft of the State, which is discarded if
// the command is refused.
import ./access
import ./protocol { Command }
import ./refusal { Refusal }
import ./sheet
import ./state { State }
import ./values { Caller, TokenHash }

// Returns the reply.
pub fn run(edit state: State, caller: Caller, command: Command) -> Text {
  if is_for_director(command) and caller is not :director { fail Refusal.forbidden }
  match command {
    :add(name) => with_new_token(token_hash => state.add_player(name, token_hash))
    :token(name) => with_new_token(token_hash => state.replace_token(name, token_hash))
    :remove(name) => {
      state.remove_player(name)
      "OK\n"
    }
    :pair(number) => {
      state.pair(number)
      sheet.listing("OK", sheet.tables(number, state.round(number)))
    }
    :start(number, one, other) => "OK {sheet.describe(state.begin(caller, number, one, other))}\n"
    :score(number, report) => "OK {sheet.describe(state.enter(caller, number, report))}\n"
  }
}

fn is_for_director(command: Command) -> Bool {
  match command {
    :add(_) | :token(_) | :remove(_) | :pair(_) => true
    :start(_, _, _) | :score(_, _) => false
  }
}

// Only the token's hash is saved, so this reply is the only place that the token appears.
fn with_new_token(save: fn(TokenHash) fails Refusal) -> Text {
  token = access.new_token()
  save(access.hash(token))
  "OK {token}\n"
}
