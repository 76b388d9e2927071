// The commands that change the tournament. Each edits a draft of the State, which is discarded if
// the command is refused.
import ./access
import ./protocol { Command }
import ./refusal { Refusal }
import ./sheet { Line }
import ./state { State }
import ./values { Caller, Name, TokenHash }

// Returns the reply.
pub fn run(edit state: State, caller: Caller, command: Command) -> Text {
  // A score that's accepted is recorded as it was sent.
  claim if succeeds and command is :score(number, report) {
    state.has_recorded(caller, number, report)
  }

  if is_for_director(command) and caller is not :director { fail Refusal.forbidden }
  match command {
    :add(name) => with_new_token(token_hash => state.add_player(name, token_hash))
    :token(name) => with_new_token(token_hash => state.replace_token(name, token_hash))
    :remove(name) => {
      state.remove_player(name)
      "OK\n"
    }
    :pair(number) => {
      state.pair(number)
      sheet.listing("OK", sheet.tables(number, state.round(number)))
    }
    :start(number, one, other) => {
      state.begin(caller, number, one, other)
      sheet.listing("OK", [game_line(state, number, one, other)])
    }
    :score(number, report) => {
      earlier = later_lines(state, number)
      state.enter(caller, number, report)
      repaired = later_lines(state, number).filter(line => not earlier.has(line))
      sheet.listing("OK", [game_line(state, number, report.one, report.other)] + repaired)
    }
  }
}

fn is_for_director(command: Command) -> Bool {
  match command {
    :add(_) | :token(_) | :remove(_) | :pair(_) => true
    :start(_, _, _) | :score(_, _) => false
  }
}

// Only the token's hash is saved, so this reply is the only place that the token appears.
fn with_new_token(save: fn(TokenHash) fails Refusal) -> Text {
  token = access.new_token()
  save(access.hash(token))
  "OK {token}\n"
}

fn game_line(state: State, number: Int, one: Name, other: Name) -> Line {
  round = state.round(number)
  sheet.tables(number, round)[round.find_game(one, other)]
}

// The tables that a correction to this round could repair.
fn later_lines(state: State, number: Int) -> List<Line> {
  latest = state.round_count()
  if 1 <= number < latest { sheet.tables(latest, state.round(latest)) } else { [] }
}
