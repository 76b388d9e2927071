// The commands that change the tournament. Each edits a draft of the State, which is discarded if
// the command is refused.
import ./access
import ./protocol { Command }
import ./refusal { Refusal }
import ./round { Round }
import ./schedule { Repair }
import ./sheet { Line }
import ./state { State }
import ./values { Caller, Name, TokenHash }

// Returns the reply.
pub fn run(edit state: State, caller: Caller, command: Command) -> Text {
  // A score that's accepted is recorded as it was sent.
  claim if succeeds and command is :score(number, report) {
    state.has_recorded(caller, number, report)
  }

  // A start or a score begins play, which is what keeps a correction away from the table.
  claim if succeeds and command is :start(number, one, other) {
    state.has_begun(number, one, other)
  }

  claim if succeeds and command is :score(number, report) {
    state.has_begun(number, report.one, report.other)
  }

  // UNSTART undoes the start of just the named game, and changes nothing if that's waiting.
  claim if succeeds and command is :unstart(number, one, other) {
    state.has_taken_back(old state, number, one, other)
  }

  // It never costs anyone a result, or a score that they've entered.
  claim if succeeds and command is :unstart(_, _, _) { state.has_every_score(old state) }

  // AWAY and BACK move just the named players, and leave the games that have begun alone.
  claim if succeeds and command is :away(number, names) {
    state.has_moved(old state, number, names, true) and state.has_same_play(old state)
  }

  claim if succeeds and command is :back(number, names) {
    state.has_moved(old state, number, names, false) and state.has_same_play(old state)
  }

  // TOKEN withdraws that player's entries, and changes nothing else in any round.
  claim if succeeds and command is :token(name) { state.has_withdrawn(old state, name) }

  // A latecomer misses the rounds so far, in which nothing else changes.
  claim if succeeds and command is :add(name) { state.has_joined_late(old state, name) }

  // A new round is missed by just those who are away.
  claim if succeeds and command is :pair(number) {
    every name: Name { state.misses(number, name) == (old state).is_away(name) }
  }

  // No other command, such as a correction, changes who misses a round or who is away.
  claim if succeeds and command is not :add(_) | :away(_, _) | :back(_, _) {
    state.has_same_absences(old state)
  }

  claim if succeeds and command is not :away(_, _) | :back(_, _) {
    every name: Name {
      state.is_away(name) == ((old state).is_away(name) and command != :remove(name))
    }
  }

  // A fair request to score, to take back a start or to pair is never refused.
  claim if command is :score(number, report) and (old state).may_score(caller, number, report) {
    succeeds
  }

  claim if command is :unstart(number, one, other)
      and caller is :director
      and (old state).may_unstart(number, one, other) {
    succeeds
  }

  claim if command is :pair(number) and caller is :director and (old state).is_due(number) {
    succeeds
  }

  // Until the round is finished, the director can put right who is away from it.
  claim if command is :away(number, names)
      and caller is :director
      and (old state).may_move(number, names, true) {
    succeeds
  }

  claim if command is :back(number, names)
      and caller is :director
      and (old state).may_move(number, names, false) {
    succeeds
  }

  if is_for_director(command) and caller is not :director { fail Refusal.forbidden }
  match command {
    :add(name) => with_new_token(token_hash => state.add_player(name, token_hash))
    :token(name) => with_new_token(token_hash => state.replace_token(name, token_hash))
    :remove(name) => {
      state.remove_player(name)
      "OK\n"
    }
    :away(number, names) => {
      state.set_away(number, names, true)
      list_attendance(state, number, names)
    }
    :back(number, names) => {
      state.set_away(number, names, false)
      list_attendance(state, number, names)
    }
    :pair(number) => {
      state.pair(number)
      sheet.list_tables(state, number)
    }
    :start(number, one, other) => {
      state.begin(caller, number, one, other)
      list_game(number, state.round(number), one, other, none)
    }
    :unstart(number, one, other) => {
      state.unstart(number, one, other)
      sheet.list_tables(state, number)
    }
    :score(number, report) => {
      repair = state.enter(caller, number, report)
      list_game(number, state.round(number), report.one, report.other, repair)
    }
  }
}

fn is_for_director(command: Command) -> Bool {
  match command {
    :add(_) | :token(_) | :remove(_) | :away(_, _) | :back(_, _) | :pair(_) => true
    :unstart(_, _, _) => true
    :start(_, _, _) | :score(_, _) => false
  }
}

// Only the token's hash is saved, so this reply is the only place that the token appears.
fn with_new_token(save: fn(TokenHash) fails Refusal) -> Text {
  token = access.new_token()
  save(access.hash(token))
  "OK {token}\n"
}

// Lists the named players, and then the round if it has been paired.
fn list_attendance(state: State, number: Int, names: [Name]) -> Text {
  var lines = sheet.named_players(state, names)
  if number == state.round_count() { lines.append(sheet.tables(number, state.round(number))) }
  sheet.listing("OK", lines)
}

// Lists the game's table, and then whatever was repaired.
fn list_game(number: Int, round: Round, one: Name, other: Name, repair: Repair?) -> Text {
  var lines: List<Line> = [sheet.tables(number, round)[round.find_game(one, other)]]
  if repair is some(latest) {
    earlier = sheet.tables(latest.number, latest.was)
    lines.append(sheet.tables(latest.number, latest.now).filter(line => not earlier.has(line)))
  }

  sheet.listing("OK", lines)
}
