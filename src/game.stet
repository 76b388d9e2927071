// One game, and how its result comes to count. Other modules can't write its fields.
must not panic

import server/store
import ./refusal { Refusal }
import ./values { Caller, Name, Points }

// The points of the player who went first, and of the one who went second.
pub data Score { first: Points, second: Points }

pub type Progress = waiting | playing | agreed(Score) | ruled(Score)

// An entry is the score that one player entered last.
pub type Game {
  pub readonly first: Name,
  pub readonly second: Name,
  pub readonly progress: Progress = :waiting,
  pub readonly first_entry: Score? = none,
  pub readonly second_entry: Score? = none,
  pub readonly table: Int = 0,  // From 1, once a round has seated it.
} where first != second
  // Entering a score begins play, so a repair never replaces a game that has an entry.
  claim if @progress is :waiting { @first_entry is none and @second_entry is none }

pub Game is store.Row

pub fn Game.new(first: Name, second: Name) -> Game {
  require first != second

  Game { first, second }
}

pub fn Game.at_table(self, table: Int) -> Game { Game { ..self, table } }

pub fn Game.has_begun(self) -> Bool { @progress is not :waiting }

pub fn Game.has(self, name: Name) -> Bool { @first == name or @second == name }

pub fn Game.is_between(self, one: Name, other: Name) -> Bool {
  (@first == one and @second == other) or (@first == other and @second == one)
}

// The score that counts, if there is one.
pub fn Game.result(self) -> Score? {
  match @progress {
    :waiting | :playing => none
    :agreed(score) | :ruled(score) => score
  }
}

pub fn Game.is_disputed(self) -> Bool {
  @first_entry is some(one) and @second_entry is some(other) and one != other
}

fn Game.check_may_act(self, caller: Caller) {
  if caller is :player(name) and name != @first and name != @second { fail Refusal.not_yours }
}

pub fn Game.begin(edit self, caller: Caller) {
  claim succeeds
    == (caller is :director or caller == :player(old @first) or caller == :player(old @second))
  claim @has_begun() == (succeeds or old @has_begun())
  claim @first == old @first and @second == old @second and @table == old @table
  claim @progress == old @progress or (old @progress is :waiting and @progress is :playing)
  claim @first_entry == old @first_entry and @second_entry == old @second_entry

  @check_may_act(caller)
  if @progress is :waiting { @progress = :playing }
}

// Takes back a start.
pub fn Game.unstart(edit self) {
  claim succeeds
    == (old @result() is none and old @first_entry is none and old @second_entry is none)
  claim self == if succeeds { Game { ..old self, progress: :waiting } } else { old self }

  if @result() is not none or @first_entry is not none or @second_entry is not none {
    fail Refusal.scored
  }

  @progress = :waiting
}

// Withdraws this player's entry, unless it's the result.
pub fn Game.withdraw_entry(edit self, name: Name) {
  if @first == name and @first_entry != @result() { @first_entry = none }
  if @second == name and @second_entry != @result() { @second_entry = none }
}

// Enters a score, for the first time or as a correction. An earlier result goes on counting until
// the new one is confirmed.
pub fn Game.enter(edit self, caller: Caller, score: Score) {
  spec is_first = caller == :player(old @first)
  spec is_second = caller == :player(old @second)
  spec opponent_agrees = (if is_first { old @second_entry } else { old @first_entry }) == score

  // The director can always enter a score, and its two players can until the director has.
  claim succeeds
    == (caller is :director or ((is_first or is_second) and old @progress is not :ruled(_)))
  claim if fails { identical(self, old self) }

  // The score counts if it's confirmed, and otherwise the result stays as it was.
  claim if succeeds {
    @result() == if caller is :director or opponent_agrees { some(score) } else { old @result() }
  }

  // A player makes their own entry, and never their opponent's.
  claim if succeeds {
    if is_first {
      @first_entry == score and @second_entry == old @second_entry
    } else if is_second {
      @first_entry == old @first_entry and @second_entry == score
    } else {
      @first_entry is none and @second_entry is none
    }
  }

  claim if succeeds { @has_begun() }
  claim @first == old @first and @second == old @second and @table == old @table

  @check_may_act(caller)
  match caller {
    :director => {
      @progress = :ruled(score)
      @first_entry = none
      @second_entry = none
    }
    :player(name) => {
      if @progress is :ruled(_) { fail Refusal.ruled }
      if name == @first { @first_entry = score } else { @second_entry = score }
      if @first_entry == @second_entry {
        @progress = :agreed(score)
      } else if @progress is :waiting {
        @progress = :playing
      }
    }
  }
}
