// The rounds, numbered from 1. This code is given the players' names and never their tokens, which
// is why privacy.stet can prove that the tokens make no difference to it.
import server/store
import ./audit
import ./pairing
import ./refusal { Refusal }
import ./round { Round }
import ./values { Caller, max_rounds, Name, Report }

pub type Rounds = store.Table<Int, Round>  // Numbered from 1.

pub data Repair { number: Int, was: Round, now: Round }

pub fn get(rounds: Rounds, number: Int) -> Round { rounds.get(number) else fail Refusal.no_round }

// The caller gives the number, so that a request which is sent twice pairs only one round.
pub fn pair(edit rounds: Rounds, names: [Name], away: [Name], number: Int) {
  if number != rounds.size() + 1 { fail Refusal.not_next }
  if number > max_rounds { fail Refusal.limit }
  if names.size - away.size < 2 { fail Refusal.too_few }
  earlier = rounds.all().values()
  if earlier.last() is some(last) and not last.is_finished() { fail Refusal.unfinished }
  rounds.insert(number, pairing.next_round(names, earlier, away))
}

pub fn add_latecomer(edit rounds: Rounds, name: Name) {
  claim has_missed(rounds, old rounds, name, rounds.size())

  for done in 0..rounds.size() {
    invariant has_missed(rounds, old rounds, name, done)

    _ = rounds.update(done + 1, round => round.add_latecomer(name))
  }
}

// Whether the only change is that this player is absent from the first `count` rounds.
pub spec fn has_missed(now: Rounds, was: Rounds, name: Name, count: Int) -> Bool {
  now.size() == was.size() and every number: Int {
    if was.row(number) is some(earlier) and 1 <= number <= count {
      now.row(number) is some(later)
        and later.games == earlier.games
        and later.bye == earlier.bye
        and later.absent == earlier.absent + [name]
    } else {
      now.row(number) == was.row(number)
    }
  }
}

pub fn withdraw_entries(edit rounds: Rounds, name: Name) {
  claim has_withdrawn(rounds, old rounds, name, rounds.size())

  for done in 0..rounds.size() {
    invariant has_withdrawn(rounds, old rounds, name, done)

    _ = rounds.update(done + 1, round => round.withdraw_entry(name))
  }
}

// Whether the only change is that this player's entries are withdrawn from the first `count`
// rounds.
pub spec fn has_withdrawn(now: Rounds, was: Rounds, name: Name, count: Int) -> Bool {
  now.size() == was.size() and every number: Int {
    if was.row(number) is some(earlier) and 1 <= number <= count {
      now.row(number) is some(later) and audit.has_withdrawn(earlier, later, name)
    } else {
      now.row(number) == was.row(number)
    }
  }
}

// Takes these players out of the latest round or puts them in, and repairs it. Naming the next
// round leaves the latest alone.
pub fn set_absent(edit rounds: Rounds, names: [Name], number: Int, named: [Name], is_absent: Bool) {
  claim rounds.size() == (old rounds).size() and rounds.differs_only_at(old rounds, number)
  claim (rounds.row(number) is none) == ((old rounds).row(number) is none)
  claim if (old rounds).row(number) is some(was) and rounds.row(number) is some(now) {
    audit.is_repair_of(was, now, names)
      and if succeeds and number <= rounds.size() and audit.is_complete(was, names) {
        every name: Name {
          now.absent.has(name) == if named.has(name) { is_absent } else { was.absent.has(name) }
        }
      }
  }

  claim if succeeds {
    every name in named { names.has(name) }
  }

  claim if may_move(old rounds, names, number, named, is_absent) { succeeds }

  is_latest = number == rounds.size() and number > 0
  if not is_latest and number != rounds.size() + 1 { fail Refusal.not_next }
  if not named.all(name => names.has(name)) { fail Refusal.no_player }
  if not is_latest { return }

  round = get(rounds, number)
  movers = named.filter(name => round.absent.has(name) != is_absent)
  if movers.is_empty() { return }
  if movers.any(name => round.is_final_for(name)) { fail Refusal.begun }
  absent = names.filter(name => if named.has(name) { is_absent } else { round.absent.has(name) })
  if names.size - absent.size < 2 { fail Refusal.too_few }

  // Only a mover becomes absent, and no mover's game has begun. The repair needs that to give each
  // player exactly one opponent, the bye or an absence.
  prove if is_absent {
    every name in named { round.absent.has(name) or movers.has(name) }
  }

  // `absent` is drawn from the players, and that loses nobody, since each absentee is one of them.
  prove if audit.is_complete(round, names) {
    every name in round.absent { names.has(name) }
  }

  // So only a mover stops being absent, and everyone else's absence stays as it was.
  prove every name in round.absent { absent.has(name) or movers.has(name) or not names.has(name) }

  _ = repair(edit rounds, names, number, absent)
}

// Whether these players are free to leave or join the latest round, and two would be left in it.
pub spec fn may_move(
  rounds: Rounds,
  names: [Name],
  number: Int,
  named: [Name],
  is_absent: Bool,
) -> Bool {
  number == rounds.size()
    and number > 0
    and rounds.row(number) is some(round)
    and audit.may_move(round, named)
    and (every name in named { names.has(name) })
    and names.filter(name => if named.has(name) { is_absent } else { round.absent.has(name) }).size
      <= names.size - 2
}

pub fn begin(edit rounds: Rounds, caller: Caller, number: Int, one: Name, other: Name) {
  claim keeps_old_scores(rounds, old rounds, caller)

  var round = get(rounds, number)
  round.begin(caller, one, other)
  rounds.put(number, round)
}

// Takes back a start, and makes the repair that it held off.
pub fn unstart(edit rounds: Rounds, names: [Name], number: Int, one: Name, other: Name) {
  claim rounds.size() == (old rounds).size() and rounds.differs_only_at(old rounds, number)
  claim (rounds.row(number) is none) == ((old rounds).row(number) is none)

  // The round follows the rules for saving it, and just that game's start is taken back.
  claim if succeeds and (old rounds).row(number) is some(was) and rounds.row(number) is some(now) {
    now.absent == was.absent
      and audit.has_every_score(was, now)
      and audit.keeps_begun_tables(was, now, (one, other))
      and audit.keeps_what_counts(was, now)
      and audit.is_within_rights(:director, was, now)
      and if names.all_distinct(name => name) and audit.is_complete(was, names) {
        audit.is_complete(now, names)
          and audit.has_taken_back(was, now, one, other)
          and (audit.has_begun(was, one, other) or now == was)
      }
  }

  var round = get(rounds, number)
  spec before = round
  if not round.unstart(one, other) { return }
  rounds.put(number, round)

  proof audit.absentees_are_players(round, names)
  _ = repair(edit rounds, names, number, round.absent)
  proof if rounds.row(number) is some(now) {
    audit.repair_keeps_unstart(before, round, now, one, other)
  }
}

// If this corrects an earlier round, the latest is repaired in the same change. Every other round
// is finished.
pub fn enter(
  edit rounds: Rounds,
  names: [Name],
  caller: Caller,
  number: Int,
  report: Report,
) -> Repair? {
  claim every each: Int {
    if (old rounds).row(each) is some(was) {
      rounds.row(each) is some(now)
        and now.absent == was.absent
        and if names.all_distinct(name => name) and audit.is_complete(was, names) {
          audit.is_complete(now, names)
        }
    }
  }

  claim if succeeds { keeps_old_scores(rounds, old rounds, caller) }

  var round = get(rounds, number)
  has_new_result = round.enter(caller, report)

  // The game's own refusals come first, and so far only a copy has changed.
  is_locked = rounds.get(number + 1) is some(following) and following.is_finished()
  if is_locked and caller is not :director { fail Refusal.locked }
  rounds.put(number, round)
  if has_new_result and number < rounds.size() {
    latest = get(rounds, rounds.size())
    proof audit.absentees_are_players(latest, names)
    repair(edit rounds, names, rounds.size(), latest.absent)
  } else {
    none
  }
}

// The largest number is left out only because it has no following one.
pub spec fn keeps_old_scores(now: Rounds, was: Rounds, caller: Caller) -> Bool {
  every number: Int {
    if number < Int.max_value() and was.row(number) is some(earlier) {
      now.row(number) is some(later)
        and audit.keeps_old_scores(caller, earlier, later, was.row(number + 1))
    }
  }
}

fn repair(edit rounds: Rounds, names: [Name], number: Int, absent: [Name]) -> Repair {
  was = get(rounds, number)
  var now = copy was
  pairing.repair(edit now, names, rounds.all().before(number).values(), absent)
  rounds.put(number, now)
  Repair { number, was, now }
}
