# Notes

## Rules that must always hold
1. A result counts only when both players have entered the same score, or the director has. Once the following round is finished, only the director can change it.
2. Nobody else can make or change my entry, and only the director can clear it. Once the director has replaced my token, nothing that was entered with the old one goes on to make or change a result.
3. In each round I have exactly one opponent, the bye or an absence. Only the director can make me absent or bring me back, so no pairing or correction seats me, or gives me the bye, in a round that I miss.
4. Once play has begun at my table, nothing changes who sits there, who goes first or its number. The one exception is the director's `UNSTART` of my game, which puts my table back to waiting. Neither that nor anyone's coming or going loses or changes a result, or a score that anyone has entered.
5. My bye or absence counts exactly when every game of its round has a result, and from then on nothing changes it.
6. I'm ranked by my wins, and then by my total margin, from the results, byes and absences that count now.
7. Byes go round evenly, as far as who is present allows. I get no rematch that the round could otherwise have avoided, and a repair moves no more tables than it needs to.
8. Nothing that the server answered with OK is lost, and a correction, an `AWAY`, a `BACK` or an `UNSTART` is never saved without its repair.
9. A screen that follows the tournament shows what someone who has just connected would see, and never half a change.
10. Nothing that anyone is sent depends on a token, apart from the replies that hand one out or test one.

## Other rules

### Results and standings
- An absent player stays in the standings.
- A dispute over a result that already counts doesn't hold up the next round. That's paired from the old result, and repaired if the result is corrected.
- `TOKEN` can't tell who sent an entry, so it withdraws the player's own too, even from a game that's locked. It doesn't bring back an entry that a thief overwrote.
- Players who are level share a place, and are listed and paired in the order that they were added. So round 1 is the first against the second, and so on, and the last has the bye. A screen that follows may have level players, or a round's absences, in another order.

### Pairings and repairs
- Pairing doesn't look ahead, and the director decides how many rounds to play. So a small field can be forced into a rematch before all have met.
- Pairing two players who have already met twice counts as two rematches, and so on.
- In pairing, an absence is no earlier bye, no meeting, and neither a first nor a second. Closeness in the standings counts the absent players too.
- Of two opponents, the one whose firsts minus seconds is lower goes first. If they're level, it's the one who went second in their last game, and then the higher in the standings.
- A repair uses the standings from before the round that it repairs. A correction that only changes a margin moves nobody.
- One player stays at each table that a repair changes. An `AWAY` or a `BACK` may also close or open tables. Those that remain keep their numbers, and a new one takes the lowest free number. If several open, the leaders get the lowest.
- Naming the latest round in `AWAY` or `BACK` also decides the later ones, even for a player who already misses it or takes part in it. So `AWAY 2 ada` undoes an earlier `BACK 3 ada`, and `BACK 2 ada` undoes an earlier `AWAY 3 ada`.

### Refusals
- A game is named by its round and its players, so a `START`, an `UNSTART` or a `SCORE` for a pairing that has just been repaired is refused.
- `locked` comes after every other refusal of a `SCORE`, and applies even if the score is the one that already counts.
- `UNSTART` is refused with the first of `no_round`, `no_game` and `scored` that applies.
- `AWAY` and `BACK` are refused with the first of `not_next`, `no_player`, `begun` and `too_few` that applies to any of their names. After round 100, they take 101 as the next round.
- A name is an ASCII letter and up to 31 more letters, digits, hyphens or dots. A score is from -9,999 to 9,999, and a line is up to 512 bytes, even if it has many names.

### Connections
- A wrong token, a line that's too long or one that isn't a command closes the connection. A blank line is ignored.
- A connection that has neither signed in nor sent `WATCH` is closed after a quiet minute. When the server is full, a quiet one that hasn't signed in gives way to a newcomer.
- Once the server is three quarters full, an address that has 8 connections gets no more. So a room behind one router or proxy can use only that much, and then nobody gives way to a newcomer.
