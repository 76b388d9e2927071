# Notes

## Open questions about the spec
None.

## Rules that must always hold
1. A result counts only when both players have entered the same score, or the director has. Nobody else can make or change my entry, and only the director can clear it.
2. In each round I have exactly one opponent, the bye or an absence.
3. Once play has begun at my table, no correction changes who sits there, who goes first or its number.
4. I'm ranked by my wins, and then by my total margin, from the results, byes and absences that count now.
5. Byes go round evenly, as far as who is present allows. I get no rematch that the round could otherwise have avoided, and a repair moves no more tables than it needs to.
6. Nothing that the server answered with OK is lost, and a correction, an `AWAY`, a `BACK` or an `UNSTART` is never saved without its repair.
7. A screen that follows the tournament shows what someone who has just connected would see, and never half a change.
8. Nothing that anyone is sent depends on a token, apart from the replies that hand one out or test one.
9. Only the director can make me absent or bring me back. No pairing or correction seats me, or gives me the bye, in a round that I miss.
10. Nobody's coming or going changes a result, a table where play has begun, or a bye or absence that counts.
11. Only the director's `UNSTART` of my game puts my table back to waiting. It changes no other table where play has begun.
12. Taking back a start never loses or changes a result, or a score that anyone has entered.
13. My bye or absence counts exactly when every game of its round has a result, and from then on nothing changes it.
14. Once the following round is finished, only the director can change my result.
15. Once the director has replaced my token, nothing that was entered with the old one goes on to make or change a result.

## Other rules
- A draw is half a win. A bye is a win by 50 points, and an absence is a loss by 50. An absent player stays in the standings.
- Play begins when one of the table's players or the director says so, or enters a score. One player's `START` holds a pairing against a repair, until the director takes it back.
- `UNSTART` puts a table back to waiting, whoever started it, and repairs the round as a correction does. If the table is already waiting, it changes nothing. It's refused with the first of `no_round`, `no_game` and `scored` that applies.
- A result is corrected by the director, or by both players entering the same new score. Once the director has ruled on a game, only the director can change it.
- `locked` comes after every other refusal of a `SCORE`, and applies even if the score is the one that already counts.
- A dispute over a result that already counts doesn't hold up the next round. That's paired from the old result, and repaired if the result is corrected.
- Pairing doesn't look ahead, and the director decides how many rounds to play. So a small field can be forced into a rematch before all have met.
- A second bye is worse than a rematch, so nobody gets one while someone who could take the bye has had none.
- Pairing two players who have already met twice counts as two rematches, and so on.
- In pairing, an absence is no earlier bye, no meeting, and neither a first nor a second. Closeness in the standings counts the absent players too.
- Players who are level share a place, and are listed and paired in the order that they were added. So round 1 is the first against the second, and so on, and the last has the bye.
- Of two opponents, the one whose firsts minus seconds is lower goes first. If they're level, it's the one who went second in their last game, and then the higher in the standings.
- A repair makes the waiting tables as close in wins as they can be, without more rematches, by changing the fewest. So a correction that only changes a margin moves nobody.
- A repair uses the standings from before the round that it repairs. One player stays at each table that it changes.
- An `AWAY` or a `BACK` that changes who's in the latest round repairs it, and may close or open tables. Those that remain keep their numbers, and a new one takes the lowest free number. If several open, the leaders get the lowest.
- Naming the latest round in `AWAY` or `BACK` also decides the later ones, even for a player who already misses it or takes part in it. So `AWAY 2 ada` undoes an earlier `BACK 3 ada`, and `BACK 2 ada` undoes an earlier `AWAY 3 ada`.
- `AWAY` and `BACK` are refused with the first of `not_next`, `no_player`, `begun` and `too_few` that applies to any of their names. After round 100, they still take 101 as the next round.
- Opening a tournament that an older build saved moves nobody. If its bye has stopped counting and belongs with someone else, it moves at the next repair. Nor does opening withdraw what was entered with a token that the older build replaced, since nothing records which token made an entry.
- A latecomer is absent from every round that's already paired, and takes part from the next. Adding one moves no table. Nobody can be removed once round 1 is paired.
- A game is named by its round and its players, so a `START`, an `UNSTART` or a `SCORE` for a pairing that has just been repaired is refused.
- `TOKEN` can't tell who sent an entry, so it withdraws the player's own too, even from a game that's locked. It doesn't bring back an entry that a thief overwrote.
- An update doesn't say where a line goes. So a screen that follows may list level players, or a round's absences, in another order than a fresh sheet does.
- A name is an ASCII letter and up to 31 more letters, digits, hyphens or dots. A score is from -9,999 to 9,999, and a line is up to 512 bytes, even if it has many names.
- A wrong token, a line that's too long or one that isn't a command closes the connection. A blank line is ignored.
- A connection that has neither signed in nor sent `WATCH` is closed after a quiet minute. When the server is full, a quiet one that hasn't signed in gives way to a newcomer.
- Once the server is three quarters full, an address that has 8 connections gets no more. So a room behind one router or proxy can use only that much, and then nobody gives way to a newcomer.
