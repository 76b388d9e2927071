# Notes

## Open questions about the spec
- **What does a repair "need"?** I took it to need the unstarted tables to be as close in wins as they can be, without more rematches. It gets there by changing the fewest tables. So a correction that only changes a margin moves nobody.
- **Who may correct a result?** The director, or both players by entering the same new score. Once the director has ruled on a game, only the director can change it.
- **When has play begun?** When one of the table's players or the director says so, or enters a score. It can't be undone, so one player can hold a pairing that a correction would have changed, by sending `START` early. The alternative is to need both players.
- **May players join late or withdraw?** Every player has an opponent or a bye in each round, so the field is fixed once round 1 is paired. For an absent player, the director enters a forfeit's score. So someone who has left is still paired and can get the bye, and two absent players can't both lose: 0 to 0 gives each half a win.
- **What are a draw and a bye worth?** A draw is half a win. A bye is a win by 50 points, as is usual in Scrabble.
- **Which is worse, a rematch or a second bye?** The second bye, since it's a free win. Nobody gets one until everyone has had one, even if that forces a rematch.
- **Should pairing look ahead?** It doesn't, and the director decides how many rounds to play. So a field that plays nearly everyone can be forced into a rematch before all have met, as six players are in round 4 about one time in four. The alternative is a fixed round-robin schedule, which wouldn't pair by record.
- **Should a dispute over a result that already counts hold up the next round?** It doesn't, so that one player can't stall the room. The round is paired from the old result, and repaired if that's corrected.
- **Should replacing a stolen token withdraw what was entered with it?** It doesn't, so such an entry still counts once the opponent matches it. The player can enter another, or the director can rule.
- **Does the order of level players matter on a screen?** Updates give only their shared place, so a screen that follows may list them in another order than `STANDINGS` does. The alternative is to add each player's position to their line.
- **Does each device have its own address?** I took it that they do, and limited each address so that one device can't fill the server. If the whole room comes through one router or proxy, it can use only three quarters of the server, and then nobody gives way to a newcomer.

## Rules that must always hold
1. A result counts only when both players have entered the same score, or the director has. Nobody else can make or change my entry, and only the director can clear it.
2. In each round I have exactly one opponent, or a bye.
3. Once play has begun at my table, no correction changes who sits there, who goes first or its number. Once my bye counts, it stays mine.
4. I'm ranked by my wins, and then by my total margin, from the results that count now.
5. Byes go round evenly, I get no rematch that the round could otherwise have avoided, and a correction moves no more tables than its repair needs.
6. Nothing that the server answered with OK is lost, and a correction is never saved without its repair.
7. A screen that follows the tournament shows what someone who has just connected would see.
8. Nothing that anyone is sent depends on a token, apart from the replies that hand one out or test one.

## Other rules
- Pairing two players who have already met twice counts as two rematches, and so on.
- Players who are level share a place, and are listed and paired in the order that they were added. So round 1 is the first against the second, and so on, and the last has the bye.
- Of two opponents, the one whose firsts minus seconds is lower goes first. If they're level, it's the one who went second last time, and then the higher in the standings.
- A bye can move in a repair, so it counts in the standings only once every table in its round has begun.
- A repair uses the standings from before the round that it repairs. One player stays at each table that it changes.
- A game is named by its round and its players, so a `START` or a `SCORE` for a pairing that has just been repaired is refused.
- A name is an ASCII letter and up to 31 more letters, digits, hyphens or dots. A score is from -9,999 to 9,999, and a line is up to 512 bytes.
- A wrong token, a line that's too long or one that isn't a command closes the connection. A blank line is ignored.
- A connection that has neither signed in nor sent `WATCH` is closed after a quiet minute. When the server is full, a quiet one that hasn't signed in gives way to a newcomer.
- Once the server is three quarters full, an address that has 8 connections gets no more.
