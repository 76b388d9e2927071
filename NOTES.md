# Notes

## Open questions about the spec
- **What does a repair "need"?** I took it to need the unstarted tables to be as close in wins as they can be, without more rematches. It gets there by changing the fewest tables. So a correction that only changes a margin moves nobody.
- **Who may correct a result?** The director, or both players by entering the same new score. Once the director has ruled on a game, only the director can change it.
- **When has play begun?** When one of the table's players or the director says so, or enters a score. It can't be undone.
- **May players join late or withdraw?** Every player has an opponent or a bye in each round, so the field is fixed once round 1 is paired. For an absent player, the director enters a forfeit's score.
- **What are a draw and a bye worth?** A draw is half a win. A bye is a win by 50 points, as is usual in Scrabble.
- **Which is worse, a rematch or a second bye?** The second bye, since it's a free win. Nobody gets one until everyone has had one, even if that forces a rematch.

## Rules that must always hold
1. A result counts only when both players have entered the same score, or the director has.
2. In each round I have exactly one opponent, or a bye.
3. Once play has begun at my table, no correction changes who sits there, who goes first or its number.
4. I'm ranked by my wins, and then by my total margin, from the results that count now.
5. Byes go round evenly, I get no rematch that the round could otherwise have avoided, and a correction moves no more tables than its repair needs.
6. Nothing that the server answered with OK is lost, and a correction is never saved without its repair.
7. A screen that follows the tournament shows what someone who has just connected would see.
