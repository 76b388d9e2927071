# Word Tournament Room
This is a TCP server that takes the place of the results sheet at a word game tournament. Both players enter each game's score from their phones, and it counts once they agree or the director rules. The server ranks the players, pairs each round and keeps phones and wall screens up to date.

Players can leave, miss rounds and join late. When a result is corrected, a start is taken back or someone comes or goes, the server repairs the latest round. It changes as few tables as it has to, and never one where play has begun.

## Running a tournament
Build the server, give the director a long random token with no spaces in it, and start it. It keeps one tournament in the folder that `--data` names, so use a new folder for each.

    stet build
    export DIRECTOR_TOKEN=$(od -An -N16 -tx1 /dev/urandom | tr -d ' ')
    echo $DIRECTOR_TOKEN
    tmp/main --listen 127.0.0.1:7000 --data data

That address takes connections only from the same computer. To let the room in, use `0.0.0.0:7000`. To carry on after a stop or a crash, start the server again with the same folder.

### A first tournament
Open four terminals, for the director, ada, bola and a screen. Connect each when you first need it, with any line client, such as `nc 127.0.0.1 7000`. Below, `ada> …` is a line to type in ada's terminal, and the server's reply follows it. Tokens are random, so they're shown in angle brackets.

The director signs in, adds the players, hands each their token and pairs round 1.

    director> LOGIN <the director's token>
    OK director
    director> ADD ada
    OK <ada's token>
    director> ADD bola
    OK <bola's token>
    director> ADD chidi
    OK <chidi's token>
    director> ADD dayo
    OK <dayo's token>
    director> PAIR 1
    OK 2
    TABLE 1 1 ada bola waiting -
    TABLE 1 2 chidi dayo waiting -

ada and bola sign in, start their game and then both enter its score, which makes it count.

    ada> LOGIN <ada's token>
    OK player ada
    bola> LOGIN <bola's token>
    OK player bola
    ada> START 1 ada bola
    OK 1
    TABLE 1 1 ada bola playing -
    ada> SCORE 1 ada 450 bola 350
    OK 1
    TABLE 1 1 ada bola playing - ada=450:350
    bola> SCORE 1 ada 450 bola 350
    OK 1
    TABLE 1 1 ada bola agreed 450:350

chidi and dayo have no phones, so the director enters their score. Every game now has a result, so round 2 can be paired, and the two winners meet.

    director> SCORE 1 chidi 420 dayo 380
    OK 1
    TABLE 1 2 chidi dayo ruled 420:380
    director> PAIR 2
    OK 2
    TABLE 2 1 ada chidi waiting -
    TABLE 2 2 dayo bola waiting -

A screen needs no token. It gets the whole sheet, and from then on each change.

    screen> WATCH
    OK
    SHEET 9
    ROUND 2
    PLAYER ada place=1 won=1 drawn=0 lost=0 spread=100
    PLAYER chidi place=2 won=1 drawn=0 lost=0 spread=40
    PLAYER dayo place=3 won=0 drawn=0 lost=1 spread=-40
    PLAYER bola place=4 won=0 drawn=0 lost=1 spread=-100
    TABLE 1 1 ada bola agreed 450:350
    TABLE 1 2 chidi dayo ruled 420:380
    TABLE 2 1 ada chidi waiting -
    TABLE 2 2 dayo bola waiting -

It turns out that ada and bola entered their score the wrong way round, so the director corrects it. Round 2 hasn't begun, so it's repaired, and bola now meets chidi.

    director> SCORE 1 ada 350 bola 450
    OK 3
    TABLE 1 1 ada bola ruled 350:450
    TABLE 2 1 bola chidi waiting -
    TABLE 2 2 dayo ada waiting -

The screen gets the correction, the new standings and the repair in one message.

    UPDATE 5
    PLAYER bola place=1 won=1 drawn=0 lost=0 spread=100
    PLAYER ada place=4 won=0 drawn=0 lost=1 spread=-100
    TABLE 1 1 ada bola ruled 350:450
    TABLE 2 1 bola chidi waiting -
    TABLE 2 2 dayo ada waiting -

Go on scoring and pairing for as many rounds as you like. At the end, send each of the last round's scores as the director, so that its players can no longer change them. `STANDINGS` then lists the final places.

### Limits
- A tournament has up to 256 players and 100 rounds. Pairing a round of the largest holds the server up for about half a second.
- The connection isn't encrypted, so anyone who can read the network's traffic can take a token.
- Nothing slows down guesses at a token from inside the room, which is why the director's has to be long and random.
- A mistyped `--data` starts an empty tournament, unless `DATA_THERE=1` is set. So set that whenever you start the server again.
- A copy of a running server's folder isn't a safe backup. Stop the server before you copy it.
- After a crash, a data file that was cut short, as by an unfinished copy, opens with changes missing.
- A folder from an older build still opens, but that build may not be able to open it afterward. Opening it moves nobody, so a bye that has stopped counting and belongs with someone else moves at the next repair.
- An older build's `TOKEN` withdrew no entries, so send it again for a player whose stolen token was replaced there.

## The protocol
A request is one line of words, and case matters only in a token. The reply is `OK …` or `ERR word explanation`. A listing is `OK n` and then n lines.

| Request | Who | Reply |
|-|-|-|
| `LOGIN token` | anyone | `OK director` or `OK player name` |
| `STANDINGS` | anyone | A listing of the players, best first |
| `TABLES [round]` | anyone | A listing of that round, or the latest |
| `WATCH` | anyone | `OK`, and from then on the messages below |
| `PING` | anyone | `OK` |
| `START round name name` | those players, or the director | A listing of their table, which no repair will now change |
| `UNSTART round name name` | the director, until the game has a score | A listing of the whole round, with that table back to waiting |
| `SCORE round name points name points` | those players, or the director | A listing of their table, and then of whatever was repaired |
| `ADD name` | the director | `OK token`, to hand to that player |
| `REMOVE name` | the director, before round 1 | `OK` |
| `TOKEN name` | the director | `OK token`. The player's old one stops working, and their entries are withdrawn |
| `PAIR round` | the director, once every game has a result | A listing of the new round |
| `AWAY round name…` | the director | A listing of those players, and then of the round if it's the latest |
| `BACK round name…` | the director | The same |

### Scores and corrections
Play begins at a table with its first `START` or `SCORE`, and from then on no repair changes it. The score that a player sends is their *entry*, and it becomes the game's *result* once both entries are the same. The director's score is the result at once, and after that only the director can change it.

To correct a score, send `SCORE` again. The old result counts until both players or the director have entered the new one. Once the following round is finished, only the director can score a game. A player's `SCORE` is then refused with `locked`, and any entry that's already there stays on the sheet. **The last round has none after it, so its players can correct it until the director rules.** To close it, the director sends each game's `SCORE`.

`UNSTART` takes back a mistaken `START`, whoever sent it, and repairs the round as a correction does. It changes nothing if the table is already waiting, and is refused with `scored` if the game has a result or either player has entered a score.

`TOKEN` withdraws the player's entries in every round, apart from any that equals its game's result. It's as if they had entered nothing for that game, so `UNSTART` is accepted if there's no result and no other entry. Results and opponents' entries stay, a table that has begun stays begun, and nobody moves. A result that was agreed with a stolen token therefore has to be corrected with `SCORE`.

### Standings, byes and absences
Players are ranked by wins, and then by *spread*, which is the total of their margins. A draw is half a win, a bye is a win by 50 points, and an absence is a loss by 50.

After `AWAY`, the players miss that round and every later one, and after `BACK` they take part again. The round is the latest, whose waiting tables and bye are then repaired, or the next to be paired. It's too late for `AWAY` once the player's table has begun.

A round is finished once every game in it has a result, and its bye and absences count only from then. Until then they aren't in the standings, and a repair, an `AWAY` or a `BACK` can change them, even if every table has begun. Once they count they're final, and an `AWAY` or a `BACK` that would change one is refused with `begun`. **So when every other game has a result, an `AWAY` that closes the remaining table is final at once.** Check the name before you send it.

A player who is added late is absent from every round so far and takes part from the next. Their absence from a finished round counts at once. `BACK` puts them into the latest, unless that's finished.

### The sheet
These are the lines of the sheet:

    ROUND 2
    PLAYER ada place=1 won=1 drawn=0 lost=0 spread=100
    PLAYER femi place=5 won=0 drawn=0 lost=1 spread=-50 away
    TABLE 1 1 ada bola disputed 450:350 bola=350:450
    BYE 2 efe
    ABSENT 2 femi

A `PLAYER` line ends with `away` if that player is to miss the next round. A round lists its tables by number, which can have gaps, then its bye, and then its absent players in the order that they were added.

A `TABLE` line has the round, the table's number, who goes first, who goes second, a status, the score that counts or `-`, and any player's entry that differs from that. The status is `waiting`, `playing`, `disputed`, `agreed` (by both players) or `ruled` (by the director).

After `WATCH`, the server sends `SHEET n` and the whole sheet, which replaces all that the client had. Then each `UPDATE n` has the lines that changed. A line replaces the one with the same key, which is `ROUND`, `PLAYER name`, `TABLE round number`, `BYE round` or `ABSENT round name`, or is added if its key is new. If a line vanishes, as when a table closes, the server sends a new `SHEET` in place of an update. An update doesn't move lines, so sort the players by `place` and the tables by number. A change, its standings and its repair come in one message. The connection still takes requests, and an update never interrupts a reply.

### Refusals
src/refusal.stet lists the reasons for refusing a request. After `ERR unsaved` nothing changed, and after `ERR unsure` or no reply the change may have been saved. It's safe to send it again, though a second `UNSTART` also takes back any `START` that came between. If the reply to an `ADD` was lost, get the player a token with `TOKEN`.

## How players are paired
The server finds the best pairing for all who are present. Each of these counts for more than all that follow it:
1. Byes go round evenly.
2. There are as few rematches as possible.
3. The bye goes to a player with the fewest wins.
4. Opponents are close in wins.
5. In a repair, as few tables change as possible.
6. In a repair, the bye stays with its player.
7. The bye goes to the lowest in the standings.
8. Firsts and seconds even out.
9. Opponents are close in the standings.

NOTES.md has the finer rules, such as who goes first and how tables are numbered.

## What a player can rely on
Something that's *proved* holds for every tournament, and something that's *only tested* has been tried on many. What's proved *of every command* also covers any command that's added later, and is checked again before each save.

The proofs take the store library on trust, and say nothing about a request that panics or never ends. They're about a command once its line has been read, so they wouldn't notice if `AWAY` were read as `BACK`. Reading a line, saving what was accepted and writing the reply are only tested, except where it says otherwise below.

### Your result needs both players or the director
It's proved of every command that a result is set or changed only by the director, or by one of its players when both have entered that score and the director hasn't ruled. A result is never erased. Only you make or change your entry, and only the director clears it. Once the following round is finished, only the director changes a round's results or entries. It's also proved that an accepted `SCORE` records each player with the points that follow their name in the line.

It's only tested that the director's score for one game leaves the other results alone.

### Your game isn't moved once it has begun
It's proved of every command that only a table's players or the director begin its play. From then on it keeps its players, its number and who goes first, and never goes back to waiting. The one exception is the director's `UNSTART` of that very game, while it has no result and no entry.

It's also proved that an accepted `START` or `SCORE` begins play, and that after an accepted `UNSTART` those two have no game in play in that round. Every other game that had begun, every other round, and every result and entry is then as it was. If the table was already waiting, the round doesn't change.

It's only tested that a correction or an `UNSTART` repairs the latest round, and that only those or a change in who's present move a waiting table.

### You have one opponent, the bye or an absence
That's proved of every command, for each round. So is that only the director adds a round, or changes the players, their tokens or who is away or absent, and that nobody is removed once round 1 is paired. No two games of a round share a table, though that's proved only because a repair's choice of number is checked on every call.

It's also proved that, when they're accepted, `AWAY` and `BACK` take just the named players out of, or put them into, that round and the next to be paired. They leave every other round, and every game that has begun, as it was. `ADD` makes the newcomer absent from each round so far and changes nothing else in those, and `PAIR` leaves out just those who are away. No command but `AWAY`, `BACK` and `ADD` changes who misses a round that's paired, so no correction seats an absent player or gives them the bye. Only `AWAY`, `BACK` and `REMOVE` change who is away.

### Your place follows from your results
It's proved that the standings list each player once, in order of wins and then spread, with the totals of their results, and of their byes and absences in just the rounds that are finished. Your place is 1 more than the number who are ahead of you. It's proved of every command that a finished round stays finished, and that its bye and absences stay with their players.

It's only tested that the sheet's standings are worked out from all the saved players and rounds.

### You're paired fairly
This is mostly only tested. It's proved that when two pairings are compared, each of the nine points above counts for more than all that follow it. That needs each table's faults to be within a limit, which is checked on every call. It's also proved that of two opponents, the one whose firsts minus seconds is higher is never chosen to go first.

Counting those faults and firsts, finding the best pairing and the smallest repair, and seating the players are only tested. So is that pairing always finishes, even with the worst faults that 100 rounds allow. Random tournaments of up to 255 players, small ones of 100 rounds, and ones where players come and go and starts are taken back, are compared with a model. It tries every pairing of up to 10 players. For more, it gives its own weights to the server's matching code, whose answers are checked against a lower bound in tests of up to 256.

### Only your present token speaks for you
It's proved that a change is made for a player only if the hash of the connection's token matches their current token's, and for the director only if it was verified as theirs. It's proved of every command that replacing your token leaves you no entry, in any round, that isn't already its game's result. An accepted `TOKEN` withdraws just those entries, and changes nothing else in any round.

It's also proved that the players' tokens make no difference to the sheet, to `STANDINGS` or `TABLES`, or to a caller's reply to any command, apart from the new token in an accepted `ADD` or `TOKEN`. That leaves out `LOGIN`, timing, the director's token, and the code that sends replies and works out updates.

Hashing, verifying the director's token, and that each connection keeps its own sign-in, are only tested. So is that players make or change a result only when both have sent it with their present tokens, that the whole server sends the same replies and updates when every token is different, and that it never saves or logs a token.

### A fair request isn't refused
The save can still fail, but these are proved never to be refused:
- A `SCORE` for a game that's paired, from the director or, until the director has ruled or the following round is finished, from one of its players.
- The director's `UNSTART` of a game that has no result and no entry.
- The director's `AWAY` or `BACK` for the latest round, while it isn't finished, of players whose games haven't begun, if that leaves at least two in it.
- The director's `PAIR` of the next round, up to round 100, when every game has a result and at least two players aren't away.

That any other fair request is accepted, which word a refusal has, and the text of each reply are only tested. So are requests that race, and that one device can't fill the server.

### What was accepted stays, and the screens show it
All of this is only tested. What was answered with `OK` survives a crash, a power failure or a bad disk. A correction, an `AWAY` or an `UNSTART` is saved with its repair, and a new token with its withdrawals. A screen that follows matches the sheet.

The built server is tested on the largest tournament, both with the most games and with the most absences, and on folders from two older builds. One of those is from before there were absences, and opens as it was. The other counted a bye and an absence in an unfinished round, and opens with them uncounted and free to change.

## The code
- **game**, **round**, **schedule** and **standings** have the tournament's rules.
- **pairing** finds each possible table's faults, and **cost** weighs them. **matching** finds the cheapest set, which it keeps in **pairs**. **seating** finds the tables for a repair's games.
- **state** is what's saved, and **state/rules** has the rules for each change, which use the tests of a round in **audit**. Every command is saved through **changes**, which checks the caller's rights.
- **talk** handles a connection, with **protocol**, **access** and **commands**.
- **sheet** writes the lines, and **mirror** and **live** send the changes to screens.
- **privacy** has the proofs about tokens, and never runs.
- **state/terms** and **audit/terms** say what the claims mean, and src/proofs has lemmas.

The audit, the terms and the tests' model repeat the code's logic on purpose, so that one slip can't be in both. Don't merge them with the code that they check.

## The tests
Run `stet prove --thorough`, and then `stet test --thorough --scripts`. A module's own tests are beside it, and these try the whole program:
- **src/scenes** runs the real server on a simulated network, disk and clock, with a file for each subject. src/main.tests sets up their room.
- **src/commands.tests** plays random tournaments beside the model in **src/model**, whose rules are all in rules.tests.
- **test** has scripts that run the built server, which they start and talk to through room.py. One of them plays the first tournament above.
