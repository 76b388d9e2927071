# Word Tournament Room
A TCP server for one word game tournament. Both players enter each game's score, and the server ranks them by wins and then by spread (total margin), pairs each round and keeps phones and wall screens up to date. When a result is corrected, it changes as few of the unstarted tables as it has to.

## Running it
Build it with `stet build`, and give the director a long random token:

    export DIRECTOR_TOKEN=$(od -An -N16 -tx1 /dev/urandom | tr -d ' ')
    tmp/main --listen 127.0.0.1:7000 --data data

Use `0.0.0.0:7000` to let the room in, and a new folder for each tournament. The connection isn't encrypted, so anyone who can read the network's traffic can take a token.

Any line client will do, such as `nc 127.0.0.1 7000`. Here the director, whose lines are marked `>`, has added ada, bola, chidi and dayo, and finds that a score was entered the wrong way round:

    > PAIR 1
    OK 2
    TABLE 1 1 ada bola waiting -
    TABLE 1 2 chidi dayo waiting -
    > SCORE 1 ada 450 bola 350
    OK 1
    TABLE 1 1 ada bola ruled 450:350
    > SCORE 1 chidi 420 dayo 380
    OK 1
    TABLE 1 2 chidi dayo ruled 420:380
    > PAIR 2
    OK 2
    TABLE 2 1 ada chidi waiting -
    TABLE 2 2 dayo bola waiting -
    > SCORE 1 ada 350 bola 450
    OK 3
    TABLE 1 1 ada bola ruled 350:450
    TABLE 2 1 bola chidi waiting -
    TABLE 2 2 dayo ada waiting -

## The protocol
A request is one line of words, and case matters only in a token. The reply is `OK …` or `ERR word explanation`. A listing is `OK n` and then n lines.

| Request | Who | Reply |
|-|-|-|
| `LOGIN token` | anyone | `OK director` or `OK player name` |
| `STANDINGS` | anyone | A listing of the players, best first |
| `TABLES [round]` | anyone | A listing of that round, or the latest |
| `WATCH` | anyone | `OK`, and from then on the messages below |
| `PING` | anyone | `OK` |
| `START round name name` | those players, or the director | A listing of their table, which no correction will now change |
| `SCORE round name points name points` | those players, or the director | A listing of their table, and then of whatever was repaired |
| `ADD name` | the director, before round 1 | `OK token`, to hand to that player |
| `REMOVE name` | the director, before round 1 | `OK` |
| `TOKEN name` | the director | `OK token`, and the player's old one stops working |
| `PAIR round` | the director, once every game has a result | A listing of the new round |

To correct a score, send `SCORE` again. The old result counts until both players or the director have entered the new one.

These are the lines of the sheet:

    ROUND 2
    PLAYER ada place=1 won=1 drawn=0 lost=0 spread=100
    TABLE 1 1 ada bola disputed 450:350 bola=350:450
    BYE 2 efe

A `TABLE` line has the round, the table's number, who goes first, who goes second, a status, the score that counts or `-`, and any player's entry that differs from that. The status is `waiting`, `playing`, `disputed`, `agreed` (by both players) or `ruled` (by the director).

After `WATCH`, the server sends `SHEET n` and the whole sheet, which replaces all that the client had. Then each `UPDATE n` has the lines that changed. A line replaces the one with the same key, which is `ROUND`, `PLAYER name`, `TABLE round number` or `BYE round`. A correction, its standings and its repair come in one update. The connection still takes requests, and an update never interrupts a reply.

src/refusal.stet lists the reasons for refusing a request. After `ERR unsaved` nothing changed, and after `ERR unsure` or no reply the change may have been saved. It's safe to send it again. If the reply to an `ADD` was lost, get the player a token with `TOKEN`.

## How players are paired
The server finds the best pairing for the whole round. Each of these counts for more than all that follow it:
1. Byes go round evenly.
2. There are as few rematches as possible.
3. The bye goes to a player with the fewest wins.
4. Opponents are close in wins.
5. In a repair, as few tables change as possible.
6. The bye goes to the lowest in the standings.
7. Firsts and seconds even out.
8. Opponents are close in the standings.

## What's proved, checked and tested
**Proved:**
- No command gives a table where play has begun other players, another number or another player going first, or sets it back to waiting. The proof takes the store library on trust.
- Entering a score in a game changes its result only if the director enters it, or a player whose opponent's last entry is the same. Then that score is the result. Nobody else can enter one, and players can't overrule the director. Knowing who sent a request, and finding its game, are only tested.
- Given the players' totals, the standings list them all, by wins and then by spread. Adding up the totals and numbering the places are only tested.
- Given how often two players have gone first and second, the choice of who goes first never favors the one who is further ahead on firsts. Counting those and seating the players are only tested.

**Checked on every change,** which isn't saved otherwise: each player has exactly one opponent or a bye in each round.

**Only tested:**
- That pairings are the best and repairs the smallest. Random tournaments of up to 10 players are compared with a model that tries every pairing, on points 1 to 5, and on 7 when there's no bye. Points 6 and 8 have examples.
- That what was answered with `OK` survives a crash, a power failure or a bad disk, and that a correction is saved with its repair.
- Sign-in, requests that race, and that screens match the sheet.
- The largest tournament, of 256 players and 100 rounds. Pairing one of its rounds holds the server up for about half a second.

## The code
- **game**, **round** and **standings** have the tournament's rules.
- **pairing** prices each possible table, and **matching** finds the cheapest set.
- **state** is what's saved, and **audit** has the tests that it must pass first.
- **talk** handles a connection, with **protocol**, **access** and **commands**.
- **sheet** writes the lines, and **mirror** and **live** send the changes to screens.
