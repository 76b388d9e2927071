# Reviews

## 2027-01-07, after UNSTART (4e4a851)
**No bug found.** All of this was tried on the built server:
- About 1,900 random tournaments of 2 to 10 players, with corrections, disputes, `UNSTART`, `AWAY`, `BACK`, latecomers and kills, against a separate model that tries every pairing. The replies, refusals, repairs and a following screen all matched.
- 100 rounds of 20 to 256 players, with all draws, one-sided results and random ones. The slowest request took 0.7 s. At the largest size, 300 screens followed and none was dropped.
- Odd names and numbers, lines at the size limit, a line that's cut off or split by an update, strangers, repeats, and 80 callers racing `SCORE`, `START` and `UNSTART` through a kill.
- Folders from two older builds, and one that's reached through a link, opened twice, replaced while in use or cut short.

### For the owner to decide
README.md or NOTES.md names each of these but the last, and each could hurt someone. The worst is first. The players are ada, bola, chidi and dayo, and efe where there are five.

1. **`UNSTART` doesn't help with a no-show in an odd field, once the other tables have begun.** With five players, send `PAIR 1`, `START 1 ada bola`, `START 1 chidi dayo` and `UNSTART 1 chidi dayo`. `AWAY 1 dayo` still gets `begun`, so the director types a forfeit, which the ticket set out to avoid. By the time that anyone gives up on an opponent, the other tables will usually have begun. This and the next are the open question in NOTES.md.
2. **Mistaken starts can leave the bye with the wrong player.** With five, score round 1 as ada 450 bola 350 and chidi 420 dayo 380, and `PAIR 2` gives bola the bye. Start both tables, send `SCORE 1 ada 350 bola 450`, and take both starts back. No tile has been played, yet bola keeps the bye and leads with 2 wins. Without the starts, the correction gives the bye to ada, who is last.
3. **An `AWAY` for the wrong name can be final at once.** With four, send `PAIR 1`, `START 1 ada bola` and `AWAY 1 dayo`. That closes the last waiting table, so chidi wins by 50 and dayo loses by 50. `BACK 1 dayo` gets `begun`, even after `UNSTART 1 ada bola`, and no command can correct either record.
4. **Spectators behind the room's router can keep the director out.** With a limit of 1,024 open files, 528 `WATCH` connections from one address were enough. The director then got `busy` from that address, even once they had all gone quiet, but could sign in from another.
5. **What was entered with a stolen token outlasts it.** Send `SCORE 1 ada 0 bola 500` with ada's token, and then `TOKEN ada`. bola can still enter the same score, and it counts as `agreed`. Tokens aren't encrypted on the network.
6. **Six players can get a rematch in round 4,** since pairing doesn't look ahead. It happened in 11 of 100 five-round tournaments, though all six could have met once each.
7. **Resending `UNSTART` takes back a real `START` that came between,** so a correction could then move a game that's being played.
8. **After a crash, a data file that has been cut short opens with changes missing.** With the server killed and state.1 cut to half of its records, as by an unfinished copy, it served an earlier sheet. Its log only said that 30 bytes were incomplete. After a clean stop, it refuses a file that has lost changes. This is the store library's doing.

## 2027-01-07, a second look (038ca64)
**No bug found.** This looked where the review above didn't, again on the built server:
- About 400 random tournaments of 11 to 22 players, with corrections, `UNSTART`, `AWAY`, `BACK` and latecomers. All 21,000 pairings and repairs were the best on the nine points, by an exact search that shares no code with the server. A change of margin moved nobody, and a request that was sent twice in a row changed nothing more.
- 100 rounds of 255 players with the longest names, in which the players entered and then disputed every score. Then a latecomer, and a restart.
- Writes that fail partway and later work again, and a folder that's deleted while in use. 100 kills and stops under load, over 560,000 changes and the store's rewrites of its log, lost nothing that was answered with `OK`.
- Strangers flooding the largest tournament from 200 connections, which delayed a score by 0.25 s at most. 1,500 screens that never read, 300 of those under a memory limit of 256 MB, and 5,000 screens following a round.
- A roster piped in at once, with CR LF, a bad last line or an early close. Odd director's tokens and data paths, signing in again as someone else, IPv6, 70 s of silence, and a server that's paused for 70 s.

### For the owner to decide
These are in addition to the eight above, and the worst is first. The first five follow from rules in NOTES.md. The players are ada, bola, chidi and dayo.

1. **Two players can rewrite an old result, and it leaves no trace.** ada and bola agree `SCORE 1 ada 450 bola 350`. After round 2 has finished, both send `SCORE 1 ada 9999 bola 0`, and it counts. The line still says `agreed`, and neither the sheet nor the log has the old score. Nothing closes a round or the tournament, so the director can prevent it only by ruling on each game.
2. **One player's score holds a table against the director.** Score round 1 as in README.md, and `PAIR 2`. Before any play, ada sends `SCORE 2 ada 0 chidi 0`. The correction `SCORE 1 ada 350 bola 450` then moves nobody, `UNSTART 2 ada chidi` gets `scored`, and `AWAY 2 chidi` gets `begun`. The ticket asks for that refusal, but the director can clear an entry only by giving the game a result.
3. **`PAIR` doesn't mention a result that both its players have disowned.** ada and bola agree 450:350, and then enter 350:450 and 350:451. Both now say that bola won, but `PAIR 2` seats ada with the other winner. The dispute shows only in round 1's lines, and once those tables begin it's too late for a repair.
4. **A latecomer is likely to start with a free win.** Score round 1 as ada 410 bola 400 and chidi 420 dayo 400, and send `ADD efe` and `PAIR 2`. efe gets the bye, and once it counts is third, above two who have played, without having played at all.
5. **A latecomer's misspelled name is there for good.** After round 1, `ADD femii` can't be undone, since `REMOVE femii` gets `closed`. Unless the director sends `AWAY`, femii is paired, and either way stays in the standings.
6. **Nothing slows down guessing from inside the room.** The library doesn't throttle local or private addresses. With the director's token set to `7391`, counting up from `0000` signed in after 0.6 s, and no wrong try was logged. The server does warn at startup that the token is short, and README.md asks for a long one.
7. **A mistyped `--data` starts an empty tournament,** with only a warning in the log. `DATA_THERE=1` makes the server refuse, but README.md doesn't mention it.
8. **A plain copy of a running server's folder isn't a safe backup.** Of 100 copies by `cp -a` under very heavy load, one wouldn't open, and two opened without changes that had been answered before the copy began. README.md says nothing about backups. This and the two before it are the libraries' doing.
