# Reviews

## 2027-01-07, after UNSTART (4e4a851)
**No bug found.** All of this was tried on the built server:
- About 1,900 random tournaments of 2 to 10 players, with corrections, disputes, `UNSTART`, `AWAY`, `BACK`, latecomers and kills, against a separate model that tries every pairing. The replies, refusals, repairs and a following screen all matched.
- 100 rounds of 20 to 256 players, with all draws, one-sided results and random ones. The slowest request took 0.7 s. At the largest size, 300 screens followed and none was dropped.
- Odd names and numbers, lines at the size limit, a line that's cut off or split by an update, strangers, repeats, and 80 callers racing `SCORE`, `START` and `UNSTART` through a kill.
- Folders from two older builds, and one that's reached through a link, opened twice, replaced while in use or cut short.

### For the owner to decide
README.md or NOTES.md names each of these but the last, and each could hurt someone. The worst is first. The players are ada, bola, chidi and dayo, and efe where there are five.

1. **`UNSTART` doesn't help with a no-show in an odd field, once the other tables have begun.** With five players, send `PAIR 1`, `START 1 ada bola`, `START 1 chidi dayo` and `UNSTART 1 chidi dayo`. `AWAY 1 dayo` still gets `begun`, so the director types a forfeit, which the ticket set out to avoid. By the time that anyone gives up on an opponent, the other tables will usually have begun. This and the next are the open question in NOTES.md.
2. **Mistaken starts can leave the bye with the wrong player.** With five, score round 1 as ada 450 bola 350 and chidi 420 dayo 380, and `PAIR 2` gives bola the bye. Start both tables, send `SCORE 1 ada 350 bola 450`, and take both starts back. No tile has been played, yet bola keeps the bye and leads with 2 wins. Without the starts, the correction gives the bye to ada, who is last.
3. **An `AWAY` for the wrong name can be final at once.** With four, send `PAIR 1`, `START 1 ada bola` and `AWAY 1 dayo`. That closes the last waiting table, so chidi wins by 50 and dayo loses by 50. `BACK 1 dayo` gets `begun`, even after `UNSTART 1 ada bola`, and no command can correct either record.
4. **Spectators behind the room's router can keep the director out.** With a limit of 1,024 open files, 528 `WATCH` connections from one address were enough. The director then got `busy` from that address, even once they had all gone quiet, but could sign in from another.
5. **What was entered with a stolen token outlasts it.** Send `SCORE 1 ada 0 bola 500` with ada's token, and then `TOKEN ada`. bola can still enter the same score, and it counts as `agreed`. Tokens aren't encrypted on the network.
6. **Six players can get a rematch in round 4,** since pairing doesn't look ahead. It happened in 11 of 100 five-round tournaments, though all six could have met once each.
7. **Resending `UNSTART` takes back a real `START` that came between,** so a correction could then move a game that's being played.
8. **After a crash, a data file that has been cut short opens with changes missing.** With the server killed and state.1 cut to half of its records, as by an unfinished copy, it served an earlier sheet. Its log only said that 30 bytes were incomplete. After a clean stop, it refuses a file that has lost changes. This is the store library's doing.
