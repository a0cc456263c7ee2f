# Reviews
Cases 3, 5, 12 and 13 below have since been fixed. The others stay as they're described.

## 2027-01-07, at 3d265d2 (after the run limit)
**No bug was found.**

### What was tried
All of it was on the built server, over real sockets.
- **Rules.** About 25 plays and corrections by hand: the spec's single that becomes a fielder's choice, runs on a third out, and the run limit with a grand slam, a strikeout, a third out, a substitution, `end_game` and the 99th inning.
- **Input.** About 55 odd lines, with repeated and misspelled keys, huge numbers, bad UTF-8, deep nesting, and 64 KB and one byte more. Names and ids with NUL, newlines and emoji came back unchanged after restarts. A stranger could only subscribe.
- **Races and restarts.** Four games, with no limit and with limits of 1, 3 and 5, each had two scorers and two subscribers. The scorers made 2,900 random changes of every kind, through 16 kills and 8 clean stops. No confirmed change was lost, and no version took two. Deltas, fresh states and previews all agreed.
- **Files.** Each data file was cut short, emptied, removed and corrupted. The server resumed in full or refused to start, except in case 7 below. It followed a link to the folder, kept a second server out, and answered `unavailable` when the folder was replaced under it. Games from three older builds opened, and could be undone.
- **Size.** An undo in a game of 5,000 changes took 40 ms. With 500 games of 400 plays, the server used 71 MB and restarted in 0.2 s. Ten plays reached 3,000 subscribers in under a second. A scorer got in past a full house, and past a crowd that sent nothing or half a line.

### For the owner to decide
These aren't counted as bugs, but each could hurt a user. All were seen, and README.md or NOTES.md gives the rule behind the first six. Plays are in the top of the first, and the numbers are slots.
1. **A pitch that both scorers enter can count twice.** A `ball` at version 0 and the backup's copy at version 1 make the count 2 and 0. An `undo` that both send in that way takes back two changes, and there's no redo.
2. **A correction can leave a run standing on the third out, with no flag.** Enter 1 `out`, 2 `home_run`, 3 `triple`, and 4 `single` with `third` going `home` and the batter tagged `out`. Correct play 2 to `out`. The tag is now the third out, and the run counts though nobody has said that it came first.
3. **A correction can cancel a substitution, or reopen a finished game.** Enter 1 `out`, 2 `out`, 3 `single`, and a substitution for home slot 1. Correct play 3 to `out`. The substitution is flagged `half_over`, so scoreboards show the replaced player until a scorer mends it. An `end_game` in its place is flagged too, and the game is live again.
4. **A flagged play loses its out as well as its run.** Enter 1 `single`, 2 `single` with `first` to `third`, 3 `out` with `third` going `home`, and 4 `home_run`. Correct play 2 to a `fielders_choice` with `first` `forced_out`. Play 3 is flagged and skipped, so scoreboards show one out where there were two.
5. **A play that's flagged as a gap counts even if its batter is on base,** with nine in the lineup. Enter 1 `home_run`, and insert singles by 1 and 2 before it in one revision. The home run is flagged `turn_missing`, and is credited with 3 runs, two of them slot 1's.
6. **A game that reaches 5,000 changes can't be ended or mended.** Even `end_game` is `too_many_changes`. A real game takes about 400, but a tablet stuck in a loop could get there.
7. **A log that's cut short after a kill loses confirmed plays, and only the server's own log says so.** With 30 plays confirmed and half of the log cut off by hand, the server started at version 13. The storage library takes that for a write that a crash interrupted. No kill alone lost anything.
8. **Wrong tokens from a local address aren't limited.** Sixty in a row weren't held off. The library exempts local and private addresses, which would be everyone behind the TLS proxy that README.md advises. A random token of 16 bytes is still safe.

## 2027-01-07, at 4895cd8 (the same code, where the review above didn't look)
**No bug was found.**

### What was tried
All of it was on the built server, over real sockets.
- **Single plays.** 172,000 previews gave each event but a substitution or `end_game` every destination for the batter and the runners on base, with each set of bases and number of outs. No player was lost, doubled or passed, and no half had a fourth out. A run limit of 1 never changed whether a play was possible, or its outs.
- **A full disk,** imitated by a limit on file size. Changes got `unavailable`, subscribers stayed right, and scoring went on once there was room. A stop, a kill and a start while it was full lost nothing.
- **Kills during snapshots.** Four scorers made 40,000 revisions and undos in 1,071 games, through 24 kills, half of them while a snapshot was being written. Every game matched what had been confirmed. With 300 MB of data, a start took under 3 s.
- **Crowds.** With a full house of 11,948 subscribers on one game, a play was confirmed in under a second, and every subscriber ended with the right state. Floods from strangers delayed a connected scorer by 50 ms at most, but see case 12.
- **Long connections.** One scorer and one subscriber stayed right through 40,000 plays. They also outlasted nearly three minutes of silence, and the server being frozen for 70 s. A client that asked for a 4,900-play list 100 times before reading got every copy.
- **Text.** Empty and malformed `SCORER_TOKENS` stop the start, and near misses of a token are refused. Game ids that resemble HTTP, paths or each other stay apart. A last line with no newline isn't carried out. The plays that `get_plays` lists can be sent back as they are.

### For the owner to decide
These go on from the list above, and aren't counted as bugs either. All were seen, and README.md or NOTES.md gives the rule behind the first three.

9. **The lineup can't follow a player who leaves or arrives, and a tiebreak runner can't be placed.** Enter 1 `single`. If slot 2 has gone home and there's no substitute, any play for slot 3 is refused with `turn_missing`. A tenth batter is `no_such_slot`, and scoring a runner who began the inning on second is `base_empty`. To go on, a scorer has to make up plays.
10. **A mistake in `new_game` can't be mended.** Start a game with `run_limit` 4 in place of 5. The right `new_game` is then `game_exists`, and `undo` is `nothing_to_undo`. It takes a new id, with the plays entered again and every subscriber moved.
11. **A run counts on a third-out force if the scorer writes `out` for `forced_out`.** Enter 1 `out`, 2 `out`, 3 `triple`, 4 `walk`, and 5 `fielders_choice` with `first` `out` and `third` going `home`. The score is 1 to 0 with no flag. That's right only if the runner was tagged after reaching second, so a tablet should ask.
12. **A stranger at a scorer's address can hold up that scorer's sign-in for over a minute.** With no token, open 100 connections every 10 s, and send `get_plays` on each without pause. Three sign-ins from the same address took 29, 93 and 26 s, though the server wasn't full. Those from another address weren't held up. This looks like the library's queue for new callers, but a ballpark's Wi-Fi or a TLS proxy puts everyone at one address.
13. **A client that stalls for 30 s partway through a line is closed with no message,** even a scorer who has signed in. Neither README.md nor NOTES.md gives that limit, which a tablet with a weak signal could meet.
