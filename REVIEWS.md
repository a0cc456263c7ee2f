# Reviews

## 2027-01-07, at 3d265d2 (after the run limit)
**No bug was found.**

### What was tried
All of it was on the built server, over real sockets.
- **Rules.** About 25 plays and corrections by hand: the spec's single that becomes a fielder's choice, runs on a third out, and the run limit with a grand slam, a strikeout, a third out, a substitution, `end_game` and the 99th inning.
- **Input.** About 55 odd lines, with repeated and misspelled keys, huge numbers, bad UTF-8, deep nesting, and 64 KB and one byte more. Names and ids with NUL, newlines and emoji came back unchanged after restarts. A stranger could only subscribe.
- **Races and restarts.** Four games, with no limit and with limits of 1, 3 and 5, each had two scorers and two subscribers. The scorers made 2,900 random changes of every kind, through 16 kills and 8 clean stops. No confirmed change was lost, and no version took two. Deltas, fresh states and previews all agreed.
- **Files.** Each data file was cut short, emptied, removed and corrupted. The server resumed in full or refused to start, except in case 7 below. It followed a link to the folder, kept a second server out, and answered `unavailable` when the folder was replaced under it. Games from three older builds opened, and could be undone.
- **Size.** An undo in a game of 5,000 changes took 40 ms. With 500 games of 400 plays, the server used 71 MB and restarted in 0.2 s. Ten plays reached 3,000 subscribers in under a second. A scorer got in past a full house, and past a crowd that sent nothing or half a line.

### For the owner to decide
These aren't counted as bugs, but each could hurt a user. All were seen, and README.md or NOTES.md gives the rule behind the first six. Plays are in the top of the first, and the numbers are slots.
1. **A pitch that both scorers enter can count twice.** A `ball` at version 0 and the backup's copy at version 1 make the count 2 and 0. An `undo` that both send in that way takes back two changes, and there's no redo.
2. **A correction can leave a run standing on the third out, with no flag.** Enter 1 `out`, 2 `home_run`, 3 `triple`, and 4 `single` with `third` going `home` and the batter tagged `out`. Correct play 2 to `out`. The tag is now the third out, and the run counts though nobody has said that it came first.
3. **A correction can cancel a substitution, or reopen a finished game.** Enter 1 `out`, 2 `out`, 3 `single`, and a substitution for home slot 1. Correct play 3 to `out`. The substitution is flagged `half_over`, so scoreboards show the replaced player until a scorer mends it. An `end_game` in its place is flagged too, and the game is live again.
4. **A flagged play loses its out as well as its run.** Enter 1 `single`, 2 `single` with `first` to `third`, 3 `out` with `third` going `home`, and 4 `home_run`. Correct play 2 to a `fielders_choice` with `first` `forced_out`. Play 3 is flagged and skipped, so scoreboards show one out where there were two.
5. **A play that's flagged as a gap counts even if its batter is on base,** with nine in the lineup. Enter 1 `home_run`, and insert singles by 1 and 2 before it in one revision. The home run is flagged `turn_missing`, and is credited with 3 runs, two of them slot 1's.
6. **A game that reaches 5,000 changes can't be ended or mended.** Even `end_game` is `too_many_changes`. A real game takes about 400, but a tablet stuck in a loop could get there.
7. **A log that's cut short after a kill loses confirmed plays, and only the server's own log says so.** With 30 plays confirmed and half of the log cut off by hand, the server started at version 13. The storage library takes that for a write that a crash interrupted. No kill alone lost anything.
8. **Wrong tokens from a local address aren't limited.** Sixty in a row weren't held off. The library exempts local and private addresses, which would be everyone behind the TLS proxy that README.md advises. A random token of 16 bytes is still safe.
