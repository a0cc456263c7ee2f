# Notes

## Open questions about the spec
None.

## Rules that must always hold
1. **My scoreboard is right.** Applying the changes that I received to my previous state gives the server's current state.
2. **A correction leaves no trace of the mistake.** The game is then as if the corrected plays had been entered from the start.
3. **No half-inning has more than three outs.**
4. **The score is the sum of the runs credited to the plays.**
5. **Nothing is guessed.** A play that's no longer possible is kept and flagged, and adds no run or out. Every substitution and `end_game` still takes effect, unless the game ended before it.
6. **A play that both scorers send for the same version counts once,** and a change lands only on the version of the game that its scorer named.
7. **A play that the server confirmed is never lost,** and a restart resumes every game where it was.
8. **A finished game never shows a half-inning later than the last one in its line score,** unless that's empty.
9. **A runner never bats out of turn, and only a play's own half-inning can make it `turn_over`.** A play for a slot that isn't due up is `turn_over` if that slot is on base in that half, or is just before the one that's due up and was the last to finish a turn in that half. Any other is a gap.
10. **A fielder's choice never counts with the bases empty.** It's `base_empty`, whoever it names, unless its game, half or turn is over or its slot doesn't exist.
11. **A revision lands whole or not at all.** Nobody ever sees part of one, even after a crash.
12. **A preview shows exactly what that revision would do, and changes nothing.**
13. **After a change and its undo, the plays and the state are as before,** apart from the version.
14. **A half-inning stops at the game's run limit.** None has more runs than that in the line score, and no team bats on in one that has reached it.
15. **While the server has room, strangers' requests don't hold up a scorer's sign-in.**

## Other rules that a user would notice
- A correction that leaves its play the same is still a change, and still has to fit.
- On a play that makes the third out, a run is refused or flagged unless someone behind that runner was tagged `out`. Then the scorer's word that the runner got home first is taken.
- The ball is dead on a foul, a hit batter, a substitution and an ending. Nobody is put out, and only a hit batter and the runners who are forced along move.
- A batter who's tagged `out` after a hit had reached the base that the hit earned, so no runner can be left behind that base.
- After a correction, a move from a base applies to whoever is on that base now.
- A batter may run on a third strike only if first base is open or there are two outs.
- A play that goes past the run limit keeps all of its outs, and its other runs count if a correction makes room for them.
- A `run_limit` of `null` is no limit, and one with a point, even `3.0`, is a `bad_request`.
- A half-inning enters the line score at its first play other than a substitution or `end_game`.
- Only `end_game` ends a game, or the end of the 99th inning, even by the run limit. A later play is then `game_over`. There's no automatic walk-off.
- The batter that a finished game shows is the one who's due up for that team after every play that counts, including an `end_game` that's flagged as a gap. One that's flagged as impossible moves neither the half nor the batter.
- Substitutions aren't checked against re-entry rules, and a batter who's due up may still be on base, as in a short lineup.
- A lineup can't grow and a team can't be renamed, so a player who arrives late can only replace another. A runner can't be placed on base in extra innings, and a team can't bat out of order.
- When two scorers disagree, the one whose message arrives first wins. Neither is the primary.
- The change that reaches a game's limit on changes can't be undone.
- A repeat's reply has the version that the change first produced, and the game's flags as they are now. That's so even if the change has been taken back.
- Edits are a repeat only if they're written alike. A `play` and an `insert` after the last play do the same thing, but whichever comes second for a version is `stale`.
- An edit's `number` below 1, or a `game` or a `version` inside an edit, is a `bad_request`.
- Clients that haven't signed in may hold four fifths of the connections that the machine has room for. Beyond that, any request but a `sign_in` that succeeds gets `server_full`, unless it's a `bad_request` or a `bad_token`, and the connection is closed. So a scorer should sign in before subscribing.
- A connection's first 5 replies are counted over its whole life, so a scoreboard that keeps switching games on one connection takes turns with any flood. It's sent no delta while it waits.
