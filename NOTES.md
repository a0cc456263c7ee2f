# Notes

## Rules that must always hold
1. **My scoreboard is right.** Applying the changes that I received to my previous state gives the server's current state.
2. **A correction leaves no trace of the mistake.** The game is then as if the corrected plays had been entered from the start.
3. **No half-inning has more than three outs.**
4. **The score is the sum of the runs credited to the plays.**
5. **Nothing is guessed.** A play that's no longer possible is kept and flagged, and adds no run or out.
6. **A play that both scorers send counts once,** and a change lands only on the version of the game that its scorer named.
7. **A play that the server confirmed is never lost,** and a restart resumes every game where it was.
