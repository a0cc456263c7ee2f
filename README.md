# Play-by-play score server
This is a TCP server that keeps the scores at an amateur baseball tournament. Scorers send it each play from their tablets. Scoreboards, phones and stream overlays subscribe to a game, and get its whole state and then only what changes.

Scorers make mistakes, so they can correct any earlier play. The server then replays the game from the start, and flags each later play that's no longer possible. Two scorers can share a game, and every game resumes after a restart.

## Scoring a first game
Build the server and start it. This lets in one scorer, called ann, and keeps the games in the folder `data`.

    stet build
    SCORER_TOKENS=ann:0123456789abcdef tmp/main --listen 127.0.0.1:9000 --data data

Connect from a second terminal, with any program that sends lines over TCP, such as `nc 127.0.0.1 9000`. This command needs only bash, and Ctrl-D ends it:

    bash -c 'exec 3<>/dev/tcp/127.0.0.1/9000; cat <&3 & cat >&3; kill $!'

Paste each line below that's marked `>`, without the mark, and send the first within a minute. The server answers with the lines marked `<`. They sign in, start a game, enter a triple and a run, subscribe, and then correct the triple to a double. That leaves nobody on third, so the run is flagged and comes off the score.

    > {"type":"sign_in","token":"0123456789abcdef"}
    < {"type":"signed_in"}
    > {"type":"new_game","game":"g","teams":{"away":{"name":"Owls","lineup":["Ann","Bo","Cy"]},"home":{"name":"Foxes","lineup":["Xia","Yan","Zoe"]}}}
    < {"type":"ok","game":"g","version":0,"is_repeat":false,"flags":[]}
    > {"type":"play","game":"g","version":0,"play":{"inning":1,"half":"top","batter":1,"event":"triple"}}
    < {"type":"ok","game":"g","version":1,"is_repeat":false,"flags":[]}
    > {"type":"play","game":"g","version":1,"play":{"inning":1,"half":"top","batter":2,"event":"ball","runners":{"third":"home"}}}
    < {"type":"ok","game":"g","version":2,"is_repeat":false,"flags":[]}
    > {"type":"subscribe","game":"g"}
    < {"type":"state","game":"g","state":{"version":2,"teams":{"away":{"name":"Owls","lineup":["Ann","Bo","Cy"]},"home":{"name":"Foxes","lineup":["Xia","Yan","Zoe"]}},"inning":1,"half":"top","outs":0,"count":{"balls":1,"strikes":0},"batter":{"slot":2,"name":"Bo"},"runners":{},"line_score":{"away":[1],"home":[]},"score":{"away":1,"home":0},"flagged_plays":0,"is_final":false}}
    > {"type":"correct","game":"g","version":2,"number":1,"play":{"inning":1,"half":"top","batter":1,"event":"double"}}
    < {"type":"ok","game":"g","version":3,"is_repeat":false,"flags":[{"number":2,"problem":"base_empty"}]}
    < {"type":"delta","game":"g","changes":{"version":3,"count":{"balls":0,"strikes":0},"runners":{"second":{"slot":1,"name":"Ann"}},"line_score":{"away":[0],"home":[]},"score":{"away":0,"home":0},"flagged_plays":1}}

## The protocol
Each message is one line of JSON, and each request gets one reply.

| Request | Its other fields | What it does |
|-|-|-|
| `subscribe` | `game` | Sends the `state`, and then a `delta` whenever it changes |
| `sign_in` | `token` | Allows the requests below |
| `new_game` | `game`, `teams`, and optionally `run_limit` | Creates a game |
| `play` | `game`, `version`, `play` | Adds a play at the end |
| `correct` | `game`, `version`, `number`, `play` | Replaces a play |
| `insert` | `game`, `version`, `number`, `play` | Adds a missed play, which takes that number |
| `remove` | `game`, `version`, `number` | Removes a play |
| `revise` | `game`, `version`, `edits` | Makes 1 to 100 edits as one change |
| `preview` | `game`, `version`, `edits` | Sends the `state` and the `plays` that this revision would leave, and changes nothing |
| `undo` | `game`, `version` | Takes back the latest change that isn't an undo and hasn't been taken back |
| `get_plays` | `game` | Sends the `version` and the `plays` in order, each with its `runs`, `outs` and any `flag` |

An error looks like `{"type":"error","reason":"impossible","problem":"base_empty"}`. The reasons are listed in src/rejection.stet, and src/problem.stet explains each problem that a play can be refused or flagged for. The server closes the connection after `bad_request` or `bad_token`.

### Following a game
A subscriber applies a delta by replacing each field of the state that's in `changes`. One that falls behind gets a single delta for several versions. A connection follows only the last game that it subscribed to, so subscribe again after a disconnection.

### Sending a change
Each change names the `version` of the game that its scorer last saw. Wait for the reply before you send the next. A change is on disk before it's confirmed.

If that same change was already made at that version, by the backup scorer or by a try whose reply was lost, the reply is `ok` with `is_repeat`. If another was made, it's the error `stale`, so look at the plays before you try again. Likewise, sending `new_game` again is a repeat if it has the same teams and the same run limit, or none both times. Otherwise it's `game_exists`.

### Plays
A play gives its `inning`, its `half` (`top` or `bottom`), the lineup slot of the `batter` who was up, and an `event`:
- A pitch is `ball`, `strike` or `foul`. Ball four is a walk, and strike three is an out.
- A turn at bat also ends with `single`, `double`, `triple`, `home_run`, `walk`, `hit_by_pitch`, `reached_on_error`, `fielders_choice` or `out`.
- `advance` moves only runners, as in a steal.
- `{"substitution":{"team":"home","slot":2,"player":"Kit"}}` replaces a player, even one who's at bat or on base.
- `end_half` ends a half-inning early, as at a time limit, and `end_game` ends the game.

Its `runners` say where the runner from `first`, `second` or `third` went, and where the `batter` went if the event doesn't say it all. Each goes to `first`, `second`, `third` or `home`, or is `out` or `forced_out`. A runner who isn't named stays, unless a walk or a hit batter forces a move, or it's a home run. Use `forced_out` for a runner who was still forced to run, and for a batter who never reached first, even if they were tagged, since no run counts when that's the third out.

When a half ends partway through a batter's turn, that batter leads off the team's next half with a new count.

### Corrections and flags
A play's `number` is its position in the list, from 1. A play that you add, insert or correct is refused if it would be flagged itself, so mend flags from the earliest on, or all in one revision. Any other play that no longer fits is kept and flagged.
- The flags `turn_missing` and `half_unfinished` only mark a gap before the play, which still counts in full.
- A play with any other flag is impossible, and is skipped whole, with its outs as well as its runs. Later plays still count if they're possible, though the next batter's or the next half's first may be flagged as a gap.
- An impossible substitution still changes the lineup at its place in the list, and an impossible `end_game` still ends the game, unless the flag is `game_over`. They do nothing else.
- A flagged play counts again as soon as a correction makes it possible. So correct or remove it, and don't enter it a second time.

### Revisions, previews and undo
**A revision's** `edits` are `play`, `correct`, `insert` and `remove` requests without their `game` and `version`, such as `{"type":"remove","number":3}`.
- Every `number` is a position in the list as it stood at `version`. Inserts at one number go in the order given, before the play that had that number, even if it's corrected or removed. A `play` is an insert at the number after the last.
- Only the result is judged, and no play that the revision writes may be flagged in it. The version rises by one, and subscribers go straight to the result.
- The same edits in the same order for the same version are a repeat. A revision of one edit is the same change as that edit by itself.
- After `no_such_game`, `stale` and `too_many_changes`, it's refused for the first edit whose number doesn't exist (`no_such_play`) or that corrects or removes a play that an earlier edit does (`edits_clash`). Then it's refused as `impossible` for the first written play in the resulting list that would be flagged. Those last three errors have `edit`, the position of the edit at fault, from 1.

**A preview** is refused as that revision would be, except that any version but the current one is `stale`. Its reply is `{"type":"preview","game":…,"state":…,"plays":…}`. Each play is as `get_plays` would list it, and also has `was`, its current number, unless the revision adds it. So to mend a play that the preview flags, add an edit for its `was` and preview again.

**An undo** is a new change, which puts the plays back as they were, flagged ones too, whoever made the change. Another goes further back, until the error `nothing_to_undo`. There's no redo, and a late copy of a change that was taken back is still a repeat.

### Run limits
A game's `run_limit` is a whole number from 1 to 99, and applies to both teams in every inning. A game without one has no limit.
- The play that brings a team to the limit ends the half, with no outs added. So don't send `end_half` after it, which is `half_over` like any later play for that half.
- That play has to be possible just as it would with no limit, so name where every runner went. Its `runs`, the line score and the score count only the runs up to the limit.

### Ending a game
Enter `end_game` in the half that's due, even if nobody has batted in it. The state then goes back to the last half in the line score, with the outs that its plays add up to, no count, no runners, and the batter who would be next for its team. A game that ends in the middle of a half, or before anyone has batted, stays as it stood.

## Limits and warnings
### For scorers
- **The server can't tell a backup's late copy of a pitch from the next pitch, except by the version that it names.** If a tablet takes its version from the latest delta, a ball that both scorers enter counts twice. So send each pitch with the version from before it was thrown, or have only one scorer enter pitches at a time. If one does count twice, `remove` the copy. An `undo` that both send in that way takes back two changes.
- **When a correction makes a tag the third out, a run ahead of that tag stands with no flag.** The play doesn't say which came first. So after a correction that adds an out, use `get_plays` to see whether the play that now ends that half has `runs`. If the tag came first, `correct` that play so that it doesn't send the runner home.
- **A mistake in `new_game` can't be mended.** Its teams and its run limit can't be corrected, an undo never takes it back, and a game is never deleted. Start again under another id.
- **A game takes 5,000 changes, and then can't be corrected or even ended.** A real game takes about 400. Each edit counts as one, and so does an undo. A change that's taken back still counts.
- **Sizes are limited** to 10,000 games, 99 innings, 40 players in a lineup, 64 bytes for a name or a game's id, and 64 KB for a request.

### For connections
- **A client that's too slow to send gets the error `unavailable`, and is closed.** A line has to be finished within 30 seconds of its first byte, and one that isn't is never carried out. Until a client has signed in or subscribed, it may be silent for a minute at most. After that, it may be silent between lines for as long as it likes.
- **A client that reads nothing for a minute while output is waiting is dropped.** A subscriber is also closed, after the error `unavailable`, if the server can't read its game.
- **A client that floods without signing in is slowed down.** Until a connection signs in, it gets its first 5 replies at once. Each later reply waits for a turn, and so does any line of over 4 KB. All such connections share 500 turns a second, in the order that they asked, so the wait is only noticeable during a flood. No request is dropped. A subscriber who only listens, a scorer who has signed in and a valid `sign_in` of up to 4 KB never wait for a turn. Opening connections isn't limited, so a stranger who opens thousands a second can still delay a new one.
- **A nearly full server may turn away a scorer who shares an Internet address with the crowd,** as on a ballpark's Wi-Fi. Scorers and subscribers use the same port. A scorer can sign in before the crowd arrives and stay connected, or connect from another network, such as mobile data. Whoever runs the server can make more room by giving it more open files and memory.

### For whoever runs the server
- **Give each scorer a token made from 16 random bytes,** such as `openssl rand -hex 16` prints. `SCORER_TOKENS` has a `name:token` pair for each, with commas between them. Anyone with a token may score any game. Anyone at all may subscribe, which shows the players' names.
- **There's no TLS,** so on a public network put the server behind a proxy that adds it.
- **A public address is held off after many wrong tokens.** A local or private address, such as a proxy's, never is.
- **A data file that's cut short after a crash can lose confirmed plays.** The server takes the missing end for a write that the crash interrupted, and starts without it. Only a line in the server's log says so. A crash alone loses nothing that was confirmed.

## Upgrading
- Stop the server with SIGTERM first, since a new build won't run the log that another left in a crash.
- The new build replays saved games by its own rules, which can change their flags, scores and lineups, and finishes one that has a flagged `end_game`.
- A game that was saved before there were run limits has none. A build from that time can't open a data folder that this one has saved, even if no game has a limit, so copy the folder first if you may need to go back.

## What's proved
Stet's prover checks these for every input.

**The game.** "The rulebook" is src/rulebook.stet and the terms at the end of src/runners.stet, which state the rules of baseball apart from the code. The proofs show that the two agree, and not that the rulebook is right.
- A game's state always equals a replay of its current plays from the start, and a correction or a revision makes exactly the edits that it names. A revision keeps every play that it doesn't correct or remove. Replaying drops and rewrites no play.
- A play is flagged just when the rulebook finds a problem with it, and the flag names a problem that it has. A play that's flagged as a gap still counts. Any other flagged play changes nothing but the lineup if it's a substitution, or `is_final` if it's an `end_game`.
- A play's `runs` are the players who reached home on it, up to what the run limit leaves for its half, and its `outs` are those who were put out. So short of the limit, or with none, every run counts.
- The inning, outs, count, batter, runners, lineups and `is_final` in a game's state are those that the rulebook gives for the game's plays, except that a finished game goes back to its last half as described above. Its version and its number of flagged plays are the game's.
- Each team's score is the sum of the runs credited to its plays, and each run is in its own inning's column.

These hold whatever the rulebook says:
- No half-inning's plays add up to more than three outs, and no team bats on with three.
- No half-inning in the line score has more runs than the game's limit. Once a half has that many, no more plays count in it, and the game has moved on or ended.
- A play that doesn't reach a run limit ends its half only by the third out, `end_half` or `end_game`.
- A game with an `end_game` among its plays is finished, and one without can finish only in the bottom of the 99th. A play is `game_over` just when the game ended before it.
- Each slot has the last substitute who came in for it before the game ended, flagged or not, or else its starter.
- A finished game shows a half-inning that's in its line score, unless that's empty.
- A play is `turn_over` only if an earlier play that counts has its batter up in that same half-inning.
- A slot that isn't due up, and is on base in a play's half-inning, never bats on that play. A play for the batter who's due up is never `turn_over`.
- A play that moves a runner from an empty base never counts, and nor does a fielder's choice with the bases empty.
- A play with no flag that names no runners scores only by a home run, or by a walk or a hit batter with the bases loaded.
- A foul, a hit batter, a substitution or an ending puts nobody out. The only run that one can score is a hit batter's with the bases loaded.
- A double, a triple or a home run that counts leaves no runner on a base that it went beyond, even if the batter is put out.
- Until the game ends, a pitch to the batter who's up is always a possible play if it names no runners.
- A team keeps its place in the order while it's in the field.
- Nothing in a game's rules can overflow or index out of range.

**Scorers.** These proofs cover what the server decides. Checking a token, carrying a request to the saved games, keeping it on disk and getting the reply or the error to the scorer are only tested.
- Nothing is changed, listed or previewed for a connection until it has shown a valid token, and then only what it has just asked for. A connection's code can't read the setting that holds the tokens.
- A change is recorded just when it names the current version, fits where it's put and is within the limit on changes. For a revision, that means that its numbers exist, its edits don't clash and no play that it writes is flagged in the result. A change touches no other game, and one that's refused or repeated leaves its own as it was.
- An `ok` to `new_game` means that the game started with those teams, and has that run limit, or none if none was sent. No change alters the limit.
- An `ok` means that the game has that change at that version, and lists exactly the game's flags. A change that was already made at the version that it names is always answered as a repeat.
- Once its game is found, a revision or a preview is refused for the first reason that applies, and for the right edit. A refused `play`, `correct`, `insert` or `remove` names no edit. The `problem` in an `impossible` error is only tested.
- A preview is accepted just when that revision would be recorded. It has the state and the plays of the game that the revision would leave, and each play's current number. It only reads the game.
- Any change but an undo can be undone straight away, within the limit on changes. That leaves the plays and the state as they were before it, apart from the version, and the next undo goes further back. For a game that an older server saved, this is only tested.
- A game that's restored from what was saved of it is the same game.

**Subscribers.** These proofs cover what's in a message. Sending it is only tested.
- A delta turns the state that its subscriber was last sent into its game's state as the server has just read it, and has no field that didn't change.
- Every message reads back from its JSON unchanged.

## What's only tested
Tests check these, on examples and on generated inputs and faults.
- The rulebook is baseball, and the right problem is named when a play has several.
- A game that an older server saved has no run limit.
- A subscriber's first state is that of the game that it named, a delta is sent after every change, and subscribers stay right while clients stall, drop out and rejoin.
- A snapshot has every game, and confirmed changes survive a kill, a power failure and a failing disk. A revision or an undo survives them whole or not at all, and nobody is shown a change before it's on disk.
- Racing scorers get the replies of some order of their requests.
- A scorer's token is accepted, a wrong one isn't, and none is logged or saved. An address that keeps guessing is held off.
- Clients without a token leave connections free for scorers. Their floods are slowed, and hold up no sign-in, play or new subscriber for 2 seconds. The built server is flooded from 600 connections by test/flood.py, and from up to 6,000 by slow/flood.sh, which takes ten minutes and is run by hand.
- A client that's too slow to read is dropped. One that's too slow to send is told so at the time limit, and its unfinished request isn't carried out.
- The protocol has the names and limits above, and each refusal has the right reason. Only `stale`, `too_many_changes` and the reasons for a revision's edits are proved.
- The built server handles the largest game, revision, run limit and tournament, and 300 subscribers.

One rule is checked on every call instead: the saved games answer a query with the kind of result that it asked for.

## The code
These modules are in src/:
- **plays**, **teams** and **problem** are the vocabulary. **runners** and **situation** apply one play. **scoresheet** replays a list of them, and makes their substitutions and endings. **rulebook** says what they should do, for their claims.
- **revision** makes several edits to a list of plays, **game** makes and undoes scorers' changes, and **tournament** keeps the games on disk. Their lemmas are in src/proofs/.
- **board** and **subscription** work out what a subscriber is sent.
- **protocol** and **rejection** define the messages, and **talk** handles a connection. **guests** keeps connections and time free for scorers.

A module's own tests are beside it. The tests in src/scenes/ run the whole server on a simulated network and disk, with a file for each subject, and src/peers.tests does so with scripted clients. The scripts in test/ and slow/ run the built server.

To check a change, run `stet prove --thorough`, and then `stet test --thorough --scripts`.
