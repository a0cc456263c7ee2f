// Two scorers whose messages cross.
import concurrency_check
import json
import tasks
import server/scenarios
import /src/plays { Event }
import /src/protocol { Message }
import /src/samples { append, insert, remove, top }
import ./helpers/messages { at_edit, get_plays, ok, refusal, repeated, submit, subscribe }
import ./helpers/server { send, with_game }

with scenarios

test "when both scorers send a play at once, it counts once" {
  with_game(() => {
    request = submit(0, :append(top(1, 1, :home_run)))
    replies = simulate(only: [], () => tasks.map(["ann", "bo"], scorer => send(scorer, request)))
    expect replies.sorted() == [ok(1), repeated(1)]
    expect send("phone", subscribe).contains(`"score":{"away":1,"home":0}`)
  })
}

test "when they disagree, one is recorded and the other is told" {
  with_game(() => {
    (hit, miss) = simulate(
      only: [],
      () => tasks.all(
        () => send("ann", submit(0, :append(top(1, 1, :home_run)))),
        () => send("bo", submit(0, :append(top(1, 1, :out)))),
      ),
    )
    expect [hit, miss].sorted() == [refusal("stale"), ok(1)]
    expect send("phone", subscribe).contains(if hit == ok(1) { `"outs":0` } else { `"outs":1` })
  })
}

// ## Generated races

// With so few versions, the scorers often name the same one, and the first batter stays at bat.
type EarlyVersion = Int where 0 <= it <= 2
type Action = add_ball | add_foul | make_first_a_foul | remove_first | swap_first_for_two | undo
type Step = write(EarlyVersion, Action) | read
type Steps = List<Step> where it.size <= 4

data Ledger { edits: List<Action> = [], pitches: List<Event> = [], earlier: List<List<Event>> = [] }

fn Step.request(self) -> Text {
  :write(version, change) = self else return get_plays
  foul = top(1, 1, :foul)
  match change {
    :add_ball => submit(version, :append(top(1, 1, :ball)))
    :add_foul => submit(version, :append(foul))
    :make_first_a_foul => submit(version, :correct(1, foul))
    :remove_first => submit(version, :remove(1))
    :swap_first_for_two => submit(version, :revise([remove(1), append(foul), insert(1, foul)]))
    :undo => submit(version, :undo)
  }
}

// Takes one step, and returns whether that explains the reply.
fn Ledger.explains(edit self, step: Step, reply: Str) -> Bool {
  :write(version, change) = step
    else return json.try_decode<Message>(reply) is some(:plays(list))
      and list.version == @edits.size
      and list.plays.map(entry => entry.play.event) == @pitches

  if @edits.get(version) == change { return reply == repeated(version + 1) }
  if version != @edits.size { return reply == refusal("stale") }
  before = @pitches
  match change {
    :add_ball => @pitches.push(:ball)
    :add_foul => @pitches.push(:foul)
    :make_first_a_foul | :remove_first if @pitches.is_empty() =>
      return reply == refusal("no_such_play")
    :make_first_a_foul => @pitches[0] = :foul
    :remove_first => _ = @pitches.remove(0)
    :swap_first_for_two if @pitches.is_empty() =>
      return reply == at_edit(1, refusal("no_such_play"))
    :swap_first_for_two => @pitches = [Event.foul] + @pitches[1..] + [Event.foul]
    :undo => @pitches = @earlier.pop() else return reply == refusal("nothing_to_undo")
  }

  if change is not :undo { @earlier.push(before) }
  @edits.push(change)
  reply == ok(version + 1)
}

test "racing scorers get the replies of some order of their requests" (ann: Steps, bo: Steps) {
  with_game(() => {
    pace = concurrency_check.Timing { gaps: [0s, 1ms, 150ms] }
    calls = concurrency_check.merge(tasks.map([("ann", ann), ("bo", bo)], ((scorer, steps)) => {
      all_steps = [Step.write(0, :add_ball)] + steps + [Step.read]
      all_steps.map(
        step => concurrency_check.call(step, pace, sent => send(scorer, sent.request()))
      )
    }))

    expect calls.all(call => call.result is not none)
    violation = concurrency_check.find_violation(
      Ledger {},
      calls,
      (ledger, call) => ledger.explains(call.request, call.result else ""),
    )
    expect violation is none
  })
}
