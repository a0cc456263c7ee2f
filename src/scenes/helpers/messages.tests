// Requests and replies about the game "g", as lines of text. The replies are spelled out, so that
// they pin the protocol.
import json
import /src/game { Change }
import /src/protocol { Flag, NewGame, NewPlay, PlayAt, Request, Revision, WhichPlay, WhichVersion }
import /src/revision { Edits }
import /src/situation { RunLimit }
import /src/teams { Teams }

// ## Requests

pub const token = "0123456789abcdef"
pub const sign_in_request = `{"type":"sign_in","token":"` + token + `"}`
pub const subscribe = `{"type":"subscribe","game":"g"}`
pub const get_plays = `{"type":"get_plays","game":"g"}`

pub const owls = `{"name":"Owls","lineup":["Ann","Bo","Cy","Di"]}`
pub const foxes = `{"name":"Foxes","lineup":["Wes","Xia","Yan","Zoe"]}`

pub const new_game =
  `{"type":"new_game","game":"g","teams":{"away":` + owls + `,"home":` + foxes + "}}"

pub fn new_game_between(teams: Teams, run_limit: RunLimit? = none) -> Text {
  json.encode(Request.new_game(NewGame { game: "g", teams, run_limit }))
}

// The request that makes a change.
pub fn submit(version: Size, change: Change) -> Text {
  game = "g"
  request: Request = match change {
    :append(play) => :play(NewPlay { game, version, play })
    :correct(number, play) => :correct(PlayAt { game, version, number, play })
    :insert(number, play) => :insert(PlayAt { game, version, number, play })
    :remove(number) => :remove(WhichPlay { game, version, number })
    :revise(edits) => :revise(Revision { game, version, edits })
    :undo => :undo(WhichVersion { game, version })
  }

  json.encode(request)
}

pub fn preview(version: Size, edits: Edits) -> Text {
  json.encode(Request.preview(Revision { game: "g", version, edits }))
}

// The same request or reply, about another game.
pub fn for_game(id: Str, message: Str) -> Text {
  message.replace(`"game":"g"`, `"game":"` + id + `"`)
}

// ## Replies

pub fn ok(version: Size, flags: [Flag] = []) -> Text { confirmation(version, false, flags) }
pub fn repeated(version: Size, flags: [Flag] = []) -> Text { confirmation(version, true, flags) }

fn confirmation(version: Size, is_repeat: Bool, flags: [Flag]) -> Text {
  listed = flags.map(flag => "\{\"number\":{flag.number},\"problem\":\"{flag.problem.name}\"}")
  `{"type":"ok","game":"g",`
    + "\"version\":{version},\"is_repeat\":{is_repeat},\"flags\":[{listed.join(",")}]}"
}

pub fn delta(changes: Str) -> Text { `{"type":"delta","game":"g","changes":{` + changes + "}}" }

pub fn refusal(reason: Str) -> Text { `{"type":"error","reason":"` + reason + `"}` }

pub fn impossible(problem: Str) -> Text {
  `{"type":"error","reason":"impossible","problem":"` + problem + `"}`
}

// That error, when it blames one of a revision's edits.
pub fn at_edit(number: Int, error: Str) -> Text {
  error.trim_suffix("}") + `,"edit":` + "{number}}"
}
