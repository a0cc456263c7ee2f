#!/usr/bin/env python3
"""Runs the built server on real sockets, with a crowd of subscribers, the largest game and
tournament that it allows, a kill, a clean stop and more clients than fit."""
import resource

from harness import (
    LONGEST_LINEUP, LONGEST_NAME, LONGEST_PLAY, NINE_PLAYERS, TOKEN, Client, leadoff_play, new_game,
    requests_without_a_token, scorer, start_server, state_of, timed,
)

SUBSCRIBERS = 300
MAX_CHANGES = 5000
MAX_EDITS = 100
MAX_GAMES = 10_000
MAX_RUN_LIMIT = 99
FEW_FILES = 256  # A server that may open only this many files has room for 160 connections.
SERVER_FULL = {"type": "error", "reason": "server_full"}


def start_small_server():
    return start_server(lambda: resource.setrlimit(resource.RLIMIT_NOFILE, (FEW_FILES, FEW_FILES)))


def nine_innings():
    """Each half has a home run and three strikeouts."""
    for inning in range(1, 10):
        for half in ["top", "bottom"]:
            for turn, events in enumerate([["ball", "home_run"]] + [["strike"] * 3] * 3):
                batter = (4 * (inning - 1) + turn) % 9 + 1
                for event in events:
                    yield {"inning": inning, "half": half, "batter": batter, "event": event}


def a_crowd_follows_a_game(game):
    ann = scorer()
    new_game(ann, game, NINE_PLAYERS)
    crowd = [Client() for _ in range(SUBSCRIBERS)]
    states = [client.ask(type="subscribe", game=game)["state"] for client in crowd]

    plays = list(nine_innings())
    for version, play in enumerate(plays):
        assert ann.ask(type="play", game=game, version=version, play=play)["flags"] == []
    triple = {**plays[1], "event": "triple"}
    reply = ann.ask(type="correct", game=game, version=len(plays), number=2, play=triple)

    current = state_of(game)
    assert current["version"] == reply["version"] and current["score"] == {"away": 8, "home": 9}
    for client, state in zip(crowd, states):
        while state["version"] < current["version"]:
            state.update(client.receive()["changes"])
        assert state == current


def the_largest_game_is_corrected_and_listed(game):
    ann = scorer()
    new_game(ann, game, LONGEST_LINEUP)

    # Sending a batch at a time is safe here, since there's no other scorer.
    for batch in range(0, MAX_CHANGES - 1, 100):
        versions = range(batch, min(batch + 100, MAX_CHANGES - 1))
        for version in versions:
            ann.send(type="play", game=game, version=version, play=LONGEST_PLAY)
        for version in versions:
            assert ann.receive()["version"] == version + 1

    ending = leadoff_play("end_game")
    reply = ann.ask(type="correct", game=game, version=MAX_CHANGES - 1, number=1, play=ending)
    assert len(reply["flags"]) == MAX_CHANGES - 2
    assert len(ann.ask(type="get_plays", game=game)["plays"]) == MAX_CHANGES - 1
    reply = ann.ask(type="remove", game=game, version=MAX_CHANGES, number=1)
    assert reply["reason"] == "too_many_changes"


def the_largest_revisions_are_previewed_made_and_undone(game):
    ann = scorer()
    new_game(ann, game, LONGEST_LINEUP)
    edits = [{"type": "insert", "number": 1, "play": LONGEST_PLAY}] * MAX_EDITS  # Each moves every play.

    last = MAX_CHANGES // MAX_EDITS - 1
    for version in range(last):
        assert ann.ask(type="revise", game=game, version=version, edits=edits)["type"] == "ok"
    preview = ann.ask(type="preview", game=game, version=last, edits=edits)
    numbers = list(range(1, MAX_CHANGES - MAX_EDITS + 1))
    assert [listed.get("was") for listed in preview["plays"]] == [None] * MAX_EDITS + numbers

    before = ann.ask(type="get_plays", game=game)["plays"]
    ending = {"type": "correct", "number": 1, "play": leadoff_play("end_game")}
    reply = ann.ask(type="revise", game=game, version=last, edits=edits[2:] + [ending])
    assert len(reply["flags"]) == len(before) - 1
    assert ann.ask(type="undo", game=game, version=last + 1)["flags"] == []
    assert ann.ask(type="get_plays", game=game)["plays"] == before
    assert ann.ask(type="undo", game=game, version=last + 2)["reason"] == "too_many_changes"


def the_largest_run_limit_ends_every_half(game):
    ann = scorer()
    new_game(ann, game, ["Ann"], run_limit=MAX_RUN_LIMIT)
    halves = [{"inning": inning, "half": half} for inning in range(1, 26) for half in ["top", "bottom"]]
    for version, half in enumerate(halves):
        homer = {"type": "play", "play": {**half, "batter": 1, "event": "home_run"}}
        assert ann.ask(type="revise", game=game, version=version, edits=[homer] * MAX_RUN_LIMIT)["flags"] == []
    before = state_of(game)
    assert before["line_score"] == {"away": [MAX_RUN_LIMIT] * 25, "home": [MAX_RUN_LIMIT] * 25}
    assert (before["inning"], before["half"]) == (26, "top")

    one_more = {"type": "insert", "number": 1, "play": leadoff_play("home_run")}
    revision = {"game": game, "version": len(halves), "edits": [one_more]}
    preview = ann.ask(type="preview", **revision)
    assert ann.ask(type="revise", **revision)["flags"] == [{"number": MAX_RUN_LIMIT + 1, "problem": "half_over"}]
    assert state_of(game) == preview["state"] == {**before, "version": len(halves) + 1, "flagged_plays": 1}
    assert ann.ask(type="undo", game=game, version=len(halves) + 1)["flags"] == []


def the_tournament_fills_up(games_so_far):
    ann = scorer()
    for number in range(games_so_far, MAX_GAMES):
        new_game(ann, f"game {number}", NINE_PLAYERS)
    team = {"name": "Late", "lineup": ["Ann"]}
    reply = ann.ask(type="new_game", game="one more", teams={"away": team, "home": team})
    assert reply["reason"] == "too_many_games"


def fill_server(**request):
    """Returns the clients that stayed connected after that request, until one was turned away."""
    crowd = []
    for _ in range(FEW_FILES):
        client = Client()
        if client.ask(**request) == SERVER_FULL:
            return crowd
        crowd.append(client)
    raise AssertionError("the server never filled up")


def a_scorer_gets_in_past_a_full_house(game):
    """The game needs a play for the scorer to remove."""
    crowd = fill_server(type="subscribe", game=game)
    version = scorer().ask(type="get_plays", game=game)["version"]
    assert scorer().ask(type="remove", game=game, version=version, number=1)["type"] == "ok"
    for client in crowd:
        assert client.receive()["changes"]["version"] == version + 1


def no_crowd_without_a_token_keeps_scorers_out(game):
    for request in requests_without_a_token(game):
        # Each crowd gets the room that the one before it has left.
        crowd = fill_server(**request)
        assert len(crowd) >= 128, request

        scorers = [scorer() for _ in range(20)]
        for client in scorers:
            assert client.ask(type="subscribe", game=game)["type"] == "state"

        # A client that signs in leaves the crowd, which makes room for another.
        assert crowd[0].ask(type="sign_in", token=TOKEN) == {"type": "signed_in"}
        crowd.append(Client())
        assert crowd[-1].ask(**request) != SERVER_FULL
        for client in crowd + scorers:
            client.leave()


# Each of these steps creates and scores the one game that it's listed with.
NEW_GAMES = {
    "final": a_crowd_follows_a_game,
    "longest": the_largest_game_is_corrected_and_listed,
    LONGEST_NAME: the_largest_revisions_are_previewed_made_and_undone,
    "rout": the_largest_run_limit_ends_every_half,
}

server = start_server()
try:
    for game, step in NEW_GAMES.items():
        timed(step, game)
    timed(the_tournament_fills_up, len(NEW_GAMES))
    before = [state_of(game) for game in NEW_GAMES]

    server.kill()
    server.wait()
    server = timed(start_server)
    assert [state_of(game) for game in NEW_GAMES] == before

    server.terminate()
    assert server.wait(30) == 0
    server = timed(start_server)
    assert [state_of(game) for game in NEW_GAMES] == before

    # The tournament is full, so these go on with a game from above.
    server.kill()
    server.wait()
    server = start_small_server()
    timed(no_crowd_without_a_token_keeps_scorers_out, "final")
    timed(a_scorer_gets_in_past_a_full_house, "final")
finally:
    server.kill()
    server.wait()
