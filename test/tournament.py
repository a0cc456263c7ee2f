#!/usr/bin/env python3
"""Runs the built server on real sockets, with a crowd of subscribers, the largest game and
tournament that it allows, a kill, a clean stop and more clients than fit."""
import resource

from harness import TOKEN, Client, new_game, requests_without_a_token, scorer, start_server, state_of, timed

SUBSCRIBERS = 300
MAX_CHANGES = 5000
MAX_EDITS = 100
MAX_GAMES = 10_000
MAX_RUN_LIMIT = 99
FEW_FILES = 256  # A server that may open only this many files has room for 160 connections.
SERVER_FULL = {"type": "error", "reason": "server_full"}


def start_small_server():
    return start_server(lambda: resource.setrlimit(resource.RLIMIT_NOFILE, (FEW_FILES, FEW_FILES)))


def nine_innings():
    """Each half has a home run and three strikeouts."""
    for inning in range(1, 10):
        for half in ["top", "bottom"]:
            for turn, events in enumerate([["ball", "home_run"]] + [["strike"] * 3] * 3):
                batter = (4 * (inning - 1) + turn) % 9 + 1
                for event in events:
                    yield {"inning": inning, "half": half, "batter": batter, "event": event}


def a_crowd_follows_a_game():
    ann = scorer()
    new_game(ann, "final", [f"Player {n}" for n in range(1, 10)])
    crowd = [Client() for _ in range(SUBSCRIBERS)]
    states = [client.ask(type="subscribe", game="final")["state"] for client in crowd]

    plays = list(nine_innings())
    for version, play in enumerate(plays):
        assert ann.ask(type="play", game="final", version=version, play=play)["flags"] == []
    triple = {**plays[1], "event": "triple"}
    reply = ann.ask(type="correct", game="final", version=len(plays), number=2, play=triple)

    current = state_of("final")
    assert current["version"] == reply["version"] and current["score"] == {"away": 8, "home": 9}
    for client, state in zip(crowd, states):
        while state["version"] < current["version"]:
            state.update(client.receive()["changes"])
        assert state == current


def the_largest_game_is_corrected_and_listed():
    ann = scorer()
    name = "\x01" * 64  # This is the longest that a name can be in JSON.
    new_game(ann, "longest", [name] * 40)
    box = {"inning": 1, "half": "top", "batter": 1}
    play = {**box, "event": {"substitution": {"team": "home", "slot": 40, "player": name}}}

    # Sending a batch at a time is safe here, since there's no other scorer.
    for batch in range(0, MAX_CHANGES - 1, 100):
        versions = range(batch, min(batch + 100, MAX_CHANGES - 1))
        for version in versions:
            ann.send(type="play", game="longest", version=version, play=play)
        for version in versions:
            assert ann.receive()["version"] == version + 1

    ending = {**box, "event": "end_game"}
    reply = ann.ask(type="correct", game="longest", version=MAX_CHANGES - 1, number=1, play=ending)
    assert len(reply["flags"]) == MAX_CHANGES - 2
    assert len(ann.ask(type="get_plays", game="longest")["plays"]) == MAX_CHANGES - 1
    reply = ann.ask(type="remove", game="longest", version=MAX_CHANGES, number=1)
    assert reply["reason"] == "too_many_changes"


def the_largest_revisions_are_previewed_made_and_undone():
    ann = scorer()
    game = name = "\x01" * 64
    new_game(ann, game, [name] * 40)
    box = {"inning": 1, "half": "top", "batter": 1}
    play = {**box, "event": {"substitution": {"team": "home", "slot": 40, "player": name}}}
    edits = [{"type": "insert", "number": 1, "play": play}] * MAX_EDITS  # Each moves every play.

    last = MAX_CHANGES // MAX_EDITS - 1
    for version in range(last):
        assert ann.ask(type="revise", game=game, version=version, edits=edits)["type"] == "ok"
    preview = ann.ask(type="preview", game=game, version=last, edits=edits)
    numbers = list(range(1, MAX_CHANGES - MAX_EDITS + 1))
    assert [listed.get("was") for listed in preview["plays"]] == [None] * MAX_EDITS + numbers

    before = ann.ask(type="get_plays", game=game)["plays"]
    ending = {"type": "correct", "number": 1, "play": {**box, "event": "end_game"}}
    reply = ann.ask(type="revise", game=game, version=last, edits=edits[2:] + [ending])
    assert len(reply["flags"]) == len(before) - 1
    assert ann.ask(type="undo", game=game, version=last + 1)["flags"] == []
    assert ann.ask(type="get_plays", game=game)["plays"] == before
    assert ann.ask(type="undo", game=game, version=last + 2)["reason"] == "too_many_changes"


def the_largest_run_limit_ends_every_half():
    ann = scorer()
    new_game(ann, "rout", ["Ann"], run_limit=MAX_RUN_LIMIT)
    halves = [{"inning": inning, "half": half} for inning in range(1, 26) for half in ["top", "bottom"]]
    for version, half in enumerate(halves):
        homer = {"type": "play", "play": {**half, "batter": 1, "event": "home_run"}}
        assert ann.ask(type="revise", game="rout", version=version, edits=[homer] * MAX_RUN_LIMIT)["flags"] == []
    before = state_of("rout")
    assert before["line_score"] == {"away": [MAX_RUN_LIMIT] * 25, "home": [MAX_RUN_LIMIT] * 25}
    assert (before["inning"], before["half"]) == (26, "top")

    one_more = {"type": "insert", "number": 1, "play": {**halves[0], "batter": 1, "event": "home_run"}}
    revision = {"game": "rout", "version": len(halves), "edits": [one_more]}
    preview = ann.ask(type="preview", **revision)
    assert ann.ask(type="revise", **revision)["flags"] == [{"number": MAX_RUN_LIMIT + 1, "problem": "half_over"}]
    assert state_of("rout") == preview["state"] == {**before, "version": len(halves) + 1, "flagged_plays": 1}
    assert ann.ask(type="undo", game="rout", version=len(halves) + 1)["flags"] == []


def the_tournament_fills_up():
    ann = scorer()
    for number in range(4, MAX_GAMES):  # There are four games already.
        new_game(ann, f"game {number}", [f"Player {n}" for n in range(1, 10)])
    team = {"name": "Late", "lineup": ["Ann"]}
    reply = ann.ask(type="new_game", game="one more", teams={"away": team, "home": team})
    assert reply["reason"] == "too_many_games"


def fill_server(**request):
    """Returns the clients that stayed connected after that request, until one was turned away."""
    crowd = []
    for _ in range(FEW_FILES):
        client = Client()
        if client.ask(**request) == SERVER_FULL:
            return crowd
        crowd.append(client)
    raise AssertionError("the server never filled up")


def a_scorer_gets_in_past_a_full_house():
    crowd = fill_server(type="subscribe", game="final")
    version = scorer().ask(type="get_plays", game="final")["version"]
    assert scorer().ask(type="remove", game="final", version=version, number=1)["type"] == "ok"
    for client in crowd:
        assert client.receive()["changes"]["version"] == version + 1


def no_crowd_without_a_token_keeps_scorers_out():
    for request in requests_without_a_token("final"):
        # Each crowd gets the room that the one before it has left.
        crowd = fill_server(**request)
        assert len(crowd) >= 128, request

        scorers = [scorer() for _ in range(20)]
        for client in scorers:
            assert client.ask(type="subscribe", game="final")["type"] == "state"

        # A client that signs in leaves the crowd, which makes room for another.
        assert crowd[0].ask(type="sign_in", token=TOKEN) == {"type": "signed_in"}
        crowd.append(Client())
        assert crowd[-1].ask(**request) != SERVER_FULL
        for client in crowd + scorers:
            client.leave()


server = start_server()
try:
    timed(a_crowd_follows_a_game)
    timed(the_largest_game_is_corrected_and_listed)
    timed(the_largest_revisions_are_previewed_made_and_undone)
    timed(the_largest_run_limit_ends_every_half)
    timed(the_tournament_fills_up)
    before = [state_of("final"), state_of("longest"), state_of("rout")]

    server.kill()
    server.wait()
    server = timed(start_server)
    assert [state_of("final"), state_of("longest"), state_of("rout")] == before

    server.terminate()
    assert server.wait(30) == 0
    server = timed(start_server)
    assert [state_of("final"), state_of("longest"), state_of("rout")] == before

    server.kill()
    server.wait()
    server = start_small_server()
    timed(no_crowd_without_a_token_keeps_scorers_out)
    timed(a_scorer_gets_in_past_a_full_house)
finally:
    server.kill()
    server.wait()
