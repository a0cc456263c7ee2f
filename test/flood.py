#!/usr/bin/env python3
"""Floods the built server from the scorers' own address, and times their sign-ins meanwhile.
slow/flood.sh passes --slow, which makes each flood last a minute and adds two larger ones."""
import json
import multiprocessing
import resource
import selectors
import socket
import sys
import time

from harness import (
    LONGEST_LINEUP, LONGEST_PLAY, NINE_PLAYERS, PORT, TOKEN, Client, leadoff_play, new_game,
    requests_without_a_token, scorer, start_server, state_of,
)

IS_SLOW = "--slow" in sys.argv
WAVES = 6
CONNECTIONS_PER_WAVE = 100
WAVE_SECONDS = 10 if IS_SLOW else 0.5
PROMPT_SECONDS = 2
FOUL = leadoff_play("foul")


def flood(lines, per_wave):
    """Opens waves of connections, sends the lines on each without pause, and reads the replies."""
    batch = memoryview(lines * (1 + 65536 // len(lines)))
    connections = selectors.DefaultSelector()
    offsets = {}

    def connect():
        connection = socket.socket()
        connection.setblocking(False)
        connection.connect_ex(("127.0.0.1", PORT))
        connections.register(connection, selectors.EVENT_READ | selectors.EVENT_WRITE)
        offsets[connection] = 0

    for _ in range(WAVES):
        wave_ends = time.monotonic() + WAVE_SECONDS
        for _ in range(per_wave):
            connect()
        while time.monotonic() < wave_ends:
            for key, events in connections.select(0.1):
                connection = key.fileobj
                try:
                    if events & selectors.EVENT_READ and not connection.recv(1 << 20):
                        raise ConnectionResetError
                    if events & selectors.EVENT_WRITE:
                        offsets[connection] += connection.send(batch[offsets[connection] % len(lines):])
                except ConnectionError:  # The stranger comes straight back.
                    connections.unregister(connection)
                    connection.close()
                    del offsets[connection]
                    connect()


def answer_promptly(client, expected, **request):
    """Returns how long the reply took, from when the client was opened if it's a new one."""
    began = time.monotonic()
    client = client or Client()
    assert client.ask(**request)["type"] == expected
    seconds = time.monotonic() - began
    assert seconds < PROMPT_SECONDS, f"{request['type']} took {seconds:.1f} s"
    return seconds


def scoring_goes_on_during(name, lines, largest, per_wave=CONNECTIONS_PER_WAVE):
    """Scores a new game during the flood, while tablets join and subscribe to the largest game."""
    ann = scorer()
    new_game(ann, name, NINE_PLAYERS)
    subscriber = Client()
    state = subscriber.ask(type="subscribe", game=name)["state"]
    stranger = multiprocessing.Process(target=flood, args=(lines, per_wave), daemon=True)
    stranger.start()

    version = slowest = 0
    while stranger.is_alive():
        tablet = Client()  # This one subscribes before it signs in.
        slowest = max(
            slowest,
            answer_promptly(None, "signed_in", type="sign_in", token=TOKEN),
            answer_promptly(tablet, "state", type="subscribe", game=largest),
            answer_promptly(tablet, "signed_in", type="sign_in", token=TOKEN),
            answer_promptly(ann, "ok", type="play", game=name, version=version, play=FOUL),
        )
        version += 1
        state.update(subscriber.receive()["changes"])
        stranger.join(WAVE_SECONDS / 2)

    assert stranger.exitcode == 0
    assert state == state_of(name) and state["version"] == version
    print(f"{name}: the slowest reply in {version} rounds took {slowest:.2f} s")


def as_lines(*requests):
    return b"".join(json.dumps(request).encode() + b"\n" for request in requests)


def make_the_largest_game(game):
    """Returns the longest revision, with each type last so that it's slowest to read."""
    edits = [{"play": LONGEST_PLAY, "type": "play"}] * 100
    ann = scorer()
    new_game(ann, game, LONGEST_LINEUP)
    for version in range(50):
        assert ann.ask(type="revise", game=game, version=version, edits=edits)["type"] == "ok"
    return {"game": game, "version": 50, "edits": edits, "type": "revise"}


def no_flood_holds_up_a_scorer():
    largest = "largest"
    longest_request = as_lines(make_the_largest_game(largest))
    largest_reply = as_lines({"type": "subscribe", "game": largest})
    floods = {
        "get_plays": as_lines({"type": "get_plays", "game": "get_plays"}),
        "subscribe": as_lines({"type": "subscribe", "game": "subscribe"}),
        "every request": as_lines(*requests_without_a_token(largest)),
        "the largest reply": largest_reply,
        "the longest request": longest_request,
        "a wrong token": as_lines({"type": "sign_in", "token": "guess"}),
        "the slowest bad request": b'{"x":[' + b"1," * 32_000 + b'1],"type":"get_plays"}\n',
        "a line that's too long": b"x" * 70_000 + b"\n",
    }
    for name, lines in floods.items():
        scoring_goes_on_during(name, lines, largest)

    if IS_SLOW:  # These have as many connections as ten minutes of such a flood would open.
        scoring_goes_on_during("a crowd's largest reply", largest_reply, largest, 10 * CONNECTIONS_PER_WAVE)
        scoring_goes_on_during("a crowd's longest request", longest_request, largest, 10 * CONNECTIONS_PER_WAVE)


if __name__ == "__main__":
    _, most_files = resource.getrlimit(resource.RLIMIT_NOFILE)
    resource.setrlimit(resource.RLIMIT_NOFILE, (most_files, most_files))
    server = start_server()
    try:
        no_flood_holds_up_a_scorer()
    finally:
        server.kill()
        server.wait()
