#!/usr/bin/env python3
"""Floods the built server from the scorers' own address, and times their sign-ins meanwhile.
slow/flood.sh passes --slow, which makes each flood last a minute."""
import json
import multiprocessing
import selectors
import socket
import sys
import time

from harness import PORT, Client, new_game, scorer, start_server, state_of

WAVES = 6
CONNECTIONS_PER_WAVE = 100
WAVE_SECONDS = 10 if "--slow" in sys.argv else 1
SIGN_IN_SECONDS = 2
FOUL = {"inning": 1, "half": "top", "batter": 1, "event": "foul"}


def flood(line):
    """Opens waves of connections, sends the line on each without pause, and reads the replies."""
    lines = memoryview(line * (1 + 65536 // len(line)))
    connections = selectors.DefaultSelector()
    offsets = {}

    def connect():
        connection = socket.socket()
        connection.setblocking(False)
        connection.connect_ex(("127.0.0.1", PORT))
        connections.register(connection, selectors.EVENT_READ | selectors.EVENT_WRITE)
        offsets[connection] = 0

    for _ in range(WAVES):
        wave_ends = time.monotonic() + WAVE_SECONDS
        for _ in range(CONNECTIONS_PER_WAVE):
            connect()
        while time.monotonic() < wave_ends:
            for key, events in connections.select(0.1):
                connection = key.fileobj
                try:
                    if events & selectors.EVENT_READ and not connection.recv(1 << 20):
                        raise ConnectionResetError
                    if events & selectors.EVENT_WRITE:
                        offsets[connection] += connection.send(lines[offsets[connection] % len(line):])
                except ConnectionError:  # The stranger comes straight back.
                    connections.unregister(connection)
                    connection.close()
                    del offsets[connection]
                    connect()


def scoring_goes_on_during(name, request):
    ann = scorer()
    new_game(ann, name, [f"Player {n}" for n in range(1, 10)])
    subscriber = Client()
    state = subscriber.ask(type="subscribe", game=name)["state"]
    stranger = multiprocessing.Process(target=flood, args=(json.dumps(request).encode() + b"\n",), daemon=True)
    stranger.start()

    version = slowest = 0
    while stranger.is_alive():
        began = time.monotonic()
        scorer().leave()
        slowest = max(slowest, time.monotonic() - began)
        assert slowest < SIGN_IN_SECONDS, f"a sign-in took {slowest:.1f} s during the flood of {name}"

        assert ann.ask(type="play", game=name, version=version, play=FOUL)["type"] == "ok"
        version += 1
        state.update(subscriber.receive()["changes"])
        stranger.join(WAVE_SECONDS / 2)

    assert stranger.exitcode == 0
    assert state == state_of(name) and state["version"] == version
    print(f"{name}: the slowest of {version} sign-ins took {slowest:.2f} s")


if __name__ == "__main__":
    server = start_server()
    try:
        scoring_goes_on_during("get_plays", {"type": "get_plays", "game": "get_plays"})
        scoring_goes_on_during("subscribe", {"type": "subscribe", "game": "subscribe"})
    finally:
        server.kill()
        server.wait()
