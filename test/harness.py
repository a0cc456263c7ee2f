"""Starts the built server and talks to it, for the scripts. The test runner sets PROGRAM and PORT."""
import json
import os
import socket
import subprocess
import time

PORT = int(os.environ["PORT"])
TOKEN = "0123456789abcdef"

NINE_PLAYERS = [f"Player {n}" for n in range(1, 10)]
LONGEST_NAME = "\x01" * 64  # This is the longest that a name can be in JSON.
LONGEST_LINEUP = [LONGEST_NAME] * 40


def leadoff_play(event):
    return {"inning": 1, "half": "top", "batter": 1, "event": event}


LONGEST_PLAY = leadoff_play({"substitution": {"team": "home", "slot": 40, "player": LONGEST_NAME}})


def start_server(set_limits=None):
    command = [os.environ["PROGRAM"], "--listen", f"127.0.0.1:{PORT}"]
    environment = {**os.environ, "SCORER_TOKENS": f"ann:{TOKEN}"}
    server = subprocess.Popen(command, env=environment, stdout=subprocess.PIPE, preexec_fn=set_limits)
    assert server.stdout.readline().startswith(b"listening on")
    return server


class Client:
    def __init__(self):
        self.socket = socket.create_connection(("127.0.0.1", PORT), timeout=60)
        self.lines = self.socket.makefile("rb")

    def send(self, **request):
        self.socket.sendall(json.dumps(request).encode() + b"\n")

    def receive(self):
        return json.loads(self.lines.readline())

    def ask(self, **request):
        self.send(**request)
        return self.receive()

    def leave(self):
        """Returns once the server has closed its end too."""
        self.socket.shutdown(socket.SHUT_WR)
        self.lines.read()


def scorer():
    client = Client()
    assert client.ask(type="sign_in", token=TOKEN) == {"type": "signed_in"}
    return client


def state_of(game):
    return Client().ask(type="subscribe", game=game)["state"]


def new_game(client, game, lineup, **options):
    teams = {side: {"name": side, "lineup": lineup} for side in ["away", "home"]}
    assert client.ask(type="new_game", game=game, teams=teams, **options)["type"] == "ok"


def requests_without_a_token(game):
    """Returns one of each kind that leaves a stranger connected."""
    team = {"name": "Late", "lineup": ["Ann"]}
    change = {"game": game, "version": 0}
    play = leadoff_play("ball")
    return [
        {"type": "subscribe", "game": game},
        {"type": "subscribe", "game": "unheard of"},
        {"type": "new_game", "game": "new", "teams": {"away": team, "home": team}},
        {"type": "play", **change, "play": play},
        {"type": "correct", **change, "number": 1, "play": play},
        {"type": "insert", **change, "number": 1, "play": play},
        {"type": "remove", **change, "number": 1},
        {"type": "revise", **change, "edits": [{"type": "remove", "number": 1}]},
        {"type": "preview", **change, "edits": [{"type": "remove", "number": 1}]},
        {"type": "undo", **change},
        {"type": "get_plays", "game": game},
    ]


def timed(step, *arguments):
    began = time.monotonic()
    result = step(*arguments)
    print(f"{step.__name__}: {time.monotonic() - began:.1f} s")
    return result
