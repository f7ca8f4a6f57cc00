"""Starts the built program and calls it, for the scripts beside this file."""
import http.client
import json
import os
import subprocess
import threading

PORT = int(os.environ["PORT"])


def token(name):
    return f"token-for-tests-{name}"


class Service:
    """Runs the program for the length of a `with` block, and then kills it."""

    def __init__(self, names):
        self.tokens = ",".join(f"{name}:{token(name)}" for name in names)
        self.connections = threading.local()

    def __enter__(self):
        settings = {"PORT": str(PORT), "DATA": "data", "TOKENS": self.tokens}
        with open("service.log", "a") as log:
            self.process = subprocess.Popen(
                [os.environ["PROGRAM"]], env=settings, stdout=subprocess.PIPE, stderr=log
            )
        assert self.process.stdout.readline().startswith(b"ready"), open("service.log").read()
        return self

    def __exit__(self, *_):
        self.process.kill()
        self.process.wait()

    def call(self, name, method, path, body=None):
        """Returns the reply's status and its JSON. Each thread has its own connection."""
        if not hasattr(self.connections, "mine"):
            self.connections.mine = http.client.HTTPConnection("127.0.0.1", PORT, timeout=120)
        sent = None if body is None else json.dumps(body, ensure_ascii=False, separators=",:").encode()
        self.connections.mine.request(method, path, sent, {"authorization": f"Bearer {token(name)}"})
        reply = self.connections.mine.getresponse()
        return reply.status, json.loads(reply.read())

    def expect(self, status, name, method, path, body=None):
        actual, reply = self.call(name, method, path, body)
        assert actual == status, (method, path, actual, reply)
        return reply

    def list_all(self, name, path, field):
        items, after = [], 0
        while after is not None:
            page = self.expect(200, name, "GET", f"{path}?after={after}")
            items += page[field]
            after = page["next"]
        return items


def small_plan(owner):
    return {
        "name": "Block A",
        "installers": [owner],
        "inspectors": ["bob"],
        "components": [{"key": "brake", "serial": "B1"}],
        "tests": [{"key": "hold", "uses": ["brake"]}],
    }
