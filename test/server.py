"""Starts the built server and calls it as its supervisor, for the scripts in this folder.

This has no #! line, so `stet test --scripts` doesn't run it by itself.
"""
import json
import os
import subprocess
import time
import urllib.request

LOGIN = {"name": "sue", "password": "a long password"}


def encode(body):
    return json.dumps(body, separators=(",", ":")).encode()


class Server:
    """Runs for the length of a `with` block. `timings` has each call, with its seconds."""

    def __init__(self):
        self.process = None
        self.token = None
        self.timings = []

    def __enter__(self):
        try:
            self.start()
            self.token = self.call("POST", "/login", LOGIN)["token"]
        except BaseException:
            self.kill()
            raise
        return self

    def __exit__(self, *_):
        self.kill()

    def start(self):
        settings = {"SUPERVISOR_NAME": LOGIN["name"], "SUPERVISOR_PASSWORD": LOGIN["password"]}
        self.process = subprocess.Popen(
            [os.environ["PROGRAM"]], env=os.environ | settings, stdout=subprocess.PIPE
        )
        assert self.process.stdout.readline(), "the server didn't start"

    def kill(self):
        if self.process:
            self.process.kill()
            self.process.wait()

    def stop(self):
        """Asks the server to stop, and returns its exit code."""
        self.process.terminate()
        return self.process.wait(timeout=30)

    def call(self, method, path, body=None):
        """Returns the reply's JSON, or None if it has no body. An error status raises."""
        data = body and encode(body)
        request = urllib.request.Request(os.environ["URL"] + path, data, method=method)
        request.add_header("Content-Type", "application/json")
        if self.token:
            request.add_header("Authorization", f"Bearer {self.token}")
        began = time.monotonic()
        with urllib.request.urlopen(request, timeout=60) as response:
            self.timings.append((f"{method} {path}", time.monotonic() - began))
            return json.loads(response.read() or "null")
