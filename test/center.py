"""Helpers for the scripts that run the built program."""
import contextlib
import json
import os
import subprocess
import time
import urllib.error
import urllib.request

DIRECTOR_TOKEN = "a-director-token-for-scripts"


class Server:
    def __init__(self, port):
        self.url = f"http://127.0.0.1:{port}"

    def call(self, method, path, body=None):
        """Calls as the director, and returns the status and the JSON."""
        data = None if body is None else json.dumps(body, separators=(",", ":")).encode()
        headers = {"authorization": f"Bearer {DIRECTOR_TOKEN}", "content-type": "application/json"}
        request = urllib.request.Request(self.url + path, data, headers, method=method)
        try:
            reply = urllib.request.urlopen(request, timeout=60)
        except urllib.error.HTTPError as refusal:
            reply = refusal
        with reply:
            return reply.status, json.loads(reply.read() or "null")

    def must(self, method, path, body=None):
        status, reply = self.call(method, path, body)
        assert status < 300, (method, path, status, reply)
        return reply

    def timed(self, method, path, body=None):
        """Returns the reply that `must` does, and the seconds that it took."""
        began = time.monotonic()
        reply = self.must(method, path, body)
        return reply, time.monotonic() - began


def environment(**changes):
    """The program's settings. A change to None unsets one."""
    settings = {**os.environ, "DIRECTOR_TOKEN": DIRECTOR_TOKEN, "TIME_ZONE": "America/Chicago", **changes}
    return {name: value for name, value in settings.items() if value is not None}


@contextlib.contextmanager
def running(port_offset=0):
    port = int(os.environ["PORT"]) + port_offset
    process = subprocess.Popen([os.environ["PROGRAM"]], env=environment(PORT=str(port)))
    try:
        server = Server(port)
        for _ in range(600):
            assert process.poll() is None, "the server stopped"
            with contextlib.suppress(OSError):
                urllib.request.urlopen(server.url + "/healthz", timeout=5).close()
                break
            time.sleep(0.1)
        yield server
    finally:
        process.terminate()
        process.wait()
