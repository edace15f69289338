"""Starts and calls the built server, for the scripts that test it."""
import http.client
import json
import os
import signal
import subprocess
import time
from concurrent.futures import ThreadPoolExecutor

TOKEN = "token-of-the-manager"
ENV = dict(os.environ, MANAGER_TOKENS=f"mia:{TOKEN}", DATA="data")


def connect():
    return http.client.HTTPConnection("127.0.0.1", int(os.environ["PORT"]), timeout=150)


def send(method, path, body=None, connection=None, key=None):
    connection = connection or connect()
    headers = {"authorization": f"Bearer {TOKEN}", "content-type": "application/json"}
    if key:
        headers["idempotency-key"] = key
    payload = json.dumps(body) if isinstance(body, dict) else body
    connection.request(method, path, payload, {} if method == "GET" else headers)
    reply = connection.getresponse()
    return reply.status, reply.read()


def call(method, path, body=None, status=200, connection=None):
    got, text = send(method, path, body, connection)
    assert got == status, (method, path[:100], got, text[:300])
    return json.loads(text) if text.startswith(b"{") else None


def create_all(path, bodies):
    def create(share):
        connection = connect()
        for body in share:
            call("POST", path, body, 201, connection)

    with ThreadPoolExecutor(16) as staff:
        list(staff.map(create, [bodies[i::16] for i in range(16)]))


def timed(name, action):
    began = time.monotonic()
    result = action()
    print(f"{name}: {time.monotonic() - began:.3f} s", flush=True)
    return result


class Server:
    """Runs the server for the length of a `with` block, on the data folder in this one."""

    def __enter__(self):
        self.start()
        return self

    def __exit__(self, *_):
        self.kill()

    def start(self):
        self.process = subprocess.Popen([os.environ["PROGRAM"]], env=ENV, stderr=open("log", "a"))
        for _ in range(1200):
            assert self.process.poll() is None, open("log").read()[-2000:]
            try:
                call("GET", "/healthz")
                return
            except OSError:
                time.sleep(0.05)
        self.kill()
        raise AssertionError("the server didn't start")

    def kill(self):
        self.process.kill()
        self.process.wait()

    def restart(self):
        """Kills it as a crash would, and starts it on the same data."""
        self.kill()
        self.start()

    def freeze(self, seconds):
        """Makes whatever it's doing take that much longer, however fast the machine is."""
        self.process.send_signal(signal.SIGSTOP)
        time.sleep(seconds)
        self.process.send_signal(signal.SIGCONT)
