"""How the scripts start the built server, sign in and call it."""
import http.client
import json
import os
import subprocess
import time
from decimal import Decimal

PASSWORD, CLERK_PASSWORD = "a long password", "clerk password"
slowest = {}


class Server:
    """Runs for the length of a `with`, on the data in the current folder."""

    def __enter__(self):
        self.start()
        return self

    def __exit__(self, *_):
        self.kill()

    def start(self):
        settings = {**os.environ, "CLERK_NAME": "clerk", "CLERK_PASSWORD": CLERK_PASSWORD}
        self.process = subprocess.Popen([os.environ["PROGRAM"]], env=settings, stdout=subprocess.PIPE)
        assert self.process.stdout.readline(), "the server didn't start"

    def kill(self):
        self.process.kill()
        self.process.wait()

    def restart(self):
        self.kill()
        self.start()

    def stop_cleanly(self):
        self.process.terminate()
        assert self.process.wait(20) == 0, "the server didn't stop cleanly"


def encode(body):
    return json.dumps(body, separators=(",", ":"))


def call(token, path, body=None, status=None):
    connection = http.client.HTTPConnection("127.0.0.1", int(os.environ["PORT"]), timeout=60)
    headers = {"Content-Type": "application/json"}
    if token:
        headers["Authorization"] = f"Bearer {token}"
    method, sent = ("GET", None) if body is None else ("POST", encode(body))
    began = time.monotonic()
    connection.request(method, path, sent, headers)
    reply = connection.getresponse()
    text = reply.read().decode()
    connection.close()
    route = f"{method} " + "/".join(":id" if len(part) == 32 else part for part in path.split("/"))
    slowest[route] = max(slowest.get(route, 0), time.monotonic() - began)
    assert reply.status == status if status else reply.status < 300, (route, reply.status, text[:300])
    return text


def call_json(*arguments):
    return json.loads(call(*arguments), parse_float=Decimal)


def join(name):
    return call_json(None, "/join", {"name": name, "password": PASSWORD})["token"]


def log_in(name):
    password = CLERK_PASSWORD if name == "clerk" else PASSWORD
    return call_json(None, "/login", {"name": name, "password": password})["token"]


def survey_as_requested(clerk, surveyor, ship_id, value_for):
    """Opens a job for sam and olga, meets each request with value_for(stage, point), and returns its path."""
    job = call_json(clerk, "/jobs", {"ship_id": ship_id, "cargo": "Ore", "surveyor": "sam", "officer": "olga"})
    path = f"/jobs/{job['id']}"
    while job["requests"]:
        stage, point = job["requests"][0]["stage"], job["requests"][0]["point"]
        job = call_json(surveyor, f"{path}/readings", {"stage": stage, "point": point, "value": value_for(stage, point)})
    return path
