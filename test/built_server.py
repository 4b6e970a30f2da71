"""How the scripts start the built server and call it."""
import http.client
import json
import os
import subprocess
import time
from decimal import Decimal

slowest = {}


def start():
    settings = {**os.environ, "CLERK_NAME": "clerk", "CLERK_PASSWORD": "clerk password"}
    server = subprocess.Popen([os.environ["PROGRAM"]], env=settings, stdout=subprocess.PIPE)
    assert server.stdout.readline(), "the server didn't start"
    return server


def encode(body):
    return json.dumps(body, separators=(",", ":"))


def call(token, path, body=None, status=None):
    connection = http.client.HTTPConnection("127.0.0.1", int(os.environ["PORT"]), timeout=60)
    headers = {"Content-Type": "application/json"}
    if token:
        headers["Authorization"] = f"Bearer {token}"
    method, sent = ("GET", None) if body is None else ("POST", encode(body))
    began = time.monotonic()
    connection.request(method, path, sent, headers)
    reply = connection.getresponse()
    text = reply.read().decode()
    connection.close()
    route = f"{method} " + "/".join(":id" if len(part) == 32 else part for part in path.split("/"))
    slowest[route] = max(slowest.get(route, 0), time.monotonic() - began)
    assert reply.status == status if status else reply.status < 300, (route, reply.status, text[:300])
    return text


def call_json(*arguments):
    return json.loads(call(*arguments), parse_float=Decimal)
