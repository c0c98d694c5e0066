#!/usr/bin/env python3
"""An editor keeps requests for a new token open, and finishes them when theirs is ended."""
import http.client
import json
import os
import random
import threading
import time

from served import call, running


def begin(method, path, token, length=0):
    connection = http.client.HTTPConnection("127.0.0.1", int(os.environ["PORT"]), timeout=60)
    headers = {"authorization": f"Bearer {token}", "content-length": length}
    connection.request(method, path, b"{"[:length], headers)
    return connection


def works(token):
    status = begin("GET", "/datasets", token).getresponse().status
    assert status in (200, 401), status
    return status == 200


def try_to_stay(path, delay):
    token, issued, held = call("POST", path, expect=201)["token"], [], []
    admin = threading.Timer(delay, lambda: issued.append(call("POST", path, expect=201)["token"]))
    admin.start()
    while works(token):
        held.append(begin("POST", path, token, length=2))
        time.sleep(0.2)

    for connection in held:
        connection.send(b"}")
    statuses = [connection.getresponse().status for connection in held]
    admin.join()
    assert statuses == [401] * len(held), statuses
    assert works(issued[0])


with running():
    account = call("POST", "/accounts", {"name": "bo", "role": "editor"}, 201)["id"]
    rng = random.Random(1)
    for _ in range(20):
        try_to_stay(f"/accounts/{account}/token", delay=rng.uniform(0.1, 0.8))
