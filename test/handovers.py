#!/usr/bin/env python3
"""Races handovers on the built server."""
import json, random
from concurrent.futures import ThreadPoolExecutor

from built_server import HEAD, call, expect, running


def check_racing_handovers(token):
    """The head names two heirs and disables one of them, all at once, and one enabled head is left."""
    for name in ("ana", "ben"):
        expect(201, "POST", "/instructors", {**HEAD, "name": name}, token)
    head, rng = HEAD["name"], random.Random(4)
    ids = {member["name"]: member["id"] for member in json.loads(call("GET", "/instructors", token=token)[1])["items"]}
    for _ in range(10):
        first, second = rng.sample([name for name in ids if name != head], 2)
        sent = rng.sample([(first, "make_head"), (second, "make_head"), (first, "disable")], 3)
        with ThreadPoolExecutor(3) as pool:
            statuses = list(pool.map(lambda one: call("POST", f"/instructors/{ids[one[0]]}/{one[1]}", token=token)[0], sent))

        assert set(statuses) <= {204, 403, 409}, statuses
        [head] = [name for (name, verb), status in zip(sent, statuses) if (verb, status) == ("make_head", 204)]
        token = json.loads(call("POST", "/login", {**HEAD, "name": head})[1])["token"]
        listed = json.loads(call("GET", "/instructors", token=token)[1])["items"]
        assert [(member["name"], member["disabled"]) for member in listed if member["role"]] == [(head, False)], listed
        if head != first:
            assert call("POST", f"/instructors/{ids[first]}/enable", token=token)[0] == 204


with running() as first_token:
    check_racing_handovers(first_token)
