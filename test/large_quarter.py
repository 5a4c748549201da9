#!/usr/bin/env python3
"""Surveys a quarter of 300 houses through the built server, kills it, and starts it again.

The verdicts, the repair list and the visits are then compared with ones that are worked out here.
"""
import datetime
import http.client
import json
import os
import random
import subprocess
import tempfile
import time
import uuid

COLUMNS, ROWS = 20, 15
WORRY = {"clear": 0, "slight": 1, "serious": 4, "severe": 16}
LOGIN = {"email": "mason@example.com", "password": "a-long-password"}


class Server:
    def __init__(self, data):
        self.data, self.cookie = data, ""

    def __enter__(self):
        settings = {"DATA": self.data, "ADMIN_EMAIL": LOGIN["email"], "ADMIN_PASSWORD": LOGIN["password"]}
        self.process = subprocess.Popen(
            [os.environ["PROGRAM"]], env=os.environ | settings, stderr=subprocess.DEVNULL
        )
        return self

    def __exit__(self, *_):
        self.process.kill()
        self.process.wait()

    def sign_in(self):
        for _ in range(300):
            try:
                return self.call("account/sign_in", **LOGIN)
            except ConnectionError:
                time.sleep(0.1)
        raise SystemExit("The server didn't start.")

    def call(self, name, **arguments):
        connection = http.client.HTTPConnection("127.0.0.1", int(os.environ["PORT"]), timeout=30)
        headers = {
            "content-type": "application/json",
            "cookie": self.cookie,
            "idempotency-key": str(uuid.uuid4()),
            "origin": os.environ["URL"],
        }
        connection.request("POST", f"/_calls/{name}", json.dumps(arguments), headers)
        reply = connection.getresponse()
        body = reply.read()
        connection.close()
        assert reply.status == 200, (name, reply.status, body)
        self.cookie = reply.getheader("set-cookie", self.cookie).split(";")[0]
        return json.loads(body or "null")


def add_houses(server, quarter):
    houses = {}
    for y in range(ROWS):
        for x in range(COLUMNS):
            plot = {"left": x, "top": y, "right": x + 1, "bottom": y + 1}
            details = {"number": len(houses) + 1, "household": "Touré", "plot": plot}
            houses[x, y] = server.call("houses/add", quarter_id=quarter, details=details)
    return houses


def inspect(server, face, rng):
    """Returns the worry of the report that it files, or None if it leaves the face unseen."""
    if rng.random() < 0.3:
        return None
    findings = {kind: rng.choices(list(WORRY), [16, 2, 1, 1])[0] for kind in ["cracks", "damp", "lean"]}
    server.call("reports/file", face=face, observation={"findings": findings})
    return sum(WORRY[grade] for grade in findings.values())


def survey(server, houses, year):
    """Returns what each wall's two houses saw, by the wall's id and then the house's."""
    rng, walls = random.Random(1), {}
    for (x, y), house in houses.items():
        for neighbor in filter(None, [houses.get((x + 1, y)), houses.get((x, y - 1))]):
            wall = server.call("walls/add", house_id=house, beyond={"house": neighbor})
            walls[wall] = {
                seen_from: inspect(server, {"wall_id": wall, "year": year, "side": side}, rng)
                for side, seen_from in zip(["near", "far"], sorted([house, neighbor]))
            }
    return walls


def check_sound_walls(shown, walls):
    sound = {wall for wall, seen in walls.items() if list(seen.values()) == [0, 0]}
    assert sound and {wall["id"] for wall in shown if wall["verdict"] == "sound"} == sound


def check_repairs(shown, walls):
    urgency = {
        wall: (all(seen.values()), sum(filter(None, seen.values())))
        for wall, seen in walls.items()
        if any(seen.values())
    }
    listed = [repair["wall"]["id"] for repair in shown]
    assert sorted(listed) == sorted(urgency)
    assert [urgency[wall] for wall in listed] == sorted(urgency.values(), reverse=True)


def check_visits(shown, walls):
    scores = {}
    for seen in walls.values():
        for house in [house for house, worry in seen.items() if worry is None]:
            scores[house] = scores.get(house, 0) + sum(filter(None, seen.values()))
    assert {visit["house"]["id"]: visit["worry"] for visit in shown} == scores
    assert [visit["worry"] for visit in shown] == sorted(scores.values(), reverse=True)


with tempfile.TemporaryDirectory() as folder:
    next_year = datetime.date.today().year + 1
    with Server(f"{folder}/data") as first:
        first.sign_in()
        quarter_id = first.call("quarters/add", details={"name": "Large", "replastering": f"{next_year}-04-01"})
        surveyed = survey(first, add_houses(first, quarter_id), next_year)

    with Server(f"{folder}/data") as second:
        second.sign_in()
        checks = {"survey/walls": check_sound_walls, "repairs/list": check_repairs, "visits/next": check_visits}
        for query, check in checks.items():
            started = time.monotonic()
            answer = second.call(query, quarter_id=quarter_id)
            print(f"{query}: {len(answer)} rows in {time.monotonic() - started:.3f} s")
            check(answer, surveyed)
