#!/usr/bin/env python3
"""Has four people survey a quarter of 300 houses through the built server.

Their phones send a round's reports at the same time. Then they correct, move, withdraw, choose, repair
and doubt repairs at random, while the phones send late copies, changes and discards.
Every wall, the repair list, the duplicates and the visits are compared with a plain model of NOTES.md
as they go, after the server is killed, and in the next year's survey.
"""
import collections
import concurrent.futures
import copy
import csv
import datetime
import functools
import http.client
import json
import os
import pathlib
import random
import re
import subprocess
import tempfile
import time
import uuid

COLUMNS, ROWS = 20, 15
WORRY = {"clear": 0, "slight": 1, "serious": 4, "severe": 16}
KINDS = ["cracks", "damp", "lean"]
PASSWORD = "a-long-password"
rng = random.Random(1)


# ## The server and its users


class Server:
    def __init__(self, folder):
        self.data, self.log = f"{folder}/data", pathlib.Path(folder, "log")

    def __enter__(self):
        settings = {"DATA": self.data, "ADMIN_EMAIL": mason.email, "ADMIN_PASSWORD": PASSWORD, "SMTP": "log"}
        with self.log.open("w") as log:
            self.process = subprocess.Popen([os.environ["PROGRAM"]], env=os.environ | settings, stderr=log)
        return self

    def __exit__(self, *_):
        self.process.kill()
        self.process.wait()

    def wait_for(self, pattern):
        for _ in range(300):
            if found := re.search(pattern, self.log.read_text(errors="replace")):
                return found
            time.sleep(0.1)
        raise SystemExit(f"The server never logged {pattern}.")

    def invite(self, person):
        mason.call("people/invite", name=person.name, email=person.email, role="surveyor")
        code = self.wait_for(rf'to "{person.email}"[^#]*/reset#(\w+)"')[1]
        person.call("reset/set_password", code=code, password=PASSWORD)
        person.sign_in()


class Person:
    def __init__(self, name):
        self.name, self.email, self.cookie = name, f"{name}@example.com", ""

    def sign_in(self):
        self.call("account/sign_in", email=self.email, password=PASSWORD)

    @functools.cached_property
    def id(self):
        return self.call("account/me")["id"]

    def call(self, export, refusal=None, **arguments):
        status, body = self.request("POST", f"/_calls/{export}", json.dumps(arguments))
        answer = json.loads(body or "null")
        assert (None if status == 200 else answer["kind"]) == refusal, (export, arguments, status, body)
        return answer

    def request(self, method, path, body=None):
        connection = http.client.HTTPConnection("127.0.0.1", int(os.environ["PORT"]), timeout=30)
        headers = {
            "content-type": "application/json",
            "cookie": self.cookie,
            "idempotency-key": str(uuid.uuid4()),
            "origin": os.environ["URL"],
        }
        connection.request(method, path, body, headers)
        reply = connection.getresponse()
        text = reply.read().decode()
        connection.close()
        self.cookie = reply.getheader("set-cookie", self.cookie).split(";")[0]
        return reply.status, text


mason = Person("mason")
team = [mason, Person("awa"), Person("sidi"), Person("oumar")]


# ## The model


class Report:
    """A correction or a move is a new Report with the same id, so no earlier repair knows of it."""

    def __init__(self, report_id=None):
        self.id = report_id
        self.grades = {kind: rng.choices(list(WORRY), [16, 2, 1, 1])[0] for kind in KINDS}
        self.observation = {"findings": self.grades, "note": rng.choice(["", "", "It was dark."])}

    def has_damage(self):
        return set(self.grades.values()) != {"clear"}


def worst(reports):
    return {kind: max((it.grades[kind] for it in reports), key=WORRY.get) for kind in KINDS} if reports else None


def worry_of(reports):
    return sum(WORRY[grade] for grade in (worst(reports) or {}).values())


def grades_in(shown):
    findings = (shown or {}).get("findings")
    return findings and {kind: findings[kind] for kind in KINDS}


class Face:
    def __init__(self, face_id, house):
        self.id, self.house = face_id, house
        self.reports = {}  # by author
        self.kept = None  # the report that the head mason chose, until the reports change
        self.last_kept = None  # the same as it read then, until he chooses again
        self.left_over = None  # the year and the reports of damage that it had when the last year closed

    def counted(self):
        return [self.kept] if self.kept else [it for it in [*self.reports.values(), self.last_kept] if it]

    def grades(self):
        return worst(self.counted())

    def worry(self):
        return worry_of(self.counted())

    def carried(self):
        return None if self.reports else self.left_over

    def damage(self):
        return self.carried()[1] if self.carried() else [it for it in self.counted() if it.has_damage()]

    def awaits_choice(self):
        return len(self.reports) > 1 and not self.kept


class Wall:
    def __init__(self, wall_id, year, near_house, far_house):
        self.id = wall_id
        self.faces = [
            Face({"wall_id": wall_id, "year": year, "side": side}, house)
            for side, house in [("near", near_house), ("far", far_house)]
        ]
        self.mended = None  # the reports of damage that counted when it was marked as repaired

    def verdict(self):
        inspected = sum(bool(face.reports) for face in self.faces)
        damaged = sum(face.worry() > 0 for face in self.faces)
        return [["unseen"], ["half_seen", "half_told"], ["sound", "one_side", "both_sides"]][inspected][damaged]

    def worry(self):
        return sum(face.worry() for face in self.faces)

    def damage(self):
        return {it for face in self.faces for it in face.damage()}

    def urgency(self):
        return all(face.damage() for face in self.faces), sum(worry_of(face.damage()) for face in self.faces)

    def in_year(self, year):
        following = Wall(self.id, year, *(face.house for face in self.faces))
        for old, new in zip(self.faces, following.faces):
            if old.damage() and not self.is_repaired():
                new.left_over = old.carried() or (old.id["year"], old.damage())
        return following

    def is_repaired(self):
        return self.mended is not None and set() < self.damage() <= self.mended

    def is_in_warning(self):
        return not self.is_repaired() and any("severe" in it.grades.values() for it in self.damage())


class PhoneReport:
    """A report on a phone. `left` is the saved Report as this last left it."""

    def __init__(self, person, face, report):
        self.person, self.face, self.left, self.is_discarded = person, face, report, False
        self.sent = {"id": str(uuid.uuid4()), "version": 1, "author_id": person.id, "face": face.id}
        self.sent |= {"observation": report.observation, "written": "2020-01-01"}
        self.copies = [self.sent]


class Quarter:
    def __init__(self, name, columns, rows):
        # Its replastering is today, so that the next survey can be opened. Midnight mustn't come first.
        while time.time() % 86400 > 86390:
            time.sleep(1)
        today = datetime.datetime.now(datetime.timezone.utc).date()
        self.year, self.details = today.year, {"name": name, "replastering": str(today)}
        self.id = mason.call("quarters/add", details=self.details)
        self.numbers, self.walls = {}, {}  # by house id, and by wall id
        self.presses = []  # each "Still damaged" that has been sent, after its author
        self.moves = []  # each move that has been made, after its author
        self.moved_to = {}  # the face that a report was last moved to, by its id
        self.from_phones = []  # each report that a phone has sent, in any year

        numbers = rng.sample(range(1, 1000), columns * rows)
        grid = {(x, y): self.add_house(x, y, numbers.pop()) for y in range(rows) for x in range(columns)}
        for (x, y), house in grid.items():
            around = {"east": (x + 1, y), "north": (x, y - 1), "west": (x - 1, y), "south": (x, y + 1)}
            for compass, square in around.items():
                if square not in grid:
                    self.add_wall(house, {"lane": compass}, [house, house])
                elif compass in ["east", "north"]:
                    self.add_wall(house, {"house": grid[square]}, sorted([house, grid[square]]))

    def add_house(self, x, y, number):
        plot = {"left": x, "top": y, "right": x + 1, "bottom": y + 1}
        details = {"number": number, "household": "Touré", "plot": plot}
        house = mason.call("houses/add", quarter_id=self.id, details=details)
        self.numbers[house] = number
        return house

    def add_wall(self, house, beyond, seen_from):
        wall_id = mason.call("walls/add", house_id=house, beyond=beyond)
        self.walls[wall_id] = Wall(wall_id, self.year, *seen_from)

    def open_next_survey(self):
        self.year += 1
        mason.call("quarters/open_next_survey", id=self.id, seen=self.details, replastering=f"{self.year}-12-31")
        self.walls = {it.id: it.in_year(self.year) for it in self.walls.values()}

    def faces(self):
        return [face for wall in self.walls.values() for face in wall.faces]

    def face(self, face_id):
        return next(face for face in self.walls[face_id["wall_id"]].faces if face.id == face_id)

    def read(self, query):
        started = time.monotonic()
        answer = mason.call(query, quarter_id=self.id)
        slowest[query] = max(slowest[query], time.monotonic() - started)
        return answer


slowest = collections.defaultdict(float)  # in seconds, by query
happened = collections.Counter()


# ## What people do, to the server and to the model


def visit_houses(quarter):
    """Everyone goes to some of the houses at the same time, without telling the others which."""
    for person in team:
        houses = {house for house in quarter.numbers if rng.random() < 0.2}
        for face in quarter.faces():
            if face.house in houses and rng.random() < 0.9:
                face.reports[person] = Report()
                quarter.from_phones.append(PhoneReport(person, face, face.reports[person]))

    def send_reports(person):
        for stored in quarter.from_phones:
            if stored.person is person and stored.left.id is None:
                person.call("arrivals/report", sent=stored.sent)
                saved = person.call("sheets/of_wall", id=stored.face.id["wall_id"])[stored.face.id["side"]]["reports"]
                [stored.left.id] = [it["id"] for it in saved if it["is_mine"]]

    with concurrent.futures.ThreadPoolExecutor(len(team)) as pool:
        list(pool.map(send_reports, team))


def file(face):
    person, report = rng.choice(team), Report()
    if own := face.reports.get(person):
        refusal = None if own.observation == report.observation else "invalid"
        person.call("reports/file", refusal, face=face.id, observation=report.observation)
        return "second report" if refusal else "same report"
    report.id = person.call("reports/file", face=face.id, observation=report.observation)
    outcome = "report after a choice" if face.kept else "report"
    face.reports[person], face.kept = report, None
    return outcome


def correct(face):
    author, old = rng.choice(list(face.reports.items()))
    person, new = rng.choice([author, rng.choice(team)]), Report(old.id)
    change = {"was": old.observation, "now": new.observation}
    person.call("reports/correct", None if person is author else "forbidden", id=old.id, change=change)
    if person is not author:
        return "another's correction"
    if new.observation == old.observation:
        return "empty correction"
    outcome = "correction after a choice" if face.kept else "correction"
    face.reports[author], face.kept = new, None
    return outcome


def withdraw(face):
    author, report = rng.choice(list(face.reports.items()))
    person = rng.choice([author, rng.choice(team)])
    refusal = None if person is author and len(face.reports) == 1 else "forbidden"
    person.call("reports/withdraw", refusal, id=report.id, seen=report.observation)
    if refusal:
        return "duplicate's withdrawal" if person is author else "another's withdrawal"
    del face.reports[author]
    return "withdrawal"


def move(quarter, face, target):
    author, report = rng.choice(list(face.reports.items()))
    person = rng.choices([author, rng.choice(team)], [3, 1])[0]
    shown = author.call("sheets/of_wall", id=face.id["wall_id"])[face.id["side"]]["reports"]
    [revision] = [it["revision"] for it in shown if it["is_mine"]]
    arguments = {"seen": {"report_id": report.id, "revision": revision}, "to": target.id}
    for applies, refusal, outcome in [
        (person is not author, "forbidden", "another's move"),
        (target is face, "invalid", "needless move"),
        (len(face.reports) > 1, "forbidden", "duplicate's move"),
        (author in target.reports, "invalid", "move onto her own"),
    ]:
        if applies:
            person.call("reports/move", refusal, **arguments)
            return outcome

    author.call("reports/move", **arguments)
    outcome = "move after a choice" if target.kept else "move"
    target.reports[author], target.kept = copy.copy(face.reports.pop(author)), None
    quarter.moves.append((author, arguments))
    quarter.moved_to[report.id] = target
    return "move that uncovers damage" if face.carried() else outcome


def move_some(quarter, count):
    """Some go to a face of the same wall, and some of the earlier moves arrive again."""
    faces = quarter.faces()
    for _ in range(count):
        face = rng.choice([it for it in faces if it.reports])
        target = rng.choice(quarter.walls[face.id["wall_id"]].faces if rng.random() < 0.3 else faces)
        happened[move(quarter, face, target)] += 1
    for author, arguments in rng.sample(quarter.moves, min(count, len(quarter.moves))):
        status, body = author.request("POST", "/_calls/reports/move", json.dumps(arguments))
        assert 400 <= status < 500, body


def send_copy(quarter, stored):
    stored.person.call("arrivals/report", "invalid" if stored.is_discarded else None, sent=rng.choice(stored.copies))
    if stored.left.id in quarter.moved_to:
        return "copy after a move"
    own = stored.face.reports.get(stored.person)
    return "copy" if own is stored.left else "copy after a correction" if own else "copy after a withdrawal"


def send_change(quarter, stored):
    own, new = stored.face.reports.get(stored.person), Report(stored.left.id)
    if own and own.observation == new.observation:
        return "empty change"
    is_taken = own is stored.left and not stored.is_discarded and stored.face.id["year"] == quarter.year
    stored.sent = stored.sent | {"version": stored.sent["version"] + 1, "observation": new.observation}
    stored.person.call("arrivals/report", None if is_taken else "invalid", sent=stored.sent)
    if not is_taken:
        return "refused change"
    stored.face.reports[stored.person], stored.face.kept, stored.left = new, None, new
    stored.copies.append(stored.sent)
    return "change"


def send_discard(quarter, stored):
    reports = quarter.moved_to.get(stored.left.id, stored.face).reports
    is_saved = not stored.is_discarded and any(it.id == stored.left.id for it in reports.values())
    may_go = is_saved and list(reports.values()) == [stored.left] and stored.face.id["year"] == quarter.year
    assert stored.person.call("arrivals/discard", id=stored.sent["id"]) == (may_go or not is_saved)
    stored.is_discarded = True
    if may_go:
        reports.clear()
    return "discard" if may_go else "discard that stays" if is_saved else "needless discard"


def send_late(quarter, count):
    for _ in range(count):
        send = rng.choices([send_copy, send_change, send_discard], [6, 3, 2])[0]
        happened[send(quarter, rng.choice(quarter.from_phones))] += 1


def change_reports(quarter, count):
    faces = quarter.faces()
    reported = [face for face in faces if face.reports]
    for _ in range(count):
        face = rng.choice(faces if rng.random() < 0.2 else reported)
        happened[rng.choice([file, correct, withdraw] if face.reports else [file])(face)] += 1


def choose_some(quarter):
    disputes = {quarter.face(it["dispute"]["face"]): it["dispute"] for it in quarter.read("duplicates/list")}
    for face in quarter.faces():
        if len(face.reports) > 1 and rng.random() < 0.4:
            report = rng.choice(list(face.reports.values()))
            mason.call("duplicates/choose", seen=disputes[face], report_id=report.id)
            happened["choice" if face.kept in [None, report] else "changed choice"] += 1
            face.kept = face.last_kept = report


def repair_some(quarter):
    jobs = {it["wall"]["id"]: it["job"] for it in quarter.read("repairs/list")}
    for wall in quarter.walls.values():
        if wall.damage() and rng.random() < 0.3:
            is_done = not wall.is_repaired()
            mason.call("repairs/set_done", seen=jobs[wall.id], is_done=is_done)
            happened["undone repair" if not is_done else "repair after news" if wall.mended else "repair"] += 1
            wall.mended = wall.damage() if is_done else None


def doubt_some(quarter):
    """Authors say that repaired walls are still damaged, and an earlier round's presses arrive again."""
    for author, press in quarter.presses:
        status, body = author.request("POST", "/_calls/reports/still_damaged", json.dumps({"seen": press}))
        assert 400 <= status < 500, body
    for wall in quarter.walls.values():
        damaged = [(face, *it) for face in wall.faces for it in face.reports.items() if it[1].has_damage()]
        if wall.is_repaired() and damaged and rng.random() < 0.3:
            face, author, old = rng.choice(damaged)
            shown = author.call("sheets/of_wall", id=wall.id)[face.id["side"]]["reports"]
            [press] = [it["repaired"] for it in shown if it.get("repaired")]
            author.call("reports/still_damaged", seen=press)
            face.reports[author], face.kept = copy.copy(old), None
            assert not wall.is_repaired()
            quarter.presses.append((author, press))
            happened["still damaged"] += 1


# ## Comparing the two


def check_wall(shown, wall):
    assert (shown["id"], shown["verdict"], shown["worry"]) == (wall.id, wall.verdict(), wall.worry()), shown
    assert bool(shown.get("repaired_at")) == wall.is_repaired(), shown
    for side, face in zip([shown["near"], shown["far"]], wall.faces):
        assert (side["id"], side["house_id"], grades_in(side)) == (face.id, face.house, face.grades()), shown
        assert side["awaits_choice"] == face.awaits_choice(), shown
    happened[wall.verdict()] += 1


def check_walls(quarter):
    shown = quarter.read("survey/walls")
    assert sorted(wall["id"] for wall in shown) == sorted(quarter.walls)
    for wall in shown:
        check_wall(wall, quarter.walls[wall["id"]])

    listed = next(it for it in mason.call("quarters/list") if it["quarter"]["id"] == quarter.id)
    tallies = {it["verdict"]: it["walls"] for it in listed["tallies"]}
    assert tallies == collections.Counter(wall.verdict() for wall in quarter.walls.values())


def check_duplicates(quarter):
    shown = quarter.read("duplicates/list")
    disputed = [quarter.face(it["dispute"]["face"]) for it in shown]
    assert collections.Counter(disputed) == {face: 1 for face in quarter.faces() if len(face.reports) > 1}
    for duplicate, face in zip(shown, disputed):
        assert {it["id"]: it["standing"] for it in duplicate["sheet"]["reports"]} == {
            it.id: "duplicate" if not face.kept else "chosen" if it is face.kept else "set_aside"
            for it in face.reports.values()
        }, duplicate
        reopened = face.last_kept if not face.kept else None
        assert grades_in(duplicate["sheet"].get("kept")) == (reopened and reopened.grades), duplicate
        if reopened and reopened not in face.reports.values():
            happened["kept and then corrected"] += 1
    assert quarter.read("duplicates/count_waiting") == sum(face.awaits_choice() for face in disputed)


def check_repairs(quarter):
    shown = quarter.read("repairs/list")
    listed = [quarter.walls[repair["wall"]["id"]] for repair in shown]
    assert collections.Counter(listed) == {wall: 1 for wall in quarter.walls.values() if wall.damage()}
    urgency = [wall.urgency() for wall in listed]
    assert urgency == sorted(urgency, reverse=True)
    for repair, wall in zip(shown, listed):
        check_wall(repair["wall"], wall)
        assert repair["is_in_warning"] == wall.is_in_warning(), repair
        for face in wall.faces:
            due = repair["due"][face.id["side"]]
            year, reports = face.carried() or (None, face.counted())
            assert (due.get("carried_from"), grades_in(due)) == (year, worst(reports)), repair
            if year:
                happened["carried and repaired" if wall.is_repaired() else "carried"] += 1

    status, sheet = mason.request("GET", f"/repair-lists/{quarter.id}")
    rows = [(f"{it[0]} / {it[2]}", int(it[5]), bool(it[6]), it[7]) for it in csv.reader(sheet.splitlines()[1:])]
    assert status == 200
    assert rows == [
        (it["wall"]["name"], wall.urgency()[1], wall.is_repaired(), "Severe" if wall.is_in_warning() else "")
        for it, wall in zip(shown, listed)
    ]


def check_visits(quarter):
    left, begun = collections.defaultdict(list), set()  # `left` has a wall for each face left, by house
    for wall in quarter.walls.values():
        for face in wall.faces:
            if face.reports:
                begun.add(face.house)
            else:
                left[face.house].append(wall)

    expected = [
        {
            "house": house,
            "worry": sum(wall.worry() for wall in walls),
            "completes": sorted(wall.id for wall in walls if wall.worry()),
            "faces_left": len(walls),
            "is_begun": house in begun,
        }
        for house, walls in left.items()
    ]
    expected.sort(key=lambda it: (-it["worry"], -len(it["completes"]), -it["faces_left"], quarter.numbers[it["house"]]))
    shown = quarter.read("visits/next")
    assert len(shown) == len(expected)
    for visit, model in zip(shown, expected):
        completes = sorted(wall["id"] for wall in visit["completes"])
        assert visit | {"house": visit["house"]["id"], "completes": completes} == model, (visit, model)
        worries = [wall["worry"] for wall in visit["completes"]]
        assert worries == sorted(worries, reverse=True), visit


def check_copy(quarter):
    walls = quarter.read("copies/of_quarter")["walls"]
    assert sorted(it["shown"]["id"] for it in walls) == sorted(quarter.walls)
    for copied in walls:
        wall = quarter.walls[copied["shown"]["id"]]
        check_wall(copied["shown"], wall)
        for side, face in zip(["near", "far"], wall.faces):
            assert {it["id"] for it in copied[side]["reports"]} == {it.id for it in face.reports.values()}


def check_own_changes(quarter, person, earlier):
    """They bring each wall where her reports have changed since the `earlier` copy up to date."""
    changes = person.call("copies/own_changes", quarter_id=quarter.id, since=earlier["last_touch"])
    changed = {it["shown"]["id"]: it for it in changes["walls"]} if changes else {}
    for wall in changed.values():
        check_wall(wall["shown"], quarter.walls[wall["shown"]["id"]])
    for wall in earlier["walls"]:
        patched = changed.get(wall["shown"]["id"], wall)
        for side, face in zip(["near", "far"], quarter.walls[wall["shown"]["id"]].faces):
            shown = [(it["id"], grades_in(it["observation"])) for it in patched[side]["reports"] if it["is_mine"]]
            assert shown == [(it.id, it.grades) for it in [face.reports.get(person)] if it], patched


def check(*quarters):
    for quarter in quarters:
        for check_part in [check_walls, check_duplicates, check_repairs, check_visits, check_copy]:
            check_part(quarter)


def survey(quarter, rounds):
    visit_houses(quarter)
    for i in range(rounds):
        choose_some(quarter)
        repair_some(quarter)
        doubt_some(quarter)
        check(quarter)
        person = team[i % len(team)]
        earlier = person.call("copies/of_quarter", quarter_id=quarter.id)
        change_reports(quarter, len(quarter.walls) // 2)
        move_some(quarter, len(quarter.walls) // 3)
        send_late(quarter, len(quarter.walls) // 3)
        check(quarter)
        check_own_changes(quarter, person, earlier)


with tempfile.TemporaryDirectory() as scratch:
    with Server(scratch) as server:
        server.wait_for("listening on")
        mason.sign_in()
        for surveyor in team[1:]:
            server.invite(surveyor)
        large, small = Quarter("Large", COLUMNS, ROWS), Quarter("Small", 4, 3)
        survey(large, rounds=3)
        survey(small, rounds=20)

    with Server(scratch) as server:
        server.wait_for("listening on")
        check(large, small)
        last_year = large.walls
        large.open_next_survey()
        check(large)
        survey(large, rounds=2)
        check(small)
        for past in last_year.values():
            earlier = mason.call("sheets/of_wall", id=past.id)["earlier"]
            assert len(earlier) == (past.verdict() != "unseen"), earlier
            for as_left in earlier:
                check_wall(as_left, past)

# A change to the odds above mustn't leave one of these cases untried.
for case in [
    *["unseen", "half_seen", "half_told", "sound", "one_side", "both_sides"],
    *["report", "same report", "second report", "report after a choice"],
    *["correction", "empty correction", "another's correction", "correction after a choice"],
    *["withdrawal", "duplicate's withdrawal", "another's withdrawal"],
    *["move", "move after a choice", "move that uncovers damage"],
    *["another's move", "needless move", "duplicate's move", "move onto her own"],
    *["copy", "copy after a correction", "copy after a withdrawal", "copy after a move"],
    *["change", "refused change", "discard", "discard that stays"],
    *["choice", "changed choice", "kept and then corrected"],
    *["repair", "undone repair", "repair after news", "still damaged"],
    *["carried", "carried and repaired"],
]:
    assert happened[case] >= 10, (case, happened)
for name, seconds in slowest.items():
    print(f"{name}: at most {seconds:.3f} s")
