#!/usr/bin/env python3
"""Fills the built server with 2,000 pages, one of the largest size, and times each screen's query.

It then races confirmations on real cores, since a scene gets through only a few orders.
"""
import http.client
import json
import os
import re
import subprocess
import time
from concurrent.futures import ThreadPoolExecutor
from pathlib import Path

PAGE_COUNT = 2_000
CHECKER_COUNT = 10
ADMIN = {"email": "admin@example.com", "password": "a-long-password"}
LOG = Path("server.log")
USUAL_BODY = "1. Open the form, and fill in the café's cost centre.\n" * 60
LARGEST_BODY = "🗂" * 20_000
LARGEST_NOTE = "🔑" * 500


class Client:
    def __init__(self):
        self.connection = http.client.HTTPConnection("127.0.0.1", int(os.environ["PORT"]), timeout=30)
        self.headers = {"content-type": "application/json"}

    def post(self, name, /, **arguments):
        self.connection.request("POST", f"/_calls/{name}", json.dumps(arguments), self.headers)
        reply = self.connection.getresponse()
        return reply, reply.read()

    def call(self, name, /, **arguments):
        reply, body = self.post(name, **arguments)
        assert reply.status == 200, f"{name} got {reply.status}: {body[:200]}"
        if cookies := reply.headers.get_all("set-cookie"):
            self.headers["cookie"] = "; ".join(cookie.split(";")[0] for cookie in cookies)
        return json.loads(body)

    def timed(self, name, /, **arguments):
        start = time.monotonic()
        result = self.call(name, **arguments)
        print(f"{name} {arguments}: {(time.monotonic() - start) * 1000:.0f} ms")
        return result

    def add_page(self, title, topic, body):
        return self.call("pages/add", typed={"wording": {"title": title, "body": body}, "topic": topic})


def invited(admin, name, role):
    login = {"email": f"{name}@example.com", "password": "another-password"}
    logged = len(LOG.read_bytes())
    admin.call("people/invite", name=name, email=login["email"], role=role)
    deadline = time.monotonic() + 30
    while not (link := re.search(rb"/reset#(\w+)\W", LOG.read_bytes()[logged:])):
        assert time.monotonic() < deadline, "the invitation wasn't printed"
        time.sleep(0.05)

    person = Client()
    person.call("reset/set_password", code=link[1].decode(), password=login["password"])
    person.call("account/sign_in", **login)
    return person


def check(admin, reader):
    largest = admin.add_page("🗂" * 120, "🗂" * 40, LARGEST_BODY)
    ids = [admin.add_page(f"Page {n}", f"Topic {n % 20}", USUAL_BODY) for n in range(1, PAGE_COUNT)]
    for page_id in ids[:500]:
        reader.call("doubts/flag", id=page_id, reason="Is this still right?")

    assert admin.timed("pages/open", id=largest)["wording"]["body"] == LARGEST_BODY
    assert len(admin.timed("library/topics")) == 21
    assert len(admin.timed("library/search", typed="")["pages"]) == PAGE_COUNT
    assert len(admin.timed("library/search", typed="cafe 1999")["pages"]) == 1
    assert admin.timed("queue/next_up")["due_count"] == 500
    weeks = admin.timed("forecast/load")["weeks"]
    assert sum(week["scheduled"] for week in weeks) == PAGE_COUNT - 500

    start = time.monotonic()
    assert admin.call("office/find_time_zones", typed="é" * 300_000) == []
    assert time.monotonic() - start < 1, "a long search for a time zone kept the server busy"


def check_long_history(admin, reader):
    page_id = admin.add_page("Side door", "Office", LARGEST_BODY[:10_000])

    def correct(body):
        page = admin.call("pages/open", id=page_id)
        change = {"was": page["wording"], "now": {**page["wording"], "body": body}}
        reply, _ = admin.post(
            "reviews/correct", id=page_id, times_doubted=page["times_doubted"], change=change, note=LARGEST_NOTE
        )
        return reply.status

    assert correct("🗂\u200b" * 10_000) == 400
    assert correct("\u00ad" * 20_000) == 400
    for n in range(100):
        reader.call("doubts/flag", id=page_id, reason=LARGEST_NOTE)
        assert correct(f"{n:02}{LARGEST_BODY[2:]}") == 200
    for revision in range(2, 202):
        admin.call("hiding/hide", id=page_id, revision=revision)

    assert str(admin.timed("history/of_page", id=page_id)).count(LARGEST_NOTE) == 200
    assert "🔑" not in str([reader.timed("history/of_page", id=page_id), reader.timed("doubts/mine")])


def check_formatting(admin):
    """The server reads a correction as it's drawn, so this tries the texts that take most reading."""
    for piece in ["**a** ", "`a`*", "*", "http://a ", "http://**", "http://a))", "- a\n", "a\n\n"]:
        was = {"title": "Marks", "body": piece * (19_999 // len(piece))}
        page_id = admin.add_page(was["title"], "Office", was["body"])
        start = time.monotonic()
        for ending, status in [("\u200b", 400), ("b", 200)]:
            change = {"was": was, "now": {**was, "body": was["body"] + ending}}
            reply, _ = admin.post("reviews/correct", id=page_id, times_doubted=0, change=change)
            assert reply.status == status, (piece, reply.status)
        print(f"correcting a page of {piece!r} twice: {(time.monotonic() - start) * 1000:.0f} ms")
        admin.call("archive/put_away", seen=admin.call("pages/open", id=page_id)["version"])


def check_untidy_topic(admin):
    padding = " \u200b" * 50_000
    page_id = admin.add_page("Payslips", f"Pay{padding}roll", "Ask Jo.")
    assert admin.call("pages/move", id=page_id, change={"was": "Pay roll", "now": f"Pay{padding}day"}) == "Pay day"
    admin.call("topics/rename", topic="Pay day", name=f"Pay{padding}slips")
    assert admin.call("pages/open", id=page_id)["summary"]["topic"] == "Pay slips"


def check_invitations(admin):
    eve, before = invited(admin, "eve", "admin"), admin.call("people/list")
    for n in range(500):
        eve.call("people/invite", name=f"Guest {n}", email=f"guest{n}@example.com", role="admin")
    admin.timed("people/set_disabled", id=before[-1]["id"], is_disabled=True)
    assert len(admin.call("people/list")) == len(before)


def race_confirmations(admin):
    racers = [Client() for _ in range(8)]
    for racer in racers:
        racer.headers = dict(admin.headers)

    with ThreadPoolExecutor(len(racers)) as pool:
        for waiting in admin.call("queue/due")[:200]:
            seen = admin.call("pages/open", id=waiting["page"]["id"])["version"]
            replies = pool.map(lambda racer: racer.post("reviews/confirm", seen=seen), racers)
            statuses = sorted(reply.status for reply, _ in replies)
            assert statuses == [200] + [400] * 7, statuses
            assert admin.call("pages/open", id=seen["id"])["summary"]["interval"] == 28


def check_sharing(admin, reader):
    """Every page is due, every checker keeps every topic, and they all pass 200 pages at once."""
    checkers = [admin] + [invited(admin, f"checker{n}", "checker") for n in range(1, CHECKER_COUNT)]
    ids = [page["id"] for page in admin.call("library/search", typed="")["pages"]]
    for page_id in ids:
        reader.call("doubts/flag", id=page_id, reason="Is this still right?")

    candidates = admin.timed("topics/candidates")
    for topic in admin.call("topics/list"):
        for candidate in candidates:
            admin.call("topics/name_keeper", topic=topic["name"], user_id=candidate["id"])
    with ThreadPoolExecutor(len(checkers)) as pool:
        for page_id in ids[:200]:
            list(pool.map(lambda checker: checker.call("passes/pass", id=page_id), checkers))

    topics = admin.timed("topics/list")
    assert sum(topic["due"] for topic in topics) == len(ids)
    assert all(topic["keepers"] == candidates for topic in topics)
    assert sum(len(waiting["passed_by"]) for waiting in admin.timed("queue/due")) == 200 * CHECKER_COUNT

    # The admin has all that are passed, but not her own correction.
    assert "Side door" not in [it["page"]["title"] for it in admin.call("queue/due", scope="yours")]
    assert admin.timed("queue/next_up")["own_count"] == len(ids) - 1
    assert len(checkers[1].timed("queue/due", scope="yours")) == len(ids) - 200

    leaver = candidates[-1]["id"]
    assert admin.timed("forecast/load", whose={"keeper": leaver})["due_now"] == len(ids)
    assert admin.timed("forecast/reviews_in", week=None, whose="no_keeper") == []
    admin.timed("people/set_disabled", id=leaver, is_disabled=True)
    assert len(admin.timed("topics/all_keepers")) == CHECKER_COUNT - 1


def check_renaming(admin):
    """Joins every topic into one, and then renames all of its pages at once."""
    before = admin.call("queue/due")
    for topic in admin.call("topics/list"):
        admin.call("topics/rename", topic=topic["name"], name="Everything")
    longest = "🔑" * 40
    admin.timed("topics/rename", topic="Everything", name=longest)

    [topic] = admin.call("topics/list")
    assert (topic["name"], topic["in_use"], len(topic["keepers"])) == (longest, len(before), CHECKER_COUNT - 1)
    assert admin.call("queue/due") == [{**it, "page": {**it["page"], "topic": longest}} for it in before]

    reply, _ = admin.post("topics/rename", topic=longest, name="é" * 300_000)
    assert reply.status == 400


settings = {**os.environ, "ADMIN_EMAIL": ADMIN["email"], "ADMIN_PASSWORD": ADMIN["password"], "SMTP": "log"}
with subprocess.Popen([os.environ["PROGRAM"]], env=settings, stdout=subprocess.PIPE, stderr=LOG.open("w")) as server:
    try:
        assert server.stdout.readline().startswith(b"ready"), "the server didn't start"
        admin = Client()
        admin.call("account/sign_in", **ADMIN)
        reader = invited(admin, "rae", "reader")
        check(admin, reader)
        race_confirmations(admin)
        check_long_history(admin, reader)
        check_sharing(admin, reader)
        check_renaming(admin)
        check_formatting(admin)
        check_untidy_topic(admin)
        check_invitations(admin)
    finally:
        server.terminate()
