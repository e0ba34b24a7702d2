#!/usr/bin/env python3
"""Runs two copies of the built server on one database, with the longest route and names allowed."""
import json
import os
import re
import subprocess
import time
import urllib.error
import urllib.parse
import urllib.request
from concurrent.futures import ThreadPoolExecutor
from datetime import datetime, timedelta, timezone
from pathlib import Path

BRIDGES = 500
NAMES = [f"{i:03}" + "🌉" * 97 for i in range(BRIDGES)]
TOKEN = "the-admin-token-for-this-test"
PORTS = [int(os.environ["PORT"]), int(os.environ["PORT"]) + 1]
SETTINGS = {
    "ADMIN_TOKEN": TOKEN,
    "SMTP": "log",
    "MAIL_FROM": "consents@example.com",
    "PUBLIC_URL": "http://localhost/",
    "REPLY_PERIOD": "2s",
}


def log_of(port):
    return Path(f"{port}.log")


def start(port):
    settings = os.environ | SETTINGS | {"PORT": str(port)}
    with log_of(port).open("w") as log:
        return subprocess.Popen([os.environ["PROGRAM"]], env=settings, stdout=log, stderr=log)


def wait_until(what, condition):
    began = time.monotonic()
    while not condition():
        assert time.monotonic() - began < 180, f"timed out waiting for {what}"
        time.sleep(0.2)
    print(f"{what}: {time.monotonic() - began:.1f} s")


def send(copy, method, path, body=None, headers={}):
    request = urllib.request.Request(f"http://127.0.0.1:{PORTS[copy % 2]}{path}", body, headers, method=method)
    with urllib.request.urlopen(request, timeout=60) as response:
        return response.read().decode()


def api(method, path, value=None):
    headers = {"authorization": f"Bearer {TOKEN}", "content-type": "application/json"}
    return json.loads(send(0, method, path, value and json.dumps(value).encode(), headers))


def answer(copy, link, choices):
    return send(copy, "POST", link, urllib.parse.urlencode(choices).encode())


def logs():
    return "".join(log_of(port).read_text(errors="replace") for port in PORTS)


class Inbox:
    """Hands out the link of each request that's mailed, once. Every scenario has to take all of its own."""

    def __init__(self):
        self.taken = []

    def unread(self):
        links = re.findall(r"localhost(/replies/[0-9a-f]{64})", logs())
        assert len(links) == len(set(links)), "a link was mailed twice"
        return set(links) - set(self.taken)

    def take(self, what, count):
        wait_until(what, lambda: len(self.unread()) >= count)
        links = list(self.unread())
        assert len(links) == count, f"{len(links)} requests came, and not {count}"
        self.taken += links
        return links

    def take_one(self, what):
        return self.take(what, 1)[0]


class Movement:
    def __init__(self, crossings, length=timedelta(days=1)):
        added = api("POST", "/movements", {"description": "🚚" * 500, "route": crossings, "window": window(length)})
        self.id = added["id"]
        self.path = f"/movements/{self.id}"

    def reroute(self, crossings, length=None):
        """Returns the new status. With no length, it keeps the window."""
        dates = {"window": window(length)} if length else {}
        return api("PUT", f"{self.path}/route", {"route": crossings} | dates)["status"]

    def shown(self):
        return api("GET", self.path)

    def answers(self):
        return [step["answer"] for step in self.shown()["route"]]

    def listed_status(self):
        return next(item["status"] for item in api("GET", "/movements")["items"] if item["id"] == self.id)


def listed(link):
    _, foot = send(1, "GET", link).split("The route as it stands")
    return re.findall("<li>(.*?)</li>", foot)


def is_dead(link):
    try:
        send(1, "GET", link)
    except urllib.error.HTTPError as error:
        return error.code == 404
    return False


def correct_address(owner, name):
    details = {"name": name, "kind": "county", "email": f"{name.lower()}@example.com", "old_email_was_wrong": True}
    api("PUT", f"/owners/{owner}", details)


def route(owner_of, load, is_critical):
    return [
        {"owner_id": owner_of(i), "bridge": name, "axle_load_kg": load, "is_critical": is_critical}
        for i, name in enumerate(NAMES)
    ]


def window(length):
    now = datetime.now(timezone.utc)
    return {"starts_at": now.isoformat(), "ends_at": (now + length).isoformat()}


def one_owner_answers_for_every_bridge(inbox, owner):
    """Returns its movement, which is blocked."""
    movement = Movement(route(lambda _: owner, 2**63 - 1, True), timedelta(days=31))
    link = inbox.take_one("one request")
    assert send(1, "GET", link).count("<fieldset>") == BRIDGES
    assert answer(1, link, {name: "yes" for name in NAMES}).count("consent recorded") == BRIDGES
    assert movement.listed_status() == "cleared"

    # Answers that reach both copies at once are all kept.
    with ThreadPoolExecutor(16) as pool:
        list(pool.map(lambda i: answer(i, link, {NAMES[i]: "no"}), range(32)))
    answers = movement.answers()
    assert answers == ["no"] * 32 + ["yes"] * (BRIDGES - 32)
    assert movement.listed_status() == "blocked"
    words = {"yes": "consented", "no": "refused"}
    assert listed(link) == [f"{name}: {2**63 - 1:,} kg, {words[said]}" for name, said in zip(NAMES, answers)]
    return movement


def every_bridge_has_a_silent_owner(inbox, movement, owners):
    movement.reroute(route(lambda i: owners[i], 10_000, False))
    wait_until("a deadline for every owner", lambda: movement.listed_status() == "cleared")
    inbox.take("a request for every owner", BRIDGES)

    # Each bridge is on its own owner's page, and no other that has been mailed so far.
    lines = sorted(line for link in inbox.taken for line in listed(link))
    assert lines == [f"{name}: 10,000 kg, consent by silence" for name in NAMES]


def every_bridge_is_asked_about_again(inbox, movement, owner):
    movement.reroute(route(lambda _: owner, 120_000, True))
    heavier = inbox.take_one("a request for the heavier load")
    movement.reroute(route(lambda _: owner, 12_000, True))
    answer(1, heavier, {name: "no" for name in NAMES})
    lighter = inbox.take_one("a request for the lighter load")
    assert send(1, "GET", lighter).count("up to 12,000 kg") == BRIDGES
    answer(1, lighter, {name: "yes" for name in NAMES})
    assert movement.listed_status() == "cleared"

    correct_address(owner, "Kent")
    assert movement.answers() == ["no"] * BRIDGES
    assert is_dead(heavier) and is_dead(lighter)
    corrected = inbox.take_one("a request to the right address")
    assert send(1, "GET", corrected).count("A refusal of this bridge is on file") == BRIDGES


def every_bridge_is_postponed_and_revived(inbox, owner):
    longest = route(lambda _: owner, 10_000, True)
    movement = Movement(longest)
    inbox.take_one("a request for the first dates")
    movement.reroute(longest, timedelta(days=31))
    later = inbox.take_one("a request for the later dates")
    assert answer(1, later, {name: "yes" for name in NAMES}).count("consent recorded") == BRIDGES

    assert movement.reroute(longest, timedelta(seconds=5)) == "cleared"
    wait_until("expiry", lambda: movement.shown()["status"] == "expired")
    assert "is over" in send(1, "GET", later)

    assert movement.reroute(longest, timedelta(days=1)) == "waiting"
    revived = inbox.take_one("a request for the revival")
    assert send(1, "GET", revived).count("<fieldset>") == BRIDGES


def every_bridge_is_refused_and_comes_back(inbox, owner):
    longest = route(lambda _: owner, 10_000, False)
    movement = Movement(longest)
    first = inbox.take_one("a request to refuse")
    for choice in ["no", "yes"]:
        answer(1, first, {name: choice for name in NAMES})
    for crossings in [[], longest]:
        movement.reroute(crossings)
    second = inbox.take_one("a request after the refusals")
    time.sleep(4)  # The reply period passes.
    assert send(1, "GET", second).count("This bridge was refused before") == BRIDGES
    steps = movement.shown()["route"]
    assert [(step["answer"], step["was_refused"]) for step in steps] == [("waiting", True)] * BRIDGES

    movement.reroute([])
    correct_address(owner, "Essex")
    assert movement.shown()["status"] == "cleared"
    assert movement.reroute(longest) == "blocked"
    assert movement.answers() == ["no"] * BRIDGES
    inbox.take_one("a request for the refusals that are back")


def every_owner_hears_of_a_cancellation(owners):
    """This has to come last, since any number of its requests may go before it's cancelled."""
    movement = Movement(route(lambda i: owners[i], 10_000, False))
    assert api("POST", f"{movement.path}/cancel")["status"] == "cancelled"
    wait_until("a notice for every owner", lambda: logs().count("You needn't reply") == BRIDGES)


def main():
    servers = [start(port) for port in PORTS]
    try:
        wait_until("starting", lambda: all(f"ready {port}" in log_of(port).read_text() for port in PORTS))
        owners = [
            api("POST", "/owners", {"name": f"County {i}", "kind": "county", "email": f"c{i}@example.com"})["id"]
            for i in range(BRIDGES + 1)
        ]
        inbox = Inbox()

        # These three share a movement, so that one longest route is replaced by another.
        movement = one_owner_answers_for_every_bridge(inbox, owners[0])
        every_bridge_has_a_silent_owner(inbox, movement, owners[1:])
        every_bridge_is_asked_about_again(inbox, movement, owners[1])

        every_bridge_is_postponed_and_revived(inbox, owners[0])
        every_bridge_is_refused_and_comes_back(inbox, owners[2])
        every_owner_hears_of_a_cancellation(owners[1:])
    finally:
        for server in servers:
            server.terminate()
        for server in servers:
            server.wait()


main()
