#!/usr/bin/env python3
"""Runs two copies of the built server on one database, with the longest route and names allowed."""
import json
import os
import re
import subprocess
import time
import urllib.error
import urllib.parse
import urllib.request
from concurrent.futures import ThreadPoolExecutor
from datetime import datetime, timedelta, timezone
from pathlib import Path

BRIDGES = 500
TOKEN = "the-admin-token-for-this-test"
PORTS = [int(os.environ["PORT"]), int(os.environ["PORT"]) + 1]
SETTINGS = {
    "ADMIN_TOKEN": TOKEN,
    "SMTP": "log",
    "MAIL_FROM": "consents@example.com",
    "PUBLIC_URL": "http://localhost/",
    "REPLY_PERIOD": "2s",
}


def log_of(port):
    return Path(f"{port}.log")


def start(port):
    settings = os.environ | SETTINGS | {"PORT": str(port)}
    with log_of(port).open("w") as log:
        return subprocess.Popen([os.environ["PROGRAM"]], env=settings, stdout=log, stderr=log)


def wait_until(what, condition):
    began = time.monotonic()
    while not condition():
        assert time.monotonic() - began < 180, f"timed out waiting for {what}"
        time.sleep(0.2)
    print(f"{what}: {time.monotonic() - began:.1f} s")


def send(copy, method, path, body=None, headers={}):
    request = urllib.request.Request(f"http://127.0.0.1:{PORTS[copy % 2]}{path}", body, headers, method=method)
    with urllib.request.urlopen(request, timeout=60) as response:
        return response.read().decode()


def api(method, path, value=None):
    headers = {"authorization": f"Bearer {TOKEN}", "content-type": "application/json"}
    return json.loads(send(0, method, path, value and json.dumps(value).encode(), headers))


def answer(copy, link, choices):
    return send(copy, "POST", link, urllib.parse.urlencode(choices).encode())


def links():
    logs = "".join(log_of(port).read_text(errors="replace") for port in PORTS)
    return re.findall(r"localhost(/replies/[0-9a-f]{64})", logs)


def listed(link):
    _, foot = send(1, "GET", link).split("The route as it stands")
    return re.findall("<li>(.*?)</li>", foot)


def status():
    return api("GET", "/movements")["items"][0]["status"]


def route(owner_of, load, is_critical):
    return [
        {"owner_id": owner_of(i), "bridge": name, "axle_load_kg": load, "is_critical": is_critical}
        for i, name in enumerate(NAMES)
    ]


def window(length):
    now = datetime.now(timezone.utc)
    return {"starts_at": now.isoformat(), "ends_at": (now + length).isoformat()}


NAMES = [f"{i:03}" + "🌉" * 97 for i in range(BRIDGES)]


def one_owner_answers_for_every_bridge(owner):
    heaviest = route(lambda _: owner, 2**63 - 1, True)
    api("POST", "/movements", {"description": "🚚" * 500, "route": heaviest, "window": window(timedelta(days=31))})
    wait_until("one request", links)
    [link] = links()
    assert send(1, "GET", link).count("<fieldset>") == BRIDGES
    assert answer(1, link, {name: "yes" for name in NAMES}).count("consent recorded") == BRIDGES
    assert status() == "cleared"

    # Answers that reach both copies at once are all kept.
    with ThreadPoolExecutor(16) as pool:
        list(pool.map(lambda i: answer(i, link, {NAMES[i]: "no"}), range(32)))
    answers = [step["answer"] for step in api("GET", "/movements/1")["route"]]
    assert answers == ["no"] * 32 + ["yes"] * (BRIDGES - 32)
    assert status() == "blocked"
    words = {"yes": "consented", "no": "refused"}
    assert listed(link) == [f"{name}: {2**63 - 1:,} kg, {words[said]}" for name, said in zip(NAMES, answers)]


def every_bridge_has_a_silent_owner(owners):
    api("PUT", "/movements/1/route", {"route": route(lambda i: owners[i], 10_000, False)})
    wait_until("a request and a deadline for every owner", lambda: status() == "cleared")
    assert len(links()) == len(set(links())) == 1 + BRIDGES

    # Each bridge is on its own owner's page, and no other.
    lines = sorted(line for link in links() for line in listed(link))
    assert lines == [f"{name}: 10,000 kg, consent by silence" for name in NAMES]


def next_link(what, known):
    wait_until(what, lambda: set(links()) - known)
    [link] = set(links()) - known
    return link


def is_dead(link):
    try:
        send(1, "GET", link)
    except urllib.error.HTTPError as error:
        return error.code == 404
    return False


def every_bridge_is_asked_about_again(owner):
    known = set(links())
    api("PUT", "/movements/1/route", {"route": route(lambda _: owner, 120_000, True)})
    heavier = next_link("a request for the heavier load", known)
    api("PUT", "/movements/1/route", {"route": route(lambda _: owner, 12_000, True)})
    answer(1, heavier, {name: "no" for name in NAMES})
    lighter = next_link("a request for the lighter load", known | {heavier})
    assert send(1, "GET", lighter).count("up to 12,000 kg") == BRIDGES
    answer(1, lighter, {name: "yes" for name in NAMES})
    assert status() == "cleared"

    details = {"name": "Kent", "kind": "county", "email": "kent@example.com", "old_email_was_wrong": True}
    api("PUT", f"/owners/{owner}", details)
    assert [step["answer"] for step in api("GET", "/movements/1")["route"]] == ["no"] * BRIDGES
    assert is_dead(heavier) and is_dead(lighter)
    corrected = next_link("a request to the right address", known | {heavier, lighter})
    assert send(1, "GET", corrected).count("A refusal of this bridge is on file") == BRIDGES


def add_movement(crossings):
    added = api("POST", "/movements", {"description": "🚚" * 500, "route": crossings, "window": window(timedelta(days=1))})
    return f"/movements/{added['id']}"


def every_bridge_is_postponed_and_revived(owner):
    known = set(links())
    longest = route(lambda _: owner, 10_000, True)
    path = add_movement(longest)
    first = next_link("a request for the first dates", known)
    api("PUT", f"{path}/route", {"route": longest, "window": window(timedelta(days=31))})
    later = next_link("a request for the later dates", known | {first})
    assert answer(1, later, {name: "yes" for name in NAMES}).count("consent recorded") == BRIDGES

    assert api("PUT", f"{path}/route", {"route": longest, "window": window(timedelta(seconds=5))})["status"] == "cleared"
    wait_until("expiry", lambda: api("GET", path)["status"] == "expired")
    assert "is over" in send(1, "GET", later)

    assert api("PUT", f"{path}/route", {"route": longest, "window": window(timedelta(days=1))})["status"] == "waiting"
    revived = next_link("a request for the revival", known | {first, later})
    assert send(1, "GET", revived).count("<fieldset>") == BRIDGES


def every_bridge_is_refused_and_comes_back(owner):
    known = set(links())
    longest = route(lambda _: owner, 10_000, False)
    path = add_movement(longest)
    first = next_link("a request to refuse", known)
    for choice in ["no", "yes"]:
        answer(1, first, {name: choice for name in NAMES})
    for crossings in [[], longest]:
        api("PUT", f"{path}/route", {"route": crossings})
    second = next_link("a request after the refusals", known | {first})
    time.sleep(4)  # The reply period passes.
    assert send(1, "GET", second).count("This bridge was refused before") == BRIDGES
    steps = api("GET", path)["route"]
    assert [(step["answer"], step["was_refused"]) for step in steps] == [("waiting", True)] * BRIDGES

    api("PUT", f"{path}/route", {"route": []})
    details = {"name": "Essex", "kind": "county", "email": "essex@example.com", "old_email_was_wrong": True}
    api("PUT", f"/owners/{owner}", details)
    assert api("GET", path)["status"] == "cleared"
    assert api("PUT", f"{path}/route", {"route": longest})["status"] == "blocked"
    assert [step["answer"] for step in api("GET", path)["route"]] == ["no"] * BRIDGES


def notices():
    return sum(log_of(port).read_text(errors="replace").count("You needn't reply") for port in PORTS)


def every_owner_hears_of_a_cancellation(owners):
    path = add_movement(route(lambda i: owners[i], 10_000, False))
    assert api("POST", f"{path}/cancel")["status"] == "cancelled"
    wait_until("a notice for every owner", lambda: notices() == BRIDGES)


def main():
    servers = [start(port) for port in PORTS]
    try:
        wait_until("starting", lambda: all(f"ready {port}" in log_of(port).read_text() for port in PORTS))
        owners = [
            api("POST", "/owners", {"name": f"County {i}", "kind": "county", "email": f"c{i}@example.com"})["id"]
            for i in range(BRIDGES + 1)
        ]
        one_owner_answers_for_every_bridge(owners[0])
        every_bridge_has_a_silent_owner(owners[1:])
        every_bridge_is_asked_about_again(owners[1])
        every_bridge_is_postponed_and_revived(owners[0])
        every_bridge_is_refused_and_comes_back(owners[2])
        every_owner_hears_of_a_cancellation(owners[1:])
    finally:
        for server in servers:
            server.terminate()
        for server in servers:
            server.wait()


main()
