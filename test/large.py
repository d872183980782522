#!/usr/bin/env python3
"""Fills the built server as a large company would, and checks that reports and searches still come."""
import datetime
import json
import os
import re
import subprocess
import time
import urllib.error
import urllib.request

# A request hasn't enough memory for a copy of these posts for each of these hires.
POSTS, HIRES, TEAMS = 200, 2000, 20
URL = os.environ["URL"].rstrip("/")
cookie = ""


def call(export, **arguments):
    global cookie
    headers = {"content-type": "application/json", "origin": URL, "cookie": cookie}
    body = json.dumps(arguments, ensure_ascii=False).encode()
    with urllib.request.urlopen(urllib.request.Request(f"{URL}/_calls/{export}", body, headers), timeout=30) as reply:
        cookie = "; ".join(it.split(";")[0] for it in reply.headers.get_all("set-cookie", [])) or cookie
        return json.loads(reply.read() or "null")


def timed(export, **arguments):
    start = time.monotonic()
    result = call(export, **arguments)
    print(f"{export}: {time.monotonic() - start:.2f} s")
    return result


def wait_for_server():
    for _ in range(300):
        try:
            return urllib.request.urlopen(f"{URL}/healthz").close()
        except urllib.error.URLError:
            time.sleep(0.1)
    raise SystemExit("The server didn't start.")


def details(text, needs):
    timing = {"minutes": 10, "due_day": 60, "prerequisites": needs}
    return {"title": "🌱" * 100, "department": "🌱" * 30, "text": text, "timing": timing, "audience": "everyone"}


def seconds_to_forecast(needs):
    start = time.monotonic()
    timed("reach/forecast", id=None, timing=details("", needs)["timing"], audience="everyone")
    return time.monotonic() - start


def check():
    call("account/sign_in", email="admin@example.com", password="a-password")

    # An edit sends the text twice, so this is the largest request that the page can make.
    longest, edited = details("🌱" * 50_000, []), details("🌿" * 50_000, [])
    post = call("posts/add", details=longest)
    posts = [post]
    assert call("posts/update", id=post, change={"was": longest, "now": edited}) == edited

    # The posts make one chain. At three a day, 180 fit by day 60, and the other 20 are late.
    for _ in range(POSTS - 1):
        post = call("posts/add", details=details("Hello", [post]))
        posts.append(post)

    start = datetime.date.today() + datetime.timedelta(days=7)
    schedule = {"start": start.isoformat(), "daily_limit": 30, "zone": "Europe/Berlin"}
    hires = [
        call("hires/add", hire={"name": "A hire", "email": f"{n}@example.com", "schedule": schedule})
        for n in range(HIRES)
    ]
    assert timed("reports/one", id=hires[0])["advice"]["daily_limit"] == 40
    assert timed("people/rename", id=hires[0], change={"was": "A hire", "now": "🌱" * 100}) == "🌱" * 100
    check_reports(post, current=HIRES)

    # A prerequisite is planned once, however often it's named.
    assert seconds_to_forecast([post] * 50_000) < 5 * seconds_to_forecast([post]) + 2

    check_teams(posts, hires)

    # Finished hires are never removed, so they pile up over the years.
    for hire in hires[200:]:
        call("hires/set_finished", id=hire, is_finished=True)
    check_reports(post, current=200)

    check_search("prose", "The guest Wi-Fi is called Orchard. " * 2000)
    check_search("capitals", "Ⱥ𐐀" * 25_000)
    check_search("lines", "É\n" * 25_000)
    check_leaver()


def set_audience(post, audience):
    was = call("posts/details_to_edit", id=post)
    return call("posts/update", id=post, change={"was": was, "now": was | {"audience": audience}})["audience"]


def check_teams(posts, hires):
    """Narrows every post to all the teams, and has every hire gain it by joining one."""
    teams = [call("teams/add", name="🌱" * 28 + f"{n:02}") for n in range(TEAMS)]
    for post in reversed(posts):
        set_audience(post, {"teams": teams})
    assert timed("reports/late_post_count") == 0

    for n, hire in enumerate(hires):
        call("hires/set_teams", id=hire, change={"was": [], "now": [teams[n % TEAMS]]})
    assert [(it["hire_count"], it["minutes"]) for it in timed("teams/overview")] == [(HIRES // TEAMS, POSTS * 10)] * TEAMS

    # A team is saved once, however often it's named. Then nearly every hire gains a post at once.
    assert set_audience(posts[-1], {"teams": teams[:1] * 10_000}) == {"teams": teams[:1]}
    assert timed("reach/of_post", id=posts[-1])["late"] == HIRES // TEAMS
    set_audience(posts[-1], {"teams": teams})
    check_reports(posts[-1], current=HIRES)

    unused = timed("teams/add", name="Unused")
    timed("teams/delete", seen={"id": unused, "name": "Unused"})


def check_reports(last_post, current):
    """Asks each query that covers all the hires."""
    assert len(timed("people/list")) == HIRES + 1
    assert len(timed("people/open_invitations")) == HIRES
    assert timed("reach/of_post", id=last_post)["late"] == current
    assert timed("reach/forecast", id=None, timing=details("", [])["timing"], audience="everyone")["reach"]["late"] == current
    assert [it["late_count"] for it in timed("reports/everyone")] == [20] * current + [0] * (HIRES - current)
    assert [len(it["hires"]) for it in timed("reports/late_posts")] == [current] * 20
    assert timed("reports/late_post_count") == 20


def mailed_code(address):
    for _ in range(600):
        with open("server.log") as mails:
            if found := re.search(re.escape(address) + r".*?/reset#([\w.-]+)", mails.read(), re.DOTALL):
                return found[1]
        time.sleep(0.1)
    raise SystemExit("No invitation came.")


def check_search(name, filler):
    """Gives a new hire 200 of the longest posts, and looks for what's at the very end of the last."""
    team, address, phrase = call("teams/add", name=name), f"{name}@example.com", "The needle"
    timing = {"minutes": 1, "due_day": 1, "prerequisites": []}
    texts = [filler[:50_000]] * (POSTS - 1) + [filler[: 50_000 - len(phrase)] + phrase]
    posts = [call("posts/add", details=details(it, []) | {"timing": timing, "audience": {"teams": [team]}}) for it in texts]
    schedule = {"start": (datetime.date.today() - datetime.timedelta(days=1)).isoformat(), "daily_limit": 480, "zone": "UTC"}
    call("hires/add", hire={"name": name, "email": address, "schedule": schedule, "team_ids": [team]})
    call("reset/set_password", code=mailed_code(address), password="a-password")
    call("account/sign_in", email=address, password="a-password")

    assert len(timed("search/my_posts", typed=phrase)) == 1

    # At a weekend nothing can be ticked off, so the same posts are searched while they're to come.
    for entry in call("reading/my_agenda")["today"]["entries"]:
        call("reading/mark_read", seen=call("reading/open", id=entry["id"])["content"])

    start = time.monotonic()
    found = timed("search/my_posts", typed=phrase.upper())
    assert time.monotonic() - start < 2
    assert [(it["entry"]["id"], it["passage"]["matched"]) for it in found] == [(posts[-1], phrase)]
    assert [it["entry"]["id"] for it in timed("search/my_posts", typed=filler[0])] == posts
    assert timed("search/my_posts", typed=filler[:99] + "!") == []
    call("account/sign_in", email="admin@example.com", password="a-password")


def check_leaver():
    """Disables a coordinator who has invited as many authors as there are hires."""
    cora = call("people/invite", name="Cora", email="cora@example.com", role="coordinator")
    call("reset/set_password", code=mailed_code("cora@example.com"), password="a-password")
    call("account/sign_in", email="cora@example.com", password="a-password")
    for n in range(HIRES):
        call("people/invite", name="🌱" * 100, email=f"author{n}@example.com", role="author")

    call("account/sign_in", email="admin@example.com", password="a-password")
    assert len(timed("people/set_disabled", id=cora, is_disabled=True)["withdrawn"]) == HIRES
    assert len(call("people/open_invitations")) == HIRES


settings = {"ADMIN_EMAIL": "admin@example.com", "ADMIN_PASSWORD": "a-password", "SMTP": "log"}
with open("server.log", "w") as log:
    server = subprocess.Popen([os.environ["PROGRAM"]], env=os.environ | settings, stdout=log, stderr=log)
try:
    wait_for_server()
    check()
finally:
    server.terminate()
    server.wait()
