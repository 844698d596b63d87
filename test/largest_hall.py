#!/usr/bin/env python3
"""Fills the largest hall that's allowed, on the built server, and makes its hardest searches."""
import datetime
import http.cookiejar
import json
import os
import subprocess
import time
import urllib.request
import uuid

URL = os.environ["URL"]
EMAIL, PASSWORD = "keeper@example.com", "a-long-password"
FIRST_DAY = str(datetime.date.today() + datetime.timedelta(days=2))
browser = urllib.request.build_opener(
    urllib.request.ProxyHandler({}), urllib.request.HTTPCookieProcessor(http.cookiejar.CookieJar())
)


def call(export, **arguments):
    headers = {"content-type": "application/json", "origin": URL, "idempotency-key": str(uuid.uuid4())}
    request = urllib.request.Request(f"{URL}/_calls/{export}", json.dumps(arguments).encode(), headers)
    with browser.open(request, timeout=30) as reply:
        return json.loads(reply.read() or "null")


def wait_for_server():
    for _ in range(300):
        try:
            return browser.open(f"{URL}/healthz").close()
        except OSError:
            time.sleep(0.1)
    raise SystemExit("the server didn't start")


def draw_four_by_four():
    for i in range(16):
        area = {"column": i % 4 + 1, "row": i // 4 + 1, "width": 1, "depth": 1}
        call("floor/add_section", details={"name": f"Bay {i}", "capacity": 10, "area": area})
    ids = [section["id"] for section in call("floor/current")["sections"]]
    for i in range(16):
        if i % 4 < 3:
            call("floor/set_wall", one=ids[i], other=ids[i + 1], folds=True)
        if i < 12:
            call("floor/set_wall", one=ids[i], other=ids[i + 4], folds=True)
    return ids


def need(hour, people):
    slot = {"date": FIRST_DAY, "start": hour * 60, "end": hour * 60 + 60}
    return {"slot": slot, "people": people, "noise": "loud"}


def timed(export, **arguments):
    began = time.monotonic()
    result = call(export, **arguments)
    print(f"{export} took {time.monotonic() - began:.2f} s")
    return result


def fill_and_search():
    call("account/sign_in", email=EMAIL, password=PASSWORD)
    ids = draw_four_by_four()
    for hour in (8, 9, 10, 11):
        for section in ids:
            first = {**need(hour, 10), "room": [section]}
            call("bookings/book", first=first, weeks=26, details={"title": "Club", "note": ""})

    for people in (90, 160):
        offers = timed("offers/find", search={"need": need(14, people), "weeks": 26})
        assert {len(room) for room in offers["rooms"]} == {people // 10}
    offers = timed("offers/find", search={"need": need(9, 160), "weeks": 26})
    assert [slot["start"] for slot in offers["other_times"]] == [12 * 60]
    timed("floor/set_wall", one=ids[0], other=ids[1], folds=False)
    assert len(timed("bookings/upcoming")) == 4 * 16 * 26


settings = {**os.environ, "ADMIN_EMAIL": EMAIL, "ADMIN_PASSWORD": PASSWORD}
with subprocess.Popen([os.environ["PROGRAM"]], env=settings) as server:
    try:
        wait_for_server()
        fill_and_search()
    finally:
        server.terminate()
