"""What the scripts share: the built server, a keeper who is signed in to it, and the largest plan."""
import contextlib
import datetime
import http.cookiejar
import json
import os
import subprocess
import time
import urllib.request
import uuid

URL = os.environ["URL"]
EMAIL, PASSWORD = "keeper@example.com", "a-long-password"
FIRST_DAY = datetime.date.today() + datetime.timedelta(days=2)


def new_browser():
    return urllib.request.build_opener(
        urllib.request.ProxyHandler({}), urllib.request.HTTPCookieProcessor(http.cookiejar.CookieJar())
    )


keeper = new_browser()


def call(export, by=keeper, **arguments):
    headers = {"content-type": "application/json", "origin": URL, "idempotency-key": str(uuid.uuid4())}
    request = urllib.request.Request(f"{URL}/_calls/{export}", json.dumps(arguments).encode(), headers)
    with by.open(request, timeout=30) as reply:
        return json.loads(reply.read() or "null")


def timed(export, **arguments):
    began = time.monotonic()
    result = call(export, **arguments)
    print(f"{export} took {time.monotonic() - began:.2f} s")
    return result


def wait_for_server():
    for _ in range(300):
        try:
            return keeper.open(f"{URL}/healthz").close()
        except OSError:
            time.sleep(0.1)
    raise SystemExit("the server didn't start")


@contextlib.contextmanager
def running(log=None):
    settings = {**os.environ, "ADMIN_EMAIL": EMAIL, "ADMIN_PASSWORD": PASSWORD, "SMTP": "log"}
    with subprocess.Popen([os.environ["PROGRAM"]], env=settings, stderr=log) as server:
        try:
            wait_for_server()
            call("account/sign_in", email=EMAIL, password=PASSWORD)
            yield
        finally:
            server.terminate()


def draw_four_by_four():
    for i in range(16):
        area = {"column": i % 4 + 1, "row": i // 4 + 1, "width": 1, "depth": 1}
        call("floor/add_section", details={"name": f"Bay {i}", "capacity": 10, "area": area})
    ids = [section["id"] for section in call("floor/current")["sections"]]
    for i in range(16):
        if i % 4 < 3:
            call("floor/set_wall", one=ids[i], other=ids[i + 1], folds=True)
        if i < 12:
            call("floor/set_wall", one=ids[i], other=ids[i + 4], folds=True)
    return ids


def need(start, people=10, minutes=60, day=0):
    date = str(FIRST_DAY + datetime.timedelta(days=day))
    return {"slot": {"date": date, "start": start, "end": start + minutes}, "people": people, "noise": "loud"}


def weekly(wanted, weeks=26):
    """The search for a new series."""
    first = datetime.date.fromisoformat(wanted["slot"]["date"])
    dates = [first + datetime.timedelta(weeks=week) for week in range(weeks)]
    return {"need": wanted, "weeks": [{"id": str(date), "date": str(date)} for date in dates]}


def book(wanted, section, weeks=26, note="", by=keeper):
    return call("bookings/book", by, need=wanted, rooms=[[section]] * weeks, details={"title": "Club", "note": note})


def book_now(room):
    """Puts the hall in a zone where it's about noon, and returns the id of a booking that's under way."""
    was = call("hall/settings")
    zone = f"Etc/GMT{time.gmtime().tm_hour - 12:+}"
    call("hall/change_settings", change={"was": was, "now": {**was, "time_zone": zone}})
    if time.time() % 900 > 890:
        time.sleep(11)  # so that the quarter hour doesn't pass before it's booked
    now = call("hall/time_now")
    wanted = need(now["minute"])
    wanted["slot"]["date"] = now["date"]
    return call("bookings/book", need=wanted, rooms=[room], details={"title": "Fair"})[0]
