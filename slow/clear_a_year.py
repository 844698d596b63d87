#!/usr/bin/env python3
"""Ann fills the largest hall for a year, day and night, and Bo keeps saving while she's cleared.

Filling it takes minutes, so the gate doesn't run this. README.md says how to.
"""
import concurrent.futures
import os
import pathlib
import re
import sys
import tempfile
import time

sys.path.insert(0, str(pathlib.Path(__file__).resolve().parent.parent / "test"))
from hall_server import PASSWORD, book, call, draw_four_by_four, need, new_browser, running, timed


def joined(name, log):
    browser, form = new_browser(), {"name": name, "email": f"{name}@example.com", "password": PASSWORD}
    call("account/join", browser, **form)
    time.sleep(2)
    code = re.search(f'to "{name}@example.com".*\n.*mail: +(\\S+)', log.read_text())[1]
    call("account/join", browser, **form, code=code)
    return browser


def fill_the_year(leader):
    was = call("hall/settings")
    call("hall/change_settings", change={"was": was, "now": {**was, "opens": 0, "closes": 24 * 60}})
    for section in draw_four_by_four():
        for day in [*range(7), *range(182, 189)]:
            for start in range(0, 24 * 60, 15):
                book(need(start, minutes=15, day=day), section, note="x" * 500, by=leader)


def listed(name):
    return next(person for person in timed("people/list") if person["name"] == name)


def clear(person):
    """Makes the calls that the page does after one confirmation."""
    is_finished = call("clearing/begin", leader_id=person["id"], seen=person["bookings_left"], reason="The club has closed")
    while not is_finished:
        is_finished = call("clearing/carry_on", leader_id=person["id"])


def check_clearing(bo, log):
    call("people/set_disabled", id=listed("ann")["id"], is_disabled=True)
    ann = listed("ann")
    assert ann["bookings_left"] == 16 * 96 * 364

    began, name, waits = time.monotonic(), "bo", []
    with concurrent.futures.ThreadPoolExecutor() as threads:
        clearing = threads.submit(clear, ann)
        while not clearing.done():
            asked = time.monotonic()
            name = call("account/rename", bo, change={"was": name, "now": f"bo {len(waits)}"})
            waits.append(time.monotonic() - asked)
            time.sleep(0.02)
        clearing.result()
    print(f"Clearing took {time.monotonic() - began:.0f} s, and the slowest of {len(waits)} saves {max(waits):.2f} s")
    assert max(waits) < 1
    assert listed("ann")["bookings_left"] == 0 and call("bookings/upcoming")["rows"] == []
    time.sleep(2)
    assert log.read_text().count("Admin canceled your bookings: The club has closed") == 1


if __name__ == "__main__":
    with tempfile.TemporaryDirectory() as folder:
        os.environ["DATA"] = f"{folder}/data"
        log = pathlib.Path(folder, "log")
        with log.open("w") as log_file, running(log_file):
            fill_the_year(joined("ann", log))
            check_clearing(joined("bo", log), log)
