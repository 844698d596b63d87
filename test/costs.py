#!/usr/bin/env python3
"""Looks for a call whose time grows faster than what it's given, since everyone else waits for it.

Each time is compared with another from the same run, so the machine's speed doesn't matter.
"""
import time
import urllib.error

from hall_server import book, call, draw_four_by_four, need, running

SLACK = 0.05  # seconds


def best_time(export, arguments, may_be_refused=False):
    times = []
    for _ in range(5):
        began = time.monotonic()
        try:
            call(export, **arguments())
        except urllib.error.HTTPError as refusal:
            assert may_be_refused and refusal.code in (400, 404), (export, refusal.read())
        times.append(time.monotonic() - began)
    return min(times)


def calls_that_read_many_bookings(ids):
    def switching_a_wall():
        is_solid = len(call("floor/current")["folding_walls"]) < 24
        return {"one": ids[0], "other": ids[1], "folds": is_solid}

    def enlarging_a_section():
        was = call("floor/current")["sections"][0]
        return {"id": was.pop("id"), "change": {"was": was, "now": {**was, "capacity": was["capacity"] + 1}}}

    def changing_the_zone():
        was = call("hall/settings")
        zone = "Europe/Paris" if was["time_zone"] == "UTC" else "UTC"
        return {"change": {"was": was, "now": {**was, "time_zone": zone}}}

    return {
        "floor/set_wall": switching_a_wall,
        "floor/change_section": enlarging_a_section,
        "hall/change_settings": changing_the_zone,
        "offers/find": lambda: {"search": {"need": need(8 * 60, minutes=15), "weeks": 2}},
        "calendar/week": lambda: {"date": need(0)["slot"]["date"]},
        "bookings/upcoming": lambda: {},
    }


def too_slow_on_crowded_days(ids):
    """With eight times the bookings in a day, a call that compares every pair takes 64 times as long."""

    def times_after_booking(quarters):
        for quarter in quarters:
            for section in ids:
                book(need(8 * 60 + 15 * quarter, minutes=15), section, weeks=4)
        return {export: best_time(export, args) for export, args in calls_that_read_many_bookings(ids).items()}

    few, many = times_after_booking(range(7)), times_after_booking(range(7, 56))
    return [
        f"{export} went from {few[export]:.3f} s to {many[export]:.3f} s with eight times the bookings"
        for export in few
        if many[export] > 24 * few[export] + SLACK
    ]


with running():
    problems = too_slow_on_crowded_days(draw_four_by_four())
    assert not problems, "\n".join(problems)
