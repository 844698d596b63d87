#!/usr/bin/env python3
"""Looks for a call whose time or reply grows out of proportion, since any leader could set that off.

Each time is compared with another from the same run, so the machine's speed doesn't matter.
"""
import json
import time
import urllib.error

from hall_server import book, book_now, call, draw_four_by_four, need, running, weekly

SLACK = 0.05  # seconds
PADDING = 1_900_000  # bytes


def best_time(export, arguments, may_be_refused=False):
    times = []
    for _ in range(5):
        began = time.monotonic()
        try:
            call(export, **arguments())
        except urllib.error.HTTPError as refusal:
            assert may_be_refused and refusal.code in (400, 404), (export, refusal.read())
        times.append(time.monotonic() - began)
    return min(times)


def calls_that_read_many_bookings(ids):
    def switching_a_wall():
        is_solid = len(call("floor/current")["folding_walls"]) < 24
        return {"one": ids[0], "other": ids[1], "folds": is_solid}

    def enlarging_a_section():
        was = call("floor/current")["sections"][0]
        return {"id": was.pop("id"), "change": {"was": was, "now": {**was, "capacity": was["capacity"] + 1}}}

    def changing_the_zone():
        was = call("hall/settings")
        zone = "Europe/Paris" if was["time_zone"] == "UTC" else "UTC"
        return {"change": {"was": was, "now": {**was, "time_zone": zone}}}

    return {
        "floor/set_wall": switching_a_wall,
        "floor/change_section": enlarging_a_section,
        "hall/change_settings": changing_the_zone,
        "offers/find": lambda: {"search": weekly(need(8 * 60, minutes=15), 2)},
        "calendar/week": lambda: {"date": need(0)["slot"]["date"]},
        "bookings/upcoming": lambda: {},
    }


def too_slow_on_crowded_days(ids):
    """With eight times the bookings in a day, a call that compares every pair takes 64 times as long."""

    def times_after_booking(quarters):
        for quarter in quarters:
            for section in ids:
                book(need(8 * 60 + 15 * quarter, minutes=15), section, weeks=4)
        return {export: best_time(export, args) for export, args in calls_that_read_many_bookings(ids).items()}

    few, many = times_after_booking(range(7)), times_after_booking(range(7, 56))
    return [
        f"{export} went from {few[export]:.3f} s to {many[export]:.3f} s with eight times the bookings"
        for export in few
        if many[export] > 24 * few[export] + SLACK
    ]


def leaders_calls(ids):
    """Valid arguments for each call in which a leader sends an id or a list. Bay 0 is taken all day."""
    book(need(8 * 60, minutes=14 * 60, day=1), ids[0], weeks=1)
    [own_id] = book(need(10 * 60, day=2), ids[0], weeks=1)
    shown = call("bookings/show", id=own_id)
    (booked, details) = (shown["entry"]["reservation"], shown["details"])
    wanted = need(10 * 60, 160, minutes=15, day=1)
    whole_hall = {**wanted, "room": ids}
    begun_id = book_now(ids)
    begun = call("bookings/show", id=begun_id)["entry"]["reservation"]
    return {
        "offers/find": {"search": weekly(wanted)},
        "bookings/book": {"need": wanted, "rooms": [ids] * 26, "details": details},
        "bookings/show": {"id": own_id},
        "bookings/describe": {"id": own_id, "change": {"was": details, "now": details}},
        "bookings/move": {"id": own_id, "seen": booked, "wanted": whole_hall},
        "bookings/stay_longer": {"id": begun_id, "seen": begun},
        "confirming/check": {"search": weekly(wanted), "chosen": ids, "picks": [ids] * 26},
        "later_weeks/describe": {"id": own_id, "seen": shown["weeks"], "change": {"was": details, "now": details}},
        "later_weeks/move": {"id": own_id, "seen": shown["weeks"], "need": wanted, "rooms": [ids]},
        "canceling/cancel": {"id": own_id, "seen": [shown["entry"]], "request": {"reason": ""}},
        "canceling/dismiss_notices": {"ids": [own_id]},
    }


def padded(value, path=""):
    """Yields each way of swelling one text or list in a value, to nearly as much as a request can hold."""
    if isinstance(value, str):
        yield path, "x" * PADDING
    elif isinstance(value, list):
        copies = PADDING // (len(json.dumps(value[-1])) + 2)
        yield path, value[:1] + value[-1:] * copies + value[1:]
        for where, swollen in padded(value[-1], f"{path}[-1]"):
            yield where, value[:-1] + [swollen]
    elif isinstance(value, dict):
        for name, field in value.items():
            for where, swollen in padded(field, f"{path}.{name}"):
                yield where, {**value, name: swollen}


def too_slow_on_long_requests(ids):
    """A long request may take eight times as long as one that's refused as soon as it has been read."""
    calls = leaders_calls(ids)
    unknown = dict(padded({**calls["bookings/move"], "id": "unknown"}))[".wanted.room"]
    reading = best_time("bookings/move", lambda: unknown, may_be_refused=True)
    problems = []
    for export, arguments in calls.items():
        for where, swollen in padded(arguments):
            taken = best_time(export, lambda: swollen, may_be_refused=True)
            if taken > 8 * reading + SLACK:
                problems.append(f"{export} took {taken:.2f} s with a long {where[1:]}, and {reading:.2f} s would read it")
    return problems


def replies_that_keep_growing(ids):
    """Once thousands of bookings are saved, twice as many months of them make no reply much longer."""
    queries = {
        "calendar/week": {"date": need(0, day=31)["slot"]["date"]},
        "offers/find": {"search": weekly(need(8 * 60, day=31))},
        "bookings/upcoming": {},
    }

    def sizes_after_booking(day):
        for hour in range(8, 22):
            for section in ids:
                book(need(hour * 60, day=day), section, weeks=22)
        return {export: len(json.dumps(call(export, **arguments))) for export, arguments in queries.items()}

    few, many = sizes_after_booking(31), sizes_after_booking(200)
    return [
        f"{export} grew from {few[export]} to {many[export]} bytes"
        for export in queries
        if many[export] > 1.1 * few[export]
    ]


with running():
    ids = draw_four_by_four()
    problems = too_slow_on_crowded_days(ids) + too_slow_on_long_requests(ids) + replies_that_keep_growing(ids)
    assert not problems, "\n".join(problems)
