#!/usr/bin/env python3
"""Searches for, books and moves 26 weeks in a busy hall of 16 sections, each within a second.

The sections are laid like bricks, and every wall folds, so that there are a great many rooms.
"""
import time

from hall_server import book, call, need, running, weekly

NOON = 12 * 60


def draw_brickwork():
    for i in range(16):
        area = {"column": i % 4 * 2 + i // 4 % 2 + 1, "row": i // 4 + 1, "width": 2, "depth": 1}
        call("floor/add_section", details={"name": f"Bay {i}", "capacity": 10, "area": area})
    sections = call("floor/current")["sections"]
    for i, one in enumerate(sections):
        for other in sections[:i]:
            down, across = (abs(one["area"][it] - other["area"][it]) for it in ("row", "column"))
            if (down, across) in [(0, 2), (1, 1)]:
                call("floor/set_wall", one=one["id"], other=other["id"], folds=True)
    return [section["id"] for section in sections]


def within_a_second(export, tries=1, **arguments):
    """A query gets several tries, since the machine may be busy with something else."""
    times = []
    for _ in range(tries):
        began = time.monotonic()
        result = call(export, **arguments)
        times.append(time.monotonic() - began)
    print(f"{export} took {min(times):.2f} s")
    assert min(times) < 1
    return result


def choose(search, is_move=False):
    """Takes the first offer, and checks it as the confirmation does. Returns each week's room."""
    offer = within_a_second("offers/find", 5, search=search)["rooms"][0]
    picks = [offer["room"] if week in offer["free"] else None for week in search["weeks"]]
    checked = within_a_second("confirming/check", 5, search=search, chosen=offer["room"], picks=picks)

    # A date that's missed gets the rooms that a search for that day alone does, of very many.
    if not is_move:
        at = picks.index(None)
        alone = call("offers/find", search={**search, "weeks": [search["weeks"][at]]})
        assert checked["weeks"][at]["free_rooms"] == [it["room"] for it in alone["rooms"]]
    return picks


with running():
    ids = draw_brickwork()
    for start in range(8 * 60, 22 * 60, 15):
        if not NOON <= start < NOON + 60:
            for section in ids:
                book(need(start, minutes=15), section)
    for week, section in enumerate(ids):
        book(need(NOON, day=7 * week), section, weeks=1)

    for people in (10, 60, 120):
        choose(weekly(need(NOON, people)))
    wanted = need(NOON, 90)
    picks = [pick or [it for it in ids if it != ids[week]] for week, pick in enumerate(choose(weekly(wanted)))]
    booked = within_a_second("bookings/book", need=wanted, rooms=picks, details={"title": "Dance"})
    assert len(booked) == 26

    # Each week then has to wait for the next to make way.
    wanted = need(NOON, 90, day=7)
    search = weekly(wanted)
    for week, booking_id in zip(search["weeks"], booked):
        week["id"] = booking_id
    choose(search, is_move=True)
    picks = [[it for it in ids if it not in ids[week : week + 1]] for week in range(1, 27)]
    seen = call("bookings/show", id=booked[0])["weeks"]
    within_a_second("later_weeks/move", id=booked[0], seen=seen, need=wanted, rooms=picks)
    moved = call("bookings/show", id=booked[0])["weeks"]
    assert [it["entry"]["reservation"]["slot"]["date"] for it in moved] == [it["date"] for it in search["weeks"]]
