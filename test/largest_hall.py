#!/usr/bin/env python3
"""Fills the largest hall that's allowed, on the built server, and makes its hardest calls."""
from hall_server import book, book_now, call, draw_four_by_four, need, running, timed, weekly

with running():
    ids = draw_four_by_four()
    for hour in (8, 9, 10, 11):
        for section in ids:
            book(need(hour * 60), section)

    for people in (90, 160):
        offers = timed("offers/find", search=weekly(need(14 * 60, people)))
        assert {len(offer["room"]) for offer in offers["rooms"]} == {people // 10}
    offers = timed("offers/find", search=weekly(need(9 * 60, 160)))
    assert [slot["start"] for slot in offers["other_times"]] == [12 * 60]
    timed("floor/set_wall", one=ids[0], other=ids[1], folds=False)
    assert len(timed("bookings/upcoming")["rows"]) == 4 * 16 * 26

    # Every quarter hour that's left goes to a group of its own.
    for start in range(12 * 60, 22 * 60, 15):
        for section in ids:
            book(need(start, minutes=15), section)
    timed("floor/set_wall", one=ids[0], other=ids[1], folds=True)

    # More days fill up, and each booking has the longest note that it can.
    for day in [*range(1, 7), *range(182, 189)]:
        for hour in range(8, 22):
            for section in ids:
                book(need(hour * 60, day=day), section, note="\x01" * 500)
    part = timed("bookings/upcoming")
    listed = [row["entry"]["id"] for row in part["rows"]]
    while part.get("more_from"):
        part = call("bookings/upcoming", first_day=part["more_from"])
        listed += [row["entry"]["id"] for row in part["rows"]]
    assert len(listed) == len(set(listed)) == (4 + 40 + 13 * 14) * 16 * 26

    # The longest series is shown, and all its weeks get the longest title and note.
    shown = timed("bookings/show", id=listed[0])
    assert [week["id"] for week in shown["series"]] == [week["entry"]["id"] for week in shown["weeks"]]
    change = {"was": shown["details"], "now": {"title": "\x02" * 60, "note": "\x02" * 500}}
    timed("later_weeks/describe", id=listed[0], seen=shown["weeks"], change=change)
    assert [week["note"] for week in call("bookings/show", id=listed[0])["weeks"]] == ["\x02" * 500] * 26

    # The whole hall stays longer, up to where the day's other bookings begin.
    own_id = book_now(ids)
    slot = call("bookings/show", id=own_id)["entry"]["reservation"]["slot"]
    for start in range(slot["end"] + 30, 22 * 60, 15):
        for section in ids:
            book({**need(start), "slot": {**slot, "start": start, "end": start + 15}}, section, weeks=1)
    for minutes in (15, 30):
        seen = call("bookings/show", id=own_id)["entry"]["reservation"]
        assert timed("bookings/stay_longer", id=own_id, seen=seen) == slot["end"] + minutes
