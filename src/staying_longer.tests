// Staying 15 minutes longer.
import calls { ExportCall, Seen }
import tasks
import server/scenarios { TestClient, kill, move_clock, start }
import ../share/clock { Minute }
import ../share/hall_settings { Settings }
import ../share/reservation { Reservation, reserve }
import ../share/slot { Slot, hours }
import ./account { joined }
import ./bookings { booking, refusal }
import ./canceling { cancellation }
import ./hall { changing_to }
import ./main { play }
import ./sample { keeper_of_sample }
import ./term_booking { diary }

with scenarios

// `ids` are those of Yoga, which Ann has in Studio from 10:00 to 11:00 on 1, 8 and 15 March.
data Cast { keeper: TestClient, ann: TestClient, bo: TestClient, ids: List<Text> }

// It's 09:00 on the first of those days.
fn yoga_term() -> Cast {
  (keeper, ann, bo) = (keeper_of_sample(), joined("ann"), joined("bo"))
  ids = ann.send(booking("Yoga", yoga_until(660), weeks: 3, note: "Bring mats"))
  Cast { keeper, ann, bo, ids }
}

fn yoga_until(end: Minute) -> Reservation {
  reserve("studio", :quiet, Slot { ..hours(10, 11, day: 1), end }, people: 18)
}

// The call that a press makes, for a booking as this person now sees it.
fn staying(person: TestClient, id: Str) -> ExportCall<Minute> {
  Server.bookings.stay_longer(id, Seen.of(person.send(Server.bookings.show(id)).entry.reservation))
}

// Expects all three weeks of Yoga, with the first ending at `end`.
fn Cast.expect_end(self, end: Str) {
  expect diary(@ann) == [
    "Mon 1 Mar, 10:00–{end} in Studio",
    "Mon 8 Mar, 10:00–11:00 in Studio",
    "Mon 15 Mar, 10:00–11:00 in Studio",
  ]
}

test "staying changes a booking's end and nothing else, and that outlasts a restart" {
  play(() => {
    cast = yoga_term()
    move_clock(each(1h, 1h + 59m))
    var expected = cast.ann.send(Server.bookings.show(cast.ids[0]))
    expect cast.ann.send(staying(cast.ann, cast.ids[0])) == 675
    expected.entry.reservation = yoga_until(675)
    expected.weeks[0].entry.reservation = yoga_until(675)
    expect cast.ann.send(Server.bookings.show(cast.ids[0])) == expected

    kill()
    start([])
    expect cast.bo.send(Server.bookings.show(cast.ids[0])).entry.reservation == yoga_until(675)
  })
}

test "only its leader can stay, and only while the booking is under way" {
  play(() => {
    cast = yoga_term()
    (ann, id) = (cast.ann, cast.ids[0])
    before = ann.send(Server.bookings.show(id)).weeks
    move_clock(59m)
    expect refusal(ann, staying(ann, id)) == "That booking hasn't begun yet."

    move_clock(31m)
    expect refusal(ann, staying(ann, cast.ids[1])) == "That booking hasn't begun yet."
    for other in [cast.bo, cast.keeper] {
      expect refusal(other, staying(other, id)) == "Only its leader can change that booking."
    }

    move_clock(30m)
    expect refusal(ann, staying(ann, id)) == "That booking has already ended."
    expect ann.send(Server.bookings.show(id)).weeks == before
  })
}

test "a booking that's made longer can still be moved in its first quarter hour, and not after" {
  play(() => {
    cast = yoga_term()
    (ann, id) = (cast.ann, cast.ids[0])
    move_clock(1h + 14m)
    _ = ann.send(staying(ann, id))
    ann.send(Server.bookings.move(id, Seen.of(yoga_until(675)), yoga_until(660)))
    move_clock(1m)
    expect refusal(ann, Server.bookings.move(id, Seen.of(yoga_until(660)), yoga_until(675)))
      == "That booking has already begun."
  })
}

test "nobody stays into another's booking, or beside a group that they'd clash with" {
  play(() => {
    cast = yoga_term()
    (ann, id, next) = (cast.ann, cast.ids[0], Slot { ..hours(11, 12, day: 1), start: 675 })
    (wanted, why) = each(
      (
        reserve("garden studio", slot: next),
        "already has Garden + Studio on Mon 1 Mar, 11:15–12:00.",
      ),
      (
        reserve("east", :loud, next),
        "is loud, and already has East on Mon 1 Mar, 11:15–12:00, with only a folding wall between.",
      ),
    )
    band_id = cast.bo.send(booking("Band", wanted))[0]
    _ = cast.bo.send(booking("Drums", reserve("west", :loud, hours(11, 12, day: 1))))
    move_clock(90m)
    _ = ann.send(staying(ann, id))
    expect refusal(ann, staying(ann, id)) == "“Band” {why}"
    cast.expect_end("11:15")

    cast.bo.send(cancellation(cast.bo, band_id))
    _ = ann.send(staying(ann, id))
    expect refusal(cast.bo, booking("Band", wanted)).contains("on Mon 1 Mar, 10:00–11:30")
  })
}

test "in a hall that's open until midnight, a booking never runs into the next day" {
  play(() => {
    (keeper, ann) = (keeper_of_sample(), joined("ann"))
    _ = keeper.send(changing_to(Settings { closes: 1440 }))
    id = ann.send(booking("Party", reserve("east", slot: Slot {
      ..hours(23, 24, day: 1),
      end: 1425,
    })))[0]

    move_clock(14h)
    expect ann.send(staying(ann, id)) == 1440
    expect refusal(ann, staying(ann, id)) == "The hall closes at 24:00."
    expect diary(ann) == ["Mon 1 Mar, 23:00–24:00 in East"]
  })
}

test "two presses on screens that show the same end add one quarter hour" {
  set_time_limit(2m)
  play(() => {
    cast = yoga_term()
    move_clock(90m)
    press = staying(cast.ann, cast.ids[0])
    replies = simulate(only: [], () => tasks.map_index(2, _ => cast.ann.post_call(press)))
    expect replies.count(reply => reply.status() == 200) == 1
    expect cast.ann.send(press) fails e and e.code == "changed_elsewhere"
    cast.expect_end("11:15")
  })
}

test "of a press and a booking that race for one quarter hour, just one stands" {
  set_time_limit(2m)
  play(() => {
    cast = yoga_term()
    move_clock(90m)
    press = staying(cast.ann, cast.ids[0])
    band = booking("Band", reserve("east", :loud, hours(11, 12, day: 1)))
    (press_reply, band_reply) = simulate(
      only: [],
      () => tasks.all(() => cast.ann.post_call(press), () => cast.bo.post_call(band)),
    )
    has_stayed = press_reply.status() == 200
    expect (band_reply.status() == 200) != has_stayed
    cast.expect_end(if has_stayed { "11:15" } else { "11:00" })
  })
}

test "a press that's sent again adds one quarter hour, even if the server crashes or its disk fails" {
  set_time_limit(2m)
  play(() => {
    cast = yoga_term()
    move_clock(90m)
    press = staying(cast.ann, cast.ids[0])
    ann = cast.ann.with_header("idempotency-key", "first-press")
    _ = simulate(() => ann.post_call(press))
    expect ann.send(press) == 675
    cast.expect_end("11:15")
  })
}
