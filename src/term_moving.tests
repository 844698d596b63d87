// Moving a booking with its later weeks, by calls. move_screen.tests goes through the page.
import calls { ExportCall }
import tasks
import server/scenarios { wait }
import ../share/reservation { Reservation, reserve }
import ../share/rooms { Room, room_of }
import ../share/slot { hours }
import ../share/term { WeeklyRooms }
import ./bookings { Details }
import ./helpers { Cast, booking, diary, refusal, seen_weeks, yoga, yoga_term }
import ./later_weeks
import ./main { play }

with scenarios

// The call that moves a week and its later ones, as Ann now sees them. One whose room is "" stays.
fn Cast.moving_term(self, week: Int, to: Reservation, names: [Str]) -> ExportCall<()> {
  chosen: List<Room?> = names.map(it => if it.is_empty() { none } else { some(room_of(it)) })
  Server.later_weeks.move(@ids[week], seen_weeks(@ann, @ids[week]), to.need(), chosen)
}

test "weeks that move keep their titles, notes and series, and one with no room stays as it is" {
  play(() => {
    cast = yoga_term(5)
    cast.describe_alone(2, Details { title: "Pilates", note: "Bring mats" })
    _ = cast.ann.send(booking("Tea", reserve("west", slot: hours(10, 11, day: 16))))
    before = cast.descriptions()
    bigger = reserve("", :loud, hours(14, 16, day: 10), people: 45)
    seen = seen_weeks(cast.ann, cast.ids[1])
    chosen: WeeklyRooms = [["east"], ["garden", "studio"], none, ["east"]]
    cast.ann.send(Server.later_weeks.move(cast.ids[1], seen, bigger.need(), chosen))

    expect seen_weeks(cast.ann, cast.ids[0]).value.map(it => it.entry.reservation) == [
      yoga(),
      reserve("east", :loud, hours(14, 16, day: 10), people: 45),
      reserve("garden studio", :loud, hours(14, 16, day: 17), people: 45),
      yoga(day: 23),
      reserve("east", :loud, hours(14, 16, day: 31), people: 45),
    ]
    expect cast.descriptions().sorted() == before.sorted()
    expect diary(cast.ann).has("Tue 16 Mar, 10:00–11:00 in West")
  })
}

test "a week may take the place that another leaves, but not that of one which stays" {
  play(() => {
    (cast, a_week_on) = (yoga_term(5), yoga(day: 9))
    before = diary(cast.ann)
    expect refusal(cast.ann, cast.moving_term(0, a_week_on, [
      "studio", "studio", "", "studio", "studio",
    ])) == "“Yoga” already has Studio on Tue 16 Mar, 10:00–11:00."
    expect diary(cast.ann) == before

    cast.ann.send(cast.moving_term(0, a_week_on, ["studio"; 5]))
    expect diary(cast.ann) == before[1..] + [Text("Tue 6 Apr, 10:00–11:00 in Studio")]
    cast.ann.send(cast.moving_term(0, yoga(), ["studio"; 5]))
    expect diary(cast.ann) == before
  })
}

test "two weeks that land on one date can't share a room" {
  play(() => {
    (cast, evening) = (yoga_term(5), yoga(day: 9, hour: 18))
    cast.move_alone(2, yoga(day: 23, hour: 14))
    before = diary(cast.ann)
    expect refusal(cast.ann, cast.moving_term(1, evening, ["studio"; 4]))
      == "“Yoga” already has Studio on Tue 23 Mar, 18:00–19:00."
    expect diary(cast.ann) == before

    (one, other) = each(("garden", "studio"), ("studio", "garden"))
    cast.ann.send(cast.moving_term(1, evening, ["studio", one, other, "studio"]))
    expect diary(cast.ann).count(it => it.contains("18:00–19:00")) == 4
  })
}

test "moving later weeks needs their leader, a fresh screen and a booking that hasn't begun" {
  play(() => {
    (cast, later) = (yoga_term(5), yoga(day: 10, hour: 14))
    before = diary(cast.ann)
    moving = cast.moving_term(1, later, ["studio", "studio", "", "studio"])
    for other in [cast.bo, cast.keeper] {
      expect refusal(other, moving) == "Only its leader can change that booking."
    }

    expect refusal(cast.ann, cast.moving_term(1, later, [""; 4]))
      == "Give at least one date a room."
    expect refusal(cast.ann, cast.moving_term(1, later, ["studio"; 5]))
      == "Those rooms don't fit its weeks."
    expect refusal(cast.ann, cast.moving_term(1, yoga(day: 1, hour: 8), ["studio"; 4]))
      == "Mon 1 Mar can't be booked. That time has already passed."

    cast.describe_alone(3, Details { title: "Yoga", note: "Bring mats" })
    expect cast.ann.send(moving) fails e and e.code == "changed_elsewhere"
    wait(25h + 15m)
    expect refusal(cast.ann, cast.moving_term(0, later, [
      "", "studio", "studio", "studio", "studio",
    ])) == "That booking has already begun."
    expect diary(cast.ann) == before
  })
}

test "a term's move is saved once and whole, even if the server crashes or its disk fails" {
  set_time_limit(2m)
  play(() => {
    cast = yoga_term(5)
    before = diary(cast.ann)
    moving = cast.moving_term(3, yoga(day: 30), ["studio", "garden"])
    _ = simulate(() => cast.ann.post_call(moving))
    moved: List<Text> = ["Tue 30 Mar, 10:00–11:00 in Studio", "Tue 6 Apr, 10:00–11:00 in Garden"]
    after = diary(cast.ann)
    expect after == before or after == before[..3] + moved
  })
}

test "of a term's move and a booking that race for one date, just one is saved, and whole" {
  set_time_limit(2m)
  play(() => {
    cast = yoga_term(5)
    moving = cast.moving_term(1, yoga(day: 10, hour: 14), ["studio"; 4])
    band = booking("Band", reserve("east", :loud, hours(14, 16, day: 24)))
    (move_reply, band_reply) = simulate(
      only: [],
      () => tasks.all(() => cast.ann.post_call(moving), () => cast.bo.post_call(band)),
    )
    moved = diary(cast.ann).count(it => it.contains("14:00–15:00"))
    expect (move_reply.status() == 200, band_reply.status() == 200, moved) is (true, false, 4)
      | (false, true, 0)
  })
}
