// What becomes of a term's confirmation when its weeks change under it.
import test_server { every_time }
import test_tabs { BrowserTab, css }
import server/scenarios { becomes_true, wait }
import ../share/reservation { Reservation }
import ./bookings
import ./helpers { Cast, yoga, yoga_term }
import ./main { play }

with scenarios, test_tabs

// The day in March that each of Ann's weeks is now on. They begin on 2, 9 and 16.
fn Cast.days(self) -> List<Int> {
  @ids.map(id => @ann.send(Server.bookings.show(id)).entry.reservation.slot.date.day)
}

fn listed(tab: BrowserTab) -> List<Text> { tab.texts(css("dialog .weeks b")) }

fn warnings(tab: BrowserTab) -> List<Text> { tab.texts(css("main .alert")) }

fn closed_message(dates: Str) -> Text {
  "The confirmation was closed because the dates have changed. They're now {dates}. To move them again, choose a room."
}

test "a confirmation closes once its own move is seen, though the replies were lost" {
  set_time_limit(2m)
  play(() => {
    cast = yoga_term(3)
    tab = cast.open_mover(0, "2027-03-03")
    tab.click("Wed 3 Mar instead of Tue 2 Mar")
    tab.click("Choose Studio")
    tab.set_network(:lost_reply(every_time))
    tab.click("Move them")
    wait(each(2m, 40m))
    tab.set_network(:ok)
    wait(1m)
    expect listed(tab).is_empty() and cast.days() == [2, 10, 17]
    expect warnings(tab) == [closed_message("Tue 2 Mar, Wed 10 Mar and Wed 17 Mar")]
  })
}

test "a confirmation closes when another tab moves one of its weeks to another day" {
  play(() => {
    cast = yoga_term(3)
    tab = cast.open_mover(0, "2027-03-03")
    tab.click("Choose Studio")
    expect listed(tab) == ["Wed 3 Mar", "Wed 10 Mar", "Wed 17 Mar"]
    cast.move_alone(1, yoga(day: 12))
    wait(5s)
    expect listed(tab).is_empty() and cast.days() == [2, 12, 16]
    expect warnings(tab) == [closed_message("Tue 2 Mar, Fri 12 Mar and Tue 16 Mar")]

    tab.click("Choose Studio")
    expect listed(tab) == ["Wed 3 Mar", "Sat 13 Mar", "Wed 17 Mar"]
    expect warnings(tab).is_empty()
  })
}

test "on a phone, the message is in sight once the confirmation has closed" {
  set_time_limit(2m)
  play(() => {
    cast = yoga_term(3)
    tab = cast.open_mover(0, "2027-03-03")
    tab.resize(390, 800)
    tab.click("Choose East")
    cast.move_alone(1, yoga(day: 12))
    wait(5s)
    message = tab.bounding_box(css("main .alert"))
    expect 0.0 <= message.y and message.y + message.height <= 800.0
  })
}

test "a confirmation closes when a week leaves the later ones or joins them, and stays closed" {
  play(() => {
    cast = yoga_term(3)
    tab = cast.open_mover(1, "2027-03-10")
    tab.click("Choose Studio")
    (week, day, dates) =
      each((2, 5, "Fri 5 Mar and Tue 9 Mar"), (0, 12, "Tue 9 Mar, Fri 12 Mar and Tue 16 Mar"))
    cast.move_alone(week, yoga(day: day))
    wait(5s)
    expect listed(tab).is_empty() and warnings(tab) == [closed_message(dates)]

    cast.move_alone(week, yoga(day: 2 + 7 * week))
    wait(5s)
    expect listed(tab).is_empty()
  })
}

test "a confirmation stays open if a week changes just its room, or an earlier one moves" {
  play(() => {
    cast = yoga_term(3)
    tab = cast.open_mover(1, "2027-03-10")
    tab.click("Choose Studio")
    cast.move_alone(0, yoga(day: 4))
    cast.move_alone(2, Reservation { ..yoga(day: 16), room: ["west"] })
    wait(5s)
    tab.click("Move them")
    expect cast.days() == [4, 9, 16] and tab.count(css(".form-error")) == 1
    tab.click("Move them")
    expect cast.days() == [4, 10, 17]
  })
}

test "a move whose reply arrives, however late, never shows the warning" {
  play(() => {
    cast = yoga_term(3)
    tab = cast.open_mover(0, "2027-03-03")
    tab.click("Wed 3 Mar instead of Tue 2 Mar")
    tab.click("Choose Studio")
    tab.set_network(each(:ok, :late_reply(1s), :lost_reply(3)))
    always(
      () => warnings(tab).is_empty(),
      () => {
        tab.click("Move them")
        expect becomes_true(30s, () => tab.is_visible("You've moved 2 of 3 dates."))
      },
    )
    expect tab.address() == "/bookings/{cast.ids[0]}" and cast.days() == [2, 10, 17]
  })
}

// ## Any mix of presses and changes

type WeekNumber = Int where 0 <= it <= 2
type Day = Int where 2 <= it <= 16
type Step = elsewhere(WeekNumber, Day) | catch_up | press | press_and_lose_replies
type Steps = List<Step> where it.size <= 8

// Each week has its own afternoon hour elsewhere, so that no move there is refused.
fn take_step(cast: Cast, tab: BrowserTab, step: Step) {
  match step {
    :elsewhere(week, day) => cast.move_alone(week, yoga(day: day, hour: 13 + week))
    :catch_up => wait(5s)
    :press | :press_and_lose_replies => {
      if listed(tab).is_empty() { return }
      if step is :press_and_lose_replies {
        tab.set_network(:lost_reply(every_time), optional: true)
      }

      tab.click("Move them")
      wait(1m)
      tab.set_network(:ok)
    }
  }
}

test "a confirmation moves a week at most once, and only to the date that it first showed" (
  begins_with_second: Bool,
  to: Day,
  keeps_first: Bool,
  steps: Steps,
) {
  set_time_limit(2m)
  play(() => {
    first = if begins_with_second { 1 } else { 0 }
    cast = yoga_term(3)
    tab = cast.open_mover(first, "2027-03-{to.zero_pad(2)}")
    if keeps_first { tab.click(css(".ticks label:first-of-type")) }
    tab.click("Choose West")
    first_listed = listed(tab)

    // The day that each week may still be moved to.
    var allowed = List<Int?>.filled_by(3, week => if week >= first {
      some(to + 7 * (week - first))
    } else {
      none
    })

    for step in steps {
      before = cast.days()
      take_step(cast, tab, step)
      expect listed(tab).all(it => first_listed.has(it))
      if step is :elsewhere(_, _) { continue }
      for week, day in cast.days() {
        if day == before[week] { continue }
        expect allowed[week] == day
        allowed[week] = none
      }
    }
  })
}
