// What becomes of a term's confirmation when its weeks change under it.
import calls { Seen }
import test_server { every_time }
import test_tabs { BrowserTab, css }
import server/scenarios { TestClient, becomes_true, wait }
import ../share/reservation { Reservation, reserve }
import ../share/slot { hours }
import ./account { joined }
import ./bookings
import ./helpers { booking, keeper_of_sample }
import ./main { play }

with scenarios, test_tabs

// Ann has Yoga on 2, 9 and 16 March. Her tab is about to move one of those with its later weeks.
data Mover { ann: TestClient, ids: List<Text>, tab: BrowserTab }

fn yoga_on(day: Int) -> Reservation {
  reserve("studio", :quiet, hours(10, 11, day: day), people: 18)
}

fn about_to_move(week: Int, date: Str) -> Mover {
  (_, ann) = (keeper_of_sample(), joined("ann"))
  ids = ann.send(booking("Yoga", yoga_on(2), weeks: 3))
  tab = ann.open_tab("/bookings/{ids[week]}/move")
  tab.click("Also move its {(2 - week).with_noun("later week", "later weeks")}")
  tab.type("Date", date)
  Mover { ann, ids, tab }
}

fn Mover.move_elsewhere(self, week: Int, to: Reservation) {
  was = @ann.send(Server.bookings.show(@ids[week])).entry.reservation
  @ann.send(Server.bookings.move(@ids[week], Seen.of(was), to))
}

fn Mover.days(self) -> List<Int> {
  @ids.map(id => @ann.send(Server.bookings.show(id)).entry.reservation.slot.date.day)
}

fn Mover.listed(self) -> List<Text> { @tab.texts(css("dialog .weeks b")) }

fn Mover.warnings(self) -> List<Text> { @tab.texts(css("main .alert")) }

fn closed_message(dates: Str) -> Text {
  "The confirmation was closed because the dates have changed. They're now {dates}. To move them again, choose a room."
}

test "a confirmation closes once its own move is seen, though the replies were lost" {
  set_time_limit(2m)
  play(() => {
    mover = about_to_move(0, "2027-03-03")
    mover.tab.click("Wed 3 Mar instead of Tue 2 Mar")
    mover.tab.click("Choose Studio")
    mover.tab.set_network(:lost_reply(every_time))
    mover.tab.click("Move them")
    wait(each(2m, 40m))
    mover.tab.set_network(:ok)
    wait(1m)
    expect mover.listed().is_empty() and mover.days() == [2, 10, 17]
    expect mover.warnings() == [closed_message("Tue 2 Mar, Wed 10 Mar and Wed 17 Mar")]
  })
}

test "a confirmation closes when another tab moves one of its weeks to another day" {
  play(() => {
    mover = about_to_move(0, "2027-03-03")
    mover.tab.click("Choose Studio")
    expect mover.listed() == ["Wed 3 Mar", "Wed 10 Mar", "Wed 17 Mar"]
    mover.move_elsewhere(1, yoga_on(12))
    wait(5s)
    expect mover.listed().is_empty() and mover.days() == [2, 12, 16]
    expect mover.warnings() == [closed_message("Tue 2 Mar, Fri 12 Mar and Tue 16 Mar")]

    mover.tab.click("Choose Studio")
    expect mover.listed() == ["Wed 3 Mar", "Sat 13 Mar", "Wed 17 Mar"]
    expect mover.warnings().is_empty()
  })
}

test "on a phone, the message is in sight once the confirmation has closed" {
  set_time_limit(2m)
  play(() => {
    mover = about_to_move(0, "2027-03-03")
    mover.tab.resize(390, 800)
    mover.tab.click("Choose East")
    mover.move_elsewhere(1, yoga_on(12))
    wait(5s)
    message = mover.tab.bounding_box(css("main .alert"))
    expect 0.0 <= message.y and message.y + message.height <= 800.0
  })
}

test "a confirmation closes when a week leaves the later ones or joins them, and stays closed" {
  play(() => {
    mover = about_to_move(1, "2027-03-10")
    mover.tab.click("Choose Studio")
    (week, day, dates) =
      each((2, 5, "Fri 5 Mar and Tue 9 Mar"), (0, 12, "Tue 9 Mar, Fri 12 Mar and Tue 16 Mar"))
    mover.move_elsewhere(week, yoga_on(day))
    wait(5s)
    expect mover.listed().is_empty() and mover.warnings() == [closed_message(dates)]

    mover.move_elsewhere(week, yoga_on(2 + 7 * week))
    wait(5s)
    expect mover.listed().is_empty()
  })
}

test "a confirmation stays open if a week changes just its room, or an earlier one moves" {
  play(() => {
    mover = about_to_move(1, "2027-03-10")
    mover.tab.click("Choose Studio")
    mover.move_elsewhere(0, yoga_on(4))
    mover.move_elsewhere(2, Reservation { ..yoga_on(16), room: ["west"] })
    wait(5s)
    mover.tab.click("Move them")
    expect mover.days() == [4, 9, 16] and mover.tab.count(css(".form-error")) == 1
    mover.tab.click("Move them")
    expect mover.days() == [4, 10, 17]
  })
}

test "a move whose reply arrives, however late, never shows the warning" {
  play(() => {
    mover = about_to_move(0, "2027-03-03")
    tab = mover.tab
    tab.click("Wed 3 Mar instead of Tue 2 Mar")
    tab.click("Choose Studio")
    tab.set_network(each(:ok, :late_reply(1s), :lost_reply(3)))
    always(
      () => mover.warnings().is_empty(),
      () => {
        tab.click("Move them")
        expect becomes_true(30s, () => tab.is_visible("You've moved 2 of 3 dates."))
      },
    )
    expect tab.address() == "/bookings/{mover.ids[0]}" and mover.days() == [2, 10, 17]
  })
}

// ## Any mix of presses and changes

type WeekNumber = Int where 0 <= it <= 2
type Day = Int where 2 <= it <= 16
type Step = elsewhere(WeekNumber, Day) | catch_up | press | press_and_lose_replies
type Steps = List<Step> where it.size <= 8

// Each week has its own afternoon hour elsewhere, so that no move there is refused.
fn Mover.take_step(self, step: Step) {
  match step {
    :elsewhere(week, day) => {
      @move_elsewhere(week, Reservation {
        ..yoga_on(day),
        slot: hours(13 + week, 14 + week, day: day),
      })
    }
    :catch_up => wait(5s)
    :press | :press_and_lose_replies => {
      if @listed().is_empty() { return }
      if step is :press_and_lose_replies {
        @tab.set_network(:lost_reply(every_time), optional: true)
      }

      @tab.click("Move them")
      wait(1m)
      @tab.set_network(:ok)
    }
  }
}

test "a confirmation moves a week at most once, and only to the date that it first showed" (
  begins_with_second: Bool,
  to: Day,
  keeps_first: Bool,
  steps: Steps,
) {
  set_time_limit(2m)
  play(() => {
    first = if begins_with_second { 1 } else { 0 }
    mover = about_to_move(first, "2027-03-{to.zero_pad(2)}")
    if keeps_first { mover.tab.click(css(".ticks label:first-of-type")) }
    mover.tab.click("Choose West")
    first_listed = mover.listed()

    // The day that each week may still be moved to.
    var allowed = List<Int?>.filled_by(3, week => if week >= first {
      some(to + 7 * (week - first))
    } else {
      none
    })

    for step in steps {
      before = mover.days()
      mover.take_step(step)
      expect mover.listed().all(it => first_listed.has(it))
      if step is :elsewhere(_, _) { continue }
      for week, day in mover.days() {
        if day == before[week] { continue }
        expect allowed[week] == day
        allowed[week] = none
      }
    }
  })
}
