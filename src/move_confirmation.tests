// What becomes of a term's confirmation when its weeks change under it.
import calls { Seen }
import test_server { every_time }
import test_tabs { BrowserTab, css }
import server/scenarios { TestClient, wait }
import ../share/reservation { Reservation, reserve }
import ../share/slot { hours }
import ./account { joined }
import ./bookings { booking }
import ./main { play }
import ./sample { keeper_of_sample }

with scenarios, test_tabs

// Ann has Yoga on 2, 9 and 16 March. Her tab is about to move one of those with its later weeks.
data Mover { ann: TestClient, ids: List<Text>, tab: BrowserTab }

fn yoga_on(day: Int) -> Reservation {
  reserve("studio", :quiet, hours(10, 11, day: day), people: 18)
}

fn about_to_move(week: Int, date: Str) -> Mover {
  (_, ann) = (keeper_of_sample(), joined("ann"))
  ids = ann.send(booking("Yoga", yoga_on(2), weeks: 3))
  tab = ann.open_tab("/bookings/{ids[week]}/move")
  tab.click("Also move its {(2 - week).with_noun("later week", "later weeks")}")
  tab.type("Date", date)
  Mover { ann, ids, tab }
}

fn Mover.move_elsewhere(self, week: Int, to: Reservation) {
  was = @ann.send(Server.bookings.show(@ids[week])).entry.reservation
  @ann.send(Server.bookings.move(@ids[week], Seen.of(was), to))
}

fn Mover.days(self) -> List<Int> {
  @ids.map(id => @ann.send(Server.bookings.show(id)).entry.reservation.slot.date.day)
}

fn Mover.listed(self) -> List<Text> { @tab.texts(css("dialog .weeks b")) }

fn Mover.warnings(self) -> List<Text> { @tab.texts(css("main .alert")) }

fn closed_message(dates: Str) -> Text {
  "The confirmation was closed because the dates have changed. They're now {dates}. To move them again, choose a room."
}

test "a confirmation closes once its own move is seen, though the replies were lost" {
  set_time_limit(2m)
  play(() => {
    mover = about_to_move(0, "2027-03-03")
    mover.tab.click("Wed 3 Mar instead of Tue 2 Mar")
    mover.tab.click("Choose Studio")
    mover.tab.set_network(:lost_reply(every_time))
    mover.tab.click("Move them")
    wait(each(2m, 40m))
    mover.tab.set_network(:ok)
    wait(1m)
    expect mover.listed().is_empty() and mover.days() == [2, 10, 17]
    expect mover.warnings() == [closed_message("Tue 2 Mar, Wed 10 Mar and Wed 17 Mar")]
  })
}

test "a confirmation closes when another tab moves one of its weeks to another day" {
  play(() => {
    mover = about_to_move(0, "2027-03-03")
    mover.tab.click("Choose Studio")
    expect mover.listed() == ["Wed 3 Mar", "Wed 10 Mar", "Wed 17 Mar"]
    mover.move_elsewhere(1, yoga_on(12))
    wait(5s)
    expect mover.listed().is_empty() and mover.days() == [2, 12, 16]
    expect mover.warnings() == [closed_message("Tue 2 Mar, Fri 12 Mar and Tue 16 Mar")]

    mover.tab.click("Choose Studio")
    expect mover.listed() == ["Wed 3 Mar", "Sat 13 Mar", "Wed 17 Mar"]
    expect mover.warnings().is_empty()
  })
}

// ## Any mix of presses and changes

type WeekNumber = Int where 0 <= it <= 2
type Day = Int where 2 <= it <= 16
type Step = elsewhere(WeekNumber, Day) | catch_up | press | press_and_lose_replies
type Steps = List<Step> where it.size <= 8

// Each week has its own afternoon hour elsewhere, so that no move there is refused.
fn Mover.take_step(self, step: Step) {
  match step {
    :elsewhere(week, day) => {
      @move_elsewhere(week, Reservation {
        ..yoga_on(day),
        slot: hours(13 + week, 14 + week, day: day),
      })
    }
    :catch_up => wait(5s)
    :press | :press_and_lose_replies => {
      if @listed().is_empty() { return }
      if step is :press_and_lose_replies {
        @tab.set_network(:lost_reply(every_time), optional: true)
      }

      @tab.click("Move them")
      wait(1m)
      @tab.set_network(:ok)
    }
  }
}

test "a confirmation moves a week at most once, and only to the date that it first showed" (
  begins_with_second: Bool,
  to: Day,
  keeps_first: Bool,
  steps: Steps,
) {
  set_time_limit(2m)
  play(() => {
    first = if begins_with_second { 1 } else { 0 }
    mover = about_to_move(first, "2027-03-{to.zero_pad(2)}")
    if keeps_first { mover.tab.click(css(".ticks label:first-of-type")) }
    mover.tab.click("Choose West")
    first_listed = mover.listed()

    // The day that each week may still be moved to.
    var allowed = List<Int?>.filled_by(3, week => if week >= first {
      some(to + 7 * (week - first))
    } else {
      none
    })

    for step in steps {
      before = mover.days()
      mover.take_step(step)
      expect mover.listed().all(it => first_listed.has(it))
      if step is :elsewhere(_, _) { continue }
      for week, day in mover.days() {
        if day == before[week] { continue }
        expect allowed[week] == day
        allowed[week] = none
      }
    }
  })
}
