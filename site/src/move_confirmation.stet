// When the confirmation for moving a term is open. Its new dates are worked out from the weeks'
// own, so it holds only while those are as it found them. Otherwise a week could be moved twice.
import time { Date }
import ../../share/term { Week }
import ../../src/bookings { Shown }

// It's `outdated` once it has had to close by itself, even if the dates change back.
type Stage = closed | open | outdated

pub helper move_confirmation(shown: Shown) {
  var stage = Stage.closed
  var found = List<Week>()
  live as_they_are = weeks_concerned(shown, @found)
  live must_close = @stage is :open and not @as_they_are.all(week => @found.has(week))

  pub live is_open = @stage is :open and not @must_close

  // If it has closed by itself, the dates that its weeks now have.
  pub live changed_dates: List<Date>? = if @stage is :outdated {
    @as_they_are.map(week => week.date)
  } else {
    none
  }

  task stay_closed {
    run while @must_close

    @stage = :outdated
  }

  pub fn open() { (@stage, @found) = (:open, weeks_concerned(shown, [])) }

  pub fn close() { @stage = :closed }
}

// The booking and its later weeks, with any that was `found` among them and has since moved to an
// earlier day. One that was canceled is left out, so that closes nothing.
fn weeks_concerned(shown: Shown, found: [Week]) -> List<Week> {
  shown.series.filter(week => {
    shown.weeks.any(it => it.entry.id == week.id) or found.any(it => it.id == week.id)
  })
}
