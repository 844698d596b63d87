// The button that cancels a booking, and what its leader sees if a keeper has pressed it.
import calls
import router
import widgets/dialog
import widgets/toasts
import ../../src/calendar { Entry }
import ../../src/canceling
import ./layout { Field }

// `weeks` has the booking itself, and then its later weeks.
pub view CancelButton(entry: Entry, weeks: List<Entry>) {
  live decision = calls.deciding_on(weeks)
  var is_asking = false

  <button class="ghost danger" on.click={@is_asking = true}>"Cancel booking"</button>
  if @is_asking {
    <dialog.Dialog aria-label="Cancel {entry.title}?" on.close={@is_asking = false}>
      <form
        on.submit={
          date = entry.reservation.slot.date
          await Server.canceling.cancel(entry.id, @decision.seen, form)
          toasts.show("The booking is canceled.")
          router.replace("/?date={date}")
        }
      >
        <h2>"Cancel {entry.title}?"</h2>
        <p>"Others will be able to book its room for {entry.reservation.slot.text()}."</p>
        if weeks.size > 1 {
          <label>
            <input type="checkbox" name="with_later_weeks"/>
            "Also cancel its {(weeks.size - 1).with_noun("later week", "later weeks")}"
          </label>
        }
        if not entry.is_mine {
          <Field label="Tell {entry.leader} why" name="reason" required/>
        }
        <footer>
          <button type="button" on.click={@is_asking = false}>"Keep it"</button>
          <button class="danger">"Cancel it"</button>
        </footer>
      </form>
    </dialog.Dialog>
  }
}

pub view CancellationNotices() {
  live notices = Server.canceling.my_notices()

  unread = @notices else return

  if not unread.is_empty() {
    <div class="alert warning" role="alert">
      <div class="stack cancellations">
        for notice in unread { <p style.white-space="pre-line">{notice.text}</p> }
        <div>
          <button on.click={await Server.canceling.dismiss_notices(unread.map(it => it.id))}>
            "Got it"
          </button>
        </div>
      </div>
    </div>
  }
}
