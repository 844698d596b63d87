// The button with which a keeper cancels all of a disabled person's bookings.
import calls
import widgets/dialog
import widgets/toasts
import ../../src/clearing
import ../../src/people { Person }
import ./layout { Field }

pub view ClearButton(person: Person, count: Int) {
  live decision = calls.deciding_on(count)
  live question = "Cancel {person.name}'s {count.with_noun("booking", "bookings")}?"
  var is_asking = false

  if finish.running_for(person.id) {
    <span class="muted" role="status">"Canceling… Keep this tab open."</span>
  } else {
    <button
      class="ghost danger"
      aria-label="Cancel all bookings of {person.email}"
      on.click={@is_asking = true}
    >
      "Cancel all bookings"
    </button>
  }
  if @is_asking {
    <dialog.Dialog aria-label={@question} on.close={@is_asking = false}>
      <form
        on.submit={
          is_finished = await Server.clearing.begin(person.id, @decision.seen, form)
          @is_asking = false
          finish(person.id, person.name, is_finished)
        }
      >
        <h2>{@question}</h2>
        <p>"That's all that haven't ended, including any that's under way. It can't be undone."</p>
        <Field label="Tell {person.name} why" name="reason" required/>
        <footer>
          <button type="button" on.click={@is_asking = false}>"Keep them"</button>
          <button class="danger">"Cancel them all"</button>
        </footer>
      </form>
    </dialog.Dialog>
  }
}

// This goes on if the keeper moves to another screen.
action finish(leader_id: Text, name: Text, was_finished: Bool) {
  skip if running for leader_id

  var is_finished = was_finished
  while not is_finished { is_finished = await Server.clearing.carry_on(leader_id) }
  toasts.show("{name}'s bookings are canceled.")
}
