// The fields for a booking's title and note.
import editing { Draft }
import ../../src/bookings { Details }
import ./layout { Field }

pub view DetailsFields(edit details: Draft<Details>) {
  <Field
    label="What's it for?"
    value={edit @details.title}
    placeholder="Everyone sees this on the calendar"
    required
    autofocus
  />
  <div>
    <label>
      "Note for the keeper"
      <textarea
        value={edit @details.note}
        placeholder="Chairs, keys or a phone number. Only you and the keepers can read it."
      ></textarea>
    </label>
  </div>
}
