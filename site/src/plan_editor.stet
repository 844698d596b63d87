// What a keeper uses to add, change and remove sections.
import calls
import editing { Draft }
import widgets/dialog
import ../../share/plan { Plan, Section, SectionDetails }
import ../../src/floor
import ./drawing_board { DrawingBoard }
import ./layout { Field }

pub view PlanEditor(plan: Plan) {
  var chosen_id: Text? = none

  if @chosen_id is some(id) and plan.section(id) is some(section) {
    <ChangeSection key={id} plan={plan} section={section} on.choose={@chosen_id = value}/>
  } else {
    <AddSection plan={plan} on.choose={@chosen_id = value}/>
  }
}

view AddSection(plan: Plan, on.choose: Text) {
  var draft = Draft<SectionDetails>.blank()
  live has_typed = not (@draft.name.text().is_empty() and @draft.capacity.text().is_empty())

  <div class="with-sidebar">
    <DrawingBoard
      plan={plan}
      area={edit @draft.area}
      on.choose={if not @has_typed or await agrees_to_discard() { await on.choose(value) }}
    />
    <form
      class="card"
      edits={edit @draft}
      key={1}
      on.submit={
        await Server.floor.add_section(form)
        form.reset()
      }
    >
      <h2>"Add a section"</h2>
      <p class="muted">
        "Tap two opposite corners, or drag with a mouse. To change a section, choose it."
      </p>
      <SectionFields section={edit @draft}/>
      <footer><button class="primary">"Add section"</button></footer>
    </form>
  </div>
}

view ChangeSection(plan: Plan, section: Section, on.choose: Text?) {
  live decision = calls.deciding_on(section.details())
  var draft = Draft.of(section.details())
  live has_typed = @draft.value() != section.details()

  <div class="with-sidebar">
    <DrawingBoard
      plan={plan.without(section.id)}
      area={edit @draft.area}
      on.choose={if not @has_typed or await agrees_to_discard() { await on.choose(value) }}
    />
    <form
      class="card"
      edits={edit @draft}
      key={section.id}
      on.submit={
        await Server.floor.change_section(section.id, form)
        on.choose(none)
      }
    >
      <h2>"Change {section.name}"</h2>
      <p class="muted">"To move or resize it, mark it out on the grid again."</p>
      <SectionFields section={edit @draft}/>
      <footer>
        <button class="primary">"Save"</button>
        <button type="button" on.click={on.choose(none)}>"Cancel"</button>
        <button
          type="button"
          class="ghost danger"
          on.click={
            if await dialog.confirm(
              "Remove {section.name}?",
              accept: "Remove it",
              is_destructive: true,
            ) {
              await Server.floor.remove_section(section.id, @decision.seen)
            }
          }
        >
          "Remove"
        </button>
      </footer>
    </form>
  </div>
}

// Choosing a section closes the form, and it's easily done while marking out the squares beside it.
fn agrees_to_discard() -> Bool {
  await dialog.confirm(
    "Discard what you haven't saved?",
    accept: "Discard it",
    is_destructive: true,
  )
}

view SectionFields(edit section: Draft<SectionDetails>) {
  <div class="pair">
    <Field label="Name" value={edit @section.name} required/>
    <Field label="People it holds" type="number" value={edit @section.capacity} required/>
    <Field label="First column" type="number" value={edit @section.area.column} required/>
    <Field label="First row" type="number" value={edit @section.area.row} required/>
    <Field label="Squares across" type="number" value={edit @section.area.width} required/>
    <Field label="Squares down" type="number" value={edit @section.area.depth} required/>
  </div>
}
