// The building's sections and walls.
import ../../share/plan { Plan, Wall }
import ../../src/account
import ../../src/floor
import ../../src/sample
import ./diagram { Diagram, SectionLabel }
import ./layout { Shell }
import ./plan_editor { PlanEditor }

view PlanScreen() at "/plan" in Shell {
  live plan = await Server.floor.current()
  live is_keeper = await Server.account.is_keeper()

  <title>"Floor plan"</title>
  <header>
    <hgroup>
      <h1>"Floor plan"</h1>
      <p>
        "A zigzag is a folding wall. It opens to join two sections, and sound carries through it."
      </p>
    </hgroup>
    if @is_keeper and @plan.sections.is_empty() {
      <button on.click={await Server.sample.load()}>"Load a sample hall"</button>
    }
    if @is_keeper {
      <a class="button" href="/settings">"Name, hours and time zone"</a>
    }
  </header>
  if @is_keeper {
    <PlanEditor plan={@plan}/>
  } else if @plan.sections.is_empty() {
    <p class="empty">"The keeper hasn't drawn the floor plan yet."</p>
  } else {
    <Diagram plan={@plan} frame={@plan.outline()}>
      view label(section) { <SectionLabel section={section}/> }
    </Diagram>
  }
  if @is_keeper and not @plan.shared_walls().is_empty() { <WallSwitches plan={@plan}/> }
}

view WallSwitches(plan: Plan) {
  <section>
    <h2>"Which walls fold?"</h2>
    <div class="wall-switches">
      for wall in plan.shared_walls() key (wall.one, wall.other) {
        <WallSwitch plan={plan} wall={wall}/>
      }
    </div>
  </section>
}

// The switch moves at once, and goes back if the server refuses.
view WallSwitch(plan: Plan, wall: Wall) {
  live saving = Server.floor.set_wall.pending.last_where(
    call => wall.is_between(call.args.one, call.args.other)
  )

  <label>
    <input
      type="checkbox"
      role="switch"
      checked={@saving?.args.folds else plan.folds_between(wall.one, wall.other)}
      on.change={Server.floor.set_wall(wall.one, wall.other, checked)}
    />
    {plan.wall_name(wall)}
  </label>
}
