// The building's sections.
import ../../src/floor
import ./layout { Shell }

view PlanScreen() at "/" in Shell {
  live plan = await Server.floor.current()

  <header>
    <h1>"Floor plan"</h1>
  </header>
  <ul class="list">
    for section in @plan.sections { <li>"{section.name} holds {section.capacity}"</li> }
  </ul>
}
