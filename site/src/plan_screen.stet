// The building's sections.
import ../../src/floor
import ./layout { Layout }

view PlanScreen() at "/" in Layout {
  live plan = await Server.floor.current()

  <header>
    <h1>"Floor plan"</h1>
    <button on.click={Server.sign_out("/")}>"Sign out"</button>
  </header>
  <ul class="list">
    for section in @plan.sections { <li>"{section.name} holds {section.capacity}"</li> }
  </ul>
}
