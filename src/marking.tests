// Marking out a section on the grid, and scrolling past it.
import test_tabs { BrowserTab, css }
import server/scenarios { TestClient }
import ../share/grid { Area }
import ./main { play }
import ./sample { keeper_of_sample }
import ./floor

with scenarios, test_tabs

fn open_on_a_phone(keeper: TestClient) -> BrowserTab {
  tab = keeper.open_tab("/plan")
  tab.resize(390, 800)
  tab
}

fn at(column: Int, row: Int) -> Text { css(`[data-square="` + "{column},{row}" + `"]`) }

// Slides a finger from a square, by so many pixels to the right and down.
fn swipe(tab: BrowserTab, from: Str, right: F64, down: F64) {
  tab.finger_down(from, 10.0, 10.0)
  tab.finger_move(from, 10.0 + right, 10.0 + down)
  tab.finger_up()
}

fn marked(tab: BrowserTab) -> List<Text> {
  ["First column", "First row", "Squares across", "Squares down"].map(it => tab.value(it))
}

fn top_of_grid(tab: BrowserTab) -> F64 { tab.bounding_box(css(".board")).y }

test "a keeper who swipes over the grid to reach Save doesn't move the section" {
  set_time_limit(2m)
  play(() => {
    keeper = keeper_of_sample()
    tab = open_on_a_phone(keeper)
    tab.tap("Change Library")
    top = top_of_grid(tab)
    swipe(tab, at(9, 10), 0.0, -300.0)
    expect top_of_grid(tab) < top - 100.0
    tab.type("People it holds", "14")
    tab.tap("Save")
    library = keeper.send(Server.floor.current()).section("library") else never
    expect library.capacity == 14 and library.area == Area { column: 5, row: 6, width: 3, depth: 3 }
  })
}

test "a swipe between two taps or after them leaves a new section's marking" {
  set_time_limit(2m)
  play(() => {
    tab = open_on_a_phone(keeper_of_sample())
    tab.tap(at(2, 9))
    swipe(tab, at(13, 10), 0.0, -200.0)
    swipe(tab, at(13, 10), 0.0, 200.0)
    tab.tap(at(5, 10))
    expect marked(tab) == ["2", "9", "4", "2"]
    swipe(tab, at(13, 10), 0.0, -200.0)
    expect marked(tab) == ["2", "9", "4", "2"]

    tab.drag(at(2, 1), at(9, 1))
    expect marked(tab) == ["2", "1", "8", "1"]
  })
}
