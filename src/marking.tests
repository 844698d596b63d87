// Marking out a section on the grid, and scrolling past it.
import test_tabs { BrowserTab, css }
import server/scenarios { TestClient, wait }
import ../share/grid { Area }
import ./account { signed_in }
import ./helpers { keeper_of_sample }
import ./main { play }
import ./floor

with scenarios, test_tabs

fn open_on_a_phone(keeper: TestClient) -> BrowserTab {
  tab = keeper.open_tab("/plan")
  tab.resize(390, 800)
  tab
}

fn at(column: Int, row: Int) -> Text { css(`[data-square="` + "{column},{row}" + `"]`) }

// Slides a finger from a square, by so many pixels to the right and down. If that would take it off
// the top or the bottom of the screen, it goes the other way.
fn swipe(tab: BrowserTab, from: Str, right: F64, down: F64) {
  tab.finger_down(from, 10.0, 10.0)
  has_room = 0.0 < tab.bounding_box(from).y + 10.0 + down < 800.0
  tab.finger_move(from, 10.0 + right, 10.0 + if has_room { down } else { -down })
  tab.finger_up()
}

fn marked(tab: BrowserTab) -> List<Text> {
  ["First column", "First row", "Squares across", "Squares down"].map(it => tab.value(it))
}

fn top_of_grid(tab: BrowserTab) -> F64 { tab.bounding_box(css(".board")).y }

test "a finger marks out a section with two taps" {
  play(() => {
    tab = signed_in("admin").open_tab("/plan")
    tab.tap(at(2, 3))
    tab.tap(at(5, 4))
    expect tab.value("Squares across") == "4" and tab.value("Squares down") == "2"
  })
}

test "a keeper who swipes over the grid to reach Save doesn't move the section" {
  set_time_limit(2m)
  play(() => {
    keeper = keeper_of_sample()
    tab = open_on_a_phone(keeper)
    tab.tap("Change Library")
    top = top_of_grid(tab)
    swipe(tab, at(9, 10), 0.0, -300.0)
    expect top_of_grid(tab) < top - 100.0
    tab.type("People it holds", "14")
    tab.tap("Save")
    library = keeper.send(Server.floor.current()).section("library") else never
    expect library.capacity == 14 and library.area == Area { column: 5, row: 6, width: 3, depth: 3 }
  })
}

test "a swipe between two taps or after them leaves a new section's marking" {
  set_time_limit(2m)
  play(() => {
    tab = open_on_a_phone(keeper_of_sample())
    expect tab.has_text(css("form"), "Tap two opposite corners, or drag with a mouse.")
    tab.tap(at(2, 9))
    swipe(tab, at(13, 10), 0.0, -200.0)
    swipe(tab, at(13, 10), 0.0, 200.0)
    tab.tap(at(5, 10))
    expect marked(tab) == ["2", "9", "4", "2"]
    swipe(tab, at(13, 10), 0.0, -200.0)
    expect marked(tab) == ["2", "9", "4", "2"]

    tab.drag(at(2, 1), at(9, 1))
    expect marked(tab) == ["2", "1", "8", "1"]
  })
}

// ## Any mix of taps and scrolling

// Some empty squares of the sample hall.
table Square | column: Int | row: Int {
  top_left   | 1           | 1
  right_edge | 16          | 5
  low_left   | 2           | 9
  low_right  | 13          | 10
}

type Gesture = tap | swipe_up | swipe_down | swipe_sideways | pinch | interrupted_touch | wheel
type Gestures = List<(Gesture, Square)> where it.size <= 8

fn make(tab: BrowserTab, gesture: Gesture, square: Square) {
  target = at(square.column, square.row)
  match gesture {
    :tap => tab.tap(target)
    :swipe_up => swipe(tab, target, 0.0, -150.0)
    :swipe_down => swipe(tab, target, 0.0, 150.0)
    :swipe_sideways => swipe(tab, target, if square.column < 8 { 150.0 } else { -150.0 }, 0.0)
    :pinch => {
      tab.finger_down(at(8, 1), 10.0, 10.0, finger: 2)
      swipe(tab, target, 0.0, 60.0)
      tab.finger_up(finger: 2)
    }
    :interrupted_touch => {
      tab.finger_down(target, 10.0, 10.0)
      tab.cancel_touch()
    }
    :wheel => tab.scroll_by(target, 0.0, 60.0)
  }
}

// The first tap of each pair marks one square, and the second marks from there.
fn marked_by(taps: [Square]) -> List<Text> {
  last = taps.last() else return ["", "", "", ""]
  first = if taps.size % 2 == 0 { taps[taps.size - 2] } else { last }
  [
    min(first.column, last.column),
    min(first.row, last.row),
    (first.column - last.column).abs() + 1,
    (first.row - last.row).abs() + 1,
  ].map(it => "{it}")
}

fn expect_only_taps_to_mark(gestures: [(Gesture, Square)]) {
  tab = open_on_a_phone(keeper_of_sample())
  var taps = List<Square>()
  for (gesture, square) in gestures {
    make(tab, gesture, square)
    wait(100ms)  // The browser works out what's under the mouse a frame after a scroll.
    if gesture is :tap { taps.push(square) }
    expect marked(tab) == marked_by(taps)
  }
}

test "only taps mark out a section, whatever comes between them" (gestures: Gestures) {
  set_time_limit(2m)
  play(() => expect_only_taps_to_mark(gestures))
}

test "no way of scrolling changes what's marked, or which corner comes next" {
  set_time_limit(2m)
  play(() => {
    scroll = (Gesture.all[each(1..7)], Square.low_right)
    one = (Gesture.tap, Square.low_left)
    other = (Gesture.tap, Square.right_edge)
    expect_only_taps_to_mark([scroll, one, scroll, other, scroll, one])
  })
}

test "a mouse's marking follows it between two clicks, but not the page that scrolls under it" {
  set_time_limit(2m)
  play(() => {
    tab = open_on_a_phone(keeper_of_sample())
    tab.click(at(1, 1))
    tab.hover(at(16, 2))
    expect marked(tab) == ["1", "1", "16", "2"]
    top = top_of_grid(tab)
    tab.scroll_by(at(16, 2), 0.0, 60.0)
    wait(1s)
    expect top_of_grid(tab) < top - 50.0 and marked(tab) == ["1", "1", "16", "2"]
  })
}

test "a corner outlasts a swipe that takes the grid from under a mouse, but not going elsewhere" {
  set_time_limit(2m)
  play(() => {
    (tab, is_tapped) = (open_on_a_phone(keeper_of_sample()), each(true, false))
    tab.hover(at(6, 10))
    if is_tapped { tab.tap(at(2, 9)) } else { tab.click(at(2, 9)) }
    for down in [-200.0, 200.0] {
      swipe(tab, at(13, 10), 0.0, down)
      wait(1s)
    }

    tab.tap(at(5, 10))
    expect marked(tab) == ["2", "9", "4", "2"]

    tab.tap(at(1, 1))
    swipe(tab, at(13, 10), 0.0, -200.0)
    wait(1s)
    if is_tapped { tab.tap("Name") } else { tab.hover("Name") }
    tab.tap(at(3, 1))
    expect marked(tab) == ["3", "1", "1", "1"]
  })
}
