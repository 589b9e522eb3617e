// On a phone the case file opens over the charts, so its controls appear under the finger.
import test_tabs { BoundingBox, BrowserTab, css, open_blank_tab, wait }
import ../helpers/page { middle }

with test_tabs

fn open_phone() -> BrowserTab {
  tab = open_blank_tab()
  tab.add_touch_screen()
  tab.resize(390, 800)
  tab.visit("/")
  tab
}

// Scrolls the page until the target's top is this far down the window.
fn scroll_to_height(tab: BrowserTab, target: Str, y: F64) {
  tab.scroll_by(css("main"), 0.0, tab.bounding_box(target).y - y)
  expect (tab.bounding_box(target).y - y).abs() < 2.0
}

test "a tap on a dot doesn't refer its run to audit" {
  set_time_limit(120s)
  tab = open_phone()
  dot = css(".dot[data-order='1291']")
  tab.tap(dot)
  button = tab.bounding_box("Referred to audit")
  tab.click("Back")

  scroll_to_height(tab, dot, middle(button).1)
  tab.tap(dot)
  expect tab.bounding_box(dot).overlaps(button)
  expect tab.attribute("Referred to audit", "aria-pressed") == "false"
}

// Each way to open a run's case file, as the element that's touched and the marks in it.
const openers: List<(Text, Text)> = [
  ("#scatter", ".dot.in-run"),
  ("[aria-label='Orders to Systemhaus Albrecht over time']", ".bead.in-run"),
  ("#run-1283", ".slices"),
]

fn touch(tab: BrowserTab, target: Str, x: F64, y: F64) {
  tab.finger_down(css(target), x, y)
  tab.finger_up()
}

// A point in the opener, on a mark that's straight above or below this place.
fn point_in_line(tab: BrowserTab, opener: Str, marks: Str, place: BoundingBox) -> (F64, F64) {
  (left, right) = (place.x + 2.0, place.x + place.width - 2.0)
  box = tab.bounding_box(css(opener))
  mark = tab.bounding_boxes(css("{opener} {marks}"))
      .last_where(it => left < it.x + it.width and it.x < right)
    else panic("a mark is in line")
  (middle(mark).0.clamp(left, right) - box.x, middle(mark).1 - box.y)
}

test "a tap that opens a case file presses nothing in it, whatever appears under the finger" {
  set_time_limit(120s)
  (opener, marks) = openers[each(0..openers.size)]
  tab = open_phone()

  // The controls are in the same places in every case file.
  controls: List<Text> = ["Note", "Explained", "Referred to audit", "Reopen"]
  tab.click(css("#run-1111"))
  tab.click("Explained")
  places = controls.map(control => tab.bounding_box(control))
  tab.click("Back")

  for at, control in controls {
    (x, y) = point_in_line(tab, opener, marks, places[at])

    // Reopen is only there once the run has been decided.
    if control == "Reopen" {
      touch(tab, opener, x, y)
      tab.click("Explained")
      tab.click("Back")
    }

    wait(1s)
    progress = tab.texts(css("#progress"))
    scroll_to_height(tab, css(opener), middle(places[at]).1 - y)
    touch(tab, opener, x, y)

    expect tab.bounding_box(control).overlaps(places[at]) and not tab.is_focused(control)
    expect tab.texts(css("#progress")) == progress
    tab.click("Back")
  }
}
