// On a phone the case file opens over the charts, so its controls appear under the finger.
import test_tabs { BoundingBox, BrowserTab, css, open_blank_tab }

with test_tabs

fn open_phone() -> BrowserTab {
  tab = open_blank_tab()
  tab.add_touch_screen()
  tab.resize(390, 800)
  tab.visit("/")
  tab
}

fn middle(box: BoundingBox) -> (F64, F64) { (box.x + box.width / 2.0, box.y + box.height / 2.0) }

// Scrolls the page until the target is this far down the window, and taps it there.
fn tap_at_height(tab: BrowserTab, target: Str, y: F64) {
  tab.scroll_by(css("main"), 0.0, middle(tab.bounding_box(target)).1 - y)
  expect (middle(tab.bounding_box(target)).1 - y).abs() < 2.0
  tab.tap(target)
}

test "a tap on a dot doesn't refer its run to audit" {
  set_time_limit(120s)
  tab = open_phone()
  dot = css(".dot[data-order='1291']")
  tab.tap(dot)
  button = tab.bounding_box("Referred to audit")
  tab.click("Back")

  tap_at_height(tab, dot, middle(button).1)
  expect tab.bounding_box(dot).overlaps(button)
  expect tab.attribute("Referred to audit", "aria-pressed") == "false"
}
