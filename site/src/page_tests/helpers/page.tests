// What the page tests do and read in any town.
import test_tabs { BoundingBox, BrowserTab, css, open_tab, wait }

pub fn click_department(tab: BrowserTab, name: Str) {
  tab.click(css(".departments .name", text: name))
}

pub fn click_bead(tab: BrowserTab, order_id: Int) {
  tab.click(css(".bead[data-order='{order_id}']"))
}

pub fn set_gap(tab: BrowserTab, days: Int) {
  tab.type("Most days between related orders", "{days}")
}

pub fn decide(tab: BrowserTab, run_id: Int, verdict: Str) {
  tab.click(css("#run-{run_id}"))
  tab.click(verdict)
  tab.click("Back")
}

// Waiting with the page open would run its clock's task for every minute.
pub fn come_back(tab: BrowserTab, days: Int) -> BrowserTab {
  tab.close()
  wait(24h * days)
  open_tab("/")
}

pub fn middle(box: BoundingBox) -> (F64, F64) {
  (box.x + box.width / 2.0, box.y + box.height / 2.0)
}

// Points at the middle of one of the treasurer's twenty bars, counted from 0.
pub fn point_at_bar(tab: BrowserTab, bar: Int) {
  chart = css(".histogram.treasurer svg")
  tab.point_at(chart, tab.bounding_box(chart).width * (F64(bar) + 0.5) / 20.0, 3.0)
}
