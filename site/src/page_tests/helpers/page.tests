// What the page tests do and read in any town.
import test_tabs { BoundingBox, BrowserTab, css, open_tab, role, wait }

pub fn click_department(tab: BrowserTab, name: Str) {
  tab.click(css(".departments .name", text: name))
}

pub fn click_bead(tab: BrowserTab, order_id: Int) {
  tab.click(css(".bead[data-order='{order_id}']"))
}

pub fn set_gap(tab: BrowserTab, days: Int) {
  tab.type("Most days between related orders", "{days}")
}

pub fn decide(tab: BrowserTab, run_id: Int, verdict: Str) {
  tab.click(css("#run-{run_id}"))
  tab.click(verdict)
  tab.click("Back")
}

pub fn write_note(tab: BrowserTab, run_id: Int, note: Str) {
  tab.click(css("#run-{run_id}"))
  tab.type("Note", note)
  tab.click("Back")
}

pub fn open_record(tab: BrowserTab) { tab.click(role(:tab, "Record of decisions")) }

// The totals in the review list, or in its part "this-month", "reviewed" or "waiting".
pub fn run_totals(tab: BrowserTab, list: Str = "review") -> List<Text> {
  tab.texts(css("#{list} .entry .total"))
}

// The numbers of the orders in the open case file.
pub fn case_orders(tab: BrowserTab) -> List<Int> {
  tab.texts(css(".case-file .when small"))
    .map(label => label.strip_prefix("No. ")?.to_int() else panic("that's an order's number"))
}

pub fn cents_in(amount: Str) -> Int {
  amount.replace("€", "").replace(",", "").replace(".", "").to_int() else panic("that's an amount")
}

// Waiting with the page open would run its clock's task for every minute.
pub fn come_back(tab: BrowserTab, days: Int) -> BrowserTab {
  tab.close()
  wait(24h * days)
  open_tab("/")
}

pub fn middle(box: BoundingBox) -> (F64, F64) {
  (box.x + box.width / 2.0, box.y + box.height / 2.0)
}

// Points at the middle of one of the treasurer's twenty bars, counted from 0.
pub fn point_at_bar(tab: BrowserTab, bar: Int) {
  chart = css(".histogram.treasurer svg")
  tab.point_at(chart, tab.bounding_box(chart).width * (F64(bar) + 0.5) / 20.0, 3.0)
}
