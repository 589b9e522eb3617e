// Steps that the page tests share.
import test_tabs { BoundingBox, BrowserTab, css }

pub fn click_department(tab: BrowserTab, name: Str) {
  tab.click(css(".departments .name", text: name))
}

pub fn click_bead(tab: BrowserTab, order_id: Int) {
  tab.click(css(".bead[data-order='{order_id}']"))
}

pub fn set_gap(tab: BrowserTab, days: Int) {
  tab.type("Most days between related orders", "{days}")
}

pub fn middle(box: BoundingBox) -> (F64, F64) {
  (box.x + box.width / 2.0, box.y + box.height / 2.0)
}
