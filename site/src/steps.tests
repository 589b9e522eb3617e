// Steps that the page tests share.
import test_tabs { BrowserTab, css }

pub fn click_department(tab: BrowserTab, name: Str) {
  tab.click(css(".departments .name", text: name))
}

pub fn click_bead(tab: BrowserTab, order_id: Int) {
  tab.click(css(".bead[data-order='{order_id}']"))
}

pub fn set_gap(tab: BrowserTab, days: Int) {
  tab.type("Most days between related orders", "{days}")
}
