// Steps that the page tests share.
import test_tabs { BoundingBox, BrowserTab, css, open_tab, wait }
import ./loading/cases {
  contracts_file, five_orders, limits_file, order_rows, orders_file, plain_limits,
}

pub fn click_department(tab: BrowserTab, name: Str) {
  tab.click(css(".departments .name", text: name))
}

pub fn click_bead(tab: BrowserTab, order_id: Int) {
  tab.click(css(".bead[data-order='{order_id}']"))
}

pub fn set_gap(tab: BrowserTab, days: Int) {
  tab.type("Most days between related orders", "{days}")
}

pub fn decide(tab: BrowserTab, run_id: Int, verdict: Str) {
  tab.click(css("#run-{run_id}"))
  tab.click(verdict)
  tab.click("Back")
}

// Waiting with the page open would run its clock's task for every minute.
pub fn come_back(tab: BrowserTab, days: Int) -> BrowserTab {
  tab.close()
  wait(24h * days)
  open_tab("/")
}

pub fn open_own_town() -> BrowserTab {
  tab = open_tab("/")
  tab.type("Town", "Your town")
  tab
}

pub const refused = "was refused, and nothing has changed."

fn choose_file(tab: BrowserTab, button: Str, contents: [u8]) {
  tab.add_file("file.csv", "text/csv", contents)
  tab.type(button, "file.csv")
}

// What the page says of the file, after its name.
fn report(tab: BrowserTab) -> Text {
  said = tab.texts(css("#taken:not(:empty), #refused > strong")).join("")
  said.strip_prefix("file.csv ") else said
}

pub fn faults(tab: BrowserTab) -> List<Text> { tab.texts(css("#refused :is(.reasons, li, .more)")) }

pub fn load(tab: BrowserTab, kind: Str, contents: [u8]) -> Text {
  choose_file(tab, "Load {kind}", contents)
  report(tab)
}

// Returns the page's question, or what it says without asking.
pub fn ask_to_remove(tab: BrowserTab, contents: [u8]) -> Text {
  choose_file(tab, "Remove orders", contents)
  tab.texts(css("dialog :is(h2, p)")).join(" ") + report(tab)
}

pub fn answer(tab: BrowserTab, button: Str) -> Text {
  tab.click(button)
  report(tab)
}

pub fn question(orders: Str, total: Str) -> Text {
  "Remove {orders} from Your town? The net total is {total}. To get an order back, you’d have to load it again."
}

pub fn open_loaded_town() -> BrowserTab {
  tab = open_own_town()
  _ = load(tab, "limits", limits_file)
  _ = load(tab, "orders", orders_file(order_rows))
  _ = load(tab, "contracts", contracts_file)
  tab
}

pub fn open_with_limits() -> BrowserTab {
  tab = open_own_town()
  _ = load(tab, "limits", plain_limits)
  tab
}

pub fn open_five_orders() -> BrowserTab {
  tab = open_with_limits()
  _ = load(tab, "orders", orders_file(five_orders))
  tab
}

pub fn order_count(tab: BrowserTab) -> Int { tab.count(css("#scatter .dot")) }

pub fn middle(box: BoundingBox) -> (F64, F64) {
  (box.x + box.width / 2.0, box.y + box.height / 2.0)
}

// Points at the middle of one of the treasurer's twenty bars, counted from 0.
pub fn point_at_bar(tab: BrowserTab, bar: Int) {
  chart = css(".histogram.treasurer svg")
  tab.point_at(chart, tab.bounding_box(chart).width * (F64(bar) + 0.5) / 20.0, 3.0)
}

// Every German and English way to write this many cents.
pub fn spellings(cents: Int) -> List<Text> {
  var written = List<Text>()
  for (thousands, point) in [(".", ","), (",", "."), ("", ","), ("", ".")] {
    euros = (cents / 100).with_commas().replace(",", thousands)
    written.push("{euros}{point}{(cents % 100).zero_pad(2)}")
    if cents % 10 == 0 { written.push("{euros}{point}{cents % 100 / 10}") }
    if cents % 100 == 0 { written.push(euros) }
  }

  written
}
