// What the page tests do and read in Your town.
import test_tabs { BrowserTab, css, open_tab }
import ../../loading/cases {
  contracts_file, five_orders, limits_file, order_rows, orders_file, plain_limits,
}

pub fn open_own_town() -> BrowserTab {
  tab = open_tab("/")
  tab.type("Town", "Your town")
  tab
}

pub const refused = "was refused, and nothing has changed."

fn choose_file(tab: BrowserTab, button: Str, contents: [u8]) {
  tab.add_file("file.csv", "text/csv", contents)
  tab.type(button, "file.csv")
}

// What the page says of the file, after its name.
fn report(tab: BrowserTab) -> Text {
  said = tab.texts(css("#taken:not(:empty), #refused > strong")).join("")
  said.strip_prefix("file.csv ") else said
}

pub fn faults(tab: BrowserTab) -> List<Text> { tab.texts(css("#refused :is(.reasons, li, .more)")) }

pub fn load(tab: BrowserTab, kind: Str, contents: [u8]) -> Text {
  choose_file(tab, "Load {kind}", contents)
  report(tab)
}

pub fn add_orders(tab: BrowserTab, rows: [Text]) -> Text { load(tab, "orders", orders_file(rows)) }

// Returns the page's question, or what it says without asking.
pub fn ask_to_remove(tab: BrowserTab, contents: [u8]) -> Text {
  choose_file(tab, "Remove orders", contents)
  tab.texts(css("dialog :is(h2, p)")).join(" ") + report(tab)
}

pub fn answer(tab: BrowserTab, button: Str) -> Text {
  tab.click(button)
  report(tab)
}

pub fn question(orders: Str, total: Str) -> Text {
  "Remove {orders} from Your town? The net total is {total}. To get an order back, you’d have to load it again."
}

pub fn open_loaded_town() -> BrowserTab {
  tab = open_own_town()
  _ = load(tab, "limits", limits_file)
  _ = add_orders(tab, order_rows)
  _ = load(tab, "contracts", contracts_file)
  tab
}

pub fn open_with_limits() -> BrowserTab {
  tab = open_own_town()
  _ = load(tab, "limits", plain_limits)
  tab
}

pub fn open_five_orders() -> BrowserTab {
  tab = open_with_limits()
  _ = add_orders(tab, five_orders)
  tab
}

pub fn order_count(tab: BrowserTab) -> Int { tab.count(css("#scatter .dot")) }
