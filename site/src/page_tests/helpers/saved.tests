// Saved logbooks, as the releases wrote them. They're put together as text, and not encoded from
// the page's types, so that they don't follow a change to those.
import test_tabs { BrowserTab, TabStorageArea, open_tab }

fn object(members: [Text]) -> Text { "\{{members.join(",")}\}" }

// A review as it was saved before there were histories. `decision` is a verdict and its date.
pub fn review_json(order_ids: [Int], note: Text? = none, decision: (Text, Text)? = none) -> Text {
  var members: List<Text> = ["\"order_ids\":[{order_ids.map(id => "{id}").join(",")}]"]
  if note is some(text) { members.push("\"note\":\"{text}\"") }
  if decision is some((verdict, date)) {
    members.push("\"decision\":\{\"verdict\":\"{verdict}\",\"on\":\"{date}\"\}")
  }

  object(members)
}

// One town's member of the saved logbooks.
pub fn town_json(town: Str, reviews: List<Text>? = none, reviews_a_month: Int? = none) -> Text {
  var members = List<Text>()
  if reviews_a_month is some(count) { members.push("\"reviews_a_month\":{count}") }
  if reviews is some(all) { members.push("\"reviews\":[{all.join(",")}]") }
  "\"{town}\":{object(members)}"
}

// What earlier releases saved under "logbooks".
pub fn logbooks_json(towns: [Text]) -> Text { object(towns) }

// What's saved under "shelf" and "own-shelf".
pub fn shelf_json(towns: [Text], damaged: [Text] = []) -> Text {
  object(["\"books\":{object(towns)}", "\"damaged\":[{damaged.join(",")}]"])
}

pub fn open_with_saved(area: TabStorageArea, key: Str, text: Str) -> BrowserTab {
  tab = open_tab("/")
  tab.store(area, key, text, is_heard: false)
  tab.reload()
  tab
}

pub fn saved_text(tab: BrowserTab, key: Str) -> Text {
  tab.stored(:unsent, key) else panic("it's saved")
}
