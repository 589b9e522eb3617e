// What's loaded is kept as carefully as the notes and decisions about it.
import test_tabs { BrowserTab, css, open_tab, role }
import ../../loading/cases { limits_file, order_40, order_rows }
import ../helpers/page { decide, open_record, run_totals }
import ../helpers/saved { review_json, saved_text, shelf_json, town_json }
import ../helpers/your_town { add_orders, load, open_loaded_town, open_with_limits, order_count }

with test_tabs

fn totals_on_record(tab: BrowserTab) -> List<Text> {
  open_record(tab)
  tab.texts(css(".on-record :is(.net-total, .badge)"))
}

const referral: List<Text> = ["€5,000.01", "Referred to audit on 1 Mar 2027"]

test "a damaged town is reported, and kept through new loads until it's discarded" {
  set_time_limit(120s)
  tab = open_loaded_town()
  decide(tab, 12, "Referred to audit")
  sound = saved_text(tab, "own-town")
  damaged = each(sound.replace("RV-7\":\{", "RV-7\":["), sound.replace("100.01", "null"))
  tab.store(:unsent, "own-town", damaged, is_heard: false)
  tab.reload()
  expect tab.has_text(role(:alert), "What was loaded into Your town can’t be read")
  expect order_count(tab) == 0 and totals_on_record(tab) == referral[1..]

  _ = load(tab, "limits", limits_file)
  _ = add_orders(tab, order_rows)
  tab.reload()
  tab.click("Discard")
  tab.click("Keep it")
  tab.click("Download what was saved")
  expect tab.downloads()[0].text() == damaged

  tab.click("Discard")
  tab.click("Discard for good")
  tab.reload()
  expect tab.count(role(:alert)) == 0 and order_count(tab) == 8
  expect totals_on_record(tab) == referral
}

test "damage to Your town's notes costs it no orders, and no other town its notes" {
  set_time_limit(120s)
  tab = open_loaded_town()
  decide(tab, 12, "Referred to audit")
  tab.type("Town", "Lindenbrück")
  decide(tab, 1283, "Explained")
  damaged = saved_text(tab, "own-shelf").replace("referred", "deferred")
  tab.store(:unsent, "own-shelf", damaged)
  expect tab.has_text(role(:alert), "Your town’s notes and decisions can’t be read")
  expect run_totals(tab, "reviewed") == ["€22,972.02"]

  tab.type("Town", "Your town")
  decide(tab, 12, "Referred to audit")
  tab.reload()
  tab.click("Download what was saved")
  expect tab.downloads()[0].text() == damaged and order_count(tab) == 8

  tab.click("Discard")
  tab.click("Discard for good")
  expect tab.count(role(:alert)) == 0 and totals_on_record(tab) == referral
}

// The last release reads "shelf", and would take a seventh town in it for damage.
test "nothing that's done in Your town touches the invented towns' saved text" {
  set_time_limit(120s)
  tab = open_tab("/")
  decide(tab, 1283, "Explained")
  before = saved_text(tab, "shelf")
  own = open_loaded_town()
  decide(own, 12, "Referred to audit")
  own.type("Reviews a month", "7")
  expect saved_text(own, "shelf") == before
}

test "two tabs that load and decide lose nothing of each other's" {
  set_time_limit(120s)
  one = open_loaded_town()
  other = open_tab("/")
  _ = add_orders(one, [order_40])
  _ = add_orders(other, [order_40.replace("40;", "41;")])
  expect order_count(one) == 10 and order_count(other) == 10

  decide(other, 12, "Explained")
  expect add_orders(one, ["{order_40},01"]).starts_with("was refused")
}

test "a load respects what another tab has saved, even if this one hasn't heard of it" {
  set_time_limit(120s)
  tab = open_loaded_town()
  book = shelf_json([town_json("Your town", [review_json([20, 21], note: "Asked")])])
  tab.store(:unsent, "own-shelf", book, is_heard: false)
  expect add_orders(tab, ["{order_rows[2]},01"]).starts_with("was refused")

  tab.store(
    :unsent,
    "own-town",
    saved_text(tab, "own-town").replace("[31,", "[32,"),
    is_heard: false,
  )
  expect add_orders(tab, order_rows).ends_with("1 added, 0 corrected, 7 unchanged.")
  expect order_count(tab) == 9
}

test "each of the three saved texts has a warning of its own, and is discarded by itself" {
  set_time_limit(120s)
  tab = open_with_limits()
  for (key, text) in [("shelf", "a"), ("own-shelf", "b"), ("own-town", "c")] {
    tab.store(:unsent, key, text, is_heard: false)
  }

  tab.reload()
  expect tab.texts(css(".damage")).map(warning => Text(warning.cut_text(" can’t be read").0)) == [
    "Some of your saved notes and decisions",
    "Some of your saved notes and decisions",
    "What was loaded into Your town",
  ]

  tab.click(css(".damage:nth-child(2) button", text: "Discard"))
  tab.click("Discard for good")
  tab.reload()
  expect tab.count(css(".damage")) == 2
  for at in 1..=2 {
    tab.click(css(".damage:nth-child({at}) button", text: "Download what was saved"))
  }

  expect tab.downloads().map(file => "{file.name}: {file.text()}")
    == ["logbooks.txt: a", "your-town.txt: c"]
}
