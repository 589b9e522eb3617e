import test_tabs { BrowserTab, TabStorageArea, css, open_tab }
import ../helpers/page { come_back, decide, open_record, run_totals, set_gap }
import ../helpers/saved { logbooks_json, review_json, town_json }

with test_tabs

fn done(tab: BrowserTab) -> Text { tab.texts(css("#progress"))[0].cut(' ').0 }

fn steps_shown(tab: BrowserTab) -> List<Text> { tab.texts(css(".case-file > .history li")) }

test "each verdict and each Reopen adds a dated step, and the last one stands" {
  set_time_limit(120s)
  var tab = open_tab("/")
  decide(tab, 1283, "Explained")

  tab = come_back(tab, 32)
  expect done(tab) == "0"
  decide(tab, 1283, "Referred to audit")
  expect done(tab) == "1"

  tab = come_back(tab, 1)
  decide(tab, 1283, "Reopen")
  expect done(tab) == "0" and run_totals(tab, "this-month")[0] == "€22,972.02"

  tab.reload()
  tab.click(css("#run-1283"))
  expect steps_shown(tab)
    == ["Explained on 1 Mar 2027", "Referred to audit on 2 Apr 2027", "Reopened on 3 Apr 2027"]

  tab.click("Back")
  open_record(tab)
  tab.click("Download CSV")
  expect tab.downloads()[0].body.starts_with("\u{feff}")
  expect tab.downloads()[0].text().lines() == [
    "Date;Step;Supplier;Purpose;Orders;Net total;Note",
    "2027-03-01;Explained;Kessler Tiefbau;Road repairs;1283 1291;22972,02;",
    "2027-04-02;Referred to audit;Kessler Tiefbau;Road repairs;1283 1291;22972,02;",
    "2027-04-03;Reopened;Kessler Tiefbau;Road repairs;1283 1291;22972,02;",
  ]
}

test "a regrouped run has no history of its own, but shows the whole of the earlier one" {
  set_time_limit(120s)
  tab = open_tab("/")
  decide(tab, 1969, "Referred to audit")
  decide(tab, 1969, "Reopen")
  set_gap(tab, 5)
  tab.click(css("#run-1979"))
  expect steps_shown(tab).is_empty()
  expect tab.texts(css(".earlier li"))
    == ["Referred to audit on 1 Mar 2027", "Reopened on 1 Mar 2027"]
}

test "two tabs add to one history" {
  set_time_limit(120s)
  (one, other) = (open_tab("/"), open_tab("/"))
  one.click(css("#run-1283"))
  other.click(css("#run-1283"))
  one.click("Explained")
  other.click("Referred to audit")
  one.click("Reopen")
  expect steps_shown(other)
    == ["Explained on 1 Mar 2027", "Referred to audit on 1 Mar 2027", "Reopened on 1 Mar 2027"]
}

test "an earlier release's decision is the first step, and that release can't undo later ones" {
  set_time_limit(120s)
  (saved_as, verdict, label) = each(
    (TabStorageArea.local, "explained", "Explained"),
    (TabStorageArea.unsent, "referred", "Referred to audit"),
  )
  tab = open_tab("/")
  review = review_json([1283, 1291], decision: (verdict, "2027-01-01"))
  tab.store(saved_as, "logbooks", logbooks_json([town_json("Lindenbrück", [review])]))
  tab.click(css("#run-1283"))
  expect steps_shown(tab) == ["{label} on 1 Jan 2027"]

  tab.click("Reopen")
  tab.store(saved_as, "logbooks", logbooks_json([town_json("Lindenbrück", [])]))
  tab.reload()
  tab.click(css("#run-1283"))
  expect steps_shown(tab) == ["{label} on 1 Jan 2027", "Reopened on 1 Mar 2027"]
}
