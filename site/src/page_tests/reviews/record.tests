import csv
import test_tabs { BrowserTab, css, open_tab }
import ../../loading/cases { five_orders }
import ../helpers/page {
  cents_in, click_department, come_back, decide, open_record, set_gap, write_note,
}
import ../helpers/saved { logbooks_json, review_json, town_json }
import ../helpers/your_town { add_orders, open_with_limits }

with test_tabs

fn shown(tab: BrowserTab, parts: Str) -> List<Text> { tab.texts(css(".on-record :is({parts})")) }

fn download(tab: BrowserTab) -> Text {
  tab.click("Download CSV")
  tab.downloads()[0].text()
}

test "a decision stays on the record through a new gap and a filter" {
  set_time_limit(120s)
  tab = open_tab("/")
  write_note(tab, 1969, "Asked; no reply")
  decide(tab, 1969, "Referred to audit")
  set_gap(tab, 5)
  expect tab.texts(css("#run-1979 .total")) == ["€36,951.03"] and tab.count(css("#reviewed")) == 0
  expect tab.texts(css("#progress"))[0].starts_with("1 done this month.")

  click_department(tab, "Fire brigade")
  open_record(tab)
  expect shown(tab, ".supplier, .net-total, .purpose, .badge, .note") == [
    "Spielgeräte Haas",
    "€40,825.69",
    "Play equipment",
    "Referred to audit on 1 Mar 2027",
    "Asked; no reply",
  ]
  expect shown(tab, "button").join(" ") == "1969 1979 1982 1985 1988 1996"
  expect shown(tab, ".regrouped") == ["These orders are now grouped differently."]
  expect csv.rows(download(tab), ';')[1..] == [
    [
      "2027-03-01", "Referred to audit", "Spielgeräte Haas", "Play equipment",
      "1969 1979 1982 1985 1988 1996", "40825,69", "Asked; no reply",
    ],
  ]

  set_gap(tab, 7)
  expect shown(tab, ".regrouped").is_empty() and shown(tab, ".net-total") == ["€40,825.69"]
}

test "each order opens its case file as it's grouped now, and Back returns to the record" {
  set_time_limit(120s)
  tab = open_tab("/")
  tab.resize(each(390, 1280), 800)
  decide(tab, 1969, "Explained")
  set_gap(tab, 5)
  open_record(tab)
  for (id, group_size) in [(1969, 1), (1985, 5)] {
    tab.click("Open order {id}")
    expect tab.texts(css(".case-file .picked small")) == ["No. {id}"]
    expect tab.count(css(".case-file .when")) == group_size
    expect tab.texts(css(".earlier li")) == ["Explained on 1 Mar 2027"]
    tab.click("Back")
    expect tab.is_focused("Open order {id}")
  }
}

test "Back returns to the right entry, when two have the same first order and the same size" {
  set_time_limit(120s)
  tab = open_with_limits()
  _ = add_orders(tab, five_orders[..2].map(row => row.replace("300", "500")))
  decide(tab, 1, "Explained")
  set_gap(tab, 1)
  _ = add_orders(tab, [five_orders[0].replace("1;", "6;")])
  decide(tab, 1, "Explained")

  open_record(tab)
  expect shown(tab, "button") == ["1", "2", "1", "6"]
  for entry in 1..=2 {
    link = css(".on-record:nth-child({entry}) button", text: "1")
    tab.click(link)
    tab.click("Back")
    expect tab.is_focused(link)
  }
}

test "the newest decision comes first, a note alone comes last, and each town has its own" {
  set_time_limit(120s)
  var tab = open_tab("/")
  write_note(tab, 1649, "Ask in April")
  decide(tab, 1111, "Explained")
  decide(tab, 1283, "Referred to audit")
  tab = come_back(tab, 1)
  decide(tab, 1969, "Explained")
  expect tab.texts(css("#progress"))[0].starts_with("3 done this month.")

  open_record(tab)
  expect shown(tab, "button:first-of-type") == ["1969", "1111", "1283", "1649"]
  expect csv.rows(download(tab), ';')[1..]
      .map(row => "{row[0]}|{row[1]}|{row[4].cut(' ').0}|{row[6]}")
    == [
      "2027-03-02|Explained|1969|",
      "2027-03-01|Explained|1111|",
      "2027-03-01|Referred to audit|1283|",
      "||1649|Ask in April",
    ]

  tab.type("Town", "Falkenrode")
  expect tab.count(css(".on-record")) == 0
  expect tab.is_visible("Falkenrode has no notes or decisions yet.")
    and tab.is_disabled("Download CSV")
}

test "a reopened group stays on the record, with the total of all its orders" {
  set_time_limit(120s)
  tab = open_tab("/")
  decide(tab, 1930, "Explained")
  decide(tab, 1930, "Reopen")
  open_record(tab)
  expect shown(tab, ".badge") == ["Explained on 1 Mar 2027", "Reopened on 1 Mar 2027"]

  // One of these is too large to count toward the run.
  tab.click("Open order 1930")
  nets = tab.texts(css(".case-file .net b"))
  expect nets.has("€53,168.86") and nets.sum(cents_in) == cents_in(shown(tab, ".net-total")[0])
}

test "a saved review of an order that the town doesn't have is still shown" {
  tab = open_tab("/")
  tab.store(:unsent, "logbooks", logbooks_json([
    town_json("Lindenbrück", [review_json([1283, 9999], note: "Asked")]),
  ]))
  open_record(tab)
  expect shown(tab, ".orders > *, .net-total, .note") == ["Orders", "1283", "9999", "Asked"]
  expect tab.has_text(css(".on-record"), "The town doesn’t have all these orders.")
}
