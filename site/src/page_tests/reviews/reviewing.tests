import csv
import test_tabs { BrowserTab, css, open_blank_tab, open_tab, wait }
import ../helpers/page { click_department, decide, run_totals, set_gap }

with test_tabs

test "the review list has every run, with the most pressing first" {
  tab = open_tab("/")
  expect tab.count(css(".entry")) == 82
  expect run_totals(tab)[..4] == ["€22,972.02", "€7,718.89", "€40,825.69", "€36,864.44"]
  expect tab.texts(css(".entry .score"))[..3] == ["Priority 97", "Priority 87", "Priority 86"]
  expect tab.texts(css(".entry .what"))[0] == "Road repairs · 21 Jul 2025"
  expect tab.texts(css(".entry .finding"))[0] == "2 orders in 4 days pass the Council’s €12,500"
}

test "a filter shortens the list, and leaves each run its whole total" {
  tab = open_tab("/")
  click_department(tab, "Fire brigade")
  expect run_totals(tab)
    == ["€12,539.90", "€4,503.03", "€9,506.54", "€8,592.69", "€2,047.54", "€2,770.43"]
  tab.click("0 just under")
  expect tab.is_visible("No run has an order that matches these filters.")
}

test "a decision uses up one of the month's reviews, however often it's clicked" {
  set_time_limit(120s)
  tab = open_tab("/")
  tab.type("Reviews a month", "2")
  expect run_totals(tab, "this-month") == ["€22,972.02", "€7,718.89"]

  tab.click(css("#run-1969"))
  tab.double_click("Explained")
  tab.click("Referred to audit")
  tab.click("Back")
  expect run_totals(tab, "this-month") == ["€22,972.02"]
    and run_totals(tab, "reviewed") == ["€40,825.69"]
  expect tab.has_text(css("#reviewed .badge"), "Referred to audit on")
  expect run_totals(tab, "waiting").size == 80

  // A filter that hides the reviewed run doesn't give its place back.
  click_department(tab, "Fire brigade")
  expect run_totals(tab, "this-month") == ["€12,539.90"]

  tab.click("Clear filters")
  decide(tab, 1969, "Reopen")
  expect run_totals(tab, "this-month").size == 2 and run_totals(tab, "reviewed").is_empty()
}

// Double-clicks an entry where its case file is about to put this button. The buttons stay at the
// foot of the window, so that's first brought level with the entry. If the second click does land
// on the button, it gets the focus.
fn double_click_under(tab: BrowserTab, button: Str, run_id: Int) {
  entry = css("#run-{run_id}")
  tab.resize(1280, 800)
  box = tab.bounding_box(entry)
  tab.click(entry)
  target = tab.bounding_box(button)
  tab.click("Back")

  y = box.height - 10.0
  drop = target.y + target.height / 2.0 - (box.y + y)
  tab.resize(1280, 800 - drop.to_int_clamped(-800, 800))
  tab.point_at(entry, target.x + target.width / 2.0 - box.x, y)
  tab.double_click(entry)
}

test "a double click on an entry doesn't press the verdict that appears under it" {
  set_time_limit(120s)
  tab = open_tab("/")
  verdict = each("Explained", "Referred to audit")
  double_click_under(tab, verdict, 1649)
  expect tab.is_focused(verdict) and tab.attribute(verdict, "aria-pressed") == "false"

  // The keyboard still decides.
  tab.press("enter")
  expect tab.attribute(verdict, "aria-pressed") == "true"
}

test "a double click on a reviewed entry doesn't reopen it" {
  set_time_limit(120s)
  tab = open_tab("/")
  decide(tab, 1283, "Referred to audit")
  double_click_under(tab, "Reopen", 1283)
  expect tab.attribute("Referred to audit", "aria-pressed") == "true" and tab.is_focused("Reopen")
}

test "decisions are kept, and a new month has room again" {
  tab = open_tab("/")
  tab.type("Reviews a month", "1")
  decide(tab, 1283, "Explained")
  expect run_totals(tab, "this-month").is_empty()
  expect tab.texts(css("#progress")) == ["1 done this month. The rest can wait for the next."]

  tab.close()
  wait(24h * 31)
  later = open_tab("/")
  expect run_totals(later, "this-month") == ["€7,718.89"]
    and run_totals(later, "reviewed") == ["€22,972.02"]
}

test "the month is the reader's own, and turns while the page is open" {
  // The tests begin at 09:00 UTC on 1 March, when Hawaii has an hour of February left.
  tab = open_blank_tab()
  tab.set_time_zone("Pacific/Honolulu")
  tab.visit("/")
  decide(tab, 1283, "Explained")
  expect tab.texts(css("#reviewed .badge")) == ["Explained on 28 Feb 2027"]
  expect run_totals(tab, "this-month").size == 3

  wait(62m)
  expect run_totals(tab, "this-month").size == 4 and run_totals(tab, "reviewed") == ["€22,972.02"]
}

test "a decision doesn't clear orders that join the group later" {
  set_time_limit(120s)
  tab = open_tab("/")
  set_gap(tab, 5)
  decide(tab, 1979, "Explained")
  set_gap(tab, 7)
  expect run_totals(tab, "reviewed").is_empty()
  tab.click(css("#run-1969"))
  expect tab.has_text(css(".earlier"), "in a group of 5.")
  tab.click("Back")
  set_gap(tab, 5)
  expect run_totals(tab, "reviewed") == ["€36,951.03"]
}

test "the download has the list as it's shown, with every order behind it" {
  tab = open_tab("/")
  click_department(tab, "Public works")
  tab.click(css("#run-1930"))
  tab.type("Note", "Two streets, one quote")
  tab.click("Referred to audit")
  tab.click("Back")
  tab.click("Download CSV")

  rows = csv.rows(tab.downloads()[0].text(), ';').map(row => row.join("|"))
  expect rows.size == 1 + 49
  expect tab.downloads()[0].text().lines()[1]
    == "This month;1283;97;Kessler Tiefbau;Road repairs;Council;22972,02;A need that grew;;1283;2025-07-21;Public works;U. Dietrich;11320,00;12500,00;yes"
  expect rows.count(
    row => row.starts_with("Referred to audit|1930|") and row.contains("|Two streets, one quote|")
  ) == 4
  expect rows.any(row => row.ends_with("|53168,86|25000,00|no"))
  expect rows[rows.size - 1].starts_with("Waiting|")
}

test "the download has the month's runs, and a note can't run as a formula in it" {
  tab = open_tab("/")
  tab.type("Reviews a month", "1")
  tab.click(css("#run-1283"))
  tab.type("Note", "=1+1")
  tab.click("Back")
  tab.click("Download CSV")

  rows = csv.rows(tab.downloads()[0].text(), ';')
  expect rows[1..4].map(row => "{row[0]}|{row[1]}|{row[8]}")
    == ["This month|1283|'=1+1", "This month|1283|'=1+1", "Waiting|1111|"]
}

test "an entry's bar has its orders end to end, and a mark at the limit" {
  tab = open_tab("/")
  bar = tab.bounding_box(css("#run-1283 .slices"))
  euros_a_pixel = 22_972.02 / bar.width
  first = tab.bounding_boxes(css("#run-1283 .slices i"))[0]
  mark = tab.bounding_box(css("#run-1283 .slices b"))
  expect (first.width - 11_320.0 / euros_a_pixel).abs() < 0.5
  expect (mark.x - bar.x - 12_500.0 / euros_a_pixel).abs() < 0.5

  // This run began under a limit of €10,000, and passed one of €7,500.
  later_mark = tab.bounding_box(css("#run-1766 .slices b"))
  expect (later_mark.x - bar.x - bar.width * 7500.0 / 12_828.77).abs() < 0.5
}
