// What the page shows and downloads, against the slow model. Only the way that an amount or a date
// is written is shared with the page.
import csv
import test_tabs { BrowserTab, css, open_blank_tab }
import time
import ../invent/invent { InventedNumber, invent_town, town_names }
import ../rules/dates
import ../rules/order { Euros, Order }
import ../rules/town { Town }
import ../views/words
import ./model { ModelRun, model_is_contracted, model_limit, model_run_at, model_runs }

// Every town at the gap that the page opens with, and one with long groups.
const visits: List<(InventedNumber, Int)> = [
  (0, 7), (1, 7), (2, 7), (3, 7), (4, 7), (5, 7), (0, 21),
]

const approvers: List<Text> = ["Department head", "Treasurer", "Council"]

fn open_town(number: InventedNumber, gap: Int) -> BrowserTab {
  tab = open_blank_tab()
  tab.store(:local, "settings", "\{\"town_number\":{number},\"gap\":{gap}\}")
  tab.visit("/")
  tab
}

fn exact(cents: Int) -> Text { words.exact(Euros.units(cents)) }

fn short(cents: Int) -> Text { words.short(Euros.units(cents)) }

fn cell(cents: Int) -> Text { "{cents / 100},{(cents % 100).zero_pad(2)}" }

// Reads some parts of each row, and joins them.
fn read_rows(tab: BrowserTab, row: Str, parts: [Str]) -> List<Text> {
  columns = parts.map(part => tab.texts(css("{row} {part}")))
  List.filled_by(columns[0].size, at => columns.map(column => column[at]).join(" | "))
}

fn expected_entry(run: ModelRun) -> Text {
  first = run.counted[0]
  [
    first.supplier,
    exact(run.total),
    "{first.purpose} · {dates.in_words(first.day)}",
    "{run.counted.size} orders in {run.days.with_noun("day", "days")} pass the {approvers[run.level]}’s {short(run.limit)}",
  ].join(" | ")
}

const compared_headings: List<Text> = [
  "Run", "Supplier", "Purpose", "Limit passed", "Run total", "Order", "Date", "Department", "Buyer",
  "Net", "Limit on that date", "Counted",
]

fn expected_download(run: ModelRun, town: Town) -> List<Text> {
  run.group.map(
    order => [
      "{run.group[0].id}",
      order.supplier,
      order.purpose,
      approvers[run.level],
      cell(run.total),
      "{order.id}",
      "{time.Date.from_day_number(order.day)}",
      order.department,
      order.buyer,
      cell(order.net.units),
      cell(model_limit(town, order.day, run.level)),
      if run.counted.has(order) { "yes" } else { "no" },
    ].join(" | ")
  )
}

// Finds each column by its heading, so that a heading over the wrong column is noticed too.
fn read_download(tab: BrowserTab) -> List<Text> {
  tab.click("Download CSV")
  rows = csv.rows(tab.downloads()[0].text(), ';')
  places =
    compared_headings.map(heading => rows[0].find(heading) else panic("a heading is missing"))
  rows[1..].map(row => places.map(at => row[at]).join(" | "))
}

test "every entry in the list, and every row of the download, is as the model has it"
    with test_tabs {
  set_time_limit(120s)
  (number, gap) = visits[each(0..visits.size)]
  town = invent_town(number)
  runs = model_runs(town, gap)
  tab = open_town(number, gap)

  expect read_rows(tab, ".entry", ["strong:first-child", ".total", ".what", ".finding"]).sorted()
    == runs.map(expected_entry).sorted()
  expect read_download(tab).sorted() == runs.flat_map(run => expected_download(run, town)).sorted()
}

fn lower_runs(run: ModelRun, town: Town) -> List<ModelRun> {
  [0, 1][..run.level].filter_map(level => model_run_at(town, run.group, level))
}

fn expected_verdict(run: ModelRun, town: Town) -> Text {
  var text = "{run.counted.size} orders each stayed within the {approvers[run.level]}’s limit, but add up to {exact(run.total)} before tax."
  text += " They passed the limit of {short(run.limit)} on {dates.in_words(run.tipping.day)}."
  left_out = run.group.size - run.counted.size
  if left_out > 0 {
    text += " That leaves out {left_out.with_noun("larger order", "larger orders")}, which needed this approval anyway."
  }

  for lower in lower_runs(run, town) {
    text += " {lower.counted.size} of the orders get past the {approvers[lower.level]}’s {short(lower.limit)} in the same way."
  }

  text
}

// An order is set against the lowest limit that it's within, or else against the run's.
fn expected_order(order: Order, run: ModelRun, town: Town) -> Text {
  limits = [0, 1, 2][..run.level + 1].map(level => model_limit(town, order.day, level))
  limit = limits.first_where(it => order.net.units <= it) else limits[run.level]
  margin = words.margin(order.net, Euros.units(limit))
  "No. {order.id} | {exact(order.net.units)} | {short(limit)} | {margin}"
}

// Only in these runs can a limit be taken from the wrong day.
fn runs_across_a_change(town: Town, gap: Int) -> List<ModelRun> {
  model_runs(town, gap).filter(
    run => town.limits.changes.any(
      change => run.group[0].day < change.from <= run.group[run.group.size - 1].day
    )
  )
}

test "the case file of each run that crosses a change of limits is as the model has it"
    with test_tabs {
  set_time_limit(120s)
  (number, gap) = visits[each(0..visits.size)]
  town = invent_town(number)
  tab = open_town(number, gap)

  for run in runs_across_a_change(town, gap) {
    tab.click(css("#run-{run.group[0].id}"))
    expect tab.texts(css(".verdict")) == [expected_verdict(run, town)]
    expect read_rows(tab, ".case-file", [
      ".when small", ".net b", ".judgment span", ".judgment small",
    ]) == run.group.map(order => expected_order(order, run, town))
    expect tab.count(css(".staircase .past")) == run.counted.count(it => it.id >= run.tipping.id)

    // The charts mark every order of the group, counted or not, and no other.
    its_beads = run.group.map(order => ".bead.revealed[data-order='{order.id}']").join(",")
    expect [its_beads, ".bead.revealed", "#scatter .revealed"].all(
      marks => tab.count(css(marks)) == run.group.size
    )
    tab.click("Back")
  }
}

fn expected_approval(order: Order, town: Town) -> Text {
  if model_is_contracted(town, order) { return "Under contract" }
  level = [2, 1, 0].first_where(it => order.net.units > model_limit(town, order.day, it))
  if level is some(needed) { approvers[needed] } else { "None needed" }
}

test "every order's approval is named as the model has it" {
  town = invent_town(each(0..town_names.size))
  for order in town.orders {
    expect words.approval(order, town) == expected_approval(order, town)
  }
}

// If the towns were invented differently, the tests above could stop telling the days apart.
test "those runs include ones whose limit differs on their first day, and on their last" {
  var differences = Set<(Bool, Bool, Bool)>()
  for (number, gap) in visits {
    town = invent_town(number)
    for run in runs_across_a_change(town, gap) {
      (first, last) = (run.group[0].day, run.group[run.group.size - 1].day)
      for shown in [run] + lower_runs(run, town) {
        differences.add(
          (
            shown.level < run.level,
            model_limit(town, first, shown.level) != shown.limit,
            model_limit(town, last, shown.level) != shown.limit,
          )
        )
      }
    }
  }

  is_lower = each(false, true)
  expect differences.has((is_lower, true, false)) and differences.has((is_lower, false, true))
}
