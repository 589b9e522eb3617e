// Taking orders out of the officer's own town again.
import test_tabs { BrowserTab, css, open_tab }
import ../../loading/cases { five_orders, plain_limits }
import ../helpers/page { case_orders, click_bead, click_department, decide, open_record }
import ../helpers/saved { review_json, saved_text, shelf_json, town_json }
import ../helpers/your_town {
  add_orders, answer, ask_to_remove, faults, load, open_five_orders, order_count, question, refused,
}

with test_tabs

const one_removed = "1 order removed, 0 numbers passed over."

fn remove(tab: BrowserTab, number: Int) -> Text {
  _ = ask_to_remove(tab, "Order\n{number}")
  answer(tab, "Remove")
}

fn is_only_run(tab: BrowserTab, id: Int, total: Text) -> Bool {
  tab.count(css(".entry")) == 1 and tab.texts(css("#run-{id} .total")) == [total]
}

test "orders go only once it's confirmed, and stay gone" {
  set_time_limit(120s)
  tab = open_five_orders()
  file = "Order\n002\n99"
  expect ask_to_remove(tab, file) == question("1 order", "€300.00") and order_count(tab) == 5
  expect answer(tab, "Cancel") == "" and order_count(tab) == 5
  _ = ask_to_remove(tab, file)
  tab.press("escape")
  _ = ask_to_remove(tab, file)
  tab.reload()
  expect order_count(tab) == 5 and is_only_run(tab, 1, "€1,900.01")

  _ = ask_to_remove(tab, file)
  expect answer(tab, "Remove") == "1 order removed, 1 number passed over."
  for _ in 0..2 {
    expect order_count(tab) == 4 and is_only_run(tab, 3, "€1,000.01")
    tab.click(css("#run-3"))
    expect case_orders(tab) == [3, 4]
    tab.reload()
  }

  expect ask_to_remove(tab, file)
    == "Your town has none of the numbers in file.csv. Nothing was removed."
  expect order_count(tab) == 4
}

test "a department goes with its last order, which then holds no limits back" {
  set_time_limit(120s)
  tab = open_five_orders()
  later_limits = plain_limits.replace("2024", "2026")
  expect load(tab, "limits", later_limits) == refused
  click_department(tab, "Tiefbau")
  expect remove(tab, 5) == one_removed
  expect tab.texts(css(".departments .name")) == ["Whole town", "Bauamt"]
  expect tab.texts(css("#matching")) == ["4 of 4 orders"]
  expect tab.has_text(css("#summary"), "Your town placed 4 orders in 2026. 1 run ")
  expect load(tab, "limits", later_limits).starts_with("was loaded")
}

test "an open case file loses a removed order, whose number can then be used again" {
  set_time_limit(120s)
  tab = open_five_orders()
  tab.click(css("#run-1"))
  expect tab.count(css("[data-order='1']")) == 2
  expect remove(tab, 1) == one_removed
  expect tab.count(css("[data-order='1']")) == 0 and case_orders(tab) == [2, 3, 4]
  tab.click("Back")
  expect is_only_run(tab, 2, "€1,300.01")
  tab.click("Orders")
  expect tab.texts(css("#order-book td button")) == ["2", "3", "4", "5"]

  expect add_orders(tab, [five_orders[0].replace("600", "50")])
    == "was loaded. 1 added, 0 corrected, 0 unchanged."
  expect is_only_run(tab, 1, "€1,350.01")
}

test "a selection or a department that was removed doesn't come back with its order" {
  set_time_limit(120s)
  tab = open_five_orders()
  click_department(tab, "Tiefbau")
  click_bead(tab, 5)
  _ = remove(tab, 2)
  expect tab.texts(css("#matching")) == ["1 of 4 orders"] and case_orders(tab) == [5]

  _ = remove(tab, 5)
  expect case_orders(tab).is_empty()
  _ = add_orders(tab, five_orders)
  expect tab.texts(css("#matching")) == ["5 of 5 orders"] and case_orders(tab).is_empty()
}

test "a removal that's faulty or can't be saved is refused, and removes nothing" {
  set_time_limit(120s)
  tab = open_five_orders()
  match each(0..3) {
    0 => {
      expect ask_to_remove(tab, "Order\n1\nx7\n3\n1") == refused
      expect faults(tab) == [
        "Row 3: Order “x7” isn’t a whole number of up to 12 digits.",
        "Row 5: Order 1 is already in row 2.",
      ]
    }
    1 => {
      expect ask_to_remove(tab, plain_limits) == refused
      expect faults(tab)
        == ["It lacks the column Order. Its first row has to name its columns, between semicolons."]
    }
    else => {
      tab.set_storage_full(true)
      expect remove(tab, 2) == refused and faults(tab)[0].starts_with("It can’t be saved")
    }
  }

  expect order_count(tab) == 5
  tab.reload()
  expect order_count(tab) == 5
}

test "a sample is removed by its own file, which leaves the limits and the contracts" {
  set_time_limit(120s)
  tab = open_tab("/")
  kinds: List<Text> = ["limits", "contracts", "orders"]
  for kind in kinds { tab.click("{kind}.csv") }
  expect not tab.is_visible("Remove orders")
  tab.type("Town", "Your town")
  expect tab.is_visible("Remove orders")
  for at, kind in kinds { _ = load(tab, kind, tab.downloads()[at].body) }

  sample = tab.downloads()[2].body
  expect ask_to_remove(tab, sample) == question("1,108 orders", "€4,835,536.52")
  expect answer(tab, "Remove") == "1,108 orders removed, 0 numbers passed over."
  expect tab.texts(css("#summary")) == ["Your town has no orders yet."]
  expect tab.has_text(css("#instructions"), "Load your approval limits first")
  expect tab.texts(css(".holding")) == ["3 rows of limits", "4 contracts", "0 orders"]
  tab.type("Town", "Lindenbrück")
  expect order_count(tab) == 1108

  tab.type("Town", "Your town")
  expect load(tab, "orders", sample) == "was loaded. 1,108 added, 0 corrected, 0 unchanged."
  expect tab.has_text(css("#summary"), "Your town placed 1,108 orders in 2025 and 2026. 82 runs")
}

fn on_record(id: Int) -> Text {
  "Order {id} is in the record of decisions, so it can’t be removed."
}

test "an order that was ever decided on stays, with its entry, and the others can go" {
  set_time_limit(120s)
  tab = open_five_orders()
  decide(tab, 1, "Explained")
  if each(false, true) { decide(tab, 1, "Reopen") }
  book = tab.stored(:unsent, "own-shelf")
  expect ask_to_remove(tab, "Order\n5\n2\n4") == refused and order_count(tab) == 5
  expect faults(tab) == ["Row 3: {on_record(2)}", "Row 4: {on_record(4)}"]

  expect remove(tab, 5) == one_removed and tab.stored(:unsent, "own-shelf") == book
  open_record(tab)
  expect tab.texts(css(".on-record :is(.net-total, button)")) == ["€1,900.01", "1", "2", "3", "4"]
}

test "a note keeps its orders too, until it's cleared" {
  set_time_limit(120s)
  tab = open_five_orders()
  tab.click(css("#run-1"))
  tab.type("Note", "Asked")
  expect ask_to_remove(tab, "Order\n2") == refused
  tab.type("Note", "")
  expect remove(tab, 2) == one_removed
}

test "a yes doesn't cover what another tab did to the file's orders while the page asked" {
  set_time_limit(120s)
  tab = open_five_orders()
  other = open_tab("/")
  expect ask_to_remove(tab, "Order\n2\n5\n6") == question("2 orders", "€250,300.00")
  match each(0..4) {
    0 => _ = add_orders(other, [five_orders[0].replace("1;", "6;")])
    1 => _ = add_orders(other, [five_orders[1].replace("300", "301")])
    2 => _ = remove(other, 5)
    else => decide(other, 1, "Explained")
  }

  before = tab.stored(:unsent, "own-town")
  expect answer(tab, "Remove") == refused and tab.stored(:unsent, "own-town") == before
}

test "a removal keeps what another tab did to other orders while the page asked" {
  set_time_limit(120s)
  tab = open_five_orders()
  other = open_tab("/")
  _ = ask_to_remove(tab, "Order\n2")
  _ = remove(other, 5)
  _ = add_orders(other, [five_orders[3].replace("600", "601")])
  expect answer(tab, "Remove") == one_removed
  for it in [tab, other] {
    expect order_count(it) == 3 and is_only_run(it, 3, "€1,001.01")
  }
}

test "a removal respects what another tab has saved, even if this one hasn't heard of it" {
  set_time_limit(120s)
  tab = open_five_orders()
  tab.store(:unsent, "own-town", saved_text(tab, "own-town").replace("[5,", "[6,"), is_heard: false)
  expect ask_to_remove(tab, "Order\n6") == question("1 order", "€250,000.00")

  book = shelf_json([town_json("Your town", [review_json([6], note: "Asked")])])
  tab.store(:unsent, "own-shelf", book, is_heard: false)
  expect answer(tab, "Remove") == refused and faults(tab) == ["Row 2: {on_record(6)}"]
}

test "the question is dropped if another tab turns to an invented town" {
  set_time_limit(120s)
  tab = open_five_orders()
  expect ask_to_remove(tab, "Order\n2") == question("1 order", "€300.00")
  open_tab("/").type("Town", "Lindenbrück")
  expect tab.count(css("dialog")) == 0
  tab.type("Town", "Your town")
  expect order_count(tab) == 5
}
