// A note or a step that the page shows is saved, or the page is saying that it isn't.
import random
import test_tabs { BrowserTab, css, open_tab }
import ../helpers/your_town { answer, ask_to_remove, open_five_orders }

with test_tabs

fn is_warning(tab: BrowserTab) -> Bool { tab.has_text(css("body"), "t be saved") }

fn dismiss(tab: BrowserTab) {
  if tab.is_visible("Dismiss") { tab.click("Dismiss") }
}

// The note and the steps in the open case file.
fn work_shown(tab: BrowserTab) -> (Text, List<Text>) {
  (tab.value("Note"), tab.texts(css(".case-file .history li")))
}

test "a verdict that can't be saved is met with a warning, and isn't shown as made later" {
  set_time_limit(120s)
  tab = open_five_orders()
  tab.set_storage_full(true)
  tab.click(css("#run-1"))
  tab.type("Note", "Asked")
  expect is_warning(tab)
  dismiss(tab)
  expect not is_warning(tab)
  tab.click("Referred to audit")
  expect is_warning(tab)

  tab.set_storage_full(false)
  _ = ask_to_remove(tab, "Order\n5")
  expect answer(tab, "Remove").starts_with("1 order removed")
  dismiss(tab)
  shown = work_shown(tab)
  tab.reload()
  tab.click(css("#run-1"))
  expect work_shown(tab) == shown
}

test "each of three verdicts in a row is met with a warning, whatever was dismissed" {
  set_time_limit(120s)
  tab = open_tab("/")
  tab.set_storage_full(true)
  for id in [1283, 1111, 1969] {
    tab.click(css("#run-{id}"))
    expect not is_warning(tab)
    tab.click("Explained")
    expect is_warning(tab)
    dismiss(tab)
    tab.click("Back")
  }
}

test "a number of reviews or a discard that can't be saved is refused too, until there's room" {
  set_time_limit(120s)
  tab = open_tab("/")
  tab.store(:unsent, "logbooks", "?")
  for is_full in [true, false] {
    tab.set_storage_full(is_full)
    tab.type("Reviews a month", "7")
    expect is_warning(tab) == is_full
    expect tab.value("Reviews a month") == if is_full { "4" } else { "7" }
    dismiss(tab)

    tab.click("Discard")
    tab.click("Discard for good")
    expect is_warning(tab) == is_full and tab.is_visible("Download what was saved") == is_full
    dismiss(tab)
  }
}

test "the warning is given once, and leaves the note and the verdicts within reach" {
  set_time_limit(120s)
  tab = open_five_orders()
  tab.resize(each(390, 1280), 800)
  tab.click(css("#run-1"))
  tab.set_storage_full(true)
  tab.type("Note", "Asked")
  tab.click("Referred to audit")
  expect tab.count(css("[data-kind='error']")) == 1 and work_shown(tab) == ("", [])

  (warning, form) =
    (tab.bounding_box(css("[data-kind='error']")), tab.bounding_box(css(".decision")))
  expect warning.y + warning.height <= form.y or warning.x + warning.width <= form.x
}

test "a note that can't be saved stays as it was, and the next saved change ends the warning" {
  set_time_limit(120s)
  tab = open_five_orders()
  tab.click(css("#run-1"))
  tab.type("Note", "Asked")
  tab.set_storage_full(true)
  tab.type("Note", "Asked twice")
  expect tab.value("Note") == "Asked"
  expect tab.has_text(css("body"), "That change couldn’t be saved, so it wasn’t made.")

  tab.set_storage_full(false)
  tab.click("Explained")
  expect not is_warning(tab)
  tab.reload()
  tab.click(css("#run-1"))
  expect work_shown(tab) == ("Asked", ["Explained on 1 Mar 2027"])
}

type Act = fill | make_room | dismiss | write | decide | reopen | leave_and_return

// Returns whether that asked for a change to the logbook.
fn perform(tab: BrowserTab, act: Act, new_note: Str) -> Bool {
  match act {
    :fill | :make_room => tab.set_storage_full(act == :fill)
    :dismiss => dismiss(tab)
    :leave_and_return => {
      tab.click("Back")
      tab.click(css(".entry"))
    }
    :write => tab.type("Note", new_note)
    :decide => {
      is_explained = tab.attribute("Explained", "aria-pressed") == "true"
      tab.click(if is_explained { "Referred to audit" } else { "Explained" })
    }
    :reopen => {
      if not tab.is_visible("Reopen") { return false }
      tab.click("Reopen")
    }
  }

  act is :write | :decide | :reopen
}

test "whatever is done while the storage fills and empties, unsaved work has a warning" {
  set_time_limit(120s)
  tab = open_five_orders()

  // This one changes nothing, so it shows what's saved.
  witness = open_tab("/")
  for it in [witness, tab] { it.click(css(".entry")) }

  var is_full = true
  tab.set_storage_full(is_full)
  var dice = random.new(each(0..4))
  for at in 0..50 {
    act = Act.all[dice.below(Act.all.size)]
    was_saved = work_shown(witness)
    if act is :fill | :make_room { is_full = act == :fill }
    if perform(tab, act, "Note {at}") {
      expect is_warning(tab) == is_full and (work_shown(witness) == was_saved) == is_full
    }

    expect work_shown(tab) == work_shown(witness) or is_warning(tab)
  }
}
