// The officer's notes and decisions are the only thing here that can't be worked out again.
import test_tabs { BrowserTab, TabStorageArea, css, open_blank_tab, open_tab, role, wait }

with test_tabs

// A browser takes up to a minute to write `:local` to its disk, and a crash undoes what it hasn't.
test "a note and a decision outlast a crash just after them" {
  set_time_limit(120s)
  tab = open_tab("/")
  tab.click(css("#run-1283"))
  tab.type("Note", "Asked")
  tab.click("Referred to audit")
  for key in tab.stored_keys(:local) { tab.store(:local, key, none, is_heard: false) }

  tab.reload()
  expect tab.texts(css("#reviewed .total")) == ["€22,972.02"]
  tab.click(css("#run-1283"))
  expect tab.value("Note") == "Asked"
}

test "the logbooks that an earlier release saved are carried over whole" {
  set_time_limit(120s)
  tab = open_blank_tab()
  tab.store(
    :local,
    "logbooks",
    `{"Falkenrode":{"reviews_a_month":2},"Lindenbrück":{"reviews":[{"order_ids":[1283,1291],"decision":{"verdict":"referred","on":"2027-03-01"}}]}}`,
  )
  tab.visit("/")
  tab.click(css("#run-1111"))
  tab.click("Explained")

  tab.store(:local, "logbooks", none)
  tab.reload()
  expect tab.texts(css("#reviewed .total")) == ["€22,972.02", "€7,718.89"]
  tab.type("Invented town", "Falkenrode")
  expect tab.value("Reviews a month") == "2"
}

test "a mistake in one town's logbook doesn't empty the others without a word" {
  tab = open_blank_tab()
  tab.store(
    :local,
    "logbooks",
    `{"Falkenrode":{"reviews_a_month":13},"Lindenbrück":{"reviews":[{"order_ids":[1283,1291],"decision":{"verdict":"referred","on":"2027-03-01"}}]}}`,
  )
  tab.visit("/")
  expect tab.texts(role(:alert)).any(alert => alert.contains("notes and decisions can’t be read"))
}

const one_damaged_town = `{"Falkenrode":{"reviews_a_month":13},"Lindenbrück":{"reviews":[{"order_ids":[1283,1291],"decision":{"verdict":"referred","on":"2027-01-01"}}]}}`

fn open_with(area: TabStorageArea, key: Str, text: Str) -> BrowserTab {
  tab = open_tab("/")
  tab.store(area, key, text, is_heard: false)
  tab.reload()
  tab
}

fn note_first_run(tab: BrowserTab, town: Str, note: Str) {
  tab.type("Invented town", town)
  tab.click(css("#this-month li:first-child .entry"))
  tab.type("Note", note)
  tab.click("Back")
}

fn first_note(tab: BrowserTab, town: Str) -> Text {
  tab.type("Invented town", town)
  tab.click(css("#this-month li:first-child .entry"))
  note = tab.value("Note")
  tab.click("Back")
  note
}

fn expect_work_is_kept(tab: BrowserTab) {
  expect first_note(tab, "Falkenrode") == "There" and first_note(tab, "Lindenbrück") == "Here"
  expect tab.texts(css("#reviewed .badge")) == ["Referred to audit on 1 Jan 2027"]
}

test "damage in one town costs no other its decisions, and is kept until it's discarded" {
  set_time_limit(120s)
  tab = open_with(:unsent, "logbooks", one_damaged_town)
  expect tab.texts(css("#reviewed .total")) == ["€22,972.02"]
  expect tab.has_text(role(:alert), "Falkenrode’s notes and decisions can’t be read")

  note_first_run(tab, "Lindenbrück", "Here")
  note_first_run(tab, "Falkenrode", "There")
  tab.reload()
  expect_work_is_kept(tab)

  tab.click("Discard")
  tab.click("Keep it")
  tab.click("Download what was saved")
  expect tab.downloads()[0].text() == one_damaged_town

  tab.click("Discard")
  tab.click("Discard for good")
  expect tab.count(role(:alert)) == 0
  tab.reload()
  expect tab.count(role(:alert)) == 0
  expect_work_is_kept(tab)
}

const saved_review =
  `{"order_ids":[1283,1291],"note":"Asked","decision":{"verdict":"referred","on":"2027-03-01"}}`

const saved_books = `{"Lindenbrück":{"reviews_a_month":2,"reviews":[` + saved_review + "]\}\}"

// The text cut short at many places, and with each of its parts made wrong.
fn damaged_books() -> List<Text> {
  List.filled_by(saved_books.size / 20, at => Text(saved_books.first_bytes(20 * at + 1))) + [
    saved_books.replace(":2,", ":0,"),
    saved_books.replace("1291", "null"),
    saved_books.replace(`"Asked"`, "7"),
    saved_books.replace("referred", "postponed"),
    saved_books.replace("03-01", "02-30"),
    saved_books.replace(saved_review, "{saved_review},{saved_review}"),
  ]
}

test "whatever is saved is either shown, or reported and handed over as it is" {
  set_time_limit(120s)
  area = each(TabStorageArea.local, TabStorageArea.unsent)
  tab = open_tab("/")
  for at, text in damaged_books() {
    tab.store(area, "logbooks", text)
    expect tab.count(role(:alert)) == 1
    tab.click("Download what was saved")
    expect tab.downloads()[at].text() == text

    // A browser drops the eleventh download in quick succession.
    wait(2s)
  }

  tab.store(area, "logbooks", saved_books)
  expect tab.count(role(:alert)) == 0 and tab.texts(css("#reviewed .total")) == ["€22,972.02"]
}
