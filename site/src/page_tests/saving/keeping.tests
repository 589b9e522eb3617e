// The officer's notes and decisions are the only thing here that can't be worked out again.
import test_tabs { BrowserTab, TabStorageArea, css, open_blank_tab, open_tab, role, wait }
import ../helpers/page { decide, run_totals, set_gap }
import ../helpers/saved { logbooks_json, open_with_saved, review_json, shelf_json, town_json }

with test_tabs

// A browser takes up to a minute to write `:local` to its disk, and a crash undoes what it hasn't.
test "a note and a decision outlast a crash just after them" {
  set_time_limit(120s)
  tab = open_tab("/")
  tab.click(css("#run-1283"))
  tab.type("Note", "Asked")
  tab.click("Referred to audit")
  for key in tab.stored_keys(:local) { tab.store(:local, key, none, is_heard: false) }

  tab.reload()
  expect run_totals(tab, "reviewed") == ["€22,972.02"]
  tab.click(css("#run-1283"))
  expect tab.value("Note") == "Asked"
}

test "a half-written note stays with its own run, through a reload" {
  set_time_limit(120s)
  tab = open_tab("/")
  tab.click(css("#run-1283"))
  tab.type("Note", "Asked Dietrich for the")
  tab.reload()
  tab.click(css("#run-1111"))
  expect tab.value("Note") == ""
  tab.click("Back")
  tab.click(css("#run-1283"))
  tab.click("Explained")
  expect tab.value("Note") == "Asked Dietrich for the"
}

test "two tabs keep each other's decisions" {
  set_time_limit(120s)
  (one, other) = (open_tab("/"), open_tab("/"))
  one.click(css("#run-1283"))
  other.click(css("#run-1111"))
  one.click("Explained")
  other.click("Referred to audit")
  one.click("Back")
  expect run_totals(one, "reviewed") == ["€22,972.02", "€7,718.89"]
}

test "each town has its own orders and decisions, and the choice is kept" {
  set_time_limit(120s)
  tab = open_tab("/")
  decide(tab, 1283, "Explained")
  tab.click(css("#run-1111"))
  expect tab.count(css(".case-file")) == 1
  tab.type("Town", "Falkenrode")
  expect tab.count(css(".case-file")) == 0

  tab.reload()
  expect tab.has_text(css("#summary"), "Falkenrode placed 1,074 orders")
  expect run_totals(tab, "this-month").size == 4 and run_totals(tab, "reviewed").is_empty()

  tab.type("Town", "Lindenbrück")
  expect run_totals(tab, "reviewed") == ["€22,972.02"]
}

test "the grouping is kept, and each town has its own notes and number of reviews" {
  set_time_limit(120s)
  tab = open_tab("/")
  set_gap(tab, 0)
  tab.type("Town", "Falkenrode")
  tab.type("Reviews a month", "2")
  tab.click(css("#this-month li:first-child .entry"))
  tab.type("Note", "Asked in Falkenrode")

  tab.reload()
  expect tab.value("Most days between related orders") == "0"
  expect run_totals(tab, "this-month").size == 2
  tab.click(css("#this-month li:first-child .entry"))
  expect tab.value("Note") == "Asked in Falkenrode"

  tab.type("Town", "Lindenbrück")
  expect run_totals(tab, "this-month").size == 4
}

test "saved settings that make no sense are ignored" {
  tab = open_tab("/")
  tab.store(:local, "settings", `{"town_number":99,"gap":-1}`)
  tab.store(:local, "logbooks", "not a logbook")
  tab.reload()
  expect tab.count(css(".entry")) == 82
}

test "a logbook that the first release saved is still read" {
  reviews: List<Text> = [
    review_json([1283, 1291], note: "", decision: ("referred", "2027-03-01")),
    review_json([1111, 1113], note: "Asked"),
  ]
  text = logbooks_json([town_json("Lindenbrück", reviews, reviews_a_month: 2)])
  tab = open_with_saved(:local, "logbooks", text)
  expect run_totals(tab, "this-month") == ["€7,718.89"]
    and run_totals(tab, "reviewed") == ["€22,972.02"]
  expect tab.texts(css("#reviewed .badge")) == ["Referred to audit on 1 Mar 2027"]
  tab.click(css("#run-1111"))
  expect tab.value("Note") == "Asked"
}

test "the logbooks that an earlier release saved are carried over whole" {
  set_time_limit(120s)
  tab = open_blank_tab()
  tab.store(:local, "logbooks", logbooks_json([
    town_json("Falkenrode", reviews_a_month: 2),
    town_json("Lindenbrück", [review_json([1283, 1291], decision: ("referred", "2027-03-01"))]),
  ]))
  tab.visit("/")
  tab.click(css("#run-1111"))
  tab.click("Explained")

  tab.store(:local, "logbooks", none)
  tab.reload()
  expect run_totals(tab, "reviewed") == ["€22,972.02", "€7,718.89"]
  tab.type("Town", "Falkenrode")
  expect tab.value("Reviews a month") == "2"
}

const one_damaged_town = logbooks_json([
  town_json("Falkenrode", reviews_a_month: 13),
  town_json("Lindenbrück", [review_json([1283, 1291], decision: ("referred", "2027-01-01"))]),
])

fn note_first_run(tab: BrowserTab, town: Str, note: Str) {
  tab.type("Town", town)
  tab.click(css("#this-month li:first-child .entry"))
  tab.type("Note", note)
  tab.click("Back")
}

fn first_note(tab: BrowserTab, town: Str) -> Text {
  tab.type("Town", town)
  tab.click(css("#this-month li:first-child .entry"))
  note = tab.value("Note")
  tab.click("Back")
  note
}

fn expect_work_is_kept(tab: BrowserTab) {
  expect first_note(tab, "Falkenrode") == "There" and first_note(tab, "Lindenbrück") == "Here"
  expect tab.texts(css("#reviewed .badge")) == ["Referred to audit on 1 Jan 2027"]
}

test "damage in one town costs no other its decisions, and is kept until it's discarded" {
  set_time_limit(120s)
  area = each(TabStorageArea.local, TabStorageArea.unsent)
  tab = open_with_saved(area, "logbooks", one_damaged_town)
  expect run_totals(tab, "reviewed") == ["€22,972.02"]
  expect tab.has_text(role(:alert), "Falkenrode’s notes and decisions can’t be read")

  note_first_run(tab, "Lindenbrück", "Here")
  note_first_run(tab, "Falkenrode", "There")
  tab.reload()
  expect_work_is_kept(tab)

  tab.click("Discard")
  tab.click("Keep it")
  tab.click("Download what was saved")
  expect tab.downloads()[0].text() == one_damaged_town

  tab.click("Discard")
  tab.click("Discard for good")
  expect tab.count(role(:alert)) == 0
  tab.reload()
  expect tab.count(role(:alert)) == 0
  expect_work_is_kept(tab)
}

const saved_review = review_json([1283, 1291], note: "Asked", decision: ("referred", "2027-03-01"))

const saved_books = logbooks_json([town_json("Lindenbrück", [saved_review], reviews_a_month: 2)])

// The text cut short at many places, and with each of its parts made wrong.
fn damaged_books() -> List<Text> {
  List.filled_by(saved_books.size / 20, at => Text(saved_books.first_bytes(20 * at + 1))) + [
    saved_books.replace(":2,", ":0,"),
    saved_books.replace("1291", "null"),
    saved_books.replace(`"Asked"`, "7"),
    saved_books.replace("referred", "postponed"),
    saved_books.replace("03-01", "02-30"),
    saved_books.replace(saved_review, "{saved_review},{saved_review}"),
  ]
}

test "whatever is saved is either shown, or reported and handed over as it is" {
  set_time_limit(120s)
  area = each(TabStorageArea.local, TabStorageArea.unsent)
  tab = open_tab("/")
  for at, text in damaged_books() {
    tab.store(area, "logbooks", text)
    expect tab.count(role(:alert)) == 1
    tab.click("Download what was saved")
    expect tab.downloads()[at].text() == text

    // A browser drops the eleventh download in quick succession.
    wait(2s)
  }

  tab.store(area, "logbooks", saved_books)
  expect tab.count(role(:alert)) == 0 and run_totals(tab, "reviewed") == ["€22,972.02"]
}

// Falkenrode's logbook, damaged in ways that leave the text around it whole. The last two would
// pass for sound if what isn't understood were skipped.
const damaged_towns: List<Text> = [
  `"Falkenrode":null`,
  `"Falkenrode":{"reviews_a_month":0}`,
  `"Falkenrode":{"reviews":[{"order_ids":[1001],"note":"Asked","note":"Heard"}]}`,
  `"Falkenrode":{"reviews":[{"order_ids":[1001],"decision":{"verdict":"referred"}}]}`,
  `"Falkenrode":{"reviews":[{"order_ids":[1001],"nose":"Asked"}]}`,
  `"Falkenrose":{"reviews":[{"order_ids":[1001],"note":"Asked"}]}`,
]

fn beside_a_sound_town(damaged: Str) -> Text {
  saved_books.replace(`{"Lind`, "\{ {damaged},\n\"Lind")
}

test "whatever is wrong with one town, the others are read" {
  set_time_limit(120s)
  area = each(TabStorageArea.local, TabStorageArea.unsent)
  tab = open_tab("/")
  for damaged in damaged_towns {
    tab.store(area, "logbooks", beside_a_sound_town(damaged))
    expect run_totals(tab, "reviewed") == ["€22,972.02"] and tab.count(role(:alert)) == 1
  }
}

fn make_every_change(tab: BrowserTab) {
  tab.type("Reviews a month", "7")
  tab.click(css("#run-1111"))
  tab.type("Note", "Asked")
  tab.click("Explained")
  tab.click("Back")
}

// Where earlier releases saved, and where they put a text that they couldn't read.
const earlier_places: List<(TabStorageArea, Text)> = [
  (:local, "logbooks"), (:unsent, "logbooks"), (:local, "logbooks.unread"),
  (:unsent, "logbooks.unread"),
]

test "what can't be read outlasts every kind of change, and a reload, wherever it was saved" {
  set_time_limit(120s)
  (area, key) = earlier_places[each(0..earlier_places.size)]
  text = each(beside_a_sound_town(damaged_towns[4]), Text(saved_books.first_bytes(80)))
  tab = open_with_saved(area, key, text)
  make_every_change(tab)
  tab.reload()
  tab.click("Download what was saved")
  expect tab.downloads()[0].text() == text and tab.value("Reviews a month") == "7"
}

test "a second damage is kept beside the first, and each is discarded by itself" {
  set_time_limit(120s)
  tab = open_with_saved(:unsent, "logbooks", one_damaged_town)
  make_every_change(tab)
  tab.type("Town", "Tannwedel")
  tab.type("Reviews a month", "9")

  // This spoils Tannwedel wherever the page has saved it.
  var spoiled = ""
  for key in tab.stored_keys(:unsent) {
    text = tab.stored(:unsent, key) else continue
    if not text.contains("Tannwedel") { continue }
    spoiled = text.replace(`"reviews_a_month":9`, `"reviews_a_month":99`)
    tab.store(:unsent, key, spoiled)
  }

  tab.type("Reviews a month", "3")
  tab.type("Town", "Lindenbrück")
  tab.reload()
  expect run_totals(tab, "reviewed") == ["€22,972.02", "€7,718.89"]
  tab.click(css(".damage:first-child button", text: "Download what was saved"))
  tab.click(css(".damage:first-child button", text: "Discard"))
  tab.click("Discard for good")
  tab.reload()
  tab.click("Download what was saved")
  expect tab.downloads().map(file => file.text()) == [one_damaged_town, spoiled]
}

test "a save that finds the storage full loses nothing that was there" {
  set_time_limit(120s)
  tab = open_with_saved(:unsent, "logbooks", one_damaged_town)
  tab.set_storage_full(true)
  tab.type("Reviews a month", "7")
  tab.reload()
  tab.click("Download what was saved")
  expect tab.downloads()[0].text() == one_damaged_town
  expect run_totals(tab, "reviewed") == ["€22,972.02"]
}

test "a discard in one tab keeps what another decided while it was being confirmed" {
  set_time_limit(120s)
  one = open_with_saved(:unsent, "logbooks", one_damaged_town)
  other = open_tab("/")
  one.click("Discard")
  other.click(css("#run-1111"))
  other.click("Explained")
  one.click("Discard for good")
  expect other.count(role(:alert)) == 0
  expect run_totals(one, "reviewed") == ["€22,972.02", "€7,718.89"]
}

test "a kept text that's saved twice over is still offered" {
  kept = `{"text":"?","towns":[]}`
  tab = open_with_saved(:unsent, "shelf", shelf_json([], damaged: [kept, kept]))
  tab.click(css(".damage:first-child button", text: "Download what was saved"))
  expect tab.downloads()[0].text() == "?"
}
