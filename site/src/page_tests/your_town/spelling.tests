// A name has one spelling, in orders and contracts alike. In names, i, ı, I and İ are one letter.
import test_tabs { BrowserTab, css, role }
import ../../loading/cases { five_orders }
import ../helpers/page { case_orders, open_record, run_totals }
import ../helpers/saved { review_json, shelf_json, town_json }
import ../helpers/your_town {
  add_orders, answer, ask_to_remove, load, open_own_town, open_with_limits,
}

with test_tabs

const rows: List<Text> = [
  "1;02.03.2026;Yılmaz Bau;Dach;Bauamt;A. Kern;600",
  "2;03.03.2026;YILMAZ BAU;Dach;Bauamt;A. Kern;600",
  "3;04.03.2026;YİLMAZ BAU;Dach;Bauamt;A. Kern;100",
  "4;05.03.2026;Yilmaz Bau;Dach;Bauamt;A. Kern;100",
  "5;02.03.2026;Weiß;Dach;Bauamt;A. Kern;600",
  "6;03.03.2026;Weiss;Dach;Bauamt;A. Kern;600",
]

// An earlier release, which kept the letters apart, saved this for those rows in another order.
const saved_town = """
  \{"ledger":\{"limits":[[19723,\{"head":1000.00,"treasurer":5000.00,"council":15000.00\}]],"contracts":\{\},"orders":[
  [4,\{"day":20517,"supplier":"YILMAZ BAU","purpose":"Dach","department":"Bauamt","buyer":"A. Kern","net":100.00,"site":"","is_urgent":false\}],
  [3,\{"day":20516,"supplier":"YİLMAZ BAU","purpose":"Dach","department":"Bauamt","buyer":"A. Kern","net":100.00,"site":"","is_urgent":false\}],
  [2,\{"day":20515,"supplier":"YILMAZ BAU","purpose":"Dach","department":"Bauamt","buyer":"A. Kern","net":600.00,"site":"","is_urgent":false\}],
  [1,\{"day":20514,"supplier":"Yılmaz Bau","purpose":"Dach","department":"Bauamt","buyer":"A. Kern","net":600.00,"site":"","is_urgent":false\}],
  [5,\{"day":20514,"supplier":"Weiß","purpose":"Dach","department":"Bauamt","buyer":"A. Kern","net":600.00,"site":"","is_urgent":false\}],
  [6,\{"day":20515,"supplier":"Weiss","purpose":"Dach","department":"Bauamt","buyer":"A. Kern","net":600.00,"site":"","is_urgent":false\}]
  ]\},"damaged":[]\}
  """

fn open_saved_town() -> BrowserTab {
  tab = open_own_town()
  tab.store(:unsent, "own-town", saved_town, is_heard: false)
  tab.reload()
  tab
}

fn open_new_town() -> BrowserTab {
  tab = open_with_limits()
  _ = add_orders(tab, rows)
  tab
}

fn runs(tab: BrowserTab) -> List<Text> { tab.texts(css(".entry :is(.name, .total)")) }

test "Yılmaz Bau is one supplier in orders and contracts, whether it's loaded now or was before" {
  set_time_limit(120s)
  tab = each(open_new_town(), open_saved_town())
  expect runs(tab) == ["Yılmaz Bau", "€1,400.00"] and tab.count(role(:alert)) == 0
  expect tab.texts(css(".orders .holding")) == ["6 orders, from 3 suppliers in 1 department"]
  tab.click(css("#run-1"))
  expect case_orders(tab) == [1, 2, 3, 4]
  tab.click("Back")

  contract = "Contract;Supplier;Purpose;From;To\nRV-1;YILMAZ BAU;Dach;01.01.2026;31.12.2026"
  expect load(tab, "contracts", contract).starts_with("was loaded") and runs(tab).is_empty()
}

test "reviewed orders that others now join are regrouped, and can be loaded again unchanged" {
  set_time_limit(120s)
  tab = open_saved_town()
  review = review_json([2, 4], decision: ("explained", "2027-02-01"))
  tab.store(:unsent, "own-shelf", shelf_json([town_json("Your town", [review])]))
  expect tab.count(role(:alert)) == 0 and run_totals(tab, "this-month") == ["€1,400.00"]
  expect add_orders(tab, rows) == "was loaded. 0 added, 0 corrected, 6 unchanged."

  open_record(tab)
  expect tab.texts(css(".on-record :is(.net-total, .regrouped, .badge)"))
    == ["€700.00", "These orders are now grouped differently.", "Explained on 1 Feb 2027"]
}

test "a name that was saved in several spellings keeps the earliest when that order is removed" {
  set_time_limit(120s)
  tab = open_saved_town()
  _ = ask_to_remove(tab, "Order\n1")
  expect answer(tab, "Remove") == "1 order removed, 0 numbers passed over."
  tab.reload()
  expect tab.texts(css(".supplier strong")).sorted() == ["Weiss", "Weiß", "Yılmaz Bau"]
}

test "a contract takes the spelling of orders that come after it, and an empty file removes it" {
  set_time_limit(120s)
  tab = open_with_limits()
  headings = "Contract;Supplier;Purpose;From;To"
  _ = load(tab, "contracts", "{headings}\nRV-1;MÜLLER BAU;DACH;01.01.2026;08.03.2026")
  _ = add_orders(tab, five_orders)
  expect runs(tab) == ["Müller Bau", "€1,000.01"]
  tab.click("Limits and contracts")
  expect tab.texts(css("#contracts td"))
    == ["RV-1", "Müller Bau", "Dach", "1 Jan 2026 to 8 Mar 2026", "2"]

  expect load(tab, "contracts", headings) == "was loaded. Its contracts replace any earlier ones."
  expect tab.texts(css(".contracts .holding")) == ["0 contracts"]
  expect runs(tab) == ["Müller Bau", "€1,900.01"]
}
