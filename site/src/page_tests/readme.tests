import test_tabs { css }
import ../loading/cases { five_orders, plain_limits }
import ./helpers/page { case_orders, open_record, run_totals }
import ./helpers/your_town { add_orders, load, open_own_town }

test "the first review in README.md goes as it says" with test_tabs {
  set_time_limit(120s)
  tab = open_own_town()
  _ = load(tab, "limits", plain_limits)
  expect add_orders(tab, five_orders) == "was loaded. 5 added, 0 corrected, 0 unchanged."
  expect tab.texts(css(".entry :is(.name, .total)")) == ["Müller Bau", "€1,900.01"]

  tab.click(css(".entry"))
  expect case_orders(tab) == [1, 2, 3, 4]
  expect tab.has_text(css(".verdict"), "They passed the limit of €1,000 on 14 Mar 2026")
  expect tab.texts(css(".explanations dt")) == ["A need that grew"]

  tab.type("Note", "Asked for the quotes")
  tab.click("Referred to audit")
  tab.click("Back")
  expect run_totals(tab, "reviewed") == ["€1,900.01"]
  expect tab.texts(css("#progress"))[0].starts_with("1 done this month.")

  for _ in 0..2 {
    open_record(tab)
    expect tab.texts(css(".on-record :is(.net-total, .badge, .note)"))
      == ["€1,900.01", "Referred to audit on 1 Mar 2027", "Asked for the quotes"]
    tab.reload()
  }
}
