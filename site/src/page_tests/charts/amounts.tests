// What a typed amount means mustn't depend on the browser's language.
import test_tabs { BrowserTab, css, open_blank_tab }
import ../../invent/invent { invent_town }
import ../../rules/typed_amounts { ways_to_write }

with test_tabs

fn open_in(language: Str) -> BrowserTab {
  tab = open_blank_tab()
  tab.set_language(language)
  tab.visit("/")
  tab
}

fn shows_count(tab: BrowserTab, count: Int) -> Bool {
  tab.texts(css("#matching")) == ["{count.with_commas()} of 1,108 orders"]
}

test "every way to write an amount bounds the orders to the cent, in any language" {
  set_time_limit(120s)
  tab = open_in(each("de-DE", "en-US", "fr-FR"))
  nets = invent_town(0).orders.map(order => order.net.units)

  // The second is an order's own amount, and the third is a cent more.
  (is_lowest, cents) =
    each((true, 2_000_000), (true, 741_211), (true, 741_212), (true, 99_950), (false, 741_211))
  for text in ways_to_write(cents) {
    tab.type(if is_lowest { "Lowest net amount" } else { "Highest net amount" }, text)
    expect shows_count(tab, nets.count(net => if is_lowest { net >= cents } else { net <= cents }))
  }
}

test "any other text sets no bound, and the page says so until it's put right" {
  set_time_limit(120s)
  tab = open_in(each("de-DE", "en-US"))
  for (field, count) in [("Lowest net amount", 37), ("Highest net amount", 1071)] {
    for mistake in ["20.00.0", "20.0000", "2e4", "-5"] {
      tab.type(field, mistake)
      expect shows_count(tab, 1108)
        and tab.texts(css(".amounts .danger")) == ["That isn’t an amount."]
      expect tab.attribute(field, "aria-invalid") == "true"
    }

    tab.type(field, "20000")
    expect shows_count(tab, count) and tab.count(css(".amounts .danger")) == 0
    tab.type(field, "")
    expect shows_count(tab, 1108) and tab.count(css(".amounts .danger")) == 0
  }
}

test "a cent decides whether an order is left, and what was typed stays in the field" {
  set_time_limit(120s)
  tab = open_in(each("de-DE", "en-US"))
  for (text, count) in [
    ("20,000.00", 37), ("7.412,11", 174), ("7,412.12", 173), ("20.00.0", 1108),
  ] {
    tab.type("Lowest net amount", text)
    expect shows_count(tab, count) and tab.value("Lowest net amount") == text
  }
}

test "clearing the filters clears a mistake too" {
  tab = open_in("de-DE")
  tab.type("Lowest net amount", "20.00.0")
  tab.type("Highest net amount", "500")
  tab.click("Clear filters")
  expect tab.value("Lowest net amount") == "" and tab.count(css(".amounts .danger")) == 0
}
