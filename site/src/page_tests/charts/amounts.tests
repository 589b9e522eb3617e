// Typing the amounts to filter by. What they mean mustn't depend on the browser's language.
import test_tabs { BrowserTab, css, open_blank_tab, open_tab }
import ../../invent/invent { invent_town }
import ../../rules/typed_amounts { ways_to_write }

with test_tabs

fn open_in(language: Str) -> BrowserTab {
  tab = open_blank_tab()
  tab.set_language(language)
  tab.visit("/")
  tab
}

fn shows_count(tab: BrowserTab, count: Int) -> Bool {
  tab.texts(css("#matching")) == ["{count.with_commas()} of 1,108 orders"]
}

test "every way to write an amount bounds the orders to the cent, in any language" {
  set_time_limit(120s)
  tab = open_in(each("de-DE", "en-US", "fr-FR"))
  nets = invent_town(0).orders.map(order => order.net.units)

  // The second is an order's own amount, and the third is a cent more.
  (is_lowest, cents) =
    each((true, 2_000_000), (true, 741_211), (true, 741_212), (true, 99_950), (false, 741_211))
  for text in ways_to_write(cents) {
    tab.type(if is_lowest { "Lowest net amount" } else { "Highest net amount" }, text)
    expect shows_count(tab, nets.count(net => if is_lowest { net >= cents } else { net <= cents }))
  }
}

test "any other text sets no bound, and the page says so until it's put right" {
  set_time_limit(120s)
  tab = open_in(each("de-DE", "en-US"))
  for (field, count) in [("Lowest net amount", 37), ("Highest net amount", 1071)] {
    for mistake in ["20.00.0", "20.0000", "2e4", "-5"] {
      tab.type(field, mistake)
      expect shows_count(tab, 1108)
        and tab.texts(css(".amounts .danger")) == ["That isn’t an amount."]
      expect tab.attribute(field, "aria-invalid") == "true"
    }

    tab.type(field, "20000")
    expect shows_count(tab, count) and tab.count(css(".amounts .danger")) == 0
    tab.type(field, "")
    expect shows_count(tab, 1108) and tab.count(css(".amounts .danger")) == 0
  }
}

test "a cent decides whether an order is left, and what was typed stays in the field" {
  set_time_limit(120s)
  tab = open_in(each("de-DE", "en-US"))
  for (text, count) in [
    ("20,000.00", 37), ("7.412,11", 174), ("7,412.12", 173), ("20.00.0", 1108),
  ] {
    tab.type("Lowest net amount", text)
    expect shows_count(tab, count) and tab.value("Lowest net amount") == text
  }
}

test "clearing the filters clears a mistake too" {
  tab = open_in("de-DE")
  tab.type("Lowest net amount", "20.00.0")
  tab.type("Highest net amount", "500")
  tab.click("Clear filters")
  expect tab.value("Lowest net amount") == "" and tab.count(css(".amounts .danger")) == 0
}

test "amounts can be typed, and a range that's backward says so" {
  tab = open_tab("/")
  tab.type("Lowest net amount", "20000")
  tab.press("enter")
  expect shows_count(tab, 37)
  tab.type("Highest net amount", "500")
  tab.press("enter")
  expect shows_count(tab, 0) and tab.is_visible("Put the lower amount first.")
  tab.type("Highest net amount", "")
  tab.press("enter")
  expect shows_count(tab, 37)
  tab.click("Clear filters")
  expect shows_count(tab, 1108) and tab.value("Lowest net amount") == ""
}

test "an amount takes effect key by key, without disturbing what's being typed" {
  tab = open_tab("/")
  tab.focus("Lowest net amount")
  for character in "20000.5".chars { tab.press("{character}") }
  expect tab.value("Lowest net amount") == "20000.5" and shows_count(tab, 37)
}

test "an amount that can't be one filters nothing" {
  tab = open_tab("/")
  for mistake in ["abc", "-5", "1.234,5,6"] {
    tab.type("Highest net amount", mistake)
    expect shows_count(tab, 1108)
  }
}

test "an amount may be typed with a comma, as the page writes it" {
  tab = open_tab("/")
  tab.focus("Lowest net amount")
  for character in "20,000".chars { tab.press("{character}") }
  expect shows_count(tab, 37)
}

test "a German browser takes a lowest amount with thousands marks" {
  tab = open_in("de-DE")
  for amount in ["20.000", "20.000,00", "20,000.00"] {
    tab.type("Lowest net amount", amount)
    expect shows_count(tab, 37)
  }
}
