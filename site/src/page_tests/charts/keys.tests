import test_tabs { BrowserTab, css, open_tab }
import ../../views/help { commands }
import ../helpers/page { point_at_bar }

with test_tabs

test "J goes on to the next run in a narrow window" {
  tab = open_tab("/")
  tab.resize(900, 800)
  tab.press("j")
  tab.press("j")
  expect tab.texts(css("#place")) == ["Run 2 of 82"]
}

test "every shortcut works from a case file, in either layout" {
  set_time_limit(120s)
  tab = open_tab("/")
  tab.resize(each(900, 1280), 800)
  for command in commands {
    tab.click(css("#run-1111"))
    tab.press(command.keys)
    match command.id {
      :next_run => { expect tab.texts(css("#place")) == ["Run 3 of 82"] }
      :previous_run => { expect tab.texts(css("#place")) == ["Run 1 of 82"] }
      :back => {
        expect tab.count(css("#case")) == 0 and tab.is_focused(css("#run-1111"))
      }
      :help => {
        expect tab.is_visible(css("dialog.help"))
        tab.click("Close")
      }
    }

    if command.id != :back { tab.click("Back") }
  }
}

const histogram = "Orders by their share of the Treasurer’s limit"

test "the arrow keys brush a histogram's bar, which gives its count" {
  tab = open_tab("/")
  tab.press_in(histogram, "right")
  expect tab.is_visible("Over 95% and up to 100% of the Treasurer’s limit")
  expect tab.texts(css("#matching")) == ["38 of 1,108 orders"]
}

fn brushed(tab: BrowserTab) -> List<Text> { tab.texts(css("#bands, #matching")) }

test "the keys can brush the same bars as a drag can" {
  set_time_limit(120s)
  (from, to) = each((0, 1), (19, 17), (8, 11), (12, 12))
  tab = open_tab("/")
  point_at_bar(tab, from)
  tab.pointer_down()
  point_at_bar(tab, to)
  tab.pointer_up()
  dragged = brushed(tab)
  tab.click("Clear filters")

  // The first key goes to the bar that ends at the limit.
  tab.press_in(histogram, "left")
  for _ in 0..(from - 9).abs() {
    tab.press(if from < 9 { "left" } else { "right" })
  }

  for _ in 0..(to - from).abs() {
    tab.press(if to < from { "shift+left" } else { "shift+right" })
  }

  expect brushed(tab) == dragged

  // Neither end goes past the chart's edge.
  if from is 0 | 19 {
    tab.press(if from == 0 { "shift+left" } else { "shift+right" })
    expect brushed(tab) == dragged
  }
}
