import test_tabs { css, open_tab }
import ./views/help { commands }

with test_tabs

test "J goes on to the next run in a narrow window" {
  tab = open_tab("/")
  tab.resize(900, 800)
  tab.press("j")
  tab.press("j")
  expect tab.texts(css("#place")) == ["Run 2 of 82"]
}

test "every shortcut works from a case file, in either layout" {
  set_time_limit(120s)
  tab = open_tab("/")
  tab.resize(each(900, 1280), 800)
  for command in commands {
    tab.click(css("#run-1111"))
    tab.press(command.keys)
    match command.id {
      :next_run => { expect tab.texts(css("#place")) == ["Run 3 of 82"] }
      :previous_run => { expect tab.texts(css("#place")) == ["Run 1 of 82"] }
      :back => {
        expect tab.count(css("#case")) == 0 and tab.is_focused(css("#run-1111"))
      }
      :help => {
        expect tab.is_visible(css("dialog.help"))
        tab.click("Close")
      }
    }

    if command.id != :back { tab.click("Back") }
  }
}

const histogram = "Orders by their share of the Treasurer’s limit"

test "the arrow keys brush a histogram's bar, which gives its count" {
  tab = open_tab("/")
  tab.press_in(histogram, "right")
  expect tab.is_visible("Over 95% and up to 100% of the Treasurer’s limit")
  expect tab.texts(css("#matching")) == ["38 of 1,108 orders"]
}
