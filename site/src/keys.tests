// The help, and how every dialog opens.
import test_tabs { BrowserTab, css }
import ./page_tests/helpers/doing { open_page, pause }
import ./page_tests/helpers/expecting { expect_in_view_in_dialog }

with test_tabs

fn expect_start_of_help(tab: BrowserTab) {
  expect tab.texts(css(".help h2")) == ["How it works"]
  expect_in_view_in_dialog(tab, ".help h2, .help p:first-of-type")
}

test "the help opens at its start on a phone and a short laptop, even after it's been scrolled" {
  set_time_limit(10m)
  for (has_touch, width, height) in [(true, 390, 800), (false, 1366, 625)] {
    tab = open_page("bare", has_touch: has_touch)
    pause(tab)
    tab.resize(width, height)
    for is_escaped in [false, true, false] {
      if has_touch { tab.tap("Help") } else { tab.press("?") }
      expect_start_of_help(tab)
      tab.scroll_by(css("dialog"), 0.0, 3000.0)
      expect_in_view_in_dialog(tab, ".help footer button")
      if is_escaped { tab.press("escape") } else { tab.click("Close") }
      expect tab.count(css("dialog")) == 0
    }

    tab.close()
  }
}

test "every dialog opens at its heading, in any window" {
  set_time_limit(20m)
  upright = [(320, 568), (390, 800), (768, 1024)]
  sideways = [(568, 320), (667, 331), (844, 340), (1143, 696), (1366, 625)]
  for has_touch in [false, true] {
    tab = open_page("bare", has_touch: has_touch)
    pause(tab)
    for control in ["Notebook", "Help"] {
      for (width, height) in upright[..] + sideways {
        tab.resize(width, height)
        tab.click(control)
        expect_in_view_in_dialog(tab, "dialog h2, dialog h2 + p")
        tab.click("Close")
      }
    }

    tab.close()
  }
}
