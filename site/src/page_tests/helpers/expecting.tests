// What's expected of the page's parts, in a window of any size.
import test_tabs { BrowserTab, css }

pub fn expect_inside_window(tab: BrowserTab, parts: Str) {
  window = tab.bounding_box(css("canvas"))
  for box in tab.bounding_boxes(css(parts)) {
    expect 0.0 <= box.x and box.x + box.width <= window.width
    expect 0.0 <= box.y and box.y + box.height <= window.height
  }
}

pub fn expect_no_overlaps(tab: BrowserTab, parts: Str) {
  boxes = tab.bounding_boxes(css(parts))
  for k, box in boxes { expect not boxes[..k].any(other => other.overlaps(box)) }
}

// Each message is whole and inside the window, and overlaps neither another nor any of `others`.
pub fn expect_messages_clear_of(tab: BrowserTab, others: Str) {
  expect not tab.overflows_horizontally(css(".toasts"))
  expect_inside_window(tab, ".toast")
  expect_no_overlaps(tab, ".toast")
  kept_clear = tab.bounding_boxes(css(others))
  for box in tab.bounding_boxes(css(".toast")) {
    expect kept_clear.filter(other => other.overlaps(box)) == []
  }
}

// The side view has room, and none of its labels is cut off or runs into another.
pub fn expect_readable_side_view(tab: BrowserTab) {
  view = tab.bounding_box(css(".side-view svg"))
  expect view.width >= 100.0 and view.height >= 60.0
  expect not tab.overflows_horizontally(css(".readings"))
  expect_no_overlaps(tab, ".side-view span")
}

// None of these parts has been scrolled out of the dialog that's open.
pub fn expect_in_view_in_dialog(tab: BrowserTab, parts: Str) {
  expect_inside_window(tab, "dialog")
  frame = tab.bounding_box(css("dialog"))
  for box in tab.bounding_boxes(css(parts)) {
    expect frame.y <= box.y and box.y + box.height <= frame.y + frame.height
  }
}
