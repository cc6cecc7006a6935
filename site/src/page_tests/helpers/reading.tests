// What the panel and the notebook say, and where the page's parts are.
import test_tabs { BoundingBox, BrowserTab, css }

pub fn number(text: Str) -> F64 { text.to_float() else panic("{text} isn't a number") }

// ## The panel

// Each defect's share of the ground, in percent, from the oldest defect to the newest.
pub fn shares(tab: BrowserTab) -> List<F64> {
  parts_of_bar(tab).map(part => {
    tab.name_of(part).strip_suffix("%")?.to_float() else panic("a share is a percentage")
  })
}

// The hue of each part of the bar.
pub fn tints(tab: BrowserTab) -> List<Text> {
  parts_of_bar(tab).map(part => hue_of(tab, part) else panic("a part has a tint"))
}

// The style sheet makes a color of this.
pub fn hue_of(tab: BrowserTab, part: Str) -> Text? {
  if tab.attribute(part, "class") != "tinted" { return none }
  style = try tab.attribute(part, "style")
  Text((try style.cut_text("--hue:").1).cut(';').0.trim())
}

fn parts_of_bar(tab: BrowserTab) -> List<Text> {
  List.filled_by(tab.count(css(".standings span")), k => css(".standings :nth-child({k + 1})"))
}

pub data Ledger { added: Text, taken: Text, narrowest_gap: Text }

pub fn ledger(tab: BrowserTab) -> Ledger {
  ["Atoms added", added, "Taken from vapor", taken, "Steps pass gaps from", narrowest_gap] =
    labels_and_figures(tab, ".ledger") else panic("the panel has no such ledger")
  Ledger { added, taken, narrowest_gap }
}

pub data LoopFigures { up: Text, down: Text, up_minus_down: Text, twist: Text }

pub fn loop_figures(tab: BrowserTab) -> LoopFigures {
  [
    "▲ Steps up",
    up,
    "▼ Steps down",
    down,
    "Up minus down",
    up_minus_down,
    "Net twist inside",
    twist,
  ] = labels_and_figures(tab, ".loop") else panic("the panel has no such loop")
  LoopFigures { up, down, up_minus_down, twist }
}

pub fn LoopFigures.steps(self) -> Text { "{@up} up, {@down} down" }

pub fn LoopFigures.totals(self) -> Text { "{@up_minus_down} and {@twist}" }

pub fn LoopFigures.summary(self) -> Text { "{@steps()}, {@totals()}" }

pub data RulerFigures { length: Text, up: Text, down: Text, spacing: Text, rate: Text }

pub fn ruler_figures(tab: BrowserTab) -> RulerFigures {
  [
    "Ruler length",
    length,
    "▲ Steps up",
    up,
    "▼ Steps down",
    down,
    "Spacing",
    spacing,
    "Rate",
    rate,
  ] = labels_and_figures(tab, ".ruler") else panic("the panel has no such ruler")
  RulerFigures { length, up, down, spacing, rate }
}

pub fn RulerFigures.steps(self) -> Text { "{@up} up, {@down} down" }

// This leaves out the rate, which takes time to show.
pub fn RulerFigures.summary(self) -> Text { "{@length}, {@steps()}, {@spacing}" }

fn labels_and_figures(tab: BrowserTab, part: Str) -> List<Text> {
  tab.texts(css("{part} dt, {part} dd"))
}

// Each terrace of the side view: how far along it starts, as a fraction of the ruler, and its layer
// by the labels on the scale.
pub fn side_view(tab: BrowserTab) -> List<(F64, Int)> {
  labels = tab.texts(css(".heights span")).map(label => number(label.replace("−", "-")))
  marks = tab.bounding_boxes(css(".heights span")).map(box => box.y + box.height / 2.0)
  (view, last) = (tab.bounding_box(css(".side-view svg")), labels.size - 1)
  tab.bounding_boxes(css(".side-view rect")).map(box => {
    layer = labels[0] + (labels[last] - labels[0]) * (box.y - marks[0]) / (marks[last] - marks[0])
    (((box.x - view.x) / view.width).round_to(2), layer.round().to_int_clamped())
  })
}

// In ticks.
pub fn progress(tab: BrowserTab) -> F64 { number(tab.value(css("progress"))) }

// ## The notebook

// Each row of the notebook, with spaces between its fields.
pub fn notebook_rows(tab: BrowserTab) -> List<Text> {
  tab.click("Notebook")
  rows = tab.texts(css(".notebook tbody tr:has(button)"))
  tab.click("Close")
  rows
}

// The vapor and the rate of each of the plot's points, going by the labels on its axes.
pub fn plotted(tab: BrowserTab) -> List<(F64, F64)> {
  (across, up) = (tab.bounding_boxes(css(".vapor")), tab.bounding_boxes(css(".rate")))
  (vapors, rates) = (tab.texts(css(".vapor")).map(number), tab.texts(css(".rate")).map(number))
  expect vapors[0] == 0.0 and rates[0] == 0.0
  (xs, ys) = (across.map(box => middle(box).0), up.map(box => middle(box).1))
  tab.bounding_boxes(css(".plot > svg .point")).map(
    box => (
      vapors[1] * (middle(box).0 - xs[0]) / (xs[1] - xs[0]),
      rates[1] * (middle(box).1 - ys[0]) / (ys[1] - ys[0]),
    )
  )
}

fn middle(box: BoundingBox) -> (F64, F64) { (box.x + box.width / 2.0, box.y + box.height / 2.0) }

// ## The window

pub const bar_controls = ".bar button, .bar select, .bar input"

// The height in pixels that's left to the crystal, between the panel and the hint or the bar.
pub fn room_below_panel(tab: BrowserTab) -> F64 {
  panel = tab.bounding_box(css(".readings"))
  tab.bounding_box(css(".controls")).y - (panel.y + panel.height)
}
