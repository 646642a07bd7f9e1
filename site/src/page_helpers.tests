// The steps and questions that page tests share. One that only one file needs stays in that file.
import test_tabs { BrowserTab, css, open_blank_tab, open_tab }
import ./coves { Cove }

with test_tabs

pub fn open_allowing(direction: Int = 0, strength: Int = 0, timing: Int = 0) -> BrowserTab {
  tab = open_tab("/")
  tab.type("Direction", "{direction}")
  tab.type("Strength", "{strength}")
  tab.type("Timing", "{timing}")
  tab
}

pub fn open_phone(address: Str = "/") -> BrowserTab {
  tab = open_blank_tab()
  tab.add_touch_screen()
  tab.resize(390, 800)
  tab.visit(address)
  tab
}

pub fn enter(tab: BrowserTab, field: Str, text: Str) {
  tab.type(field, text)
  tab.press("enter")
}

pub fn type_forecast(tab: BrowserTab, readings: Str) {
  tab.click("Type a forecast")
  tab.type("Readings", readings)
  tab.click("Use this forecast")
}

pub fn pick_sample(tab: BrowserTab, title: Str) {
  tab.click("Sample winds")
  tab.click(title)
}

pub fn all_vote(tab: BrowserTab, cove: Str) {
  for name in ["Ines", "Theo", "Maya", "Joss"] { tab.click("{name} votes for {cove}") }
}

pub fn scroll_to_middle(tab: BrowserTab, target: Str) {
  tab.scroll_by(css(".masthead"), 0.0, tab.bounding_box(target).y - 400.0)
}

// How many pixels along its slider a thumb's middle is.
pub fn thumb_of(tab: BrowserTab, slider: Str) -> F64 {
  [least, at, most] = [
    tab.attribute(slider, "min"),
    tab.value(slider),
    tab.attribute(slider, "max"),
  ].filter_map(text => text?.to_float()) else panic("a slider has a value and two ends")
  8.0 + (tab.bounding_box(slider).width - 16.0) * (at - least) / max(most - least, 1.0)
}

pub fn drag_thumb(tab: BrowserTab, slider: Str, pixels: F64) {
  x = thumb_of(tab, slider)
  tab.finger_down(slider, x, 10.0)
  tab.finger_move(slider, x + pixels, 10.0)
  tab.finger_up()
}

pub fn kept(tab: BrowserTab) -> List<Text> { tab.texts(css(".kept h3")) }

pub fn card(tab: BrowserTab, cove: Cove) -> List<Text> {
  tab.texts(css("[data-cove={cove.name}] .holding > *"))
}

pub fn rejection_shown(tab: BrowserTab, cove: Cove) -> List<Text> {
  tab.texts(css(".rejected [data-cove={cove.name}] :is(time, .reason, p)"))
}

pub fn caption(tab: BrowserTab, cove: Cove) -> Text {
  tab.texts(css("[data-cove={cove.name}] figcaption")).join("")
}

pub fn marked(tab: BrowserTab) -> List<Text> { tab.texts(css("li:has(.if-right) h3")).sorted() }

pub fn chain_at_anchor(tab: BrowserTab, cove: Str) -> Text {
  tab.click("At anchor")
  tab.type("Cove", cove)
  tab.texts(css(".note"))[0]
}

pub fn is_inside(tab: BrowserTab, parts: Str, frame: Str) -> Bool {
  outer = tab.bounding_box(css(frame))
  tab.bounding_boxes(css(parts))
    .all(it => outer.x <= it.x and it.x + it.width <= outer.x + outer.width)
}
