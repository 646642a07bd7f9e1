// A finger that scrolls the page leaves the plan alone. One that drags a thumb moves it.
import test_tabs { BrowserTab, css, open_blank_tab }
import ./allowing { kept }

with test_tabs

pub fn open_phone(address: Str = "/") -> BrowserTab {
  tab = open_blank_tab()
  tab.add_touch_screen()
  tab.resize(390, 800)
  tab.visit(address)
  tab
}

fn scroll_to_middle(tab: BrowserTab, target: Str) {
  tab.scroll_by(css(".masthead"), 0.0, tab.bounding_box(target).y - 400.0)
}

fn captions(tab: BrowserTab) -> List<Text> { tab.texts(css(".caption output")) }

// Drags sideways from the thumb's middle, where the thumb is a fraction of the way along its track.
pub fn drag_thumb(tab: BrowserTab, slider: Str, fraction: F64, pixels: F64) {
  track = tab.bounding_box(slider)
  (x, y) = (8.0 + (track.width - 16.0) * fraction, track.height / 2.0)
  tab.finger_down(slider, x, y)
  tab.finger_move(slider, x + pixels, y)
  tab.finger_up()
}

test "a swipe down from the tide's track only scrolls the page, and a thumb can still be dragged" {
  set_time_limit(120s)
  tab = open_phone()
  track = css(".range-slider")
  x = tab.bounding_box(track).width * 0.4
  scroll_to_middle(tab, track)
  before = tab.bounding_box(track).y
  tab.finger_down(track, x, 10.0)
  tab.finger_move(track, x, 260.0)
  tab.finger_up()
  expect tab.bounding_box(track).y > before + 100.0
  for _ in 0..2 {
    expect captions(tab).last() == "0.50 m to 3.80 m" and tab.value("Low water") == "5"
    expect kept(tab) == ["Kettle Pool", "Port Ellery", "Lantern Bay", "Curlew Bight"]
    tab.reload()
  }

  drag_thumb(tab, "Safety margin", 0.2, 70.0)
  expect captions(tab)[0] == "40%"
}
