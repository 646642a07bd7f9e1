// A finger that scrolls the page leaves the plan alone. One that drags a thumb moves it.
import json
import random { Rng }
import test_tabs { BrowserTab, css, wait }
import ./drawn { plan_with_allowances }
import ./page_helpers { drag_thumb, kept, open_phone, scroll_to_middle, thumb_of }

with test_tabs

const sliders: List<Text> = [
  "Safety margin", "Wave limit", "Direction", "Strength", "Timing", "High water at", "Low water",
  "High water",
]

fn captions(tab: BrowserTab) -> List<Text> { tab.texts(css(".caption output")) }

test "a swipe down from the tide's track only scrolls the page, and a thumb can still be dragged" {
  set_time_limit(120s)
  tab = open_phone()
  track = css(".range-slider")
  x = tab.bounding_box(track).width * 0.4
  scroll_to_middle(tab, track)
  before = tab.bounding_box(track).y
  tab.finger_down(track, x, 10.0)
  tab.finger_move(track, x, 260.0)
  tab.finger_up()
  expect tab.bounding_box(track).y > before + 100.0
  for _ in 0..2 {
    expect captions(tab).last() == "0.50 m to 3.80 m" and tab.value("Low water") == "5"
    expect kept(tab) == ["Kettle Pool", "Port Ellery", "Lantern Bay", "Curlew Bight"]
    tab.reload()
  }

  drag_thumb(tab, "Safety margin", 70.0)
  expect captions(tab)[0] == "40%"
}

// A real finger wobbles before it sets off, and seldom goes straight.
fn swipe(tab: BrowserTab, target: Str, x: F64, edit rng: Rng) {
  scroll_to_middle(tab, target)
  before = tab.bounding_box(target)
  y = before.height / 2.0
  wobble = F64(rng.between(-10, 10))
  tab.finger_down(target, x, y)
  tab.finger_move(target, x + wobble, y)
  tab.finger_move(target, x - wobble, y + if rng.chance(0.5) { 250.0 } else { -250.0 })
  tab.finger_up()
}

// The plan's figures needn't be on the sliders' steps, so one that's only put back nearly is seen.
test "a swipe up or down changes nothing that's saved or shown, whatever control it starts on" {
  set_time_limit(4m)
  seed = each(0..2)
  var rng = random.new(seed)
  given = plan_with_allowances(seed)
  tab = open_phone("/#plan={given.to_code()}")
  wait(11s)
  shown = tab.screen()
  expect tab.count(css("[type=range]")) == sliders.size
  for target in sliders + ["Draft", "Ann wants a pub", "Knots at 18:00", "Arrive"] {
    var places: List<F64> = [tab.bounding_box(target).width * (0.1 + 0.8 * rng.float())]
    if sliders.has(target) { places.push(thumb_of(tab, target) + F64(rng.between(-5, 5))) }
    for x in places {
      swipe(tab, target, x, edit rng)
      expect tab.stored(:local, "anchorage-plan") == json.encode(given)
      expect tab.screen() == shown
    }
  }
}

test "every thumb follows a finger sideways, and the keys and the mouse work after a swipe" {
  set_time_limit(120s)
  var rng = random.new(0)
  tab = open_phone()
  for slider in sliders { drag_thumb(tab, slider, 70.0) }
  expect sliders.map(it => tab.value(it)) == ["40", "55", "1", "3", "1", "180", "15", "48"]
  swipe(tab, "Safety margin", 300.0, edit rng)
  tab.press_in("Safety margin", "right")
  expect captions(tab)[0] == "45%"
  swipe(tab, "Safety margin", 300.0, edit rng)
  tab.point_at("Safety margin", 8.0, 10.0)
  tab.pointer_down()
  tab.pointer_up()
  expect captions(tab)[0] == "0%"
}

test "a drag is taken back if the browser takes the finger over" {
  set_time_limit(120s)
  slider = each("Wave limit", "Low water")
  tab = open_phone()
  before = (captions(tab), tab.value(slider))
  x = thumb_of(tab, slider)
  tab.finger_down(slider, x, 10.0)
  tab.finger_move(slider, x + 70.0, 10.0)
  expect captions(tab) != before.0
  tab.cancel_touch()
  expect (captions(tab), tab.value(slider)) == before
}
