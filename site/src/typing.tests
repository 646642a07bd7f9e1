// A figure counts as it's typed, without Enter, or else the page says that it doesn't.
import test_tabs { BrowserTab, css, open_tab, wait }
import ./allowing { kept }
import ./swipes { drag_thumb, open_phone }

with test_tabs

const knots = "Knots at 22:00"

fn warning(tab: BrowserTab) -> Text { tab.texts(css(".uncounted")).join("") }

test "on a phone, a draft that's only been typed is judged with the tide, and saved" {
  set_time_limit(120s)
  tab = open_phone()
  tab.type("Draft", "2.9")
  wait(1s)
  expect kept(tab) == ["Kettle Pool"] and tab.value("Draft") == "2.9"
  drag_thumb(tab, "Low water", -40.0)
  expect tab.value("Low water") == "0" and kept(tab).is_empty()
  tab.reload()
  expect tab.value("Draft") == "2.90" and kept(tab).is_empty()
}

test "knots that have only been typed are counted, by touch or by mouse" {
  set_time_limit(120s)
  tab = if each(false, true) { open_phone() } else { open_tab("/") }
  tab.type(knots, "40")
  wait(1s)
  expect kept(tab).is_empty()
}

test "a chain that's typed slowly isn't rewritten, and counts once it's long enough" {
  tab = open_tab("/")
  tab.type("Chain", "1")
  wait(1s)
  expect warning(tab) == "Chain isn't counted as it stands. The list is for 55 m."
  wait(1s)
  expect tab.value("Chain") == "1" and kept(tab).size == 4
  tab.press("2")
  wait(2s)
  expect tab.value("Chain") == "12"
  tab.press("0")
  wait(1s)
  expect tab.value("Chain") == "120" and warning(tab) == ""
  expect kept(tab).size == 5 and kept(tab)[1] == "Priest's Deep"
}

test "60 knots leave no 6 behind" {
  tab = open_tab("/")
  before = tab.texts(css(".results"))
  tab.type(knots, "6")
  wait(2s)
  tab.press("0")
  wait(1s)
  expect warning(tab) == "Knots at 22:00 isn't counted as it stands. The list is for 18 kn."
  expect tab.value(knots) == "60" and tab.texts(css(".results")) == before
  expect tab.attribute(css(".speeds i:nth-of-type(7)"), "style") == "height: 36%;"
  if each(false, true) {
    tab.reload()
  } else {
    tab.focus("Draft")
    expect tab.is_visible("Knots at 22:00: Value must be less than or equal to 50.")
  }

  expect tab.value(knots) == "18" and warning(tab) == ""
}
