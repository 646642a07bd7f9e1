// A figure counts as it's typed, without Enter, or else the page says that it doesn't.
import json
import random { Rng }
import test_tabs { BrowserTab, css, open_tab, wait }
import ./drawn { plan_with_a_choice }
import ./page_helpers { drag_thumb, enter, kept, open_phone }
import ./plan { Plan }
import ./reckoning { reckon }

with test_tabs

const knots = "Knots at 22:00"

fn warning(tab: BrowserTab) -> Text { tab.texts(css(".uncounted")).join("") }

test "on a phone, a draft that's only been typed is judged with the tide, and saved" {
  set_time_limit(120s)
  tab = open_phone()
  tab.type("Draft", "2.9")
  wait(1s)
  expect kept(tab) == ["Kettle Pool"] and tab.value("Draft") == "2.9"
  drag_thumb(tab, "Low water", -40.0)
  expect tab.value("Low water") == "0" and kept(tab).is_empty()
  tab.reload()
  expect tab.value("Draft") == "2.90" and kept(tab).is_empty()
}

test "knots that have only been typed are counted, by touch or by mouse" {
  set_time_limit(120s)
  tab = if each(false, true) { open_phone() } else { open_tab("/") }
  tab.type(knots, "40")
  wait(1s)
  expect kept(tab).is_empty()
}

test "a chain that's typed slowly isn't rewritten, and counts once it's long enough" {
  tab = open_tab("/")
  tab.type("Chain", "1")
  wait(1s)
  expect warning(tab) == "Chain isn't counted. The list is for 55 m."
  wait(1s)
  expect tab.value("Chain") == "1" and kept(tab).size == 4
  tab.press("2")
  wait(2s)
  expect tab.value("Chain") == "12"
  tab.press("0")
  wait(1s)
  expect tab.value("Chain") == "120" and warning(tab) == ""
  expect kept(tab).size == 5 and kept(tab)[1] == "Priest's Deep"
}

test "60 knots leave no 6 behind" {
  tab = open_tab("/")
  before = tab.texts(css(".results"))
  tab.type(knots, "6")
  wait(2s)
  tab.press("0")
  wait(1s)
  expect warning(tab) == "Knots at 22:00 isn't counted. The list is for 18 kn."
  expect tab.value(knots) == "60" and tab.texts(css(".results")) == before
  expect tab.attribute(css(".speeds i:nth-of-type(7)"), "style") == "height: 36%;"
  if each(false, true) {
    tab.reload()
  } else {
    tab.focus("Draft")
    expect tab.is_visible("Knots at 22:00: Value must be less than or equal to 50.")
  }

  expect tab.value(knots) == "18" and warning(tab) == ""
}

// A field, with its range in the plan's own units and the decimals that it takes.
data Field { label: Text, least: Int, most: Int, decimals: Int = 0 }

fn fields() -> List<Field> {
  boat: List<Field> = [
    Field { label: "Draft", least: 30, most: 400, decimals: 2 },
    Field { label: "Chain", least: 5, most: 150 },
    Field { label: "Length", least: 5, most: 20 },
  ]
  boat + List.filled_by(18, hour => Field {
    label: "Knots at {((16 + hour) % 24).zero_pad(2)}:00",
    least: 0,
    most: 50,
  })
}

fn with_figure(take given: Plan, field: Int, figure: Int) -> Plan {
  match field {
    0 => given.boat.draft = figure
    1 => given.boat.chain = figure
    2 => given.boat.length = figure
    else => given.forecast[field - 3].knots = figure
  }

  given
}

fn Field.read(self, text: Str) -> Int? {
  units = try text.to_float() * F64(10.pow(@decimals))
  figure = units.round().to_int_clamped()
  if F64(figure).is_near(units, 1e-6) and @least <= figure <= @most { figure } else { none }
}

fn Field.draw_text(self, edit rng: Rng) -> Text {
  figure = rng.between(0, @most + @most / 4)
  match rng.below(8) {
    0 => ""
    1 => "-{figure + 1}"
    2 => "{figure % 10}.{rng.between(1, 9)}"
    else => (F64(figure) / F64(10.pow(@decimals))).to_fixed(@decimals)
  }
}

test "a second after any keys, the list is for what the field shows, or the page says it isn't" {
  set_time_limit(4m)
  seed = each(0..6)
  var rng = random.new(seed)

  // This is the plan as it was before the typing began.
  var settled = plan_with_a_choice(seed)
  tab = open_tab("/#plan={settled.to_code()}")
  expect tab.count(css("input[type=number]")) == fields().size
  for at in [0, 1, 2, rng.between(3, 20), rng.between(3, 20)] {
    field = fields()[at]
    var text = "", counted = copy settled
    for step in 0..6 {
      if step == 0 or rng.chance(0.5) {
        text = field.draw_text(edit rng)
        tab.type(field.label, text)
      } else {
        digit = "{rng.between(1, 9)}"
        text += digit
        tab.press(digit)
      }

      wait(1s)
      figure = field.read(text)
      counted = figure.map(it => with_figure(settled, at, it)) else settled
      expect tab.value(field.label) == text
      expect tab.stored(:local, "anchorage-plan") == json.encode(counted)
      expect kept(tab) == reckon(counted).kept.map(it => "{it.cove.title}")
      expect warning(tab).starts_with("{field.label} isn't counted") == (figure is none)
      if rng.chance(0.2) {
        tab.press("enter")
        settled = counted
      }
    }

    tab.focus("Safety margin")
    settled = counted
    shown = field.read(tab.value(field.label)) else panic("a field that's been left has a figure")
    expect with_figure(settled, at, shown) == settled and warning(tab) == ""
    expect tab.stored(:local, "anchorage-plan") == json.encode(settled)
  }
}

test "after Enter, it's the entered figure that a refused one leaves" {
  tab = open_tab("/")
  tab.type(knots, "5")
  tab.press("enter")
  tab.press("1")
  wait(1s)
  expect warning(tab).ends_with("The list is for 5 kn.")
}

test "a field that's been typed in follows the plan again once it's left" {
  tab = open_tab("/")
  tab.type("Chain", each("70", "", "700"))
  tab.focus("Safety margin")
  tab.type("Safety margin", "10")
  tab.click("Start over")
  wait(1s)
  expect tab.value("Chain") == "55" and warning(tab) == ""
}

test "another tab's figure neither rewrites a field that's being typed in, nor is undone by it" {
  (first, second) = (open_tab("/"), open_tab("/"))
  typed = each("70", "700")
  first.type("Chain", typed)
  enter(second, "Chain", "90")
  wait(1s)
  expect first.value("Chain") == typed
  expect warning(first) == "Chain isn't counted. The list is for 90 m."
  if each(false, true) { first.press("0") }
  first.focus("Draft")
  expect [first, second].map(it => it.value("Chain")) == ["90", "90"] and warning(first) == ""
}

test "the warning is in sight of the list, and moves nothing" {
  set_time_limit(120s)
  tab = open_tab("/")
  width = each(320, 1280)
  tab.resize(width, 800)
  tab.focus(knots)
  before = tab.bounding_boxes(css("input, .kept"))
  tab.type(knots, "")
  wait(1s)
  expect tab.bounding_boxes(css("input, .kept")) == before
  tab.scroll_by(css(".masthead"), 0.0, 1000.0)
  shown = tab.bounding_box(css(".uncounted"))
  expect 0.0 <= shown.x and shown.x + shown.width <= F64(width)
  expect 0.0 <= shown.y < 100.0 and shown.height > 10.0
}

test "an entry that's blank or out of range changes nothing, and the field goes back" {
  (field, before) = each(("Draft", "1.70"), ("Chain", "55"), ("Length", "10"))
  tab = open_tab("/")
  enter(tab, field, each("", "0", "-2", "999"))
  tab.focus("Safety margin")
  expect tab.value(field) == before and kept(tab).size == 4
}

test "a speed that can't be used leaves the forecast as it was" {
  tab = open_tab("/")
  tab.type("Knots at 01:00", each("", "51", "-1"))
  tab.focus("Knots at 02:00")
  expect tab.value("Knots at 01:00") == "24"
}
