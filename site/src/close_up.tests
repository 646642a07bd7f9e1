import test_tabs { BrowserTab, css, open_tab }
import ./page_helpers { chain_at_anchor, enter, kept, open_allowing }

with test_tabs

fn look_at(cove: Str) -> BrowserTab {
  tab = open_tab("/")
  tab.click("At anchor")
  tab.type("Cove", cove)
  tab
}

fn radius(tab: BrowserTab, circle: Str) -> F64 {
  (tab.attribute(css("circle.{circle}"), "r") else "").to_float() else panic("there's no circle")
}

test "a cove that passes opens at its worst hour, with each check's figures" {
  tab = look_at("Curlew Bight")
  expect tab.texts(css(".close-up h2")) == ["Curlew Bight at 04:00"]
  expect tab.texts(css(".outcome")) == ["Good all night"]
  expect tab.texts(css("dt")) == ["Deep enough", "Enough chain", "Room to swing", "Sheltered"]

  // The cove is 2.90 m deep, and the tide is from 3.62 to 3.80 m in this hour. On 50 m of
  // chain, the swing is √(50² − 7.52²) + 10.
  expect tab.texts(css("dd")) == [
    "The water is down to 6.52 m in this hour, and 3.40 m at the night's lowest. You need 2.56 m, of which 13 cm is for waves.",
    "Set for 24 kn, this hour takes 46.2 m of chain. You carry 55 m.",
    "The boat swings 59.5 m from its anchor, and the shallows begin at 172.2 m.",
    "NW 21 kn over 2.0 km of open water raises waves of 25 cm, or 30 cm with the margin. Your limit is 35 cm.",
  ]
  expect tab.texts(css(".note")) == ["50 m of chain out", "4.82 m under the keel"]
  expect tab.texts(css(".tide-label")) == ["Highest 6.70 m", "Lowest 3.40 m"]
}

test "the swinging circle outgrows the deep water as the tide falls" {
  tab = look_at("Smuggler's Hole")
  expect tab.texts(css(".out dt")) == ["No room to swing"]
  expect radius(tab, "swing").is_near(5.48, 0.01) and radius(tab, "room").is_near(4.92, 0.01)
  expect tab.attribute(css(".lying"), "transform") == "rotate(225)"
  tab.click("Show 18:00")
  expect radius(tab, "swing") < radius(tab, "room") and tab.count(css(".out dt")) == 0
  expect tab.texts(css(".outcome")) == ["No room to swing at 20:00"]
}

test "the side view's water follows the tide, and a boat that runs out of it is aground" {
  tab = look_at("Heron Creek")
  tab.click("Show 19:00")
  expect tab.texts(css(".note.end")) == ["0.72 m under the keel"]

  // The picture has 4.40 + 2.60 m in 280 units, so 1.10 m of water is 44 of them.
  tab.click("Show 22:00")
  expect tab.attribute(css(".water"), "y") == "236"
  expect tab.texts(css(".note.end.out")) == ["Aground"]
}

test "the boat, the tide's two lines and the scope are drawn from the plan" {
  tab = look_at("Heron Creek")
  tab.click("Show 18:00")

  // A centimetre is 0.4 units. The water is from 1.10 to 4.40 m, and down to 3.24 m in this hour.
  expect tab.attribute(css(".tide-line:nth-of-type(1)"), "d") == "M-400 104 h1200"
  expect tab.attribute(css(".tide-line:nth-of-type(2)"), "d") == "M-400 236 h1200"
  expect tab.attribute(css(".boat"), "transform") == "translate(230 150.4) scale(1 0.4)"
  expect (tab.attribute(css(".keel"), "d") else "").starts_with("M52 0 L62 170 ")
  expect tab.is_visible("The night's wind calls for 5 to 1 of chain, before the margin")

  // From above, a unit is ten metres, which is the boat's length.
  expect (tab.attribute(css(".lying .hull"), "transform") else "").ends_with("scale(1)")
}

test "the side view is scaled to the hour's depth needed, when that's over the highest water" {
  tab = look_at("Heron Creek")
  enter(tab, "Draft", "4")

  // The waves are 5 cm and then 8 cm, so the boat needs 5.20 m and then 5.21 m. The picture has
  // that and 2.60 m more in 280 units.
  for (hour, needed) in [("18:00", 520.0), ("01:00", 521.0)] {
    tab.click("Show {hour}")
    expect (tab.attribute(css(".boat"), "transform") else "").ends_with(
      "scale(1 {280.0 / (needed + 260.0)})"
    )
  }
}

test "a boat whose anchor is off the bottom isn't said to have room to swing" {
  tab = look_at("Priest's Deep")
  enter(tab, "Chain", "8")

  // The bow is up to 9.40 m above the seabed in this hour.
  tab.click("Show 04:00")
  expect tab.texts(css(".out dt")) == ["Not enough chain", "No room to swing"]
  expect tab.count(css("circle.swing.out")) == 1
  expect tab.texts(css("dd"))[2]
    == "The chain can't reach the bottom at this hour's highest water, so the boat would drift."

  // At low water it's 6.10 m, so the boat does lie to its anchor.
  tab.click("Show 22:00")
  expect tab.texts(css(".out dt")) == ["Not enough chain"]
}

test "what's ashore is given in words, and not only as pictures to point at" {
  expect look_at("Curlew Bight").texts(css(".close-up .ashore > *")) == ["shop", "walk"]
}

test "a chain sentence says nothing of allowances that don't add to its knots" {
  tab = open_allowing(direction: 4, timing: 3)
  tab.click("At anchor")
  expect tab.texts(css("dd"))[1].starts_with("Set for 24 kn, this hour")
}

test "a rejected cove is shown on the least chain" {
  tab = open_tab("/")
  tab.type("Direction", "2")
  expect chain_at_anchor(tab, "Port Ellery") == "48 m of chain out"
  expect tab.texts(css(".outcome")) == ["Too exposed at 18:00"]
  tab.type("Direction", "0")
  expect kept(tab).has("Port Ellery") and tab.texts(css(".note"))[0] == "50 m of chain out"
}

test "a cove that only a wish rules out is shown on the least chain too" {
  tab = open_tab("/")
  tab.click("Theo wants a pub")
  expect chain_at_anchor(tab, "Curlew Bight") == "47 m of chain out"
  expect tab.texts(css(".outcome")) == ["No pub at 18:00"]
}
