import test_tabs { css, open_tab }

with test_tabs

test "a strip has a bar for each hour of the stay, measured against the wave limit" {
  tab = open_tab("/")
  expect tab.texts(css("[data-cove=curlew_bight] .hour")).join(" ")
    == "18 19 20 21 22 23 00 01 02 03 04 05 06 07"
  expect tab.texts(css("[data-cove=curlew_bight] .worst")) == ["04"]
  expect tab.attribute(css("[data-cove=curlew_bight] .worst .bar"), "style") == "height: 71%;"
}

test "a bar of a strip shows its cove in its hour" {
  tab = open_tab("/")
  tab.click(css("[data-cove=lantern_bay] .hour", text: "23"))
  expect tab.value("Cove") == "lantern_bay" and tab.texts(css(".chart .time")) == ["23:00"]
}
