import test_tabs { css, open_tab }

with test_tabs

test "a first visit opens on the sample's newest paper" {
  tab = open_tab("/")
  expect tab.texts(css("h1")) == ["Marlow Orchards v. Tidewater Cold Storage"]
  expect tab.texts(css("h2")) == ["Motion to Compel Inspection"]
  expect tab.texts(css(".docket .status")) == ["3 to fix", "Ready", "Ready"]
}

test "the rules give the times that deadlines are worked out with" {
  tab = open_tab("/")
  tab.click("Rules")
  expect tab.texts(css(".rules dd")) == [
    "same day", "same day", "1 day later", "3 days later", "21 days", "14 days", "5 court days",
    "30 days", "no reply",
  ]
}
