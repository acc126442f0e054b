// What holds for every form.
import json
import test_tabs { BrowserTab, css, open_tab }
import ../pages { alerts, asks_before_reload, overtaken, plant, press }
import ../rules/case_file { Caption, Case }
import ../sample

with test_tabs

// The presses that open each form, filled in well enough to save.
const ways_in: List<List<Text>> = [
  ["Edit paper"],
  ["Edit the Jan 5 delivery to Celia Park"],
  ["Record delivery to Hattie Lindqvist"],
  ["People", "Edit Roy Dunmore"],
  ["People", "Edit Daniel Voss"],
  ["Calendar", "Previous month", "February 15, 2027, closed"],
  ["Case", "Case details…"],
]

fn open_form(presses: [Text]) -> BrowserTab {
  tab = open_tab("/")
  press(tab, presses)
  tab
}

// Each of these other cases has the sample's ids, so any change would fit it.
test "no form changes a case other than the one that it was opened on" {
  set_time_limit(120s)
  presses = ways_in[each(0..ways_in.size)]
  tab = open_form(presses)
  first = sample.sample_case().caption
  for caption in [
    Caption { ..first, title: "Ash v. Birch" },
    Caption { ..first, number: "27-1" },
    Caption { ..first, court_name: "County Court" },
  ] {
    other = Case { ..sample.sample_case(), caption }
    plant(tab, other)
    for button in ["Save"] + tab.texts(css("dialog .delete")) {
      tab.click(button)
      expect tab.stored(:unsent, "case") == json.encode(other) and alerts(tab) == [stale]
    }
  }

  // With a new signer it's still the same case, and only the form that edits the signer is refused.
  plant(tab, Case { ..sample.sample_case(), caption: Caption { ..first, signer: "Jo" } })
  tab.click("Save")
  if presses.has("Case details…") {
    expect alerts(tab) == [overtaken]
  } else {
    expect tab.count(css("dialog")) == 0
  }
}

test "the page asks before it's left with any form open, and not once that's saved" {
  set_time_limit(120s)
  presses = ways_in[each(0..ways_in.size)]
  tab = open_form(presses)
  expect asks_before_reload(tab)
  press(tab, presses + ["Save"])
  expect not asks_before_reload(tab)
}
