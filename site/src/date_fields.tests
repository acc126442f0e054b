// Whatever keys are pressed in a date field, the page goes by the day that it shows, or by none.
import random
import test_tabs { BrowserTab, css, open_tab }
import time { Date }
import ./pages { key_in, open_paper, press, statuses }
import ./rules/dates { date }
import ./sample
import ./words/service_list

with test_tabs

const keys = ["0", "1", "2", "3", "9", "up", "down", "left", "right", "right", "backspace"]

// A year of under four digits is one that's still being typed.
fn shown_day(tab: BrowserTab, field: Str) -> Date? {
  day = try Date.parse(tab.value(field))
  if day.year < 1000 { none } else { day }
}

// Makes short runs of drawn keys, each from a real day, and calls `check` after every key.
fn try_keys(tab: BrowserTab, field: Str, check: fn(Date?)) {
  var rng = random.new(1), real_days = 0
  for _ in 0..4 {
    for start in ["01/29/2027", "12/31/2026", "02/09/2027"] {
      key_in(tab, field, start)
      for _ in 0..rng.below(3) { tab.press("left") }
      for _ in 0..5 {
        tab.press(keys[rng.below(keys.size)])
        day = shown_day(tab, field)
        check(day)
        if day is not none { real_days += 1 }
      }
    }
  }

  expect 10 <= real_days <= 50
}

test "a certificate has the day that Signed on shows, or else has none and can't be taken" {
  set_time_limit(120s)
  tab = open_tab("/")
  open_paper(tab, "Opposition to Motion to Stay")
  tab.click("Certificate")
  try_keys(tab, "Signed on", shown => {
    dated = tab.texts(css(".signature p"))[0]
    if shown is some(day) and date("2026-12-22") <= day and day <= date("2027-03-01") {
      expect dated == "Dated: {dates.long(day)}" and tab.is_enabled("Download")
    } else {
      expect tab.is_disabled("Download") and tab.count(css("dialog [role=alert]")) == 1
      expect dated == "Dated:"
    }
  })

  expect statuses(tab)[1] == "Ready"
}

test "People answers for the day that Whom to serve on shows, or else names nobody" {
  set_time_limit(120s)
  (tab, people) = (open_tab("/"), sample.sample_case().people)
  tab.click("People")
  try_keys(tab, "Whom to serve on", shown => {
    routes = tab.texts(css(".route"))
    if shown is some(day) {
      expect routes == people.parties.map(party => service_list.route(people, party, day))
    } else {
      expect routes == []
    }
  })
}

// The presses that lead to each date field in a form, and then its name.
const form_fields: List<List<Text>> = [
  ["Edit paper", "Dated"],
  ["Record delivery to Hattie Lindqvist", "Sent on"],
  ["Record delivery to Hattie Lindqvist", "Mail", "Came back undelivered", "Came back on"],
  ["Mark retrieved from Celia Park", "Returned or destroyed on"],
  ["Add extension for Tidewater Cold Storage", "Extended to"],
  ["People", "Edit Roy Dunmore", "First day of its time in the case"],
  ["People", "Edit Roy Dunmore", "Last day of its time in the case"],
  ["People", "Edit Glenn Okafor", "Last day of lawyer 1"],
  ["People", "Edit Celia Park", "Last day of consent 1"],
]

test "no form saves while one of its date fields is impossible or half typed" {
  set_time_limit(120s)
  path = each(form_fields)
  (tab, field) = (open_tab("/"), path[path.size - 1])
  press(tab, path[..path.size - 1])
  for entry in ["02/29/2027", "01/15/26", "00"] {
    key_in(tab, field, entry)
    tab.press("enter")
    tab.click("Save")
    expect tab.count(css("dialog")) == 1 and tab.stored(:unsent, "case") is none
  }
}
