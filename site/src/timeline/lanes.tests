import test_tabs { BrowserTab, css, open_tab }
import ../pages { open_extended }

with test_tabs

// The sample's motion is drawn over 31 days, from December 25 to January 24. This gives the day of
// January under the middle of each match, or under its right edge. December 31 is 0.
fn days_under(tab: BrowserTab, selector: Str, across: F64 = 0.5, days: Int = 31) -> List<Int> {
  track = tab.bounding_boxes(css(".track"))[0]
  tab.bounding_boxes(css(selector)).map(box => {
    ((box.x + box.width * across - track.x) / track.width * F64(days)).to_int_clamped(-1, days) - 6
  })
}

test "the lanes put each lawyer, copy, deadline and closed day where it belongs" {
  tab = open_tab("/")
  expect tab.texts(css(".band"))
    == ["Priya Raman", "Priya Raman", "Daniel Voss", "Celia Park", "No lawyer"]
  expect days_under(tab, ".band", across: 0.01) == [-6, -6, 0, -6, -6]
  expect days_under(tab, ".band", across: 0.99) == [24, -1, 24, 24, 24]
  expect days_under(tab, ".track .served") == [4, 5]
  expect days_under(tab, ".standing:nth-child(2) .missed") == [4]
    and tab.count(css(".track .missed")) == 1
  expect days_under(tab, ".track .reply-time", across: 0.0) == [4, 8]
  expect days_under(tab, ".track .reply-time", across: 1.0) == [19, 22]
  expect days_under(tab, ".track .deadline") == [19, 22]
  expect days_under(tab, ".track .day-line") == [4, 4, 4, 4]
  expect days_under(tab, ".standing:first-child .closed")
    == [-6, -5, -4, 0, 1, 2, 3, 9, 10, 16, 17, 18, 23, 24]
  expect tab.texts(css(".axis span")) == ["Dec 28", "Jan 4", "Jan 11", "Jan 18"]
  expect days_under(tab, ".axis span") == [-3, 4, 11, 18]
}

test "an extension moves its own lane's deadline, and the lanes grow to hold it" {
  tab = open_extended("2027-01-29")
  expect days_under(tab, ".track .deadline", days: 38) == [29, 22]
  expect days_under(tab, ".track .reply-time", across: 1.0, days: 38) == [29, 22]
  expect tab.attribute(css(".standing:first-child .deadline"), "data-tip")
    == "Reply due Fri, Jan 29, 2027"
}

test "on People, a span shows its whole label or none of it" {
  tab = open_tab("/")
  tab.click("People")
  labels = tab.bounding_boxes(css(".band span"))
  var hidden = 0
  for at, band in tab.bounding_boxes(css(".band")) {
    label = labels[at]
    if label.y >= band.y + band.height - 0.5 {
      hidden += 1
    } else {
      expect label.x + label.width <= band.x + band.width
    }
  }

  // Tidewater, Okafor and Brightline each had no lawyer for a few weeks.
  expect labels.size == 10 and hidden == 3
}
