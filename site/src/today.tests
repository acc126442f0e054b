// "Today" is the day where the person is. The clock starts just after 09:00 UTC on March 1, 2027,
// which is 11 p.m. on February 28 in Honolulu, and 11 p.m. on March 1 on Kiritimati.
import test_tabs { BrowserTab, css, open_blank_tab, wait }
import ./pages { alerts, open_paper, problems }

with test_tabs

const too_soon = "That day hasn’t come yet. Record a delivery once it’s been sent."

fn open_in(zone: Str) -> BrowserTab {
  tab = open_blank_tab(browser: zone)
  tab.set_time_zone(zone)
  tab.visit("/")
  tab
}

fn open_certificate(tab: BrowserTab) {
  open_paper(tab, "Second Request for Documents")
  tab.click("Certificate")
}

test "the certificate has the local date, and the same deliveries and deadlines in any zone" {
  (west, east) = (open_in("Pacific/Pago_Pago"), open_in("Pacific/Kiritimati"))
  wait(90m)
  for (tab, today) in [(west, "February 28"), (east, "March 2")] {
    open_certificate(tab)
    expect tab.is_visible("Dated: {today}, 2027")
    expect tab.texts(css(".certificate li"))[0].ends_with(
      "on November 23, 2026, at praman@ramancole.example. Reply due Wednesday, December 23, 2026."
    )
  }
}

test "west of UTC, nothing can be recorded for a day that has only begun elsewhere" {
  tab = open_in("Pacific/Honolulu")
  tab.click("Record delivery to Hattie Lindqvist")
  expect tab.value("Sent on") == "2027-02-28"
  tab.type("Sent on", "2027-03-01")
  tab.click("Save")
  expect alerts(tab) == [too_soon]
  tab.click("Cancel")

  tab.click("Mark retrieved from Celia Park")
  expect tab.value("Returned or destroyed on") == "2027-02-28"
  tab.type("Returned or destroyed on", "2027-03-01")
  tab.click("Save")
  expect alerts(tab) == ["It can only be retrieved between the day it was sent and today."]
}

test "east of UTC, a delivery can be recorded once its day has begun there" {
  tab = open_in("Pacific/Kiritimati")
  tab.click("Record delivery to Hattie Lindqvist")
  tab.type("Sent on", "2027-03-02")
  tab.click("Save")
  expect alerts(tab) == [too_soon]
  wait(61m)
  tab.click("Save")
  expect tab.is_visible("Edit the Mar 2 delivery to Hattie Lindqvist")
}

test "a delivery that was recorded further east isn't certified until its day comes here" {
  (london, honolulu) = (open_in("Europe/London"), open_in("Pacific/Honolulu"))
  london.click("Record delivery to Hattie Lindqvist")
  london.click("Save")
  honolulu.store(:unsent, "case", london.stored(:unsent, "case"))
  expect problems(honolulu) == problems(london) + ["A delivery is dated Mar 1, 2027"]
  wait(61m)
  expect problems(honolulu) == problems(london)
}

test "an open certificate's date turns at local midnight, whenever the page was loaded" {
  tab = open_in("Pacific/Honolulu")
  wait(20s)
  tab.reload()
  open_certificate(tab)
  wait(59m + 35s)
  expect tab.is_visible("Dated: February 28, 2027")
  wait(6s)
  expect tab.is_visible("Dated: March 1, 2027") and tab.value("Signed on") == "2027-03-01"
}
