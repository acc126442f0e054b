import test_tabs { css, open_tab }
import ../pages { open_paper, problems }

with test_tabs

test "the page finds the leak, the former lawyer and the missed party" {
  tab = open_tab("/")
  expect tab.is_visible("3 things to fix before you certify")
  expect problems(tab) == [
    "Sealed Exhibit C went to Celia Park",
    "Glenn Okafor hasn’t been served",
    "Hattie Lindqvist hasn’t been served",
  ]
  expect tab.texts(css(".problem p"))[1..] == [
    "The Jan 4 copy went to a former lawyer: Priya Raman stopped acting for Glenn Okafor on Dec 30, 2026.",
    "No copy has been sent.",
  ]
}

test "the page says whom to send to, how, and with what" {
  tab = open_tab("/")
  expect tab.texts(css(".errand strong")) == ["Daniel Voss", "Hattie Lindqvist"]
  expect tab.texts(css(".errand p")) == [
    "For Glenn Okafor, by hand, courier or mail. Enclose Exhibit C.",
    "Has no lawyer, so serve directly, by hand, courier or mail. Leave out Exhibit C.",
  ]
  expect tab.texts(css(".destination"))
    == ["Address: 17 Linden Row, Millbrook", "Address: 3 Cider Mill Lane, Eastbank"]
}

test "a mistake that has been put right doesn't hold up the certificate" {
  tab = open_tab("/")
  open_paper(tab, "Opposition to Motion to Stay")
  expect tab.is_visible("Ready to certify.") and tab.count(css(".problem, .errand")) == 0
}
