import test_tabs { BrowserTab, css, open_tab, wait }
import ../pages { alerts, fix_the_motion, key_in, open_paper, read_certificate, statuses }

with test_tabs

const expected = """
  District Court of Alder County
  Marlow Orchards v. Tidewater Cold Storage
  No. 26-CV-0418

  CERTIFICATE OF SERVICE

  I certify that the Motion to Compel Inspection of Marlow Orchards, dated January 4, 2027, was served on every party entitled to a copy, as follows:

  1. Tidewater Cold Storage, Defendant. Served through counsel, Priya Raman of Raman Cole LLP, by hand on January 4, 2027, at 44 Harbor Square, Port Alder. The copy included sealed Exhibit C. Reply due Tuesday, January 19, 2027.

  2. Glenn Okafor, Defendant. Served through counsel, Daniel Voss of Voss Law Office, by courier on January 6, 2027, at 17 Linden Row, Millbrook. The copy included sealed Exhibit C. Reply due Thursday, January 21, 2027.

  3. Brightline Refrigeration, Third-party defendant. Served through counsel, Celia Park of Park & Yoon, by mail on January 5, 2027, at 905 Union Avenue, Millbrook. This party is not cleared for sealed Exhibit C. Reply due Friday, January 22, 2027.

  4. Hattie Lindqvist, Intervenor. Served directly, by mail on January 6, 2027, at 3 Cider Mill Lane, Eastbank. This party is not cleared for sealed Exhibit C. Reply due Monday, January 25, 2027.

  On January 5, 2027, sealed Exhibit C went in error to Celia Park. That material was returned or destroyed on January 7, 2027.

  I declare that the foregoing is true and correct.

  Dated: March 1, 2027

  ______________________________
  Sam Ortega

  """

test "there's no certificate until all is put right, and it then says just what happened" {
  tab = open_tab("/")
  expect tab.is_disabled("Certificate")
  fix_the_motion(tab)
  tab.click("Certificate")
  tab.click("Download")
  expect tab.downloads().map(file => file.text()) == [expected]
  tab.click("Copy text")
  expect tab.copied() == expected

  shown = tab.texts(css(".certificate li, .certificate > p"))
  expect shown.size == 8 and shown.all(paragraph => expected.contains(paragraph))
}

test "the certificate cites the valid copy, and not an earlier one that didn't count" {
  tab = open_tab("/")
  open_paper(tab, "Opposition to Motion to Stay")
  tab.click("Certificate")
  expect tab.texts(css(".certificate li"))[2].contains("by hand on December 22, 2026")
}

test "an open certificate goes if another tab deletes a delivery that it rests on" {
  (tab, other) = (open_tab("/"), open_tab("/"))
  for it in [tab, other] { open_paper(it, "Second Request for Documents") }
  tab.click("Certificate")
  expect tab.count(css(".certificate")) == 1
  other.click("Edit the Nov 23 delivery to Celia Park")
  other.click("Delete")
  expect tab.count(css(".certificate")) == 0
  other.click("Undo")
  expect tab.count(css(".certificate")) == 0 and tab.is_enabled("Certificate")
}

test "a page that's left open overnight dates the certificate on the new day" {
  tab = open_tab("/")
  open_paper(tab, "Second Request for Documents")
  wait(16h)
  tab.click("Certificate")
  expect tab.is_visible("Dated: March 2, 2027")
}

const ways_to_take_it = ["Print", "Copy text", "Download"]

fn open_opposition() -> BrowserTab {
  tab = open_tab("/")
  open_paper(tab, "Opposition to Motion to Stay")
  tab.click("Certificate")
  tab
}

fn expect_a_day_is_asked_for(tab: BrowserTab) {
  expect ways_to_take_it.all(button => tab.is_disabled(button))
  expect alerts(tab) == ["Enter the day it was signed."]
}

test "nothing is filed or taken until Signed on is a whole, real day" {
  set_time_limit(120s)
  tab = open_opposition()
  if each<Str?>("02/29/2027", "01/15/26", none) is some(entry) {
    key_in(tab, "Signed on", entry)
  } else {
    tab.press_in("Signed on", "backspace")
  }

  expect_a_day_is_asked_for(tab)
  tab.click("Mark as filed")
  expect_a_day_is_asked_for(tab)
  expect statuses(tab)[1] == "Ready" and tab.stored(:unsent, "case") is none

  key_in(tab, "Signed on", "01/15/2027")
  tab.press("enter")
  expect ways_to_take_it.all(button => tab.is_enabled(button)) and alerts(tab) == []
  tab.click("Mark as filed")
  expect read_certificate(tab, "Filed certificate").contains("Dated: January 15, 2027")
}
