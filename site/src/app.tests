import test_tabs { css, open_tab }
import ./pages { fix_the_motion, statuses }

with test_tabs

test "a first visit opens on the sample's newest paper" {
  tab = open_tab("/")
  expect tab.texts(css("h1")) == ["Marlow Orchards v. Tidewater Cold Storage"]
  expect tab.texts(css("h2")) == ["Motion to Compel Inspection"]
  expect statuses(tab) == ["3 to fix", "Ready", "Ready"]
}

test "the rules give the times that deadlines are worked out with" {
  tab = open_tab("/")
  tab.click("Rules")
  expect tab.texts(css(".rules dd")) == [
    "same day", "same day", "1 day later", "3 days later", "21 days", "14 days", "5 court days",
    "30 days", "no reply",
  ]
}

test "the rules say what counts as a leak, and what happens to old forms and calendars" {
  tab = open_tab("/")
  tab.click("Rules")
  for words in [
    "differs at all from the recipient’s on record",
    "it can’t be confirmed",
    "A clearance counts for nothing",
    "Save and Delete are refused",
    "stays returned or destroyed",
    "marked retrieved again",
    "Keep this calendar",
    "every delivery has an address",
  ] {
    expect tab.has_text(css(".rules"), words)
  }
}

test "the rules cover undelivered copies, filing, amending and extensions" {
  tab = open_tab("/")
  tab.click("Rules")
  expect tab.texts(css(".rules li h3"))[8..]
    == ["Copies that come back", "Filing", "While a filing holds", "Amending", "Agreed extensions"]
}

test "every screen, and the widest form, fits a phone" {
  tab = open_tab("/")
  tab.resize(360, 740)
  for screen in ["Papers", "Calendar", "Rules", "People"] {
    tab.click(screen)
    expect not tab.overflows_horizontally(css("html"))
  }

  tab.click("Edit Glenn Okafor")
  expect not tab.overflows_horizontally(css("dialog"))
}

test "only the certificate is printed" {
  tab = open_tab("/")
  fix_the_motion(tab)
  tab.click("Certificate")
  controls = ["Print", "Undo", "Edit paper"]
  expect controls.all(control => tab.is_visible(control))
  tab.set_printing(true)
  expect tab.is_visible(css(".certificate"))
    and not controls.any(control => tab.is_visible(control))
}

test "random use of any screen never breaks the page" {
  set_time_limit(120s)
  screen = each("Papers", "People", "Calendar")
  tab = open_tab("/")
  tab.click(screen)
  tab.run_random_steps(60)
  tab.reload()
  expect tab.count(css(".unreadable")) == 0 and tab.count(css("h1")) == 1
}
