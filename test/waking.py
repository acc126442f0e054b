#!/usr/bin/env -S python3 -B
"""A certificate has the day's date, however it's taken just after the device's clock has jumped."""
import re
import tempfile

from chromium import Browser, serve_site

# The date stands still between jumps, and each download or printout is kept in `taken`.
SETUP = """
    window.day = 10;
    Date.now = () => Date.UTC(2027, 2, day, 9);
    const address_of = URL.createObjectURL;
    URL.createObjectURL = file => (window.taken = file.text(), address_of(file));
    addEventListener("afterprint", () => window.taken = document.body.innerText);
"""

with tempfile.TemporaryDirectory(ignore_cleanup_errors=True) as profile, Browser(profile) as tab:
    tab.call("Browser.setDownloadBehavior", behavior="deny")
    tab.call("Page.addScriptToEvaluateOnNewDocument", source=SETUP)
    tab.call("Page.navigate", url=serve_site())
    tab.click("Second Request for Documents")
    tab.click("Certificate")
    tab.wait_for("document.body.innerText.includes('Dated: March 10, 2027')")

    wrong = []
    for way, take in [
        ("mouse", lambda: tab.click("Download")),
        ("keyboard", lambda: tab.press_enter("Download")),
        ("browser's menu", lambda: tab.call("Page.printToPDF")),
    ]:
        for day in [13, 9]:
            tab.run(f"day = {day}; window.taken = null")
            take()
            dated = re.search("Dated: .*", tab.wait_for("taken"))[0]
            if dated != f"Dated: March {day}, 2027":
                wrong.append(f"On March {day}, by the {way}: {dated}")

    assert not wrong, "\n".join(wrong)
