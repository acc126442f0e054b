#!/usr/bin/env -S python3 -B
"""A delivery that the page has called saved is still there after the browser is killed."""
import tempfile
import time

from chromium import Browser, serve_site

site = serve_site()


def open_site(tab):
    # Whatever this machine's date is, the sample's motion has to be in the past.
    tab.call("Page.addScriptToEvaluateOnNewDocument", source="""
        const now = Date.now;
        Date.now = () => now() + 50 * 365 * 86400000;
    """)
    tab.call("Page.navigate", url=site)


with tempfile.TemporaryDirectory(ignore_cleanup_errors=True) as profile:
    with Browser(profile) as tab:
        open_site(tab)
        for left in [2, 1]:
            tab.press_enter("Record")
            tab.press_enter("Save")
            tab.wait_for(f"document.body.innerText.includes('{left} to fix')")
            print(f"Saved, with {left} to fix.", flush=True)

            # Chromium puts a page's first write on disk within seconds, and later ones far less often.
            time.sleep(6)

    with Browser(profile) as tab:
        open_site(tab)
        tab.wait_for("document.body.innerText.includes('1 to fix')")
