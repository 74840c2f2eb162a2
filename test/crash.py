#!/usr/bin/env -S python3 -B
"""What the teacher has made outlasts a browser that's killed, as it would be by a power cut."""
import time
from chromium import computer

KEPT = """[document.querySelector('.title').value,
    ...[...document.querySelectorAll('.saved b')].map(it => it.textContent)].join()"""

with computer() as start_browser:
    with start_browser() as browser:
        browser.visit()
        browser.type("Title", "First")
        browser.click("Save")

        # Chromium writes localStorage to disk 5 s after its first change, and then once a minute.
        time.sleep(7)
        browser.type("Title", "Second")
        browser.click("Save")
        browser.type("Title", "Draft")
        time.sleep(8)

    with start_browser() as browser:
        browser.visit()
        browser.click("Library")
        browser.wait_for(KEPT, "Draft,Second,First")
