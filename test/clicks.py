#!/usr/bin/env -S python3 -B
"""A double click places one impulse even if it's slow, as the teacher may have set it to be."""
import time
from chromium import computer

with computer() as start_browser, start_browser() as browser:
    browser.open_example("Normal sinus rhythm")
    ladder = browser.box("#ladder")
    x, y = ladder["x"] + ladder["width"] * 2200 / 6000, ladder["y"] + 185
    for count in [1, 2, 3]:
        time.sleep(0.8)
        for step in ["mousePressed", "mouseReleased"]:
            browser.mouse(step, x, y, count)
        browser.wait_for("document.querySelectorAll('.placed').length", 1)
        browser.wait_for("document.querySelector('.inspector h2').textContent",
                         "Ventricular ectopic at 2200 ms")
