#!/usr/bin/env -S python3 -B
"""No slider moves while it's dragged from end to end, in any layout and however far it's scrolled."""
from chromium import computer

# A window, and the beat that's selected. Many drags do away with the sinus beat, and so change the
# panel that explains it. The tall windows have no scroll bar until the table grows.
SCENES = [
    (1440, 900, "4. Atrial ectopic at 3750 ms"), (1440, 900, "6. Sinus beat at 5350 ms"),
    (1024, 768, "6. Sinus beat at 5350 ms"), (320, 844, "4. Atrial ectopic at 3750 ms"),
    (1440, 1600, "Select nothing"), (900, 2400, "6. Sinus beat at 5350 ms"),
]
THUMB = 16


def drag_end_to_end(browser, label):
    """Returns how far the slider strayed, and the values that it took."""
    selector = f'[aria-label="{label}"]'
    slider = f"document.querySelector('{selector}')"

    # The page is scrolled as far down as it can be with the slider in view.
    browser.act(f"{slider}.focus(); scrollBy(0, {slider}.getBoundingClientRect().y - 10)")
    start = browser.box(selector)
    left, y = start["x"] + THUMB / 2, start["y"] + start["height"] / 2
    right = start["right"] - THUMB / 2
    strayed, values = 0, set()
    for step, x in [("mousePressed", (left + right) / 2), ("mouseMoved", right), ("mouseMoved", left)]:
        browser.mouse(step, x, y)
        now = browser.box(selector)
        strayed = max(strayed, *(abs(now[side] - start[side]) for side in ["x", "y", "right"]))
        values.add(browser.run(f"{slider}.value"))
    browser.mouse("mouseReleased", left, y)
    return strayed, values


faults = []
for width, height, beat in SCENES:
    with computer() as start_browser, start_browser() as browser:
        browser.resize(width, height)
        browser.open_example("Re-entry tachycardia (AVRT)")
        browser.click("4. Atrial ectopic at 3750 ms")
        browser.click(beat)
        page = browser.box("body")
        labels = browser.run("[...document.querySelectorAll('[type=range]')].map(it => it.ariaLabel)")
        assert len(labels) >= 15, labels
        for label in labels:
            strayed, values = drag_end_to_end(browser, label)
            assert len(values) == 3, (label, "didn't follow the pointer", values)
            if strayed > 1:
                faults.append(f"At {width} by {height}, {label} moved {strayed:.0f} px.")

            # Once it's let go, the page keeps no room that it doesn't need.
            if label != "Playhead":
                browser.click("Undo")
            assert browser.box("body")["height"] == page["height"], (width, label)

assert not faults, "\n".join([f"{len(faults)} sliders moved."] + faults)
