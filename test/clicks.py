#!/usr/bin/env -S python3 -B
"""Only a plain click of the main button places an impulse, and a double click places just one."""
import time
from chromium import computer

CTRL = 2
LOWER_MIDDLE = 185


def use_mouse(browser, steps, at, **details):
    """Takes each step on the middle of the lower chambers' track, at a time in ms."""
    ladder = browser.box("#ladder")
    for step in steps:
        x, y = ladder["x"] + ladder["width"] * at / 6000, ladder["y"] + LOWER_MIDDLE
        browser.mouse(step, x, y, **details)


def click(browser, at, **details):
    use_mouse(browser, ["mousePressed", "mouseReleased"], at, **details)


def expect_placed(browser, count):
    browser.wait_for("document.querySelectorAll('.placed').length", count)


def expect_one_selected(browser, at):
    expect_placed(browser, 1)
    browser.wait_for("document.querySelector('.inspector h2').textContent",
                     f"Ventricular ectopic at {at} ms")


def check_other_buttons(browser):
    for details in [{"button": "right"}, {"button": "middle"}, {"modifiers": CTRL}]:
        click(browser, 2200, **details)
        expect_placed(browser, 0)


def check_slow_clicks(browser, pointer):
    """The teacher may have set a double click to be this slow. Its last press is dragged."""
    for count in [1, 2, 3]:
        click(browser, 2200, count=count, pointerType=pointer)
        expect_one_selected(browser, 2200)
        time.sleep(0.8)

    use_mouse(browser, ["mousePressed"], 2200, count=4, pointerType=pointer)
    use_mouse(browser, ["mouseMoved", "mouseReleased"], 3000, pointerType=pointer)
    expect_one_selected(browser, 3000)
    browser.click("Undo")
    expect_one_selected(browser, 2200)
    browser.click("Undo")
    expect_placed(browser, 0)


with computer() as start_browser, start_browser() as browser:
    browser.resize(1440, 900)
    browser.open_example("Normal sinus rhythm")
    check_other_buttons(browser)
    for pointer in ["mouse", "pen"]:
        check_slow_clicks(browser, pointer)
