#!/usr/bin/env -S python3 -B
"""The drawings can be seen, the beep sounds at each QRS, and Print opens the browser's dialog."""
import base64, re
from chromium import computer

MARKS = [".trace", ".small-squares", ".large-squares", ".crossing", ".stall .bar", ".recovery",
         ".natural", ".placed", ".ramps"]

# The ruling and the hatching are meant to be faint.
FAINT = [".small-squares", ".large-squares", ".recovery", ".ramps"]


def pixels_drawn(browser, selector):
    """Counts the pixels whose color changes clearly when the matching elements are hidden."""
    pictures = []
    for visibility in ["hidden", ""]:
        browser.act(f"""for (const it of document.querySelectorAll('{selector}'))
            it.style.visibility = '{visibility}'""")
        pictures.append(browser.call("Page.captureScreenshot")["data"])
    return browser.run(f"""Promise.all({pictures}.map(async png => {{
        const bytes = Uint8Array.from(atob(png), it => it.charCodeAt())
        const picture = await createImageBitmap(new Blob([bytes]))
        const canvas = new OffscreenCanvas(picture.width, picture.height).getContext('2d')
        canvas.drawImage(picture, 0, 0)
        return canvas.getImageData(0, 0, picture.width, picture.height).data
    }})).then(([a, b]) => {{
        const differs = i => Math.abs(a[i] - b[i]) >= {6 if selector in FAINT else 80}
        let count = 0
        for (let i = 0; i < a.length; i += 4) count += differs(i) || differs(i + 1) || differs(i + 2)
        return count
    }})""")


def check_marks(browser):
    for screen, media, scheme in [
        ("Editor", "screen", "light"), ("Editor", "screen", "dark"), ("Handout", "print", "dark"),
    ]:
        browser.visit()
        browser.click(screen)
        if screen == "Handout":
            browser.click("With explanation")
        browser.call("Emulation.setEmulatedMedia", media=media,
                     features=[{"name": "prefers-color-scheme", "value": scheme}])
        browser.wait_for("document.getAnimations().length", 0)
        assert pixels_drawn(browser, ".reach") == 0, "What's meant to be unseen was seen."
        for mark in MARKS:
            count = pixels_drawn(browser, mark)
            assert count >= (1000 if mark == ".trace" else 40), (screen, scheme, mark, count)
    browser.call("Emulation.setEmulatedMedia")


def check_printing(browser):
    browser.visit()
    browser.run("window.prints = 0; window.print = () => { window.prints += 1 }")
    browser.click("Handout")
    browser.click("Print")
    browser.wait_for("window.prints", 1)

    # The worksheet is one A4 page on its side, which is 842 by 595 points.
    pdf = base64.b64decode(browser.call("Page.printToPDF", preferCSSPageSize=True)["data"])
    pages = re.findall(rb"/MediaBox \[0 0 ([\d.]+) ([\d.]+)\]", pdf)
    assert [[round(float(side)) for side in page] for page in pages] == [[842, 595]], pages


def check_beeps(browser):
    # Each frame counts as 20 ms, so that a slow machine gives the same times.
    browser.call("Page.enable")
    browser.call("Page.addScriptToEvaluateOnNewDocument", source="""{
        const request = window.requestAnimationFrame
        let latest, time = 0
        window.requestAnimationFrame = draw => request(now => {
            if (now != latest) time += 20
            latest = now
            draw(time)
        })
        window.clock = () => parseInt(document.querySelector('.clock').textContent)
        window.beeps = []
        const start = OscillatorNode.prototype.start
        OscillatorNode.prototype.start = function (at) { beeps.push(clock()); start.call(this, at) }
    }""")
    browser.visit()
    browser.type("Speed", "full")
    browser.type("Playhead", "3000")
    browser.click("Sound")
    browser.click("Play")

    # Switching it on beeps once. The sinus beat at 4520 stalls, and the strip starts over at 6000.
    wanted = [3000, 3091, 3880, 4300, 5480, 960]
    browser.wait_for(f"beeps.length >= {len(wanted)}")
    beeps = browser.run("beeps")
    assert all(abs(beep - at) <= 20 for beep, at in zip(beeps, wanted)), beeps


with computer() as start_browser, start_browser() as browser:
    check_marks(browser)
    check_printing(browser)
    check_beeps(browser)
