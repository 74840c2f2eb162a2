#!/usr/bin/env -S python3 -B
"""The drawings and their colors can be seen, the beep sounds at each QRS, and Print prints."""
import itertools, math, statistics
from chromium import computer
from pdf import A4, print_to_pdf

MARKS = [".trace", ".small-squares", ".large-squares", ".crossing", ".stall .bar", ".recovery",
         ".natural", ".placed", ".ramps"]

# The ruling and the hatching are meant to be faint.
FAINT = [".small-squares", ".large-squares", ".recovery", ".ramps", ".turn"]

PATHWAY_MARKS = [".crossing.in-pathway", ".recovery.in-pathway", ".stall .cross", ".turn",
                 ".crossing.repeat", ".stalled-diamond"]

LOOKS = [("Editor", "screen", "light"), ("Editor", "screen", "dark"), ("Handout", "print", "dark")]
TIERS = ["atria", "junction", "ventricles"]


def pixels_drawn(browser, selector):
    """Lists the colors of the pixels that change clearly when the matching elements are hidden."""
    pictures = []
    for visibility in ["hidden", ""]:
        browser.act(f"""for (const it of document.querySelectorAll('{selector}'))
            it.style.visibility = '{visibility}'""")
        pictures.append(browser.call("Page.captureScreenshot")["data"])
    return browser.run(f"""Promise.all({pictures}.map(async png => {{
        const bytes = Uint8Array.from(atob(png), it => it.charCodeAt())
        const picture = await createImageBitmap(new Blob([bytes]))
        const canvas = new OffscreenCanvas(picture.width, picture.height).getContext('2d')
        canvas.drawImage(picture, 0, 0)
        return canvas.getImageData(0, 0, picture.width, picture.height).data
    }})).then(([a, b]) => {{
        const differs = i => Math.abs(a[i] - b[i]) >= {6 if selector in FAINT else 80}
        const colors = []
        for (let i = 0; i < a.length; i += 4)
            if (differs(i) || differs(i + 1) || differs(i + 2)) colors.push([...b.slice(i, i + 3)])
        return colors
    }})""")


def show(browser, screen, media, scheme):
    browser.visit()
    browser.click(screen)
    if screen == "Handout":
        browser.click("With explanation")
    browser.call("Emulation.setEmulatedMedia", media=media,
                 features=[{"name": "prefers-color-scheme", "value": scheme}])
    browser.wait_for("document.getAnimations().length", 0)


def check_marks(browser):
    for look in LOOKS:
        show(browser, *look)
        assert not pixels_drawn(browser, ".reach"), "What's meant to be unseen was seen."
        for mark in MARKS:
            count = len(pixels_drawn(browser, mark))
            assert count >= (1000 if mark == ".trace" else 40), (look, mark, count)
    browser.call("Emulation.setEmulatedMedia")


def make_mixed_rhythm(browser):
    """Impulse 1 is a sinus beat, 3 is ventricular and 7 is junctional, and the last is postponed."""
    browser.visit()
    browser.click("Library")
    browser.click("New rhythm")
    for at, place in [("2200", "the lower chambers"), ("4600", "the junction")]:
        browser.type("Playhead", at)
        browser.click(f"Place an impulse in {place}")
        browser.click("Select nothing")
    browser.click("8. Sinus beat at 5480 ms")
    browser.act("""document.querySelector('#ladder').dispatchEvent(
        new KeyboardEvent('keydown', { key: 'ArrowRight', shiftKey: true, bubbles: true }))""")


def lab(color):
    """A color in CIELAB, where a distance of 2 can just be seen."""
    linear = [c / 3294.6 if c <= 10 else ((c + 14.025) / 269.025) ** 2.4 for c in color]
    weights = [(0.4339, 0.3762, 0.1899), (0.2126, 0.7152, 0.0722), (0.0178, 0.1095, 0.8727)]
    parts = [sum(w * c for w, c in zip(row, linear)) for row in weights]
    x, y, z = [t ** (1 / 3) if t > 0.008856 else 7.787 * t + 16 / 116 for t in parts]
    return 116 * y - 16, 500 * (x - y), 200 * (y - z)


def color_drawn(browser, selector, least_pixels=10):
    """The commonest color that the matching elements are drawn in."""
    pixels = pixels_drawn(browser, selector)
    assert len(pixels) >= least_pixels, f"{selector} has only {len(pixels)} pixels that can be seen"
    return lab(statistics.mode(map(tuple, pixels)))


def check_colors(browser, look):
    """Returns the tracks' colors, which are those of their letters beside the ladder."""
    colors = [color_drawn(browser, f".tier-name:nth-child({n}) b") for n in [1, 2, 3]]
    for one, other in itertools.combinations(colors, 2):
        assert math.dist(one, other) >= 25, ("Two tracks have much the same color.", look, colors)

    for number, color, crossed in zip([1, 7, 3], colors, [TIERS, TIERS, TIERS[1:]]):
        marks = [f":nth-child({number} of .journey) .crossing.in-{tier}" for tier in crossed]
        for mark in marks + [f":nth-child({number} of .origin) :is(.natural, .placed)"]:
            assert math.dist(color_drawn(browser, mark), color) < 5, (look, mark)
    assert math.dist(color_drawn(browser, ".pause", 40), colors[0]) < 5, look
    return colors


def check_heart(browser, look, colors):
    """Each impulse spreads through each part of the heart in the color of where it began."""
    for at, wave, first in [
        (840, ".of-atria .wave", 0), (2280, ".of-ventricles .wave", 2), (4640, ".heart > .wave", 1),
        (1000, ".of-ventricles .wave", 0), (4720, ".of-atria .wave", 1),
    ]:
        browser.type("Playhead", str(at))
        seen = color_drawn(browser, wave, 100)
        assert math.dist(seen, colors[first]) < 10, (look, at, wave)


def check_pathway(browser):
    browser.open_example("Re-entry tachycardia (AVRT)")
    for look in LOOKS:
        show(browser, *look)
        for mark in PATHWAY_MARKS + [".node.of-pathway"] * (look[0] == "Editor"):
            count = len(pixels_drawn(browser, mark))
            assert count >= 40, (look, mark, count)
        dashed = browser.run("""[...document.querySelectorAll('.crossing')].every(it =>
            it.matches('.in-pathway') == (getComputedStyle(it).strokeDasharray != 'none'))""")
        assert dashed, ("Only the pathway's crossings are dashed, and all of them.", look)

        # Every lap has the color of the track where the impulse began.
        color = color_drawn(browser, ".tier-name:nth-child(1) b")
        assert math.dist(color_drawn(browser, ".crossing.repeat"), color) < 10, look


def check_printing(browser):
    browser.visit()
    browser.run("window.prints = 0; window.print = () => { window.prints += 1 }")
    browser.click("Handout")
    browser.click("Print")
    browser.wait_for("window.prints", 1)
    check_one_page(browser)


def check_one_page(browser):
    pages = print_to_pdf(browser).pages
    assert pages == [A4], pages


def check_printed_code(browser):
    browser.open_example("Atrial fibrillation")
    browser.type("Length", "ten")
    browser.click("Handout")
    browser.wait_for("document.querySelector('.paper').viewBox.baseVal.width", 10_000)
    browser.call("Emulation.setEmulatedMedia", media="print",
                 features=[{"name": "prefers-color-scheme", "value": "dark"}])
    for is_true_size in [True, False]:
        browser.act("document.querySelector('.options input').click()")
        browser.wait_for("document.querySelector('.true-size') != null", is_true_size)
        check_one_page(browser)
        lightness, _, _ = color_drawn(browser, ".sheet-code b", 100)
        assert lightness < 20, "The code is too pale for a photocopier."
    browser.call("Emulation.setEmulatedMedia")


def check_codes_elsewhere(browser):
    """Browsers differ in the last digits of their cosines, so a code mustn't depend on those."""
    def codes():
        browser.visit()
        browser.click("Library")
        return browser.run("[...document.querySelectorAll('.sheet-code')].map(it => it.textContent)")

    here = codes()
    browser.call("Page.enable")
    browser.call("Page.addScriptToEvaluateOnNewDocument", source="""
        for (const name of ['cos', 'sin']) {
            const exact = Math[name]
            Math[name] = angle => exact(angle) * 0.9
        }""")
    assert codes() == here and len(here) == 14 and browser.run("Math.cos(0)") == 0.9, here


def check_beeps(browser):
    # Each frame counts as 20 ms, so that a slow machine gives the same times.
    browser.call("Page.enable")
    browser.call("Page.addScriptToEvaluateOnNewDocument", source="""{
        const request = window.requestAnimationFrame
        let latest, time = 0
        window.requestAnimationFrame = draw => request(now => {
            if (now != latest) time += 20
            latest = now
            draw(time)
        })
        window.clock = () => parseInt(document.querySelector('.clock').textContent)
        window.beeps = []
        const start = OscillatorNode.prototype.start
        OscillatorNode.prototype.start = function (at) { beeps.push(clock()); start.call(this, at) }
    }""")
    browser.visit()
    browser.type("Speed", "full")
    browser.type("Playhead", "3000")
    browser.click("Sound")
    browser.click("Play")

    # Switching it on beeps once. The sinus beat at 4520 stalls, and the strip starts over at 6000.
    wanted = [3000, 3091, 3880, 4300, 5480, 960]
    browser.wait_for(f"beeps.length >= {len(wanted)}")
    beeps = browser.run("beeps")
    assert all(abs(beep - at) <= 20 for beep, at in zip(beeps, wanted)), beeps


with computer() as start_browser, start_browser() as browser:
    check_marks(browser)
    check_printing(browser)
    check_beeps(browser)

with computer() as start_browser, start_browser() as browser:
    make_mixed_rhythm(browser)
    for look in LOOKS:
        show(browser, *look)
        colors = check_colors(browser, look)
        if look[0] == "Editor":
            check_heart(browser, look, colors)

with computer() as start_browser, start_browser() as browser:
    check_pathway(browser)

with computer() as start_browser, start_browser() as browser:
    check_printed_code(browser)
    check_codes_elsewhere(browser)
