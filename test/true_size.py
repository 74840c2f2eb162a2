#!/usr/bin/env -S python3 -B
"""At true size, both sheets print at 25 mm a second with all their words, whatever the font size."""
import base64
from chromium import computer
from pdf import Pdf

LENGTHS = {"six": 150, "eight": 200, "ten": 250}
WORKSHEET, ANSWERS = "Without explanation", "With explanation"

# A4 on its side, in points, and the pixels between its margins.
A4, PRINTED_WIDTH = [842, 595], 1047

# Each piece of text on the sheet, and whether it's between the margins. An AV delay is left out,
# since the strip's end cuts it off with the lines that it stands beside.
WORDS = """{
    const walker = document.createTreeWalker(document.querySelector('.handout'), NodeFilter.SHOW_TEXT)
    const range = document.createRange(), found = []
    while (walker.nextNode()) {
        const node = walker.currentNode
        range.selectNode(node)
        const box = range.getBoundingClientRect()
        if (node.parentElement.checkVisibility() && !node.parentElement.closest('.sr-only, .delay'))
            found.push([node.data, box.left >= -0.5 && box.right <= innerWidth + 0.5])
    }
    found
}"""


def squeezed(text):
    return "".join(text.split())


def faults_of(browser, sheet, width):
    browser.click(sheet)
    pdf = Pdf(base64.b64decode(browser.call("Page.printToPDF", preferCSSPageSize=True)["data"]))
    [printed] = pdf.traces
    if abs(printed - width) > 0.3:
        yield f"the trace is {printed:.1f} mm wide"
    if pdf.pages != [A4] * (1 if sheet == WORKSHEET else len(pdf.pages)):
        yield f"its pages are {pdf.pages}"

    browser.call("Emulation.setEmulatedMedia", media="print")
    words, text = browser.run(WORDS), squeezed(pdf.text)
    paper, rail = browser.box(".paper .ground"), browser.box(".rail")
    browser.call("Emulation.setEmulatedMedia")
    if any(abs(paper[side] - rail[side]) > 0.5 for side in ["left", "right"]):
        yield "the ladder isn't as wide as the trace"
    assert ["Sheet ", True] in words and len(words) > 20, words
    if lost := [it for it, is_inside in words if not is_inside or squeezed(it) not in text]:
        yield f"it loses {lost}"


def check(browser, name, font_sizes, lengths):
    browser.call("Page.enable")
    browser.call("Emulation.setScrollbarsHidden", hidden=True)
    browser.resize(PRINTED_WIDTH, 900)
    for length in lengths:
        browser.click("Editor")
        browser.type("Length", length)
        browser.click("Handout")
        browser.act("document.querySelector('.options input:not(:checked)')?.click()")
        for size in font_sizes:
            browser.call("Page.setFontSizes", fontSizes={"standard": size})
            for sheet in [WORKSHEET, ANSWERS]:
                for fault in faults_of(browser, sheet, LENGTHS[length]):
                    faults.append(f"{name}, {length} seconds, {size} px, {sheet}: {fault}.")


faults = []
with computer() as start_browser, start_browser() as browser:
    browser.open_example("Normal sinus rhythm")
    check(browser, "Normal sinus rhythm", [12, 16, 20, 24], LENGTHS)

assert not faults, "\n".join([f"{len(faults)} faults were found."] + faults)
