#!/usr/bin/env -S python3 -B
"""At true size, both sheets print at 25 mm a second with all their words, whatever the font size."""
import collections, json
from chromium import computer
from pdf import A4, print_to_pdf

LENGTHS = {"six": 150, "eight": 200, "ten": 250}
WORKSHEET, ANSWERS = "Without explanation", "With explanation"

# The pixels between the margins of A4 on its side.
PRINTED_WIDTH = 1047

# Each word on the sheet, and whether it's between the margins. An AV delay is left out,
# since the strip's end cuts it off with the lines that it stands beside.
WORDS = r"""{
    const walker = document.createTreeWalker(document.querySelector('.handout'), NodeFilter.SHOW_TEXT)
    const range = document.createRange(), found = []
    while (walker.nextNode()) {
        const node = walker.currentNode
        if (!node.parentElement.checkVisibility() || node.parentElement.closest('.delay')) continue
        for (const word of node.data.matchAll(/\S+/g)) {
            range.setStart(node, word.index)
            range.setEnd(node, word.index + word[0].length)
            const box = range.getBoundingClientRect()
            found.push([word[0], box.left >= -0.5 && box.right <= innerWidth + 0.5])
        }
    }
    found
}"""


# These push at the right margin: numbers of three digits and stalls in the strip's last step, a
# pause that runs to its end, the longest rows, and a title and a note that have no spaces.
CROWDED = {
    "title": "W" * 100, "note": "W" * 1000, "pathway": {"ways": "both_ways"},
    "impulses": [{"tier": ["atria", "junction", "ventricles"][i % 3], "at": 83 * i} for i in range(117)]
    + [{"tier": tier, "at": 9999} for tier in ["atria", "junction", "ventricles"]],
    "pauses": [{"tier": "atria", "from": 9000, "to": 9999}],
}


def open_file(browser, rhythm):
    browser.visit()
    browser.click("Library")
    browser.run(f"""{{
        const field = document.querySelector('input[type=file]'), chosen = new DataTransfer()
        chosen.items.add(new File([JSON.stringify({{ heart_rhythm: {json.dumps(rhythm)} }})], 'a.json'))
        field.files = chosen.files
        field.dispatchEvent(new Event('change', {{ bubbles: true }}))
    }}""")
    browser.wait_for("document.querySelector('.title').value", rhythm["title"])


def faults_of(browser, sheet, width):
    browser.click(sheet)
    pdf = print_to_pdf(browser)
    [printed] = pdf.traces
    if abs(printed - width) > 0.3:
        yield f"the trace is {printed:.1f} mm wide"
    if pdf.pages != [A4] * (1 if sheet == WORKSHEET else len(pdf.pages)):
        yield f"its pages are {pdf.pages}"

    browser.call("Emulation.setEmulatedMedia", media="print")
    words = browser.run(WORDS)
    paper, rail = browser.box(".paper .ground"), browser.box(".rail")
    browser.call("Emulation.setEmulatedMedia")
    if any(abs(paper[side] - rail[side]) > 0.5 for side in ["left", "right"]):
        yield "the ladder isn't as wide as the trace"

    counts = collections.Counter(word for word, _ in words)
    assert counts["Sheet"] == 1 and len(words) > 50, words
    missing = {word for word, count in counts.items() if pdf.text.count(word) < count}
    if lost := missing | {word for word, is_inside in words if not is_inside}:
        yield f"it loses {lost}"


def check(browser, name, font_sizes, lengths):
    browser.call("Page.enable")
    browser.call("Emulation.setScrollbarsHidden", hidden=True)
    browser.resize(PRINTED_WIDTH, 900)
    for length in lengths:
        browser.click("Editor")
        browser.type("Length", length)
        browser.click("Handout")
        browser.act("document.querySelector('.options input:not(:checked)')?.click()")
        for size in font_sizes:
            browser.call("Page.setFontSizes", fontSizes={"standard": size})
            for sheet in [WORKSHEET, ANSWERS]:
                for fault in faults_of(browser, sheet, LENGTHS[length]):
                    faults.append(f"{name}, {length} seconds, {size} px, {sheet}: {fault}.")


faults = []
with computer() as start_browser, start_browser() as browser:
    browser.open_example("Normal sinus rhythm")
    check(browser, "Normal sinus rhythm", [12, 16, 20, 24], LENGTHS)

with computer() as start_browser, start_browser() as browser:
    open_file(browser, CROWDED)
    check(browser, "The crowded rhythm", [12, 16, 24], ["ten"])

with computer() as start_browser, start_browser() as browser:
    browser.visit()
    browser.click("Library")
    labels = browser.run("[...document.querySelectorAll('button')].map(it => it.ariaLabel ?? '')")
    titles = [label.removeprefix("Open ") for label in labels if label.startswith("Open ")]
    assert len(titles) == 14, titles
    for title in titles:
        browser.open_example(title)
        check(browser, title, [24], ["ten"])

        # An example that's as it came is left without a question.
        browser.click("Undo")

assert not faults, "\n".join([f"{len(faults)} faults were found."] + faults)
