// The code that pairs a worksheet with its answers, as the teacher meets it.
import test_tabs { BrowserTab, css, open_tab }
import ./helpers/opening { open_elsewhere, open_example, open_from_library }
import ./helpers/reading { beats, corners }
import ./helpers/saving { delete_card, save_as }
import ./rules/cases { series }
import ./rules/examples { examples }
import ./rules/sheet_code { example_codes }

with test_tabs

// Expects both sheets to have one code, of the right form, and returns it.
fn printed_code(tab: BrowserTab) -> Text {
  tab.click("Handout")
  tab.click("With explanation")
  on_answers = tab.texts(css(".handout header .sheet-code"))
  tab.click("Without explanation")
  expect tab.texts(css(".handout header .sheet-code")) == on_answers and on_answers.size == 1
  tab.click("Editor")

  code = on_answers[0].strip_prefix("Sheet ") else panic("the code has no label")
  expect code.split('-').list().map(it => it.size) == [3, 3]
  expect code.bytes.all(it => it is 'A'..='Z' | '2'..='9' | '-' and not "OIL".has(it))
  code
}

// `card` is the label of its button.
fn card_code(tab: BrowserTab, card: Str) -> Text {
  tab.click("Library")
  code = tab.texts(css("[aria-label='{card}'] .sheet-code"))[0]
  expect tab.attribute(card, "aria-description") == "Sheet {code}"
  tab.click("Close")
  code
}

test "each example's card and sheets have one code, which is the same in a fresh browser" {
  set_time_limit(120s)
  tab = open_tab("/")
  for i, rhythm in examples {
    open_from_library(tab, "Open {rhythm.title}")
    expect printed_code(tab) == example_codes[i]
  }

  for browser in [tab, open_tab("/", browser: "fresh")] {
    browser.click("Library")
    expect browser.texts(css(".tile b")) == examples.map(it => it.title)
    expect browser.texts(css(".tile .sheet-code")) == example_codes
  }
}

fn save_tuesday() -> BrowserTab {
  tab = open_example("Wenckebach (Mobitz I)")
  tab.type("Title", "Tuesday")
  tab.type("Playhead", "7300")
  tab.click("Place an impulse in the lower chambers")
  tab.click("Save")
  tab
}

test "a saved rhythm has one code on its card and its sheets, after a reload and from its file" {
  tab = save_tuesday()
  code = printed_code(tab)
  expect card_code(tab, "Open saved Tuesday") == code
  expect card_code(tab, "Open Wenckebach (Mobitz I)") != code
  tab.click("Download")
  file = tab.downloads()[0]
  expect printed_code(open_elsewhere(file.name, file.body)) == code
  tab.reload()
  expect printed_code(tab) == code and card_code(tab, "Open saved Tuesday") == code
}

test "its card keeps the old code until it's saved again" {
  tab = save_tuesday()
  saved = printed_code(tab)
  tab.type("This impulse: Time", "7200")
  moved = printed_code(tab)
  expect moved != saved and card_code(tab, "Open saved Tuesday") == saved
  tab.click("Save")
  tab.click("Replace")
  expect card_code(tab, "Open saved Tuesday") == moved
}

test "rhythms that an older build saved have codes, which stay with them when one is deleted" {
  tab = open_tab("/")
  tab.store(:local, "library", `{"rhythms":[{"title":"One","length":"ten"},{"title":"Two"}]}`)
  tab.reload()
  healthy = card_code(tab, "Open Normal sinus rhythm")
  expect card_code(tab, "Open saved One") != healthy
  tab.click("Library")
  delete_card(tab, "One")
  expect tab.texts(css(".saved .sheet-code")) == [healthy]
  tab.click("Open saved Two")
  expect printed_code(tab) == healthy
}

test "moving a beat or changing the length gives a new code, and Undo brings the old one back" {
  tab = open_example("Two early beats")
  first = printed_code(tab)
  tab.press_in("3. Atrial ectopic at 2120 ms", "enter")
  tab.type("This impulse: Time", "2130")
  moved = printed_code(tab)
  expect moved != first and card_code(tab, "Open Two early beats") == first
  tab.click("Undo")
  expect printed_code(tab) == first
  tab.type("Length", "8 s")
  expect not [first, moved].has(printed_code(tab))
}

test "True size doesn't change the code, which can be read whole beside a long title" {
  set_time_limit(120s)
  tab = open_example("Atrial fibrillation")
  tab.type("Length", "10 s")
  code = printed_code(tab)
  tab.type("Title", each("W".repeat(80), "Long word ".repeat(8)))
  tab.click("Handout")
  for sheet in ["Without explanation", "With explanation"] {
    tab.click(sheet)
    for _ in 0..2 {
      tab.click("True size, 25 mm a second")
      tab.set_printing(true)
      expect tab.is_visible("Sheet {code}")
      expect_readable(tab, ".handout header")
      tab.set_printing(false)
    }
  }

  tab.click("Save")
  tab.click("Library")
  expect tab.texts(css(".saved .sheet-code")) == [code]
  for width in [1440, 390] {
    tab.resize(width, 900)
    expect_readable(tab, ".saved .name")
    expect not tab.bounding_box(css(".delete"))
      .overlaps(tab.bounding_box(css(".saved .sheet-code")))
  }
}

// The code is whole, on one line, inside this frame, and clear of what else is in it.
fn expect_readable(tab: BrowserTab, frame: Str) {
  (outer, code) = (tab.bounding_box(css(frame)), tab.bounding_box(css("{frame} .sheet-code")))
  expect outer.x <= code.x and code.x + code.width <= outer.x + outer.width
  expect code.width > 50.0 and code.height < 30.0
  expect not tab.overflows_horizontally(css("{frame} .sheet-code"))
  expect tab.bounding_boxes(css("{frame} > :not(.sheet-code)")).all(it => not it.overlaps(code))
}

test "a file from before pauses and the pathway has a code, even if its trace is flat" {
  track = `{"delay":80,"recovery":160,"slowing":0,"wait":800,"has_pacemaker":false}`
  tracks = ["atria", "junction", "ventricles"].map(tier => "\"{tier}\":{track}").join(",")
  tab = open_elsewhere(
    "old.json",
    `{"heart_rhythm":{"title":"Still","tracks":{` + tracks + `},"impulses":[]}}`,
  )
  expect corners(tab, css(".trace")) == [(0, 660), (6000, 660)]
  code = printed_code(tab)

  // Only its length tells one flat strip from another.
  tab.type("Length", "8 s")
  expect printed_code(tab) != code
}

test "the README's example runs as it's shown" {
  tab = open_example("Normal sinus rhythm")
  expect beats(tab) == series(800, 800, 7).map(at => "Sinus beat at {at}")
  tab.click("3. Sinus beat at 2400 ms")
  for _ in 0..3 { tab.press("shift+left") }
  expect tab.texts(css(".inspector :is(h2, .badge)")) == ["Atrial ectopic at 2100 ms", "Passes"]
  expect beats(tab)[3] == "Sinus beat at 2900"

  for _ in 0..2 { tab.press("shift+left") }
  expect beats(tab)[2..4] == ["Atrial ectopic at 1900", "Sinus beat at 2700"]
  stall = "Stalls at the junction, 80 ms before recovery from impulse 2 ends"
  expect tab.has_text(css(".account"), stall)

  save_as(tab, "Blocked beat")
  expect printed_code(tab) == "9Q3-4RB" and card_code(tab, "Open saved Blocked beat") == "9Q3-4RB"
  tab.click("Handout")
  tab.click("With explanation")
  expect beats(tab).size == 8
  expect tab.texts(css(".measurements dd"))[2..] == ["160 ms", "80 ms", "800–1100 ms"]
}

test "the help says what the code is for" {
  tab = open_tab("/")
  tab.click("Help")
  expect tab.is_visible("The sheet's code")
  expect tab.has_text(css(".help"), "pairs a worksheet with its answer sheet")
}
