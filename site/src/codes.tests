// The code that pairs a worksheet with its answers, as the teacher meets it.
import test_tabs { BrowserTab, css, open_tab }
import ./reading { corners }

with test_tabs

fn open_example(title: Str) -> BrowserTab {
  tab = open_tab("/")
  tab.click("Library")
  tab.click("Open {title}")
  tab
}

fn open_file(contents: [u8]) -> BrowserTab {
  tab = open_tab("/", browser: "colleague")
  tab.add_file("rhythm.json", "application/json", contents)
  tab.click("Library")
  tab.type(css("input[type=file]"), "rhythm.json")
  tab
}

// Expects both sheets to have one code, of the right form, and returns it.
fn printed_code(tab: BrowserTab) -> Text {
  tab.click("Handout")
  tab.click("With explanation")
  on_answers = tab.texts(css(".handout header .sheet-code"))
  tab.click("Without explanation")
  expect tab.texts(css(".handout header .sheet-code")) == on_answers and on_answers.size == 1
  tab.click("Editor")

  code = on_answers[0].strip_prefix("Sheet ") else panic("the code has no label")
  expect code.split('-').list().map(it => it.size) == [3, 3]
  expect code.bytes.all(it => it is 'A'..='Z' | '2'..='9' | '-' and not "OIL".has(it))
  code
}

test "moving a beat or changing the length gives a new code, and Undo brings the old one back" {
  tab = open_example("Two early beats")
  first = printed_code(tab)
  tab.press_in("3. Atrial ectopic at 2120 ms", "enter")
  tab.type("This impulse: Time", "2130")
  moved = printed_code(tab)
  expect moved != first
  tab.click("Undo")
  expect printed_code(tab) == first
  tab.type("Length", "8 s")
  expect not [first, moved].has(printed_code(tab))
}

test "True size doesn't change the code, which is printed whole beside a long title" {
  tab = open_example("Atrial fibrillation")
  tab.type("Length", "10 s")
  code = printed_code(tab)
  tab.type("Title", each("W".repeat(80), "Long word ".repeat(8)))
  tab.click("Handout")
  for sheet in ["Without explanation", "With explanation"] {
    tab.click(sheet)
    for _ in 0..2 {
      tab.click("True size, 25 mm a second")
      tab.set_printing(true)
      expect tab.is_visible("Sheet {code}")
      expect_readable(tab, ".handout header")
      tab.set_printing(false)
    }
  }
}

// The code is whole, on one line, inside this frame, and clear of what else is in it.
fn expect_readable(tab: BrowserTab, frame: Str) {
  (outer, code) = (tab.bounding_box(css(frame)), tab.bounding_box(css("{frame} .sheet-code")))
  expect outer.x <= code.x and code.x + code.width <= outer.x + outer.width
  expect code.width > 50.0 and code.height < 30.0
  expect not tab.overflows_horizontally(css("{frame} .sheet-code"))
  expect tab.bounding_boxes(css("{frame} > :not(.sheet-code)")).all(it => not it.overlaps(code))
}

test "a file from before pauses and the pathway has a code, even if its trace is flat" {
  track = `{"delay":80,"recovery":160,"slowing":0,"wait":800,"has_pacemaker":false}`
  tracks = ["atria", "junction", "ventricles"].map(tier => "\"{tier}\":{track}").join(",")
  tab = open_file(`{"heart_rhythm":{"title":"Still","tracks":{` + tracks + `},"impulses":[]}}`)
  expect corners(tab, css(".trace")) == [(0, 660), (6000, 660)]
  code = printed_code(tab)

  // Only its length tells one flat strip from another.
  tab.type("Length", "8 s")
  expect printed_code(tab) != code
}
