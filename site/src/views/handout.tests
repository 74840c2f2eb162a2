import json
import test_tabs { BrowserTab, css, open_tab }
import ../helpers/opening { open_with }
import ../helpers/reading { corners, middles, peaks }
import ../rules/examples { examples }
import ../rules/rhythm { Impulse, Length, Rhythm }
import ../rules/sheet_code { sheet_code }

with test_tabs

test "without its explanation, the sheet has the same trace and gives nothing else away" {
  tab = open_tab("/")
  on_screen = peaks(tab)
  tab.click("Select impulse 3, Atrial ectopic")
  tab.click("Handout")
  expect peaks(tab) == on_screen and tab.count(css(".rail")) == 4
  expect tab.count(css(".origin, .crossing, .recovery, .stall, .lanes, .highlight")) == 0

  secrets = ["Two early beats", "sinus node", "ectopic", "/min", "Stalls"]
  expect secrets.all(secret => not tab.screen().contains(secret))
  tab.click("With explanation")
  expect secrets.all(secret => tab.screen().contains(secret))
}

fn open_worksheet(rhythm: Rhythm) -> BrowserTab {
  tab = open_with(rhythm)
  tab.click("Handout")
  tab
}

// Lists an element and all that's in it, each by its classes and by what a screen reader is told.
fn elements(tab: BrowserTab, selector: Str) -> List<(Text?, Text?)> {
  target = css(selector)
  var found = List<(Text?, Text?)>()
  found.push((tab.attribute(target, "class"), tab.attribute(target, "aria-label")))
  for child in 1..=tab.count(css("{selector} > *")) {
    found.append(elements(tab, "{selector} > :nth-child({child})"))
  }

  found
}

fn code_of_line(tab: BrowserTab) -> Text {
  sheet_code(tab.attribute(css(".trace"), "points") else panic("there's no trace"))
}

// These are all the words that a worksheet may have. Its code follows from the line that it shows.
fn worksheet_words(tab: BrowserTab, length: Length) -> Text {
  [
    "Read this rhythm Sheet {code_of_line(tab)} Name Date",
    "An invented example for teaching, not a patient's recording.",
    "A small square is 40 ms by 0.1 mV. Lead II",
    List.filled_by(length.ms / 1000, second => "{second} s").join(" "),
    "A Upper chambers AV Junction V Lower chambers",
    "Atrial rate Ventricular rate PR interval QRS width R–R interval",
    "Draw the ladder under the trace. Where does each beat start, and which impulses stall?",
  ].join(" ")
}

test "apart from its trace and code, an example's worksheet is that of a healthy heart, mark for mark" {
  set_time_limit(120s)
  rhythm = examples[each(0..examples.size)]
  healthy = elements(open_worksheet(Rhythm { length: rhythm.length }), ".desk")
  tab = open_worksheet(rhythm)
  expect tab.texts(css(".handout")) == [worksheet_words(tab, rhythm.length)]
  expect elements(tab, ".desk") == healthy
}

test "no rhythm adds a word or a mark to the worksheet, or to the page's title" (rhythm: Rhythm) {
  set_time_limit(120s)
  tab = open_worksheet(Rhythm { length: rhythm.length })
  healthy = (tab.title(), tab.screen().replace(code_of_line(tab), ""), tab.count(css(".desk *")))
  tab.store(:unsent, "rhythm", json.encode(rhythm))
  expect tab.texts(css(".handout")) == [worksheet_words(tab, rhythm.length)]
  expect (tab.title(), tab.screen().replace(code_of_line(tab), ""), tab.count(css(".desk *")))
    == healthy

  // This shows that the sheet really is of that rhythm.
  tab.click("With explanation")
  expect tab.texts(css(".settings li"))[3] == "A–AV gate: {rhythm.gate.label.lower_ascii()}."
}

test "two rhythms with the same trace and length print the same worksheet" {
  // In one, the sinus node drives the lower chambers.
  var conducted = Rhythm { title: "Conducted", note: "Every beat passes.", length: :eight }
  conducted.tracks.atria.wait = 1200

  // In the other nothing passes the gate, and placed impulses keep step with placed P waves.
  var blocked = Rhythm { title: "Blocked", length: :eight, gate: :closed }
  blocked.tracks.atria.has_pacemaker = false
  blocked.tracks.junction.delay = 30
  for at in 1200..8000 by 1200 {
    blocked.impulses.push(Impulse { tier: :atria, at, focus: :sinus })
    blocked.impulses.push(Impulse { tier: :junction, at: at + 130 })
  }

  sheets = [conducted, blocked].map(rhythm => {
    tab = open_with(rhythm)
    tab.press_in(css(".marker:first-of-type"), "enter")
    tab.click("Handout")
    tab.click("With explanation")
    answers = tab.texts(css(".story"))
    tab.click("Without explanation")
    tab.set_printing(true)
    printed = (
      corners(tab, css(".trace")),
      tab.screen(),
      tab.bounding_boxes(css(".desk :not(defs, defs *)")),
    )
    tab.set_printing(false)
    tab.close()
    (printed, answers)
  })

  expect sheets[0].0 == sheets[1].0
  expect sheets[0].1 != sheets[1].1
}

test "with its explanation, the sheet has the ladder, the settings and a row for each impulse" {
  tab = open_tab("/")
  tab.click("Lower chambers: Pacemaker")
  tab.click("Handout")
  tab.click("With explanation")
  expect middles(tab, ".placed") == [2120, 4300] and tab.count(css(".story")) == 8
  expect tab.texts(css(".settings li")) == [
    "Upper chambers: delay 80 ms, recovery 160 ms, pacemaker waits 800 ms.",
    "Junction: delay 80 ms (up to 100 ms more when tired), recovery 300 ms, pacemaker waits 1400 ms.",
    "Lower chambers: delay 80 ms, recovery 280 ms, no pacemaker.",
    "A–AV gate: down only.",
    "Extra pathway: off.",
  ]
}

test "only the sheet is printed, and at true size a second is 25 mm" {
  tab = open_tab("/")
  tab.type("Length", "10 s")
  tab.click("Handout")
  tab.click("True size, 25 mm a second")
  expect tab.is_visible("Print") and tab.is_visible("Library")
  tab.set_printing(true)
  expect not tab.is_visible("Print") and not tab.is_visible("Library")

  // There are 96 pixels to an inch.
  paper = tab.bounding_box(css(".paper"))
  expect (paper.width * 25.4 / 96.0).round() == 250.0
    and (paper.height * 25.4 / 96.0).round() == 25.0
}
