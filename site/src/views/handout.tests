import test_tabs { css, open_tab }
import ../reading { middles, peaks }

with test_tabs

test "without its explanation, the sheet has the same trace and gives nothing else away" {
  tab = open_tab("/")
  on_screen = peaks(tab)
  tab.click("Select impulse 3, Atrial ectopic")
  tab.click("Handout")
  expect peaks(tab) == on_screen and tab.count(css(".rail")) == 4
  expect tab.count(css(".origin, .crossing, .recovery, .stall, .clocks, .highlight")) == 0

  secrets = ["Two early beats", "sinus node", "ectopic", "/min", "Stalls"]
  expect secrets.all(secret => not tab.screen().contains(secret))
  tab.click("With explanation")
  expect secrets.all(secret => tab.screen().contains(secret))
}

test "with it, the sheet has the ladder, the settings and a row for each impulse" {
  tab = open_tab("/")
  tab.click("Lower chambers: Pacemaker")
  tab.click("Handout")
  tab.click("With explanation")
  expect middles(tab, ".placed") == [2120, 4300] and tab.count(css(".story")) == 8
  expect tab.texts(css(".settings li")) == [
    "Upper chambers: delay 80 ms, recovery 160 ms, pacemaker waits 800 ms.",
    "Junction: delay 80 ms (up to 100 ms more when tired), recovery 300 ms, pacemaker waits 1400 ms.",
    "Lower chambers: delay 80 ms, recovery 280 ms, no pacemaker.",
    "A–AV gate: down only.",
  ]
}

test "only the sheet is printed, and at true size a second is 25 mm" {
  tab = open_tab("/")
  tab.type("Length", "10 s")
  tab.click("Handout")
  tab.click("True size, 25 mm a second")
  expect tab.is_visible("Print") and tab.is_visible("Library")
  tab.set_printing(true)
  expect not tab.is_visible("Print") and not tab.is_visible("Library")

  // There are 96 pixels to an inch.
  paper = tab.bounding_box(css(".paper"))
  expect (paper.width * 25.4 / 96.0).round() == 250.0
    and (paper.height * 25.4 / 96.0).round() == 25.0
}
