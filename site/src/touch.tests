// A finger drags sideways where the whole strip fits, and scrolls it where it doesn't.
import test_tabs { BrowserTab, css, open_blank_tab }
import ./helpers/acting { junction, lower, x_of }
import ./helpers/opening { open_from_library }
import ./helpers/reading { stored_rhythm }
import ./rules/rhythm { Pause }

with test_tabs

fn open_on_touch_screen(width: Int, height: Int, browser: Str = "tab") -> BrowserTab {
  tab = open_blank_tab(browser: browser)
  tab.add_touch_screen()
  tab.resize(width, height)
  tab.visit("/")
  open_from_library(tab, "Open Normal sinus rhythm")
  tab
}

// `rise` is how many pixels the finger moves up.
fn swipe(tab: BrowserTab, target: Str, from: Int, to: Int, y: F64, rise: F64 = 0.0) {
  tab.finger_down(css(target), x_of(tab, from), y)
  tab.finger_move(css(target), x_of(tab, to), y - rise)
  tab.finger_up()
}

test "on a tablet, a finger drags the playhead along the trace, and a beat by its line" {
  tab = open_on_touch_screen(1024, 768)
  swipe(tab, "#scrubber", 350, 1740, 50.0)
  expect tab.texts(css(".clock")) == ["1740 ms"]
  expect tab.texts(css(".phase span")) == ["Recovering", "Conducting", "Ready"]
  swipe(tab, "#ladder", 1720, 2020, junction.middle)
  expect stored_rhythm(tab).pauses == [Pause { tier: :atria, from: 1600, to: 1900 }]
}

// A swipe starts on the trace, an empty spot or a beat's line.
const spots: List<(Text, Int, F64)> = [
  ("#scrubber", 2000, 50.0),
  ("#ladder", 2200, lower.middle),
  ("#ladder", 1720, junction.middle),
]

// The side column makes the strip narrower at 1160 than at 1024.
const wide_screens = [840, 1024, 1366]
const narrow_screens = [390, 780, 1160]

fn strip_fits(tab: BrowserTab) -> Bool {
  tab.bounding_box(css(".strips")).width <= tab.bounding_box(css("#scroller")).width
}

test "wherever the whole strip fits, a finger's sideways drag does what the mouse's does" {
  set_time_limit(120s)
  width = wide_screens[each(0..wide_screens.size)]
  (target, from, y) = spots[each(0..spots.size)]
  tab = open_on_touch_screen(width, 768)
  expect strip_fits(tab)
  untouched = tab.screen()
  swipe(tab, target, from, from - 400, y)

  mouse = open_on_touch_screen(width, 768, browser: "mouse")
  mouse.point_at(css(target), x_of(mouse, from), y)
  mouse.pointer_down()
  mouse.point_at(css(target), x_of(mouse, from - 400), y)
  mouse.pointer_up()

  // Only the mouse is followed by the outline of a new impulse.
  mouse.hover(css("h1"))
  expect tab.screen() == mouse.screen() and tab.screen() != untouched
  expect stored_rhythm(tab) == stored_rhythm(mouse)
}

test "wherever it doesn't fit, that drag scrolls the strip and changes nothing" {
  set_time_limit(120s)
  tab = open_on_touch_screen(narrow_screens[each(0..narrow_screens.size)], 844)
  (target, from, y) = spots[each(0..spots.size)]
  expect not strip_fits(tab)
  (rhythm, before) = (stored_rhythm(tab), tab.bounding_box(css(".paper")))
  swipe(tab, target, from, from - 1000, y)
  expect tab.bounding_box(css(".paper")).x < before.x - 5.0 and stored_rhythm(tab) == rhythm
}

test "on any screen, an upward swipe on the strip scrolls the page and changes nothing" {
  set_time_limit(120s)
  (width, height) = each((390, 844), (1024, 768))
  tab = open_on_touch_screen(width, height)
  (target, from, y) = spots[each(0..spots.size)]
  (rhythm, before) = (stored_rhythm(tab), tab.bounding_box(css(".paper")))
  swipe(tab, target, from, from + 50, y, rise: 120.0)
  expect tab.bounding_box(css(".paper")).y < before.y - 50.0 and stored_rhythm(tab) == rhythm
}
