// A finger drags sideways where the whole strip fits, and scrolls it where it doesn't.
import test_tabs { BrowserTab, css, open_blank_tab }
import ./reading { stored_rhythm }
import ./rules/rhythm { Pause }

with test_tabs

fn open_on_touch_screen(width: Int, height: Int, browser: Str = "tab") -> BrowserTab {
  tab = open_blank_tab(browser: browser)
  tab.add_touch_screen()
  tab.resize(width, height)
  tab.visit("/")
  tab.click("Library")
  tab.click("Open Normal sinus rhythm")
  tab
}

fn x_of(tab: BrowserTab, time: Int) -> F64 {
  tab.bounding_box(css("#ladder")).width * F64(time) / 6000.0
}

// `rise` is how many pixels the finger moves up.
fn swipe(tab: BrowserTab, target: Str, from: Int, to: Int, y: F64, rise: F64 = 0.0) {
  tab.finger_down(css(target), x_of(tab, from), y)
  tab.finger_move(css(target), x_of(tab, to), y - rise)
  tab.finger_up()
}

test "on a tablet, a finger drags the playhead along the trace, and a beat by its line" {
  tab = open_on_touch_screen(1024, 768)
  swipe(tab, "#scrubber", 350, 1740, 50.0)
  expect tab.texts(css(".clock")) == ["1740 ms"]
  expect tab.texts(css(".phase span")) == ["Recovering", "Conducting", "Ready"]
  swipe(tab, "#ladder", 1720, 2020, 116.0)
  expect stored_rhythm(tab).pauses == [Pause { tier: :atria, from: 1600, to: 1900 }]
}
