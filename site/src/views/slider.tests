import test_tabs { BrowserTab, css, open_tab }
import ../helpers/opening { open_example, open_with }
import ../helpers/reading { beats }
import ../rules/rhythm { Impulse, Rhythm }

with test_tabs

fn number(text: Text?) -> F64 { text?.to_float() else panic("a slider has no number") }

// Where a slider's thumb is for some value. The thumb is 16 px wide.
fn thumb_at(tab: BrowserTab, slider: Str, ms: F64) -> F64 {
  (least, most) = (number(tab.attribute(slider, "min")), number(tab.attribute(slider, "max")))
  8.0 + (tab.bounding_box(slider).width - 16.0) * (ms - least) / (most - least)
}

// Presses a slider's thumb and pulls it through some values, without letting go.
fn expect_steady(tab: BrowserTab, slider: Str, values: [F64]) {
  tab.point_at(slider, thumb_at(tab, slider, number(tab.value(slider))), 10.0)
  before = tab.bounding_box(slider)
  tab.pointer_down()
  for ms in values {
    tab.point_at(slider, thumb_at(tab, slider, ms), 10.0)
    now = tab.bounding_box(slider)
    expect (now.x - before.x).abs() <= 1.0 and (now.y - before.y).abs() <= 1.0
  }
}

fn scroll_down(tab: BrowserTab, pixels: F64) { tab.scroll_by(css("h1"), 0.0, pixels) }

test "an impulse's Time stays put while it's dragged, with the page scrolled down" {
  tab = open_example("Re-entry tachycardia (AVRT)")
  tab.resize(1440, 900)
  tab.press_in("4. Atrial ectopic at 3750 ms", "enter")
  scroll_down(tab, 600.0)
  expect_steady(tab, "This impulse: Time", [3790.0, 3830.0, 3850.0])
  expect beats(tab).has("Atrial ectopic at 3850")
}

test "so does a track's slider at the bottom of the page, and the table follows it" {
  tab = open_example("Normal sinus rhythm")
  tab.resize(1440, 900)
  scroll_down(tab, 5000.0)
  expect_steady(tab, "Upper chambers: Pacemaker waits", [900.0, 1050.0, 1250.0])
  expect beats(tab) == [1250, 2500, 3750, 5000].map(at => "Sinus beat at {at}")
}

test "a slider stays put when its drag ends a warning above it" {
  tab = open_tab("/")
  tab.store(:unsent, "rhythm", "damaged")
  tab.reload()
  tab.resize(1440, 900)
  expect tab.count(css(".timeline .alert")) == 1
  expect_steady(tab, "Junction: Conduction delay", [200.0])
  expect tab.count(css(".timeline .alert")) == 0
}

test "Time stays put on a small phone, where a later time wraps the heading above it" {
  tab = open_with(Rhythm { impulses: [Impulse { tier: :ventricles, at: 100 }] })
  tab.resize(320, 1600)
  tab.press_in("1. Ventricular ectopic at 100 ms", "enter")
  one_line = tab.bounding_box(css(".inspector h2")).height
  expect_steady(tab, "This impulse: Time", [4400.0])
  expect tab.bounding_box(css(".inspector h2")).height > one_line
}

test "a slider stays put under a finger too, and the room that was kept goes when it lifts" {
  tab = open_example("Normal sinus rhythm")
  tab.resize(1440, 900)
  scroll_down(tab, 5000.0)
  slider = "Upper chambers: Pacemaker waits"
  (before, height) = (tab.bounding_box(slider), tab.bounding_box(css("main")).height)
  tab.finger_down(slider, thumb_at(tab, slider, 800.0), 10.0)
  tab.finger_move(slider, thumb_at(tab, slider, 1250.0), 10.0)
  expect beats(tab).size == 4 and tab.bounding_box(slider) == before
  tab.finger_up()
  expect tab.bounding_box(css("main")).height < height
}
