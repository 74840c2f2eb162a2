// Uses the pointer on the ladder, and holds keys.
import test_tabs { BrowserTab, css }

// How many pixels down the ladder each track lies. These are written out, and not taken from
// geometry.stet, so that a slip there fails a test.
pub data Depths { top: F64, middle: F64, bottom: F64 }

// A beat's number is at the top of the upper chambers, the middle of the junction, or the bottom of
// the lower chambers.
pub const upper = Depths { top: 20.0, middle: 47.0, bottom: 74.0 }
pub const junction = Depths { top: 74.0, middle: 116.0, bottom: 158.0 }
pub const lower = Depths { top: 158.0, middle: 185.0, bottom: 212.0 }

// How many pixels across the ladder the place is that's under a time on the paper.
pub fn x_of(tab: BrowserTab, time: Int, length: Int = 6000) -> F64 {
  paper = tab.bounding_box(css(".paper .ground"))
  paper.x + paper.width * F64(time) / F64(length) - tab.bounding_box(css("#ladder")).x
}

pub fn point_at_time(tab: BrowserTab, time: Int, y: F64, length: Int = 6000) {
  tab.point_at(css("#ladder"), x_of(tab, time, length: length), y)
}

// Presses at one time and moves to another, without letting go.
pub fn pull(tab: BrowserTab, from: Int, to: Int, y: F64, length: Int = 6000) {
  point_at_time(tab, from, y, length: length)
  tab.pointer_down()
  point_at_time(tab, (from + to) / 2, y, length: length)
  point_at_time(tab, to, y, length: length)
}

pub fn drag(tab: BrowserTab, from: Int, to: Int, y: F64, length: Int = 6000) {
  pull(tab, from, to, y, length: length)
  tab.pointer_up()
}

// Holds keys such as "shift+left" until the last of them has repeated this many times.
pub fn hold(tab: BrowserTab, keys: Str, repeats: Int) {
  parts = keys.split('+').list()
  for key in parts { tab.key_down(key) }
  for _ in 0..repeats { tab.key_repeat(parts[parts.size - 1]) }
  for key in reverse parts { tab.key_up(key) }
}
