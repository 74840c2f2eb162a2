// Uses the pointer on the ladder, and holds keys.
import test_tabs { BrowserTab, css }

// Moves the pointer to the place on the ladder that's under a time on the paper. `y` is in pixels,
// and the middles of the three tiers are at 47, 116 and 185.
pub fn point_at_time(tab: BrowserTab, time: Int, y: F64, length: Int = 6000) {
  strip = tab.bounding_box(css(".paper .ground"))
  x = strip.x + strip.width * F64(time) / F64(length)
  tab.point_at(css("#ladder"), x - tab.bounding_box(css("#ladder")).x, y)
}

// Presses at one time and moves to another, without letting go.
pub fn pull(tab: BrowserTab, from: Int, to: Int, y: F64, length: Int = 6000) {
  point_at_time(tab, from, y, length: length)
  tab.pointer_down()
  point_at_time(tab, (from + to) / 2, y, length: length)
  point_at_time(tab, to, y, length: length)
}

pub fn drag(tab: BrowserTab, from: Int, to: Int, y: F64, length: Int = 6000) {
  pull(tab, from, to, y, length: length)
  tab.pointer_up()
}

// Holds keys such as "shift+left" until the last of them has repeated this many times.
pub fn hold(tab: BrowserTab, keys: Str, repeats: Int) {
  parts = keys.split('+').list()
  for key in parts { tab.key_down(key) }
  for _ in 0..repeats { tab.key_repeat(parts[parts.size - 1]) }
  for key in reverse parts { tab.key_up(key) }
}
