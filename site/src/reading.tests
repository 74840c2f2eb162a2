// Helpers that open the page, and read its drawings back as times in milliseconds.
import json
import test_tabs { BrowserTab, css, open_tab }
import ./rules/rhythm { Rhythm }

pub fn open_with(rhythm: Rhythm) -> BrowserTab {
  tab = open_tab("/")
  tab.store(:unsent, "rhythm", json.encode(rhythm))
  tab.reload()
  tab
}

// Its sinus beats come every 800 ms, and take 80 ms to cross each tier.
pub fn open_healthy() -> BrowserTab { open_with(Rhythm {}) }

pub fn open_example(title: Str) -> BrowserTab {
  tab = open_tab("/")
  tab.click("Library")
  tab.click("Open {title}")
  tab
}

// The rhythm that's being edited, as the browser has it stored.
pub fn stored_rhythm(tab: BrowserTab) -> Rhythm {
  json.decode<Rhythm>(tab.stored(:unsent, "rhythm") else panic("no rhythm is stored"))
}

// Each impulse in the explanation's table, as in "Sinus beat at 800".
pub fn beats(tab: BrowserTab) -> List<Text> {
  (kinds, ats) = (tab.texts(css(".kind")), tab.texts(css("tr:has(.kind) td:nth-child(2)")))
  List.filled_by(kinds.size, i => "{kinds[i]} at {ats[i]}")
}

// The time at some part of the way across each element that matches, as Chromium has laid it out.
fn times(tab: BrowserTab, selector: Str, part: F64, length: Int) -> List<Int> {
  strip = tab.bounding_box(css(".paper .ground"))
  tab.bounding_boxes(css(selector)).map(box => {
    ((box.x + box.width * part - strip.x) * F64(length) / strip.width).round().to_int_clamped()
  })
}

pub fn starts(tab: BrowserTab, selector: Str, length: Int = 6000) -> List<Int> {
  times(tab, selector, 0.0, length)
}

pub fn middles(tab: BrowserTab, selector: Str, length: Int = 6000) -> List<Int> {
  times(tab, selector, 0.5, length)
}

pub fn ends(tab: BrowserTab, selector: Str, length: Int = 6000) -> List<Int> {
  times(tab, selector, 1.0, length)
}

// The corners of a trace's line, each as a time and a distance from the top of the paper.
pub fn corners(tab: BrowserTab, target: Str) -> List<(Int, Int)> {
  parse_points(tab.attribute(target, "points") else panic("there's no trace"))
}

pub fn parse_points(points: Str) -> List<(Int, Int)> {
  points.split(' ').list().map(point => {
    (x, y) = point.cut(',')
    (x.to_int() else panic("bad x"), y?.to_int() else panic("bad y"))
  })
}

// When each tall peak of the trace comes. That's 36 ms into a narrow QRS of 80 ms, and 60 ms into a
// ventricular one of 150 ms.
pub fn peaks(tab: BrowserTab) -> List<Int> {
  var found = List<Int>(), tall = List<(Int, Int)>()
  for (time, height) in corners(tab, css(".trace")) {
    if height < 400 {
      tall.push((height, time))
    } else if not tall.is_empty() {
      // Heights are rounded, so a smooth peak is level for a moment before it turns.
      (_, top) = tall.min_by(it => (it.0, -it.1)) else panic("no peak")
      found.push(top)
      tall.clear()
    }
  }

  found
}

// Moves the pointer to the place on the ladder that's under a time on the paper. `y` is in pixels,
// and the middles of the three tiers are at 47, 116 and 185.
pub fn point_at_time(tab: BrowserTab, time: Int, y: F64, length: Int = 6000) {
  strip = tab.bounding_box(css(".paper .ground"))
  x = strip.x + strip.width * F64(time) / F64(length)
  tab.point_at(css("#ladder"), x - tab.bounding_box(css("#ladder")).x, y)
}

// Presses at one time and moves to another, without letting go.
pub fn pull(tab: BrowserTab, from: Int, to: Int, y: F64, length: Int = 6000) {
  point_at_time(tab, from, y, length: length)
  tab.pointer_down()
  point_at_time(tab, (from + to) / 2, y, length: length)
  point_at_time(tab, to, y, length: length)
}

pub fn drag(tab: BrowserTab, from: Int, to: Int, y: F64, length: Int = 6000) {
  pull(tab, from, to, y, length: length)
  tab.pointer_up()
}

// Holds keys such as "shift+left" until the last of them has repeated this many times.
pub fn hold(tab: BrowserTab, keys: Str, repeats: Int) {
  parts = keys.split('+').list()
  for key in parts { tab.key_down(key) }
  for _ in 0..repeats { tab.key_repeat(parts[parts.size - 1]) }
  for key in reverse parts { tab.key_up(key) }
}
