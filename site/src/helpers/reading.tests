// Reads back what the page stores and shows. Places in its drawings come back as milliseconds.
import json
import test_tabs { BrowserTab, css }
import ../rules/outline { parse_points }
import ../rules/rhythm { Rhythm }

// The rhythm that's being edited, as the browser has it stored.
pub fn stored_rhythm(tab: BrowserTab) -> Rhythm {
  json.decode<Rhythm>(tab.stored(:unsent, "rhythm") else panic("no rhythm is stored"))
}

// Each impulse in the explanation's table, as in "Sinus beat at 800".
pub fn beats(tab: BrowserTab) -> List<Text> {
  (kinds, ats) = (tab.texts(css(".kind")), tab.texts(css("tr:has(.kind) td:nth-child(2)")))
  List.filled_by(kinds.size, i => "{kinds[i]} at {ats[i]}")
}

// The time at some part of the way across each element that matches, as Chromium has laid it out.
fn times(tab: BrowserTab, selector: Str, part: F64, length: Int) -> List<Int> {
  strip = tab.bounding_box(css(".paper .ground"))
  tab.bounding_boxes(css(selector)).map(box => {
    ((box.x + box.width * part - strip.x) * F64(length) / strip.width).round().to_int_clamped()
  })
}

pub fn starts(tab: BrowserTab, selector: Str, length: Int = 6000) -> List<Int> {
  times(tab, selector, 0.0, length)
}

pub fn middles(tab: BrowserTab, selector: Str, length: Int = 6000) -> List<Int> {
  times(tab, selector, 0.5, length)
}

pub fn ends(tab: BrowserTab, selector: Str, length: Int = 6000) -> List<Int> {
  times(tab, selector, 1.0, length)
}

// The corners of a trace's line, each as a time and a distance from the top of the paper.
pub fn corners(tab: BrowserTab, target: Str) -> List<(Int, Int)> {
  parse_points(tab.attribute(target, "points") else panic("there's no trace"))
}

// When each tall peak of the trace comes. That's 36 ms into a narrow QRS of 80 ms, and 60 ms into a
// ventricular one of 150 ms.
pub fn peaks(tab: BrowserTab) -> List<Int> {
  var found = List<Int>(), tall = List<(Int, Int)>()
  for (time, height) in corners(tab, css(".trace")) {
    if height < 400 {
      tall.push((height, time))
    } else if not tall.is_empty() {
      // Heights are rounded, so a smooth peak is level for a moment before it turns.
      (_, top) = tall.min_by(it => (it.0, -it.1)) else panic("no peak")
      found.push(top)
      tall.clear()
    }
  }

  found
}
