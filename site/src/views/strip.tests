// On a strip of any length, whatever happens at one time is drawn at one place across the page.
import test_tabs { BrowserTab, css, wait }
import ../helpers/acting { drag, junction, lower, point_at_time, upper, x_of }
import ../helpers/opening { open_with }
import ../helpers/reading { ends, middles, peaks, starts }
import ../rules/rhythm { Impulse, Length, Rhythm }

with test_tabs

// The sinus node fires every 2 s. A second before the end, where a wrong scale shows most, a
// ventricular impulse climbs to the gate and stalls.
fn slow_rhythm(length: Length) -> Rhythm {
  impulse = Impulse { tier: :ventricles, at: length.ms - 1000 }
  var rhythm = Rhythm { length, gate: :down_only, impulses: [impulse] }
  rhythm.tracks.atria.wait = 2000
  rhythm.tracks.junction.has_pacemaker = false
  rhythm.tracks.ventricles.has_pacemaker = false
  rhythm
}

fn multiples(gap: Int, count: Int) -> List<Int> { List.filled_by(count, i => gap * i) }

// What the editor and both sheets have in common: the trace, the seconds and the ladder's ruling.
fn expect_ruling(tab: BrowserTab, length: Int) {
  for row in [".paper", ".trace", ".ladder .rail:last-of-type"] {
    expect starts(tab, row, length: length) == [0] and ends(tab, row, length: length) == [length]
  }

  seconds = length / 1000
  expect tab.texts(css(".seconds span")) == List.filled_by(seconds, i => "{i} s")
  expect starts(tab, ".seconds span", length: length) == multiples(1000, seconds)
  expect middles(tab, ".tick", length: length) == multiples(200, 5 * seconds + 1)
  expect middles(tab, ".tick.second", length: length) == multiples(1000, seconds + 1)
}

fn expect_slow_rhythm(tab: BrowserTab, length: Int) {
  sinus = List.filled_by(length / 2000 - 1, i => 2000 * (i + 1))
  early = length - 1000
  expect peaks(tab) == sinus.map(at => at + 196) + [early + 60]
  expect middles(tab, ".natural, .placed", length: length) == sinus + [early]
  expect starts(tab, ".stall .stub", length: length) == [early + 230]

  // Each mark begins and ends this long after a sinus beat, and after the early one.
  for (mark, after_sinus, after_early) in [
    (".crossing.in-junction", (80, 160), (150, 230)),
    (".crossing.in-ventricles", (160, 240), (0, 150)),
    (".recovery.in-junction", (80, 460), (150, 530)),
    (".recovery.in-ventricles", (160, 520), (0, 430)),
  ] {
    expect starts(tab, mark, length: length)
      == sinus.map(at => at + after_sinus.0) + [early + after_early.0]
    expect ends(tab, mark, length: length)
      == sinus.map(at => at + after_sinus.1) + [early + after_early.1]
  }

  expect middles(tab, ".fired", length: length) == sinus
  expect starts(tab, ".atria .ramps", length: length) == [0]
  expect ends(tab, ".atria .ramps", length: length) == [length]
}

test "in the editor, the ladder and the pacemakers' lanes stand under their beats" {
  length = each(Length.six, :eight, :ten)
  tab = open_with(slow_rhythm(length))
  expect_ruling(tab, length.ms)
  expect_slow_rhythm(tab, length.ms)
  expect middles(tab, ".marker", length: length.ms)
    == middles(tab, ".natural, .placed", length: length.ms)
}

test "they do on the handout too, whether it's on the screen or printed, and at either size" {
  set_time_limit(120s)
  length = each(Length.six, :eight, :ten)
  tab = open_with(slow_rhythm(length))
  tab.click("Handout")
  for _ in 0..2 {
    tab.click("Without explanation")
    expect_ruling(tab, length.ms)
    tab.click("With explanation")
    for is_printing in [true, false] {
      tab.set_printing(is_printing)
      expect_ruling(tab, length.ms)
      expect_slow_rhythm(tab, length.ms)
    }

    tab.click("True size, 25 mm a second")
  }
}

test "everything follows when the length is changed, and on a phone" {
  tab = open_with(Rhythm { ..slow_rhythm(:ten), length: :six })
  tab.type("Length", "10 s")
  tab.resize(390, 800)
  expect_ruling(tab, 10_000)
  expect_slow_rhythm(tab, 10_000)
}

test "a click places an impulse at the time that's above it, and a drag keeps it under the pointer" {
  length = each(Length.six, :eight, :ten)
  end = length.ms
  tab = open_with(Rhythm { ..slow_rhythm(length), impulses: [] })
  point_at_time(tab, end - 500, upper.middle, length: end)
  expect tab.texts(css(".ghost-impulse")) == ["{end - 500} ms"]
  expect middles(tab, ".ghost-impulse", length: end) == [end - 500]

  drag(tab, end - 500, end - 500, upper.middle, length: end)
  expect tab.texts(css(".inspector h2")) == ["Atrial ectopic at {end - 500} ms"]
  drag(tab, end - 500, end - 1200, upper.top, length: end)
  expect tab.texts(css(".inspector h2")) == ["Atrial ectopic at {end - 1200} ms"]
  drag(tab, end - 1200, end + 100, upper.top, length: end)
  expect tab.texts(css(".inspector h2")) == ["Atrial ectopic at {end - 10} ms"]
}

test "the handles stand at the ends of their lines, and trim by as much as they're dragged" {
  length = each(Length.six, :eight, :ten)
  (end, early) = (length.ms, length.ms - 1000)
  tab = open_with(slow_rhythm(length))
  drag(tab, early, early, lower.bottom, length: end)
  expect middles(tab, ".for-delay", length: end) == [early + 150, early + 230]
  expect middles(tab, ".for-recovery", length: end) == [early + 430, early + 530]
  drag(tab, early + 530, early + 830, junction.middle, length: end)
  expect tab.value("This impulse: AV recovery") == "600"

  tab.type("This impulse: Time", "{end - 10}")
  expect middles(tab, ".placed", length: end) == [end - 10] and tab.count(css(".handle")) == 0
}

test "the playhead follows the pointer along the trace, and plays to the very end" {
  length = each(Length.six, :eight, :ten)
  end = length.ms
  tab = open_with(slow_rhythm(length))
  tab.point_at(css("#scrubber"), x_of(tab, end / 2, length: end), 50.0)
  tab.pointer_down()
  expect tab.texts(css(".clock")) == ["{end / 2} ms"]
  tab.point_at(css("#scrubber"), x_of(tab, end - 900, length: end), 50.0)
  tab.pointer_up()
  expect tab.texts(css(".clock")) == ["{end - 900} ms"]
  expect starts(tab, ".playhead", length: end) == [end - 900]
  expect tab.texts(css(".phase span")) == ["Ready", "Ready", "Conducting"]

  tab.set_frame_rate(20)
  tab.type("Playhead", "{end - 600}")
  tab.click("Play")
  wait(1s)
  expect end - 150 <= starts(tab, ".playhead", length: end)[0] <= end - 100
}
