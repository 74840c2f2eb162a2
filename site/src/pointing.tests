// A click, a drag or Delete changes only what the teacher pointed at.
import test_tabs { BoundingBox, BrowserTab, css }
import ./helpers/acting { drag, junction, lower, upper, x_of }
import ./helpers/opening { open_example, open_with }
import ./helpers/reading { beats, middles, stored_rhythm }
import ./rules/cases { unpaced }
import ./rules/examples { early_beats }
import ./rules/rhythm { Impulse, Length, Pause, Rhythm, Tier, Track }

with test_tabs

fn middle(box: BoundingBox) -> (F64, F64) { (box.x + box.width / 2.0, box.y + box.height / 2.0) }

// The point is measured from the window's corner.
fn click_at(tab: BrowserTab, x: F64, y: F64) {
  strips = tab.bounding_box(css(".strips"))
  tab.point_at(css(".strips"), x - strips.x, y - strips.y)
  tab.pointer_down()
  tab.pointer_up()
}

fn selected_numbers(tab: BrowserTab) -> List<Text> { tab.texts(css(".origin.selected")) }

test "Delete and a drag take the beat whose number was pressed, and not the next" {
  tab = open_example("Atrial fibrillation")
  tab.resize(1440, 900)
  tab.type("Length", "10 s")
  drag(tab, 290, 290, upper.top, length: 10_000)
  tab.press("delete")
  expect beats(tab)[..3] == [100, 440, 660].map(at => "Fibrillation wave at {at}")
  tab.click("Undo")
  drag(tab, 290, 340, upper.top, length: 10_000)
  expect stored_rhythm(tab).impulses[..3].map(it => Int(it.at)) == [100, 340, 440]
}

test "in the densest examples, a click on the middle of each number selects its own beat" {
  set_time_limit(120s)
  (title, length, width, height, count) = each(
    ("Atrial fibrillation", "10 s", 1440, 900, 36),
    ("Atrial fibrillation", "8 s", 1366, 768, 34),
    ("Atrial flutter, 4 to 1", "10 s", 1280, 800, 49),
  )
  tab = open_example(title)
  tab.resize(width, height)
  tab.type("Length", length)
  numbers = tab.bounding_boxes(css(".natural, .placed"))
  expect numbers.size == count
  for i, number in numbers {
    (x, y) = middle(number)
    click_at(tab, x, y)
    expect selected_numbers(tab) == ["{i + 1}"]
    tab.press("escape")
  }
}

// Numbers this far apart range from lying on one spot to just clearing each other.
type Gap = Int where 0 <= it <= 300

test "a click on any part of close numbers takes the nearest, and Delete removes just that" (
  tier: Tier,
  length: Length,
  gaps: (Gap, Gap),
  aim: Gap,
) {
  set_time_limit(120s)
  impulses = [1000 - gaps.0, 1000, 1000 + gaps.1].map(at => Impulse { tier, at })
  tab = open_with(unpaced(impulses, length: length))
  numbers = tab.bounding_boxes(css(".placed")).map(middle)

  // The click is up to 9 px to either side of one number's middle.
  x = numbers[aim % 3].0 + F64(aim % 19 - 9)
  click_at(tab, x, numbers[0].1)
  taken = (selected_numbers(tab)[0].to_int() else panic("it has no number")) - 1

  // The pointer's time is known to a millisecond, which is under a fifth of a pixel.
  expect numbers.all(it => (numbers[taken].0 - x).abs() <= (it.0 - x).abs() + 0.2)
  expect tab.is_focused(css(".marker[aria-pressed=true]"))
  expect tab.count(css(".marker:hover[aria-pressed=true]")) == 1

  tab.press("delete")
  var others = impulses
  others.remove(taken)
  expect stored_rhythm(tab).impulses == others
}

test "where a handle is beside another beat's number, each takes the clicks on itself" {
  set_time_limit(120s)

  // The first impulse's handle is at 1380, and the second's number is 8 or 12 px from it.
  at = 1380 + each(-90, -60, 60, 90)
  rhythm = unpaced([Impulse { tier: :junction, at: 1000 }, Impulse { tier: :junction, at }])
  tab = open_with(rhythm)
  tab.resize(1280, 800)
  drag(tab, 1000, 1000, junction.middle)
  drag(tab, at, at, junction.middle)
  expect selected_numbers(tab) == ["2"]

  drag(tab, 1000, 1000, junction.middle)
  drag(tab, 1380, 1580, junction.middle)
  var wanted = rhythm
  wanted.impulses[0].trims.junction.recovery = 500
  expect stored_rhythm(tab) == wanted
}

// Each impulse passes, on lines that are a few pixels from the last one's.
fn close_lines(gap: Int) -> Rhythm {
  var rhythm = unpaced([1000, 1000 + gap].map(at => Impulse { tier: :atria, at }), length: :ten)
  for tier in Tier.all {
    rhythm.tracks.of(tier) = Track { ..rhythm.tracks.of(tier), delay: 20, recovery: 40 }
  }

  rhythm
}

test "a click on a beat's line or its stall takes that beat, though another's line is close" {
  set_time_limit(120s)
  rhythm = each(close_lines(60), close_lines(80), Rhythm { ..early_beats(), length: :ten })
  tab = open_with(rhythm)
  for number in 1..=tab.count(css(".journey")) {
    marks = css(":nth-child({number} of .journey) :is(.crossing.in-atria, .bar)")
    for mark in tab.bounding_boxes(marks) {
      (x, y) = middle(mark)
      click_at(tab, x, y)
      expect selected_numbers(tab) == ["{number}"]
      tab.press("escape")
    }
  }
}

fn click_right_of(tab: BrowserTab, time: Int, y: F64, pixels: F64) {
  tab.point_at(css("#ladder"), x_of(tab, time) + pixels, y)
  tab.pointer_down()
  tab.pointer_up()
}

test "a thin line that turns back takes a click 5 px away, and leaves one 12 px away to its track" {
  tab = open_example("Re-entry tachycardia (AVRT)")
  tab.resize(1440, 900)
  before = stored_rhythm(tab)
  expect middles(tab, ".turn").has(2669)
  click_right_of(tab, 2669, lower.middle, 5.0)
  expect selected_numbers(tab) == ["3"] and stored_rhythm(tab) == before

  tab.press("escape")
  click_right_of(tab, 2669, lower.middle, 12.0)
  expect stored_rhythm(tab).impulses.map(it => it.tier) == [:atria, :atria, :ventricles]
}

test "so does each of the two lines of an impulse that starts in the junction" {
  before = Rhythm { impulses: [Impulse { tier: :junction, at: 300 }] }
  tab = open_with(before)
  tab.resize(1440, 900)
  y = (junction.middle + each(junction.top, junction.bottom)) / 2.0
  click_right_of(tab, 340, y, 5.0)
  expect selected_numbers(tab) == ["1"] and stored_rhythm(tab) == before

  tab.press("escape")
  click_right_of(tab, 340, y, 12.0)
  expect stored_rhythm(tab).impulses.map(it => it.tier) == [:junction, :junction]
}

test "a click on a pause takes that pause, however short it is and however close the next" {
  set_time_limit(120s)
  (tier, ms, gap) = (each(Tier.atria, :ventricles), each(10, 50), each(30, 60))
  pauses = List.filled_by(3, i => Pause {
    tier,
    from: 1000 + i * (ms + gap),
    to: 1000 + i * (ms + gap) + ms,
  })

  tab = open_with(Rhythm { pauses })
  for i, bar in tab.bounding_boxes(css(".pause")) {
    (x, y) = middle(bar)
    click_at(tab, x, y)
    expect tab.texts(css(".inspector h2")) == ["Pause from {pauses[i].from} to {pauses[i].to} ms"]
  }
}
