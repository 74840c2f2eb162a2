import test_tabs { BrowserTab, css, open_blank_tab, open_tab, wait }
import ../helpers/acting { drag, point_at_time, pull }
import ../helpers/opening { open_example, open_file, open_healthy, open_with }
import ../helpers/reading { beats, ends, middles, peaks, starts, stored_rhythm }
import ../rules/rhythm { Impulse, Rhythm, Tier }

with test_tabs

test "a click places an impulse on the track under it" {
  tab = open_healthy()
  for (time, y) in [(200, 47.0), (2300, 116.0), (4500, 185.0)] { drag(tab, time, time, y) }
  expect middles(tab, ".atria .placed") == [200]
  expect middles(tab, ".junction .placed") == [2300]
  expect middles(tab, ".ventricles .placed") == [4500]
}

test "the trace follows a beat while it's dragged, and the drag is one step to undo" {
  tab = open_tab("/")
  pull(tab, 2120, 1900, 20.0)
  expect starts(tab, ".stall.in-junction .stub")[0] == 1980
  expect peaks(tab)[..3] == [996, 1796, 2896]

  // Now the upper chambers themselves are recovering, so the sinus node isn't reset. Its beat at
  // 4000 then leaves the lower chambers recovering when their own early impulse comes.
  point_at_time(tab, 1750, 20.0)
  tab.pointer_up()
  expect middles(tab, ".false-start .placed") == [1750, 4300]
  expect peaks(tab)[..3] == [996, 1796, 2596]

  tab.click("Undo")
  expect middles(tab, ".placed") == [2120, 4300] and tab.is_disabled("Undo")
}

test "a click on a beat or its line selects it, and changes nothing" {
  tab = open_healthy()
  drag(tab, 1600, 1610, 20.0)
  expect tab.attribute("2. Sinus beat at 1600 ms", "aria-pressed") == "true"
  drag(tab, 2520, 2520, 116.0)
  expect tab.attribute("3. Sinus beat at 2400 ms", "aria-pressed") == "true"
  expect tab.count(css(".placed")) == 0 and tab.is_disabled("Undo")
}

test "pulling a sinus beat early makes it an ectopic one" {
  tab = open_healthy()
  drag(tab, 2400, 2200, 20.0)
  expect tab.attribute("3. Atrial ectopic at 2200 ms", "aria-pressed") == "true"
  expect middles(tab, ".natural")[..3] == [800, 1600, 3000]
}

test "the handles of a placed impulse trim just that one" {
  tab = open_with(Rhythm { impulses: [Impulse { tier: :atria, at: 100 }] })
  drag(tab, 100, 100, 20.0)
  drag(tab, 260, 360, 158.0)
  expect tab.texts(css(".delay"))[..2] == ["180", "80"]
  drag(tab, 660, 860, 116.0)
  expect ends(tab, ".recovery.in-junction")[..2] == [860, 1360]
  expect tab.value("Junction: Conduction delay") == "80"
}

test "the handles of a sinus beat trim the track, even if the beat then stalls" {
  tab = open_healthy()
  drag(tab, 1600, 1600, 20.0)
  drag(tab, 2060, 2560, 116.0)
  expect tab.value("Junction: Recovery period") == "800"
  expect starts(tab, ".stall.in-junction .stub")[0] == 1680
}

test "a drag is called off when another tab changes the rhythm" {
  tab = open_tab("/")
  pull(tab, 4300, 3500, 212.0)
  tab.store(:unsent, "rhythm", `{"title":"Theirs"}`)
  point_at_time(tab, 3000, 212.0)
  tab.pointer_up()
  expect tab.value("Title") == "Theirs" and tab.count(css(".placed")) == 0
}

test "a finger drags a beat, and a touch that's cancelled changes nothing" {
  tab = open_blank_tab()
  tab.add_touch_screen()
  tab.visit("/")
  pixels = tab.bounding_box(css("#ladder")).width / 6000.0
  tab.finger_down(css("#ladder"), 2120.0 * pixels, 20.0)
  tab.finger_move(css("#ladder"), 1900.0 * pixels, 20.0)
  expect middles(tab, ".placed") == [1900, 4300]
  tab.cancel_touch()
  expect middles(tab, ".placed") == [2120, 4300] and tab.is_disabled("Undo")

  // A second finger neither takes the drag over nor ends it.
  tab.finger_down(css("#ladder"), 2120.0 * pixels, 20.0)
  tab.finger_down(css("#ladder"), 300.0 * pixels, 116.0, finger: 2)
  tab.finger_up(finger: 2)
  tab.finger_move(css("#ladder"), 2320.0 * pixels, 20.0)
  tab.finger_up()
  expect middles(tab, ".placed") == [2320, 4300]
}

test "a full rhythm says why it takes no more" {
  tab = open_with(Rhythm { impulses: List.filled(120, Impulse { tier: :atria, at: 100 }) })
  drag(tab, 3000, 3000, 185.0)
  expect tab.is_visible("A rhythm can have at most 120 placed impulses.")
  expect tab.count(css(".placed")) == 120
}

fn double_click_at(tab: BrowserTab, time: Int, y: F64) {
  point_at_time(tab, time, y)
  tab.double_click(css("#ladder"))
}

fn ectopic_outcomes(tab: BrowserTab) -> List<Text> {
  tab.texts(css("tr:has(.kind.ventricles) .badge"))
}

test "a double click places one impulse, and two single clicks place two" {
  tab = open_example("Normal sinus rhythm")
  tab.resize(1440, 900)
  before = beats(tab)
  double_click_at(tab, 2200, 185.0)
  expect ectopic_outcomes(tab) == ["Stalls going up"]
  expect tab.texts(css(".inspector h2")) == ["Ventricular ectopic at 2200 ms"]
  tab.click("Undo")
  expect beats(tab) == before

  for time in [2200, 3000] { drag(tab, time, time, 185.0) }
  expect middles(tab, ".placed") == [2200, 3000]
}

// These are near the top, in the middle and near the bottom of each track.
const heights: List<(Tier, F64)> = [
  (:atria, 22.0), (:atria, 47.0), (:atria, 72.0), (:junction, 76.0), (:junction, 116.0),
  (:junction, 156.0), (:ventricles, 160.0), (:ventricles, 185.0), (:ventricles, 210.0),
]

type Doubling = double_click | unsteady_hand | double_tap

fn tap_at(tab: BrowserTab, x: F64, y: F64) {
  tab.finger_down(css("#ladder"), x, y)
  tab.finger_up()
}

test "two presses in one place on any track make one selected impulse, and one step to undo" {
  set_time_limit(120s)
  doubling = each(Doubling.double_click, :unsteady_hand, :double_tap)
  tab = open_healthy()
  x = tab.bounding_box(css("#ladder")).width * 2200.0 / 6000.0
  for (tier, y) in heights {
    match doubling {
      :double_click => double_click_at(tab, 2200, y)
      :unsteady_hand => for time in [2200, 2180] { drag(tab, time, time, y) }
      :double_tap => for slip in [0.0, -14.0] { tap_at(tab, x + slip, y) }
    }

    expect stored_rhythm(tab) == Rhythm { impulses: [Impulse { tier, at: 2200 }] }
    expect tab.count(css(".selected .placed")) == 1
    tab.click("Undo")
    expect tab.is_disabled("Undo")
  }
}

test "a tap that comes later or further away places another impulse" {
  tab = open_healthy()
  pixels = tab.bounding_box(css("#ladder")).width / 6000.0
  tap_at(tab, 2200.0 * pixels, 185.0)
  wait(1s)
  for time in [2100.0, 3000.0] { tap_at(tab, time * pixels, 185.0) }
  expect middles(tab, ".placed") == [2100, 2200, 3000]
}

test "a file with two impulses on one spot keeps both, and a click takes the one that's on top" {
  tab = open_healthy()
  twin = `{"tier":"ventricles","at":2200}`
  open_file(tab, "twins.json", `{"heart_rhythm":{"impulses":[` + "{twin},{twin}]}}")
  expect ectopic_outcomes(tab) == ["Stalls going up", "Stalls"]
  drag(tab, 2200, 2200, 212.0)
  expect tab.texts(css(".origin.selected")) == ["4"]
}
