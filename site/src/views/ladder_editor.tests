import test_tabs { BrowserTab, css, open_blank_tab, open_tab, wait }
import ../helpers/acting { drag, junction, lower, point_at_time, pull, upper, x_of }
import ../helpers/opening { open_example, open_file, open_healthy, open_with }
import ../helpers/reading { beats, ends, middles, peaks, starts, stored_rhythm }
import ../rules/rhythm { Impulse, Rhythm, Tier }

with test_tabs

test "a click places an impulse on the track under it" {
  tab = open_healthy()
  for (time, y) in [(200, upper.middle), (2300, junction.middle), (4500, lower.middle)] {
    drag(tab, time, time, y)
  }

  expect middles(tab, ".atria .placed") == [200]
  expect middles(tab, ".junction .placed") == [2300]
  expect middles(tab, ".ventricles .placed") == [4500]
}

test "the trace follows a beat while it's dragged, and the drag is one step to undo" {
  tab = open_tab("/")
  pull(tab, 2120, 1900, upper.top)
  expect starts(tab, ".stall.in-junction .stub")[0] == 1980
  expect peaks(tab)[..3] == [996, 1796, 2896]

  // Now the upper chambers themselves are recovering, so the sinus node isn't reset. Its beat at
  // 4000 then leaves the lower chambers recovering when their own early impulse comes.
  point_at_time(tab, 1750, upper.top)
  tab.pointer_up()
  expect middles(tab, ".false-start .placed") == [1750, 4300]
  expect peaks(tab)[..3] == [996, 1796, 2596]

  tab.click("Undo")
  expect middles(tab, ".placed") == [2120, 4300] and tab.is_disabled("Undo")
}

test "a click on a beat or its line selects it, and changes nothing" {
  tab = open_healthy()
  drag(tab, 1600, 1610, upper.top)
  expect tab.attribute("2. Sinus beat at 1600 ms", "aria-pressed") == "true"
  drag(tab, 2520, 2520, junction.middle)
  expect tab.attribute("3. Sinus beat at 2400 ms", "aria-pressed") == "true"
  expect tab.count(css(".placed")) == 0 and tab.is_disabled("Undo")
}

test "pulling a sinus beat early makes it an ectopic one" {
  tab = open_healthy()
  drag(tab, 2400, 2200, upper.top)
  expect tab.attribute("3. Atrial ectopic at 2200 ms", "aria-pressed") == "true"
  expect middles(tab, ".natural")[..3] == [800, 1600, 3000]
}

test "the handles of a placed impulse trim just that one" {
  tab = open_with(Rhythm { impulses: [Impulse { tier: :atria, at: 100 }] })
  drag(tab, 100, 100, upper.top)
  drag(tab, 260, 360, junction.bottom)
  expect tab.texts(css(".delay"))[..2] == ["180", "80"]
  drag(tab, 660, 860, junction.middle)
  expect ends(tab, ".recovery.in-junction")[..2] == [860, 1360]
  expect tab.value("Junction: Conduction delay") == "80"
}

test "the handles of a sinus beat trim the track, even if the beat then stalls" {
  tab = open_healthy()
  drag(tab, 1600, 1600, upper.top)
  drag(tab, 2060, 2560, junction.middle)
  expect tab.value("Junction: Recovery period") == "800"
  expect starts(tab, ".stall.in-junction .stub")[0] == 1680
}

test "a drag is called off when another tab changes the rhythm" {
  tab = open_tab("/")
  pull(tab, 4300, 3500, lower.bottom)
  tab.store(:unsent, "rhythm", `{"title":"Theirs"}`)
  point_at_time(tab, 3000, lower.bottom)
  tab.pointer_up()
  expect tab.value("Title") == "Theirs" and tab.count(css(".placed")) == 0
}

test "a finger drags a beat, and a touch that's cancelled changes nothing" {
  tab = open_blank_tab()
  tab.add_touch_screen()
  tab.visit("/")
  tab.finger_down(css("#ladder"), x_of(tab, 2120), upper.top)
  tab.finger_move(css("#ladder"), x_of(tab, 1900), upper.top)
  expect middles(tab, ".placed") == [1900, 4300]
  tab.cancel_touch()
  expect middles(tab, ".placed") == [2120, 4300] and tab.is_disabled("Undo")

  // A second finger neither takes the drag over nor ends it.
  tab.finger_down(css("#ladder"), x_of(tab, 2120), upper.top)
  tab.finger_down(css("#ladder"), x_of(tab, 300), junction.middle, finger: 2)
  tab.finger_up(finger: 2)
  tab.finger_move(css("#ladder"), x_of(tab, 2320), upper.top)
  tab.finger_up()
  expect middles(tab, ".placed") == [2320, 4300]
}

test "a full rhythm says why it takes no more" {
  tab = open_with(Rhythm { impulses: List.filled(120, Impulse { tier: :atria, at: 100 }) })
  drag(tab, 3000, 3000, lower.middle)
  expect tab.is_visible("A rhythm can have at most 120 placed impulses.")
  expect tab.count(css(".placed")) == 120
}

fn double_click_at(tab: BrowserTab, time: Int, y: F64) {
  point_at_time(tab, time, y)
  tab.double_click(css("#ladder"))
}

fn ectopic_outcomes(tab: BrowserTab) -> List<Text> {
  tab.texts(css("tr:has(.kind.ventricles) .badge"))
}

test "a double click places one impulse, and two single clicks place two" {
  tab = open_example("Normal sinus rhythm")
  tab.resize(1440, 900)
  before = beats(tab)
  double_click_at(tab, 2200, lower.middle)
  expect ectopic_outcomes(tab) == ["Stalls going up"]
  expect tab.texts(css(".inspector h2")) == ["Ventricular ectopic at 2200 ms"]
  tab.click("Undo")
  expect beats(tab) == before

  for time in [2200, 3000] { drag(tab, time, time, lower.middle) }
  expect middles(tab, ".placed") == [2200, 3000]
}

test "the second press of a double click can drag what the first placed, as a step of its own" {
  tab = open_example("Normal sinus rhythm")
  tab.resize(1440, 900)
  drag(tab, 2200, 2200, lower.middle)
  drag(tab, 2200, 3000, lower.middle)
  expect stored_rhythm(tab).impulses == [Impulse { tier: :ventricles, at: 3000 }]
  expect tab.texts(css(".inspector h2")) == ["Ventricular ectopic at 3000 ms"]
  tab.click("Undo")
  expect stored_rhythm(tab).impulses == [Impulse { tier: :ventricles, at: 2200 }]
  tab.click("Undo")
  expect stored_rhythm(tab).impulses == []
}

test "if what the first press placed has been undone, the second places another" {
  tab = open_with(Rhythm { impulses: [Impulse { tier: :atria, at: 100 }] })
  drag(tab, 2200, 2200, lower.middle)
  tab.press("ctrl+z")
  drag(tab, 2200, 2200, lower.middle)
  expect middles(tab, ".placed") == [100, 2200]
}

// These are near the top, in the middle and near the bottom of each track.
fn heights() -> List<(Tier, F64)> {
  [(Tier.atria, upper), (Tier.junction, junction), (Tier.ventricles, lower)].flat_map(
    ((tier, it)) => [it.top + 2.0, it.middle, it.bottom - 2.0].map(y => (tier, y))
  )
}

type Doubling = double_click | unsteady_hand | double_tap

fn tap_at(tab: BrowserTab, x: F64, y: F64) {
  tab.finger_down(css("#ladder"), x, y)
  tab.finger_up()
}

test "two presses in one place on any track make one selected impulse, and one step to undo" {
  set_time_limit(120s)
  doubling = each(Doubling.double_click, :unsteady_hand, :double_tap)
  tab = open_healthy()
  x = x_of(tab, 2200)
  for (tier, y) in heights() {
    match doubling {
      :double_click => double_click_at(tab, 2200, y)
      :unsteady_hand => for time in [2200, 2180] { drag(tab, time, time, y) }
      :double_tap => for slip in [0.0, -14.0] { tap_at(tab, x + slip, y) }
    }

    expect stored_rhythm(tab) == Rhythm { impulses: [Impulse { tier, at: 2200 }] }
    expect tab.count(css(".selected .placed")) == 1
    tab.click("Undo")
    expect tab.is_disabled("Undo")
  }
}

test "a tap that comes later or further away places another impulse" {
  tab = open_healthy()
  tap_at(tab, x_of(tab, 2200), lower.middle)
  wait(1s)
  for time in [2100, 3000] { tap_at(tab, x_of(tab, time), lower.middle) }
  expect middles(tab, ".placed") == [2100, 2200, 3000]
}

test "a file with two impulses on one spot keeps both, and a click takes the one that's on top" {
  tab = open_healthy()
  twin = `{"tier":"ventricles","at":2200}`
  open_file(tab, "twins.json", `{"heart_rhythm":{"impulses":[` + "{twin},{twin}]}}")
  expect ectopic_outcomes(tab) == ["Stalls going up", "Stalls"]
  drag(tab, 2200, 2200, lower.bottom)
  expect tab.texts(css(".origin.selected")) == ["4"]
}
