import test_tabs { BrowserTab, css, open_tab }
import ../helpers/acting { drag, junction, lower, upper, x_of }
import ../helpers/opening { open_example, open_with }
import ../helpers/reading { peaks, stored_rhythm }
import ../rules/cases { series }
import ../rules/rhythm { Impulse, Rhythm, Tier, untrimmed }

with test_tabs

fn open_selected() -> BrowserTab {
  tab = open_with(Rhythm { impulses: [Impulse { tier: :atria, at: 100 }] })
  tab.click("Select impulse 1, Atrial ectopic")
  tab
}

test "the sliders move and trim the selected impulse, and Clear trims puts it back on the tracks" {
  tab = open_selected()
  tab.type("This impulse: Time", "200")
  tab.type("This impulse: A delay", "100")
  tab.type("This impulse: AV delay", "200")
  tab.type("This impulse: V recovery", "700")

  // The next sinus beat reaches the lower chambers at 1160, and they recover at 1280.
  expect peaks(tab)[..2] == [536, 1996]
  expect tab.texts(css(".inspector h2")) == ["Atrial ectopic at 200 ms"]
  expect tab.value("Lower chambers: Recovery period") == "280"
  expect tab.value("Junction: Conduction delay") == "80"
  tab.click("Clear trims")
  expect peaks(tab)[..2] == [396, 1196] and tab.is_disabled("Clear trims")
}

test "an impulse can start elsewhere" {
  tab = open_selected()
  tab.type("This impulse: Starts in", "Sinus node")
  expect tab.texts(css(".inspector h2")) == ["Sinus beat at 100 ms"]
  tab.type("This impulse: Track", "Lower chambers")
  expect tab.texts(css(".inspector h2")) == ["Ventricular ectopic at 100 ms"]
  expect tab.texts(css(".inspector .account")) == [
    "Passes Spreads through the lower chambers, and climbs to the upper ones. Pacemakers reset: A, AV, V.",
  ]
}

test "Repeat needs a sensible gap, and pressing it twice adds nothing" {
  tab = open_selected()
  for gap in ["", "0", "soon"] {
    tab.type("Gap between repeats", "2000")
    tab.type("Gap between repeats", gap)
    tab.press("enter")
    expect tab.is_disabled("Repeat") and tab.count(css(".placed")) == 1
  }

  tab.type("Gap between repeats", "2000")
  tab.click("Repeat")
  tab.click("Repeat")
  expect tab.count(css(".placed")) == 3 and tab.is_visible("3. Sinus beat at 1700 ms")
  expect tab.is_visible("4. Atrial ectopic at 2100 ms")
  tab.click("Undo")
  expect tab.count(css(".placed")) == 1
}

test "Repeat takes a gap from 100 to 5000 ms" {
  tab = open_selected()
  for (gap, is_refused) in [(99, true), (100, false), (5001, true), (5000, false)] {
    tab.type("Gap between repeats", "{gap}")
    expect tab.is_disabled("Repeat") == is_refused
    expect tab.is_visible("Give a gap from 100 to 5000 ms.") == is_refused
  }

  (ms, count) = each((5000, 2), (100, 59))
  tab.type("Gap between repeats", "{ms}")
  tab.click("Repeat")
  expect stored_rhythm(tab).impulses.map(it => Int(it.at)) == series(100, ms, count)
}

test "deleting an impulse doesn't pass the selection to another" {
  tab = open_tab("/")
  tab.click("Select impulse 3, Atrial ectopic")
  tab.click("Delete")
  expect tab.count(css(".placed")) == 1 and tab.is_visible("Try it")
  tab.click("Select impulse 6, Ventricular ectopic")
  tab.click("Undo")
  expect tab.count(css(".placed")) == 2 and tab.is_visible("Try it")
}

test "a pacemaker's beat is explained, but can't be deleted" {
  tab = open_selected()
  expect tab.is_visible("Delete")
  tab.click("Select impulse 2, Sinus beat")
  expect tab.texts(css(".inspector h2")) == ["Sinus beat at 900 ms"]
    and not tab.is_visible("Delete")
}

// The pacemakers that were reset are the last words of the account.
fn shows_whole_account(tab: BrowserTab) -> Bool {
  room = tab.bounding_box(css(".inspector .account"))
  last = tab.bounding_box(css(".inspector .account > .muted"))
  room.y >= 0.0 and last.y + last.height <= room.y + room.height <= 900.0
}

test "at 1440 by 900, each account in the pathway's examples is shown in full" {
  set_time_limit(120s)
  (title, count) = each(("Pre-excitation (WPW)", 7), ("Re-entry tachycardia (AVRT)", 6))
  tab = open_example(title)
  tab.resize(1440, 900)
  stories = tab.texts(css(".story"))
  expect stories.size == count
  for i, words in stories {
    tab.press_in(css(":nth-child({i + 1} of .marker)"), "enter")
    expect tab.has_text(css(".inspector .account"), words) and shows_whole_account(tab)
  }
}

test "the sliders stay put while one is dragged and the account changes" {
  set_time_limit(120s)
  tab = open_example("Re-entry tachycardia (AVRT)")
  tab.resize(1440, 900)
  tab.press_in("3. Atrial ectopic at 1950 ms", "enter")
  expect tab.has_text(css(".inspector .account"), "for lack of rest") and shows_whole_account(tab)
  (account, sliders) =
    (tab.texts(css(".inspector .account")), tab.bounding_boxes(css(".slider input")))

  time = "This impulse: Time"
  var x = tab.bounding_box(time).width * 1950.0 / 6000.0
  tab.point_at(time, x, 10.0)
  tab.pointer_down()
  while (tab.value(time).to_int() else panic("it has no time")) < 2100 {
    x += 0.5
    tab.point_at(time, x, 10.0)
    expect tab.bounding_boxes(css(".slider input")) == sliders
  }

  tab.pointer_up()
  expect tab.value(time) == "2100" and tab.texts(css(".inspector .account")) != account
  expect tab.bounding_boxes(css(".slider input")) == sliders and shows_whole_account(tab)
}

test "the inspector can be closed" {
  tab = open_selected()
  tab.click("Select nothing")
  expect tab.is_visible("Try it") and tab.count(css(".handle")) == 0
}

// The impulse at 3000 ms is second in this list, and first of these on the strip. With the sinus
// beats before it, it's the fourth on the ladder.
fn three_impulses() -> Rhythm {
  var impulses = [5000, 3000, 4000].map(at => Impulse { tier: :atria, at })
  for edit impulse in impulses { impulse.trims.ventricles.delay = 100 }
  Rhythm { title: "Three", length: :eight, impulses }
}

test "each control changes its own setting of the selected impulse, and nothing else" {
  var wanted = three_impulses()
  tab = open_with(wanted)
  tab.click("Select impulse 4, Atrial ectopic")
  for tier in Tier.all {
    tab.type("This impulse: {tier.letters} delay", "{120 + 10 * Int(tier)}")
    wanted.impulses[1].trims.of(tier).delay = 120 + 10 * Int(tier)
    expect stored_rhythm(tab) == wanted
    tab.type("This impulse: {tier.letters} recovery", "{200 + 10 * Int(tier)}")
    wanted.impulses[1].trims.of(tier).recovery = 200 + 10 * Int(tier)
    expect stored_rhythm(tab) == wanted
  }

  // It stays selected as it passes the other two.
  tab.type("This impulse: Time", "6500")
  tab.type("This impulse: Starts in", "Fibrillation")
  tab.type("This impulse: Track", "Junction")
  wanted.impulses[1] = Impulse {
    ..wanted.impulses[1],
    tier: :junction,
    at: 6500,
    focus: :fibrillation,
  }

  expect stored_rhythm(tab) == wanted

  tab.type("Gap between repeats", "1000")
  tab.click("Repeat")
  wanted.impulses.push(Impulse { ..wanted.impulses[1], at: 7500 })
  expect stored_rhythm(tab) == wanted
  tab.click("Clear trims")
  wanted.impulses[1].trims = untrimmed
  expect stored_rhythm(tab) == wanted
  tab.click("Delete")
  wanted.impulses.remove(1)
  expect stored_rhythm(tab) == wanted
}

test "so does each drag of its marker or its handles" {
  var wanted = three_impulses()
  tab = open_with(wanted)
  drag(tab, 3000, 3100, upper.top, length: 8000)
  wanted.impulses[1].at = 3100
  expect stored_rhythm(tab) == wanted
  drag(tab, 3360, 3460, lower.bottom, length: 8000)
  wanted.impulses[1].trims.ventricles.delay = 200
  expect stored_rhythm(tab) == wanted
  drag(tab, 3340, 3440, upper.middle, length: 8000)
  wanted.impulses[1].trims.atria.recovery = 260
  expect stored_rhythm(tab) == wanted
}

test "Repeat says so when the rhythm fills up before the strip ends" {
  tab = open_with(Rhythm { impulses: List.filled(119, Impulse { tier: :atria, at: 100 }) })
  tab.click("Select impulse 1, Atrial ectopic")
  tab.click("Repeat")
  expect tab.is_visible("A rhythm can have at most 120 placed impulses.")
  expect stored_rhythm(tab).impulses[119..] == [Impulse { tier: :atria, at: 1700 }]
}

test "a second finger can't use the controls of an impulse that's still being dragged in" {
  tab = open_with(Rhythm {})
  tab.resize(1280, 1200)
  tab.finger_down(css("#ladder"), x_of(tab, 300), junction.middle)
  (side, slider) = (tab.bounding_box(css("aside")), tab.bounding_boxes(css(".inspector input"))[0])
  (x, y) = (slider.x + slider.width / 2.0 - side.x, slider.y + slider.height / 2.0 - side.y)
  tab.finger_down(css("aside"), x, y, finger: 2)
  tab.finger_up(finger: 2)
  tab.finger_up()
  expect stored_rhythm(tab).impulses == [Impulse { tier: :junction, at: 300 }]

  // Once it's dropped, the same touch moves it to the middle of the strip.
  tab.finger_down(css("aside"), x, y)
  tab.finger_up()
  expect stored_rhythm(tab).impulses == [Impulse { tier: :junction, at: 3000 }]
}
