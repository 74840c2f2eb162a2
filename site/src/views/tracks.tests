import test_tabs { BrowserTab, css, open_tab }
import ../helpers/acting { hold }
import ../helpers/opening { open_example, open_healthy, open_with }
import ../helpers/reading { beats, peaks, stored_rhythm }
import ../rules/conduction { conduct }
import ../rules/examples { early_beats }
import ../rules/model { settled_gap }
import ../rules/rhythm { Pathway, Rhythm }
import ../rules/trace { waves }

with test_tabs

test "each slider changes its own setting of its own track" {
  tab = open_healthy()
  tab.type("Upper chambers: Pacemaker waits", "1300")
  expect peaks(tab) == [1496, 2796, 4096, 5396]
  expect tab.texts(css(".atria .reading"))[0] == "46/min 1300 ms"

  // The first impulse now reaches the junction at 1420, just after its backup has fired.
  tab.type("Upper chambers: Conduction delay", "120")
  expect peaks(tab)[0] == 1516 and tab.count(css(".origin.junction")) > 0

  tab.type("Junction: Pacemaker waits", "3000")
  tab.type("Junction: Conduction delay", "200")
  expect peaks(tab) == [1656, 2956, 4256, 5556]

  // The second impulse finds 200 ms of rest, and gets half of the slowing.
  tab.type("Junction: Recovery period", "900")
  tab.type("Junction: Slowing when tired", "100")
  expect tab.texts(css(".delay"))[..2] == ["200", "250"]
}

// The rate beside a pacemaker's slider, and the note under it.
fn rate(tab: BrowserTab, tier: Tier) -> List<Text> {
  slider = ".tracks .{tier.name} .slider:first-of-type"
  tab.texts(css("{slider} small")).filter(it => not it.is_empty())
}

test "upper chambers that recovery holds down are named and drawn by the rate that they have" {
  tab = open_healthy()
  tab.type("Upper chambers: Pacemaker waits", "200")
  tab.type("Upper chambers: Recovery period", "700")
  expect rate(tab, :atria) == ["77/min", "Recovery holds the rate down."]
  expect beats(tab) == List.filled_by(8, i => "Sinus beat at {200 + 780 * i}")
  expect tab.texts(css(".measurements dd"))[..3] == ["77/min", "77/min", "160 ms"]
  tab.click("Select impulse 2, Sinus beat")
  expect tab.texts(css(".wave-name")) == ["P", "QRS", "T"]

  tab.type("Upper chambers: Recovery period", "160")
  expect rate(tab, :atria) == ["250/min", "Recovery holds the rate down."]
  flutter = waves(conduct(stored_rhythm(tab))).filter(it => it.shape == :flutter)
  expect flutter.map(it => (it.from, it.to))
    == List.filled_by(25, i => (200 + 240 * i, 440 + 240 * i))

  tab.type("Upper chambers: Pacemaker waits", "240")
  expect rate(tab, :atria) == ["250/min"]
}

test "the lower chambers' rate allows for their slower muscle" {
  tab = open_healthy()
  tab.type("Lower chambers: Pacemaker waits", "330")
  expect rate(tab, :ventricles)[0] == "140/min"
    and tab.texts(css(".measurements dd"))[1] == "140/min"
}

test "a junction that recovery holds down is a backup, however short its wait" {
  tab = open_healthy()
  tab.click("Upper chambers: Pacemaker")
  tab.type("Junction: Pacemaker waits", "900")
  tab.type("Junction: Recovery period", "1100")
  expect rate(tab, :junction)[0] == "51/min"
  expect beats(tab) == [900, 2080, 3260, 4440, 5620].map(at => "Junctional backup at {at}")
}

test "any pacemaker's rate, note, name and wave are those of the pace that it settles at" (
  tier: Tier,
  track: Track,
) {
  set_time_limit(120s)
  var rhythm = Rhythm {}
  for other in Tier.all {
    rhythm.tracks.of(other) = Track { ..track, has_pacemaker: other == tier }
  }

  gap = settled_gap(rhythm, tier)
  tab = open_with(rhythm)
  expect rate(tab, tier)[0] == "{(60_000.0 / F64(gap)).round().to_int_clamped()}/min"
  expect rate(tab, tier).has("Recovery holds the rate down.") == (gap > track.wait)

  name = match tier {
    :atria => if gap <= 260 { "Flutter wave" } else { "Sinus beat" }
    :junction => if gap < 1000 { "Fast junctional beat" } else { "Junctional backup" }
    :ventricles => if gap < 1000 { "Fast ventricular beat" } else { "Ventricular backup" }
  }

  expect tab.texts(css(".kind")).all(it => it == name)
  tab.click("Select impulse 1, {name}")
  expect tab.texts(css(".wave-name")).has("F") == (name == "Flutter wave")
}

test "with the gate closed, each pacemaker that's switched off leaves the job to the next" {
  tab = open_healthy()
  tab.type("A–AV gate", "Neither way")
  expect peaks(tab) == [1516, 2916, 4316, 5716]

  // A P wave that falls on a QRS would shift its peak.
  tab.click("Upper chambers: Pacemaker")
  tab.click("Junction: Pacemaker")
  expect peaks(tab) == [2060, 4060] and tab.is_disabled("Junction: Pacemaker waits")
  tab.type("Length", "10 s")
  expect peaks(tab) == [2060, 4060, 6060, 8060]
  tab.click("Lower chambers: Pacemaker")
  expect peaks(tab).is_empty()
}

test "one pull of a slider is one step to undo, and so is one spell of typing" {
  tab = open_healthy()
  expect tab.is_disabled("Undo")
  slider = tab.bounding_box("Junction: Conduction delay")
  tab.point_at("Junction: Conduction delay", slider.width / 2.0, 10.0)
  tab.pointer_down()
  for part in [0.6, 0.8, 0.999] {
    tab.point_at("Junction: Conduction delay", slider.width * part, 10.0)
  }

  tab.pointer_up()
  tab.type("Junction: Conduction delay", "200")
  tab.type("Title", "Slow")
  tab.type("Title", "Slow junction")

  tab.click("Undo")
  expect tab.value("Title") == "" and tab.value("Junction: Conduction delay") == "200"
  tab.click("Undo")
  expect tab.value("Junction: Conduction delay") == "400"
  tab.click("Undo")
  expect tab.value("Junction: Conduction delay") == "80" and tab.is_disabled("Undo")
  tab.click("Redo")
  expect tab.value("Junction: Conduction delay") == "400"
}

test "each hold of an arrow is one step to undo, on every slider that edits the rhythm" {
  set_time_limit(120s)
  tab = open_with(Rhythm { ..early_beats(), pathway: Pathway { ways: :down_only } })
  tab.press_in("3. Atrial ectopic at 2120 ms", "enter")
  tab.focus("Playhead")
  for _ in 0..tab.count(css("input[type=range]")) - 1 {
    tab.press("tab")
    while tab.count(css("input[type=range]:focus")) == 0 { tab.press("tab") }
    slider = css("input:focus")
    ms = tab.value(slider).to_int() else panic("a slider has no number")
    hold(tab, "right", 2)
    hold(tab, "right", 1)
    for added in [50, 30, 0] {
      expect tab.value(slider) == "{ms + added}"
      tab.press("ctrl+z")
    }
  }

  expect tab.is_focused("Extra pathway: Recovery period")
}

test "Undo goes back 200 steps" {
  set_time_limit(120s)
  tab = open_example("Normal sinus rhythm")
  slider = "Upper chambers: Pacemaker waits"
  for ms in 810..=2850 by 10 { tab.type(slider, "{ms}") }
  for _ in 0..200 { tab.click("Undo") }
  expect tab.is_disabled("Undo") and tab.value(slider) == "850"
}

test "the rhythm outlasts a reload, and Undo can't erase another tab's work" {
  tab = open_healthy()
  tab.type("Title", "Mine")
  tab.reload()
  tab.type("Junction: Conduction delay", "200")
  expect tab.value("Title") == "Mine" and tab.is_enabled("Undo")

  open_tab("/").type("Title", "Theirs")
  expect tab.value("Title") == "Theirs" and tab.is_disabled("Undo")
}

test "editing goes on when the browser's storage is full" {
  tab = open_healthy()
  tab.set_storage_full(true)
  tab.type("Junction: Conduction delay", "200")
  tab.type("Upper chambers: Conduction delay", "100")
  expect peaks(tab)[0] == 1136
}
