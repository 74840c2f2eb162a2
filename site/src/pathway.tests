// The extra pathway and re-entry, as the teacher meets them.
import test_tabs { BrowserTab, css, open_tab, wait }
import ./helpers/acting { drag, junction, lower, upper }
import ./helpers/opening { open_elsewhere, open_file, open_from_library, open_healthy, open_with }
import ./helpers/reading { beats, ends, middles, starts, stored_rhythm }
import ./rules/cases { fastest_circuit, series, tachycardia }
import ./rules/conduction { conduct }
import ./rules/rhythm { Pathway, Rhythm }
import ./rules/trace { waves }

with test_tabs

fn outcomes(tab: BrowserTab) -> List<Text> { tab.texts(css("tbody .badge")) }
fn readings(tab: BrowserTab) -> List<Text> { tab.texts(css(".measurements dd")) }

test "the pathway starts off, and each of its controls changes what the beats do" {
  tab = open_healthy()
  expect tab.value("Extra pathway: Conducts") == "off"
  for (slider, ms) in [("Conduction delay", "30"), ("Recovery period", "340")] {
    expect tab.value("Extra pathway: {slider}") == ms and tab.is_disabled("Extra pathway: {slider}")
  }

  tab.type("Extra pathway: Conducts", "Both ways")
  expect outcomes(tab) == List.filled(7, "Passes") and readings(tab)[2..4] == ["110 ms", "150 ms"]
  tab.type("Extra pathway: Conduction delay", "80")
  expect readings(tab)[2..4] == ["160 ms", "80 ms"]

  tab.type("Extra pathway: Conduction delay", "30")
  tab.type("Extra pathway: Conducts", "Up only")
  expect beats(tab) == [800, 1870, 2940, 4010, 5080].map(at => "Sinus beat at {at}")
  expect outcomes(tab) == List.filled(5, "Re-enters")
  expect tab.texts(css(".resets")) == List.filled(5, "A, AV, V")
}

test "one early impulse makes a tachycardia with one row, until it comes 20 ms later" {
  tab = open_healthy()
  tab.type("Extra pathway: Conducts", "Both ways")
  tab.type("Junction: Conduction delay", "100")
  tab.type("Junction: Recovery period", "160")
  tab.type("Junction: Slowing when tired", "100")
  tab.type("Playhead", "1950")
  tab.click("Place an impulse in the upper chambers")
  expect stored_rhythm(tab) == tachycardia()
  expect beats(tab) == ["Sinus beat at 800", "Sinus beat at 1600", "Atrial ectopic at 1950"]
  expect tab.texts(css("tbody tr:nth-child(3 of :has(.kind)) td"))[3..5] == ["Re-enters", "257"]
  expect readings(tab)[1] == "139/min" and readings(tab)[4] == "382–800 ms"

  drag(tab, 1950, 2050, upper.top)
  drag(tab, 2050, 1960, upper.top)
  expect beats(tab)[2..] == ["Atrial ectopic at 1960"] and outcomes(tab)[2] == "Re-enters"
  tab.press("right")
  expect beats(tab)[2..4] == ["Atrial ectopic at 1970", "Sinus beat at 2770"]
  expect outcomes(tab)[2] == "Passes"
}

test "an impulse whose two branches each activate the lower chambers passes, and doesn't re-enter" {
  tab = open_tab("/")
  open_from_library(tab, "New rhythm")
  tab.type("Extra pathway: Conducts", "Down only")
  tab.type("Junction: Conduction delay", "400")
  tab.type("Lower chambers: Recovery period", "200")
  drawn = waves(conduct(stored_rhythm(tab))).filter(it => it.origin == 0)
  expect drawn.map(it => it.shape) == [:sinus_p, :delta_qrs, :inverted_t, :narrow_qrs, :upright_t]
  expect drawn[1].from == 910 and drawn[3].from == 1280
  expect beats(tab)[0] == "Sinus beat at 800"
  expect tab.texts(css("tbody tr:nth-child(1 of :has(.kind)) td"))[3..5] == ["Passes", "110"]
  expect tab.texts(css(".story"))[0]
    .contains("Activates the upper chambers once and the lower chambers twice.")
}

test "a click on any lap selects the whole impulse, whose handles trim its first lap" {
  tab = open_with(tachycardia())
  drag(tab, 4157, 4157, lower.middle)
  expect tab.attribute("3. Atrial ectopic at 1950 ms", "aria-pressed") == "true"
  expect stored_rhythm(tab) == tachycardia() and tab.count(css(".selected .crossing")) == 42
  expect tab.texts(css(".delay")) == ["100", "100", "177"]
  expect middles(tab, ".for-delay") == [2030, 2207, 2287]
  expect middles(tab, ".for-recovery") == [2190, 2367, 2567]

  drag(tab, 2207, 2307, junction.bottom)
  expect tab.value("This impulse: AV delay") == "200"
  expect starts(tab, ".selected .crossing.in-ventricles") == series(2307, 382, 10)
}

test "the fastest circuit has one short row, and can still be dragged and played" {
  set_time_limit(120s)
  tab = open_with(fastest_circuit())
  expect beats(tab) == ["Sinus beat at 800"] and tab.texts(css(".story"))[0].size < 200
  expect starts(tab, ".crossing.in-ventricles", length: 10_000) == series(840, 80, 115)
  drag(tab, 5010, 4510, lower.middle, length: 10_000)
  expect beats(tab) == ["Atrial ectopic at 300"]

  tab.set_frame_rate(10)
  tab.type("Playhead", "5000")
  tab.click("Play")
  wait(1s)
  expect 5400 <= starts(tab, ".playhead", length: 10_000)[0] <= 5500
}

fn broken_circuit() -> Rhythm { tachycardia(early: [1950, 3750]) }

test "the pathway's crossings, recovery and stalls are drawn apart from the junction's" {
  tab = open_with(broken_circuit())
  crossings = [880, 1680] + series(2287, 382, 5) + [4630, 5430]
  expect starts(tab, ".crossing.in-pathway") == crossings
  expect ends(tab, ".recovery.in-pathway") == crossings.map(at => at + 370)
  expect middles(tab, ".stall.in-pathway .cross") == [2030, 3830]
  expect tab.count(css(".stall.in-pathway .bar, .stall.in-junction .cross")) == 0

  // Impulse 4 stalls at both at once.
  bar = tab.bounding_box(css(":nth-child(4 of .journey) .bar"))
  expect tab.bounding_box(css(":nth-child(4 of .journey) .cross")).y > bar.y + 5.0
}

test "a reload, the library and a file keep the pathway" {
  tab = open_with(broken_circuit())
  stories = tab.texts(css(".story"))
  tab.click("Save")
  tab.click("Download")
  file = tab.downloads()[0]
  tab.reload()
  expect tab.texts(css(".story")) == stories
  open_from_library(tab, "New rhythm")
  expect tab.value("Extra pathway: Conducts") == "off"
  open_from_library(tab, "Open saved Untitled rhythm")
  expect stored_rhythm(tab) == broken_circuit()

  other = open_elsewhere(file.name, file.body)
  expect stored_rhythm(other) == broken_circuit() and other.texts(css(".story")) == stories
  other.click("Save")
  open_file(other, "old.json", `{"heart_rhythm":{"gate":"closed","pauses":[]}}`)
  expect stored_rhythm(other) == Rhythm { gate: :closed, pathway: Pathway { ways: :off } }
}

test "switching the pathway off keeps its timing, and each change is one step to undo" {
  tab = open_with(broken_circuit())
  tab.type("Extra pathway: Recovery period", "500")
  tab.type("Extra pathway: Conducts", "Off")
  tab.type("Extra pathway: Conducts", "Both ways")
  expect tab.value("Extra pathway: Recovery period") == "500"
  expect stored_rhythm(tab).pathway == Pathway { ways: :both_ways, recovery: 500 }
  for _ in 0..3 { tab.click("Undo") }
  expect stored_rhythm(tab) == broken_circuit() and tab.is_disabled("Undo")
}

test "the help explains the pathway and re-entry" {
  tab = open_healthy()
  tab.click("Help")
  expect tab.texts(css(".help p b"))[6..] == ["The extra pathway", "Re-entry."]
}

test "the answer sheet gives the pathway's settings" {
  tab = open_with(broken_circuit())
  tab.click("Handout")
  tab.click("With explanation")
  expect tab.texts(css(".settings li"))[4]
    == "Extra pathway: both ways, delay 30 ms, recovery 340 ms."
}
