// Postponing a pacemaker's beat, from the drag or the key to all that shows it.
import test_tabs { BrowserTab, css }
import ./helpers/acting { drag, hold, junction, point_at_time, pull, upper }
import ./helpers/opening { open_elsewhere, open_from_library, open_healthy, open_with }
import ./helpers/reading { beats, ends, starts, stored_rhythm }
import ./rules/cases { paused }
import ./rules/rhythm { Impulse, Pause, Rhythm, Tier }

with test_tabs

fn sinus(times: [Int]) -> List<Text> { times.map(at => "Sinus beat at {at}") }

test "dragging a sinus beat later postpones it, and dragging it back ends the pause" {
  tab = open_healthy()
  drag(tab, 2400, 2800, upper.top)
  expect beats(tab) == sinus([800, 1600, 2800, 3600, 4400, 5200])
  expect tab.texts(css(".measurements dd"))[4] == "800–1200 ms"
  tab.reload()
  expect beats(tab) == sinus([800, 1600, 2800, 3600, 4400, 5200])
  drag(tab, 2800, 2600, upper.top)
  expect beats(tab) == sinus([800, 1600, 2600, 3400, 4200, 5000, 5800])
  drag(tab, 2600, 2200, upper.top)
  expect stored_rhythm(tab) == Rhythm {}
  tab.click("Undo")
  expect stored_rhythm(tab) == paused(:atria, 2400, 2600)
}

test "a file and the library keep a pause" {
  tab = open_with(paused(:atria, 2400, 2800))
  tab.click("Download")
  file = tab.downloads()[0]
  other = open_elsewhere(file.name, file.body)
  expect beats(other) == sinus([800, 1600, 2800, 3600, 4400, 5200])

  other.click("Save")
  open_from_library(other, "New rhythm")
  other.reload()
  open_from_library(other, "Open saved Untitled rhythm")
  expect stored_rhythm(other) == paused(:atria, 2400, 2800)
}

test "the arrows make one pause, in which a placed impulse passes and restarts the wait" {
  tab = open_healthy()
  tab.press_in("3. Sinus beat at 2400 ms", "enter")
  for _ in 0..4 { tab.press("shift+right") }
  expect stored_rhythm(tab) == paused(:atria, 2400, 2800)
  tab.type("Playhead", "2500")
  tab.press("a")
  expect tab.texts(css(".inspector .badge")) == ["Passes"]
  expect beats(tab)
    == sinus([800, 1600]) + ["Atrial ectopic at 2500"] + sinus([3300, 4100, 4900, 5700])
  expect stored_rhythm(tab).pauses == paused(:atria, 2400, 2800).pauses
}

test "a postponed backup lets the one below it fire, and keeps its name" {
  tab = open_healthy()
  tab.type("A–AV gate", "Neither way")
  drag(tab, 2800, 3600, junction.middle)
  expect beats(tab).filter(it => not it.starts_with("Sinus")) == [
    "Junctional backup at 1400",
    "Ventricular backup at 3480",
    "Junctional backup at 3600",
    "Junctional backup at 5000",
  ]
  expect tab.texts(css(".inspector h2")) == ["Junctional backup at 3600 ms"]
  expect tab.count(css(".journey.selected .stall.in-atria")) == 1
  expect tab.count(css(".journey.selected .stall.in-ventricles")) == 1
}

test "the limits on pauses and on placed impulses each refuse only their own kind" {
  pauses = List.filled_by(120, i => Pause { tier: :junction, from: 20 * i, to: 20 * i + 10 })
  tab = open_with(Rhythm { pauses })
  drag(tab, 2400, 2800, upper.top)
  expect tab.is_visible("A rhythm can have at most 120 pauses.") and tab.is_disabled("Undo")

  crowded = open_with(Rhythm { impulses: List.filled(120, Impulse { tier: :atria, at: 9000 }) })
  drag(crowded, 2400, 2800, upper.top)
  drag(crowded, 2800, 2600, upper.top)
  expect crowded.count(css(".toast")) == 0
  expect stored_rhythm(crowded).pauses == paused(:atria, 2400, 2600).pauses
  drag(crowded, 1600, 1500, upper.top)
  expect crowded.is_visible("A rhythm can have at most 120 placed impulses.")
}

// The start and the end of each pause on one lane.
fn bars(tab: BrowserTab, tier: Tier, length: Int = 6000) -> List<(Int, Int)> {
  selector = ".lane.{tier.name} .pause"
  if tab.count(css(selector)) == 0 { return [] }
  (froms, tos) = (starts(tab, selector, length: length), ends(tab, selector, length: length))
  List.filled_by(froms.size, i => (froms[i], tos[i]))
}

test "a pause that no beat ends is on its lane, in the key and in the explanation" {
  tab = open_healthy()
  expect tab.is_visible("A pacemaker is paused") and tab.count(css(".pause, .pauses")) == 0
  drag(tab, 2400, 3400, upper.top)
  expect beats(tab)
    == sinus([800, 1600]) + ["Junctional backup at 3080"] + sinus([3960, 4760, 5560])
  expect bars(tab, :atria) == [(2400, 3400)] and tab.count(css(".pause")) == 1
  expect tab.texts(css(".pauses li"))
    == ["The pacemaker of the upper chambers is paused from 2400 to 3400 ms."]

  tab.type("A–AV gate", "Down only")
  expect beats(tab)
    == sinus([800, 1600]) + ["Junctional backup at 3080"] + sinus([3400, 4200, 5000, 5800])
  expect bars(tab, :atria) == [(2400, 3400)]
}

fn three_pauses() -> Rhythm {
  var rhythm = Rhythm {
    length: :eight,
    pauses: [
      Pause { tier: :atria, from: 6000, to: 7000 },
      Pause { tier: :ventricles, from: 100, to: 500 },
      Pause { tier: :junction, from: 5500, to: 6500 },
    ],
  }

  rhythm.tracks.ventricles.has_pacemaker = false
  rhythm
}

test "the printed explanation has each pause, and the worksheet has none" {
  tab = open_with(three_pauses())
  tab.click("Handout")
  expect tab.count(css(".pause, .pauses")) == 0 and not tab.screen().contains("paused")
  tab.click("With explanation")
  tab.set_printing(true)
  expect Tier.all.flat_map(tier => bars(tab, tier, length: 8000))
    == [(6000, 7000), (5500, 6500), (100, 500)]
  expect tab.is_visible("A pacemaker is paused")
  expect tab.texts(css(".pauses li")) == [
    "The pacemaker of the lower chambers is paused from 100 to 500 ms.",
    "The pacemaker of the junction is paused from 5500 to 6500 ms.",
    "The pacemaker of the upper chambers is paused from 6000 to 7000 ms.",
  ]
}

test "shortening the strip cuts a pause's bar off, and keeps one that's past the end" {
  tab = open_with(three_pauses())
  tab.type("Length", "6 s")
  expect Tier.all.flat_map(tier => bars(tab, tier)) == [(5500, 6000), (100, 500)]
  expect tab.count(css(".pauses li")) == 2
  expect tab.texts(css(".timeline .alert"))
    == ["Past the end of the strip: 1 pause. Lengthen it to see every pause."]
  tab.type("Length", "8 s")
  expect stored_rhythm(tab) == three_pauses() and tab.count(css(".timeline .alert")) == 0
}

test "a pause that no beat ends can be deleted with the keyboard alone" {
  tab = open_healthy()
  drag(tab, 2400, 3400, upper.top)
  tab.type("A–AV gate", "Down only")
  tab.click("Undo")
  tab.press("escape")
  tab.focus("6. Sinus beat at 5560 ms")
  tab.press("tab")
  expect tab.is_focused("Upper chambers: Pause from 2400 to 3400 ms")
  tab.press("enter")
  tab.press(each("delete", "backspace"))
  expect stored_rhythm(tab) == Rhythm {} and tab.is_visible("Try it")
  tab.press("ctrl+z")
  expect stored_rhythm(tab) == paused(:atria, 2400, 3400)
}

test "the mouse deletes just the pause that it picks, even if its pacemaker is off" {
  tab = open_with(three_pauses())
  tab.click("Lower chambers: Pause from 100 to 500 ms")
  expect tab.texts(css(".inspector h2")) == ["Pause from 100 to 500 ms"]
  expect tab.count(css(".pause [aria-pressed=true]")) == 1
  expect tab.bounding_box(css(".lane.ventricles .pause button")).width > 16.0
  tab.click("Delete")
  var wanted = three_pauses()
  wanted.pauses.remove(1)
  expect stored_rhythm(tab) == wanted
}

test "a held arrow goes on with the same pause after a backup has taken its beat's place" {
  tab = open_healthy()
  tab.press_in("3. Sinus beat at 2400 ms", "enter")
  hold(tab, "shift+right", 9)
  expect stored_rhythm(tab) == paused(:atria, 2400, 3400)
  expect tab.texts(css(".inspector h2")) == ["Pause from 2400 to 3400 ms"]
  tab.press("ctrl+z")
  expect stored_rhythm(tab) == Rhythm {} and tab.is_disabled("Undo")
}

test "the arrows move a selected pause's end, and place nothing once it's gone" {
  tab = open_with(paused(:atria, 2400, 2800))
  tab.press_in("Upper chambers: Pause from 2400 to 2800 ms", "enter")
  tab.press("left")
  expect tab.texts(css(".inspector h2")) == ["Pause from 2400 to 2790 ms"]
  hold(tab, "shift+left", 6)
  expect stored_rhythm(tab) == Rhythm {}
  tab.press("ctrl+z")
  expect stored_rhythm(tab) == paused(:atria, 2400, 2790)
}

test "a drag shows its pause at once, and Escape or Delete calls it off" {
  tab = open_with(paused(:atria, 2400, 2800))
  pull(tab, 2800, 2900, upper.top)
  expect tab.texts(css(".inspector h2")) == ["Sinus beat at 2900 ms"]
  expect tab.texts(css(".inspector p"))[1].contains("It ends a pause.")
  point_at_time(tab, 3400, upper.top)
  expect bars(tab, :atria) == [(2400, 3400)]
  expect tab.texts(css(".inspector h2")) == ["Pause from 2400 to 3400 ms"]
  tab.press(each("escape", "delete"))
  tab.pointer_up()
  expect stored_rhythm(tab) == paused(:atria, 2400, 2800) and tab.is_disabled("Undo")
}

test "moving a pause's end lands it on the strip, even from beyond the strip's end" {
  tab = open_with(paused(:atria, 4000, 9000))
  tab.press_in("Upper chambers: Pause from 4000 to 9000 ms", "enter")
  tab.press("left")
  expect stored_rhythm(tab) == paused(:atria, 4000, 5990)
}
