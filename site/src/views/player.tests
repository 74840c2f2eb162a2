import test_tabs { BrowserTab, css, open_tab, wait }
import ../helpers/acting { x_of }
import ../helpers/opening { open_example, open_from_library, open_healthy, open_with }
import ../helpers/reading { ends, starts }
import ../rules/cases { tachycardia, with_pathway }
import ../rules/rhythm { Impulse, Rhythm, Tier }

with test_tabs

fn clock(tab: BrowserTab) -> Int {
  tab.texts(css(".clock"))[0].strip_suffix(" ms")?.to_int() else panic("the clock isn't a time")
}

fn phases_at(tab: BrowserTab, time: Int) -> List<Text> {
  tab.type("Playhead", "{time}")
  tab.texts(css(".phase span"))
}

test "the heart follows a beat down through its tiers" {
  tab = open_healthy()
  expect phases_at(tab, 700) == ["Ready", "Ready", "Ready"] and tab.count(css(".wave")) == 0
  expect tab.attribute(css(".pacemaker.junction .charge"), "stroke-dasharray") == "50 100"
  expect phases_at(tab, 840) == ["Conducting", "Ready", "Ready"]
  expect tab.attribute(css(".of-atria .wave"), "r") == "82" and tab.count(css(".wave")) == 1
  expect phases_at(tab, 900) == ["Recovering", "Conducting", "Ready"]
  expect tab.attribute(css(".spark"), "cy") == "110"
  expect phases_at(tab, 1000) == ["Recovering", "Recovering", "Conducting"]
  expect phases_at(tab, 1300) == ["Ready", "Ready", "Recovering"]
  expect tab.count(css(".of-ventricles .wave.atria")) == 1 and tab.count(css(".wave")) == 1
}

test "the heart shows a ventricular impulse climbing, and the stalls that follow" {
  tab = open_tab("/")
  expect phases_at(tab, 4460) == ["Ready", "Conducting", "Recovering"]
  expect tab.count(css(".of-ventricles .wave.ventricles")) == 1
  expect tab.attribute(css(".spark"), "cy") == "135" and tab.count(css(".barrier")) == 0
  expect phases_at(tab, 4740) == ["Recovering", "Recovering · stall", "Ready"]
  expect tab.count(css(".barrier.at-junction")) == 1
}

test "the heart shows a stall for a moment, in the tier where it happens" {
  // At 1000 ms, all three tiers are busy with the first sinus beat.
  for tier in Tier.all {
    tab = open_with(Rhythm { impulses: [Impulse { tier, at: 1000 }] })
    for (time, is_shown) in [(990, false), (1000, true), (1150, true), (1160, false)] {
      expect phases_at(tab, time).map(it => it.ends_with("stall"))
        == Tier.all.map(other => is_shown and other == tier)
      expect tab.count(css(".barrier")) == Int(is_shown)
      expect tab.count(css(".barrier.at-{tier.name}")) == Int(is_shown)
    }
  }
}

test "playing keeps to the chosen speed, pauses, and starts over at the end" {
  tab = open_healthy()
  tab.set_frame_rate(20)
  tab.type("Playhead", "0")
  tab.click("Play")
  wait(2s)
  tab.click("Pause")
  paused_at = clock(tab)
  wait(1s)
  expect 950 <= paused_at <= 1000 and clock(tab) == paused_at

  tab.type("Speed", "Real time")
  tab.type("Playhead", "5500")
  tab.click("Play")
  wait(1s)
  expect 400 <= clock(tab) <= 500
}

test "playing stops in its place for the handout, and goes back to 0 for another rhythm" {
  tab = open_example("Normal sinus rhythm")
  tab.set_frame_rate(20)
  tab.type("Playhead", "3000")
  tab.click("Play")
  wait(1s)
  reached = clock(tab)
  tab.click("Handout")
  wait(1s)
  tab.click("Editor")
  wait(1s)
  expect reached > 3000 and clock(tab) == reached and tab.is_visible("Play")

  tab.click("Play")
  wait(1s)
  expect clock(tab) > reached
  open_from_library(tab, "Open Complete heart block")
  wait(1s)
  expect clock(tab) == 0 and tab.is_visible("Play")
}

test "the playhead stays on a strip that's shortened under it" {
  tab = open_healthy()
  tab.type("Length", "10 s")
  tab.type("Playhead", "9000")
  tab.type("Length", "6 s")
  expect clock(tab) == 5999
}

test "a press on the trace pauses, and moves the playhead there" {
  tab = open_healthy()
  tab.click("Play")
  tab.point_at(css("#scrubber"), x_of(tab, 3000), 50.0)
  tab.pointer_down()
  tab.pointer_up()
  tab.point_at(css("#scrubber"), 10.0, 50.0)
  expect clock(tab) == 3000 and starts(tab, ".playhead") == [3000] and tab.is_visible("Play")
}

test "the trace marks the waves of the selected impulse" {
  tab = open_tab("/")
  tab.click("Select impulse 3, Atrial ectopic")
  expect starts(tab, ".highlight") == [2120, 2345, 2485]
    and ends(tab, ".highlight") == [2200, 2425, 2705]
  expect tab.texts(css(".wave-name")) == ["P", "QRS", "T"]
}

test "the trace marks the waves of every lap, and names the first of each kind" {
  tab = open_with(tachycardia())
  tab.click("Select impulse 3, Atrial ectopic")
  expect tab.count(css(".highlight")) == 31
  expect tab.texts(css(".wave-name")) == ["P", "QRS", "T", "P"]
}

test "a wave spreads from the sinus node, unless it's ectopic" {
  tab = open_tab("/")
  tab.type("Playhead", "1640")
  expect tab.attribute(css(".of-atria .wave"), "cx") == "66"
  expect tab.attribute(css(".pacemaker.atria"), "transform") == "translate(66 58) rotate(-90)"
  tab.type("Playhead", "2160")
  expect tab.attribute(css(".of-atria .wave"), "cx") == "192"
}

test "the heart has a pathway only when it's on, and the lower chambers' wave spreads from it" {
  tab = open_healthy()
  expect tab.count(css(".node.of-pathway")) == 0 and tab.count(css(".phase")) == 3
  tab.type("Extra pathway: Conducts", "Both ways")
  expect tab.count(css(".node.of-pathway")) == 1
  expect phases_at(tab, 890) == ["Recovering", "Conducting", "Ready", "Conducting"]
  expect tab.count(css(".spark")) == 2 and tab.count(css(".wave.in-pathway.atria")) == 1
  expect phases_at(tab, 980) == ["Recovering", "Recovering", "Conducting · stall", "Recovering"]
  expect tab.attribute(css(".of-ventricles .wave"), "cx") == "190"
  expect tab.attribute(css(".barrier"), "x") == "102"
}

test "the heart plays a late lap, down the junction and up the pathway" {
  tab = open_with(tachycardia())
  expect phases_at(tab, 2040)[3] == "Recovering · stall"
  expect tab.count(css(".barrier.at-pathway")) == 1 and tab.count(css(".barrier")) == 1

  // This lap crosses the junction from 3925 to 4117, and the pathway from 4197 to 4227.
  for (time, x, y) in [
    (3930, "120.5", "101"), (4110, "120.5", "137"), (4200, "190.5", "125"), (4220, "190.5", "100"),
  ] {
    tab.type("Playhead", "{time}")
    expect tab.attribute(css(".spark"), "cx") == x and tab.attribute(css(".spark"), "cy") == y
  }

  expect phases_at(tab, 4260) == ["Conducting", "Recovering", "Recovering", "Recovering"]
  expect tab.attribute(css(".of-atria .wave.atria"), "cx") == "190"
}

test "an impulse that comes out of the pathway and stalls does so at the pathway's end" {
  var rhythm = with_pathway(:up_only)
  rhythm.tracks.atria.recovery = 200
  tab = open_with(rhythm)
  tab.type("Playhead", "1080")
  expect tab.attribute(css(".barrier.at-atria"), "x") == "178"
}
