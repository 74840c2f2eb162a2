import test_tabs { BrowserTab, css, open_tab }
import ../helpers/opening { open_with }
import ../helpers/reading { middles }
import ../rules/rhythm { Impulse, Rhythm }

with test_tabs

fn ramps(tab: BrowserTab, lane: Str) -> Text {
  tab.attribute(css(".{lane} .ramps"), "points") else panic("the lane has no ramps")
}

test "the lanes show where the sinus node fires and where it's reset" {
  tab = open_tab("/")
  expect middles(tab, ".atria .fired") == [800, 1600, 2920, 3720, 4520, 5320]
  expect tab.count(css(".fired")) == 6

  // The early beat comes 520 ms into a wait of 800, so that ramp stops 35% short of the top.
  expect ramps(tab, "atria")
    .contains("800,100 1600,0 1600,0 1600,100 1600,100 2120,35 2120,35 2120,100")
  tab.click("Junction: Pacemaker")
  expect tab.texts(css(".junction .off")) == ["Switched off"]
}

test "an impulse at the very start of the strip leaves no stray mark as it's moved" {
  tab = open_with(Rhythm { impulses: [Impulse { tier: :atria, at: 0 }] })
  tab.click("Select impulse 1, Atrial ectopic")
  for at in [0, 100, 0, 300] {
    tab.type("This impulse: Time", "{at}")
    expect middles(tab, ".fired") == List.filled_by(7, i => at + 800 * (i + 1))
  }
}

test "a backup's ramp climbs over its own waiting time, and is marked where it fires" {
  tab = open_with(Rhythm { gate: :closed })
  expect middles(tab, ".junction .fired") == [1400, 2800, 4200, 5600]
  expect tab.count(css(".ventricles .fired")) == 0
  expect ramps(tab, "junction").starts_with("0,100 1400,0 1400,0 1400,100 1400,100 2800,0 ")

  // The junction's first beat reaches the lower chambers 1480 ms into their wait of 2000.
  expect ramps(tab, "ventricles").starts_with("0,100 1480,26 1480,26 1480,100 1480,100 2880,30 ")
  tab.click("Junction: Pacemaker")
  expect middles(tab, ".ventricles .fired") == [2000, 4000]
}

test "a pacemaker that's held back by recovering tissue stays at the top until it fires" {
  var rhythm = Rhythm {}
  rhythm.tracks.atria.recovery = 1000
  expect ramps(open_with(rhythm), "atria").contains(" 800,100 1600,0 1880,0 1880,100 ")
}
