import test_tabs { css, open_tab }
import ../reading { middles, open_with }
import ../rules/rhythm { Impulse, Rhythm }

with test_tabs

test "the lanes show where the sinus node fires and where it's reset" {
  tab = open_tab("/")
  expect middles(tab, ".atria .fired") == [800, 1600, 2920, 3720, 4520, 5320]
  expect tab.count(css(".fired")) == 6

  // The early beat comes 520 ms into a wait of 800, so that ramp stops 35% short of the top.
  ramps = tab.attribute(css(".atria .ramps"), "points") else ""
  expect ramps.contains("800,100 1600,0 1600,0 1600,100 1600,100 2120,35 2120,35 2120,100")
  tab.click("Junction: Pacemaker")
  expect tab.texts(css(".junction .off")) == ["Switched off"]
}

test "an impulse at the very start of the strip leaves no stray mark as it's moved" {
  tab = open_with(Rhythm { impulses: [Impulse { tier: :atria, at: 0 }] })
  tab.click("Select impulse 1, Atrial ectopic")
  for at in [0, 100, 0, 300] {
    tab.type("This impulse: Time", "{at}")
    expect middles(tab, ".fired") == List.filled_by(7, i => at + 800 * (i + 1))
  }
}
