import test_tabs { css, open_tab }
import ../reading { middles }

with test_tabs

test "the lanes show where the sinus node fires and where it's reset" {
  tab = open_tab("/")
  expect middles(tab, ".atria .fired") == [800, 1600, 2920, 3720, 4520, 5320]
  expect tab.count(css(".fired")) == 6

  // The early beat comes 520 ms into a wait of 800, so that ramp stops 35% short of the top.
  ramps = tab.attribute(css(".atria .ramps"), "points") else ""
  expect ramps.contains("800,100 1600,0 1600,0 1600,100 1600,100 2120,35 2120,35 2120,100")
  tab.click("Junction: Pacemaker")
  expect tab.texts(css(".junction .off")) == ["Switched off"]
}
