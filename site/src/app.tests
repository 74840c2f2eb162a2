import test_tabs { css, open_tab }
import ./reading { ends, middles, peaks, starts }

with test_tabs

test "the first screen's ladder and trace show two early beats" {
  tab = open_tab("/")
  expect middles(tab, ".natural, .placed") == [800, 1600, 2120, 2920, 3720, 4300, 4520, 5320]
  expect tab.texts(css(".origin")) == ["1", "2", "3", "4", "5", "6", "7", "8"]
  expect tab.count(css(".placed")) == 2

  // The third impulse finds the junction rested for 140 ms, which adds 65 ms to the usual 80. The
  // sixth climbs into it at 4450, after 270 ms of rest, which adds 32.
  expect tab.texts(css(".delay")) == ["80", "80", "145", "91", "80", "112", "80"]
  expect starts(tab, ".crossing.in-ventricles") == [960, 1760, 2345, 3091, 3880, 4300, 5480]
  expect starts(tab, ".stall.in-junction .stub") == [4600]
  expect starts(tab, ".stall.in-atria .stub") == [4562]
  expect ends(tab, ".recovery.in-junction")[..3] == [1260, 2060, 2645]
  expect peaks(tab) == [996, 1796, 2381, 3127, 3916, 4360, 5516]
}
