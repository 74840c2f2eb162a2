import test_tabs { css, open_tab, wait }
import ./helpers/reading { ends, middles, peaks, starts }

with test_tabs

test "the first screen's ladder and trace show two early beats" {
  tab = open_tab("/")
  expect middles(tab, ".natural, .placed") == [800, 1600, 2120, 2920, 3720, 4300, 4520, 5320]
  expect tab.texts(css(".origin")) == ["1", "2", "3", "4", "5", "6", "7", "8"]
  expect tab.count(css(".placed")) == 2

  // The third impulse finds the junction rested for 140 ms, which adds 65 ms to the usual 80. The
  // sixth climbs into it at 4450, after 270 ms of rest, which adds 32.
  expect tab.texts(css(".delay")) == ["80", "80", "145", "91", "80", "112", "80"]
  expect starts(tab, ".crossing.in-ventricles") == [960, 1760, 2345, 3091, 3880, 4300, 5480]
  expect starts(tab, ".stall.in-junction .stub") == [4600]
  expect starts(tab, ".stall.in-atria .stub") == [4562]
  expect ends(tab, ".recovery.in-junction")[..3] == [1260, 2060, 2645]
  expect peaks(tab) == [996, 1796, 2381, 3127, 3916, 4360, 5516]
}

test "shortening the strip keeps the impulses past its end, and says so" {
  tab = open_tab("/")
  tab.type("Length", "8 s")
  tab.type("Playhead", "6000")
  tab.click("Place an impulse in the junction")
  tab.type("Length", "6 s")
  expect tab.count(css(".placed")) == 2 and tab.is_visible("Try it")
  expect tab.texts(css(".timeline .alert"))
    == ["Past the end of the strip: 1 placed impulse. Lengthen it to see what you placed."]
  tab.type("Length", "8 s")
  expect tab.count(css(".placed")) == 3 and tab.count(css(".timeline .alert")) == 0
}

test "both screens fit a phone, where the strip scrolls to keep up with the playhead" {
  tab = open_tab("/")
  tab.resize(390, 800)
  tab.set_frame_rate(10)
  tab.type("Playhead", "5000")
  expect tab.bounding_box(css(".playhead")).x > 390.0
  tab.click("Play")
  wait(500ms)
  expect 0.0 < tab.bounding_box(css(".playhead")).x < 390.0
  expect not tab.overflows_horizontally(css("html"))
  tab.click("Handout")
  expect not tab.overflows_horizontally(css("html"))
}

test "a saved rhythm that breaks a limit is set aside, and the page still opens" {
  tab = open_tab("/")
  tab.store(:unsent, "rhythm", `{"impulses":[{"tier":"atria","at":-1}]}`)
  tab.reload()
  expect tab.value("Title") == "Two early beats"
  expect tab.texts(css(".timeline .alert")) == [
    "The rhythm that was open here can't be read. It may be from another version of this page. A change to this one replaces it.",
  ]
  tab.type("Title", "Mine")
  expect tab.count(css(".timeline .alert")) == 0
}

test "no session of random clicks and keys breaks the page" {
  set_time_limit(120s)
  open_tab("/").run_random_steps(120)
}
