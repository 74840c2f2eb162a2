import test_tabs { css, open_tab }
import ../helpers/opening { open_healthy, open_with }
import ../rules/examples { examples }
import ../rules/rhythm { Impulse, PerTier, Rhythm, Track }

with test_tabs

test "the measurements and the table explain the first screen" {
  tab = open_tab("/")

  // Seven P waves span 800 to 5320, and seven beats span 960 to 5480.
  expect tab.texts(css(".measurements dd"))
    == ["80/min", "80/min", "160–225 ms", "80–150 ms", "420–1180 ms"]
  expect tab.texts(css("tbody tr:nth-child(3 of :has(.kind)) td")) == [
    "3",
    "2120",
    "Atrial ectopic",
    "Passes",
    "225",
    "A, AV, V",
    "Travels down to the lower chambers. Loses 65 ms in the junction, for lack of rest.",
  ]
  expect tab.texts(css("tbody .badge"))[4..] == ["Passes", "Stalls going up", "Stalls", "Passes"]
  expect tab.texts(css(".story"))[6]
    == "Crosses the upper chambers. Stalls at the junction, 262 ms before recovery from impulse 6 ends."
}

test "in flutter the two rates differ, and there's no PR interval" {
  tab = open_with(examples[9])
  expect tab.texts(css(".measurements dd")) == ["300/min", "75/min", "–", "80 ms", "800 ms"]
}

test "a silent heart has nothing to measure, and the table says what to do" {
  tab = open_healthy()
  for track in ["Upper chambers", "Junction", "Lower chambers"] { tab.click("{track}: Pacemaker") }
  expect tab.texts(css(".measurements dd")) == ["–", "–", "–", "–", "–"]
  expect tab.is_visible("Nothing fires. Switch on a pacemaker, or place an impulse.")
}

test "a row selects its impulse on the ladder" {
  tab = open_tab("/")
  tab.click("Select impulse 6, Ventricular ectopic")
  expect tab.attribute("6. Ventricular ectopic at 4300 ms", "aria-pressed") == "true"
}

test "the table has a row for every impulse of the busiest strip" {
  // All three pacemakers fire 49 times, since each finds its neighbors busy and can't reset them.
  fastest = Track { delay: 20, recovery: 100, wait: 200 }
  tracks = PerTier { atria: fastest, junction: fastest, ventricles: fastest }
  impulses = List.filled(120, Impulse { tier: :atria, at: 210 })
  tab = open_with(Rhythm { length: :ten, tracks, impulses })
  expect tab.count(css(".origin")) == 267 and tab.count(css(".story")) == 267
}
