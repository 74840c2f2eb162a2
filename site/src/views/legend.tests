import test_tabs { css, open_tab }

with test_tabs

test "the key explains each kind of mark, in the editor and on the answer sheet" {
  tab = open_tab("/")
  wanted: List<Text> = [
    "A pacemaker fires",
    "A placed impulse",
    "Conduction, with the AV delay in ms",
    "An impulse stalls",
    "An impulse stalls where it's placed",
    "Tissue is busy or recovering",
    "Conduction by the extra pathway",
    "An impulse stalls at the pathway",
    "The pathway is busy or recovering",
    "An impulse turns back in a chamber",
    "A pacemaker waits",
    "A pacemaker is paused",
  ]
  expect tab.texts(css(".inspector .legend li")) == wanted
  tab.click("Handout")
  tab.click("With explanation")
  expect tab.texts(css(".handout .legend li")) == wanted
}
