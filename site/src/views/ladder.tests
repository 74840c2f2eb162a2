import test_tabs { BrowserTab, css }
import ../reading { open_with }
import ../rules/rhythm { Impulse, Rhythm }

with test_tabs

// A heart whose pacemakers are off, so that only these impulses are drawn.
fn open_only(impulses: List<Impulse>) -> BrowserTab {
  var rhythm = Rhythm { impulses }
  for tier in Tier.all { rhythm.tracks.of(tier).has_pacemaker = false }
  open_with(rhythm)
}

// How far down the ladder the start and the end of a line are. The rails are at 20, 74, 158
// and 212.
fn course(tab: BrowserTab, selector: Str) -> List<Int> {
  ["y1", "y2"].map(name => {
    percent =
      tab.attribute(css(selector), name)?.strip_suffix("%")?.to_float() else panic("no {name}")
    (percent * 2.32).round().to_int_clamped()
  })
}

test "a line runs away from the track where its impulse began" {
  from_above = open_only([Impulse { tier: :atria, at: 100 }])
  expect Tier.all.map(tier => course(from_above, ".crossing.in-{tier.name}"))
    == [[20, 74], [74, 158], [158, 212]]

  from_below = open_only([Impulse { tier: :ventricles, at: 100 }])
  expect Tier.all.map(tier => course(from_below, ".crossing.in-{tier.name}"))
    == [[74, 20], [158, 74], [212, 158]]

  from_between = open_only([Impulse { tier: :junction, at: 100 }])
  expect course(from_between, ".crossing.in-atria") == [74, 20]
  expect course(from_between, ".crossing.in-ventricles") == [158, 212]
  expect from_between.count(css(".crossing.in-junction")) == 2
}

test "two impulses that meet head on each stall just inside the other's track" {
  tab = open_only([Impulse { tier: :atria, at: 100 }, Impulse { tier: :ventricles, at: 100 }])
  top = tab.bounding_box(css(".ladder .tick:first-of-type")).y - 20.0
  expect (tab.bounding_box(css(".atria .stall .bar")).y - top).round() == 158.0 + 15.0
  expect (tab.bounding_box(css(".ventricles .stall .bar")).y - top).round() == 158.0 - 15.0
}
