import test_tabs { BrowserTab, css }
import ../helpers/acting { junction, lower, upper }
import ../helpers/opening { open_with }
import ../rules/cases { unpaced, with_pathway }
import ../rules/conduction { conduct }
import ../rules/examples { examples }
import ../rules/rhythm { Impulse, Rhythm, Track, Ways }
import ../rules/timeline { Source, Timeline }

with test_tabs

const rails = [20, 74, 158, 212]

// An attribute that's a percentage, as that part of `whole`.
fn part_of(tab: BrowserTab, selector: Str, name: Str, whole: Int) -> Int {
  percent =
    tab.attribute(css(selector), name)?.strip_suffix("%")?.to_float() else panic("no {name}")
  (percent * F64(whole) / 100.0).round().to_int_clamped()
}

// How far down the ladder the start and the end of a line are.
fn course(tab: BrowserTab, selector: Str) -> List<Int> {
  ["y1", "y2"].map(name => part_of(tab, selector, name, 232))
}

test "a line runs away from the track where its impulse began" {
  from_above = open_with(unpaced([Impulse { tier: :atria, at: 100 }]))
  expect Tier.all.map(tier => course(from_above, ".crossing.in-{tier.name}"))
    == [[20, 74], [74, 158], [158, 212]]

  from_below = open_with(unpaced([Impulse { tier: :ventricles, at: 100 }]))
  expect Tier.all.map(tier => course(from_below, ".crossing.in-{tier.name}"))
    == [[74, 20], [158, 74], [212, 158]]

  from_between = open_with(unpaced([Impulse { tier: :junction, at: 100 }]))
  expect course(from_between, ".crossing.in-atria") == [74, 20]
  expect course(from_between, ".crossing.in-ventricles") == [158, 212]
  expect from_between.count(css(".crossing.in-junction")) == 2
}

test "two impulses that meet head on each stall just inside the other's track" {
  tab = open_with(unpaced([
    Impulse { tier: :atria, at: 100 },
    Impulse { tier: :ventricles, at: 100 },
  ]))
  top = tab.bounding_box(css(".ladder .tick:first-of-type")).y - upper.top
  expect (tab.bounding_box(css(".atria .stall .bar")).y - top).round() == junction.bottom + 15.0
  expect (tab.bounding_box(css(".ventricles .stall .bar")).y - top).round()
    == junction.bottom - 15.0
}

test "each track's name stands beside it" {
  tab = open_with(unpaced([]))
  top = tab.bounding_box(css(".ladder")).y
  expect tab.texts(css(".tier-name span")) == ["Upper chambers", "Junction", "Lower chambers"]
  expect tab.bounding_boxes(css(".tier-name")).map(it => (it.y + it.height / 2.0 - top).round())
    == [upper.middle, junction.middle, lower.middle]
}

// Each mark is a list of a time and a depth in pixels. A line then has those of its other end, and
// the hatching of a recovery has its width and its height.
data Marks {
  origins: List<List<Int>> = [],
  lines: List<List<Int>> = [],
  turns: List<List<Int>> = [],
  stalls: List<List<Int>> = [],
  hatching: List<List<Int>> = [],
}

fn Marks.in_order(self) -> Marks {
  Marks {
    origins: @origins.sorted(),
    lines: @lines.sorted(),
    turns: @turns.sorted(),
    stalls: @stalls.sorted(),
    hatching: @hatching.sorted(),
  }
}

// A selector for each child of `parent` that has this class.
fn children(tab: BrowserTab, parent: Str, class: Str) -> List<Text> {
  count = tab.count(css("{parent} > .{class}"))
  List.filled_by(count, i => "{parent} > :nth-child({i + 1} of .{class})")
}

fn marks_drawn(tab: BrowserTab, length: Int) -> Marks {
  var marks = Marks {}
  for origin in children(tab, ".ladder", "origin") {
    marks.origins.push(read_mark(tab, origin, ["x", "y"], length))
  }

  for journey in children(tab, ".ladder > svg", "journey") {
    for line in children(tab, journey, "crossing") {
      marks.lines.push(read_mark(tab, line, ["x1", "y1", "x2", "y2"], length))
    }

    for turn in children(tab, journey, "turn") {
      marks.turns.push(read_mark(tab, turn, ["x1", "y1", "x2", "y2"], length))
    }

    for stall in children(tab, journey, "stall") {
      marks.stalls.push(read_mark(tab, stall, ["x", "y"], length))
    }
  }

  for hatching in children(tab, ".ladder > svg", "recovery") {
    marks.hatching.push(read_mark(tab, hatching, ["x", "y", "width", "height"], length))
  }

  marks.in_order()
}

// The attributes go across and down by turns.
fn read_mark(tab: BrowserTab, selector: Str, names: [Str], length: Int) -> List<Int> {
  List.filled_by(names.size, i => part_of(tab, selector, names[i], [length, 232][i % 2]))
}

// The pathway lies across the junction's tier.
fn level(tissue: Tissue) -> Int { [0, 1, 2, 1][Int(tissue)] }

// An impulse comes in at the rail that it shares with the track before. One that starts in a track
// does so at the top of the ladder, the middle or the bottom.
fn way_in(timeline: Timeline, tissue: Tissue, source: Source) -> Int {
  :conducted(parent) = source else return [20, 116, 212][Int(tissue)]
  rails[max(level(tissue), level(timeline.activations[parent].tissue))]
}

// This is worked out from the timeline alone, without its journeys or the page's geometry.
fn marks_wanted(timeline: Timeline) -> Marks {
  var marks = Marks {}
  for it in timeline.activations {
    (top, bottom) = (rails[level(it.tissue)], rails[level(it.tissue) + 1])
    from = way_in(timeline, it.tissue, it.source)
    if it.source is not :conducted(_) { marks.origins.push([it.start, from]) }
    for to in [top, bottom] {
      if to != from { marks.lines.push([it.start, from, it.crossed, to]) }
    }

    // An impulse that has come into a chamber turns back, if the other way out takes it.
    wrong_way = if it.tissue == :atria { Ways.up_only } else { :down_only }
    if level(it.tissue) != 1 and it.source is :conducted(parent) {
      ways = timeline.rhythm.pathway.ways
      if timeline.activations[parent].tissue == :pathway or (ways != :off and ways != wrong_way) {
        marks.turns.push([it.crossed, top + bottom - from, it.crossed, from])
      }
    }

    (y, height) = if it.tissue == :pathway { (98, 8) } else { (top, bottom - top) }
    marks.hatching.push([it.start, y, it.recovered - it.start, height])
  }

  for stall in timeline.stalls {
    (tissue, at, source) = (stall.arrival.tissue, stall.arrival.at, stall.arrival.source)
    mark: List<Int> = [at, way_in(timeline, tissue, source)]
    if source is :conducted(_) { marks.stalls.push(mark) } else { marks.origins.push(mark) }
  }

  marks.in_order()
}

// This has what the examples lack: impulses that stall where they start or in the lower chambers,
// one that starts in the junction, a ventricular backup, and one that runs off the end.
fn odd_beats() -> Rhythm {
  places: List<(Tier, Int)> = [
    (:junction, 0), (:junction, 100), (:ventricles, 200), (:atria, 900), (:junction, 400),
    (:atria, 9950),
  ]
  impulses = places.map(((tier, at)) => Impulse { tier, at })
  var rhythm = Rhythm { length: :ten, gate: :closed, impulses }
  rhythm.tracks.junction.has_pacemaker = false
  rhythm.tracks.ventricles.recovery = 600
  rhythm
}

// This has what they lack of the pathway: an impulse that goes round from the junction and down the
// pathway, one that stalls at it from below, and one that climbs it from where it starts.
fn odd_circuits() -> Rhythm {
  var rhythm = with_pathway(:both_ways)
  rhythm.tracks.atria.has_pacemaker = false
  rhythm.tracks.ventricles = Track { delay: 60, recovery: 40, wait: 2000 }
  rhythm.impulses = [Impulse { tier: :junction, at: 100 }, Impulse { tier: :ventricles, at: 1200 }]
  rhythm.impulses[0].trims.junction.recovery = 40
  rhythm
}

test "the ladder has each of a timeline's marks in its place, and no others, on both screens" {
  set_time_limit(120s)
  rhythms = examples + [odd_beats(), odd_circuits()]
  rhythm = rhythms[each(0..rhythms.size)]
  wanted = marks_wanted(conduct(rhythm))
  tab = open_with(rhythm)
  expect marks_drawn(tab, rhythm.length.ms) == wanted
  tab.click("Handout")
  tab.click("With explanation")
  expect marks_drawn(tab, rhythm.length.ms) == wanted
}

test "any rhythm has as many marks as its timeline, and a marker and a row for each impulse" (
  rhythm: Rhythm,
) {
  set_time_limit(120s)
  wanted = marks_wanted(conduct(rhythm))
  tab = open_with(rhythm)
  for (selector, marks) in [
    (".crossing", wanted.lines),
    (".stall", wanted.stalls),
    (".recovery", wanted.hatching),
    (".turn", wanted.turns),
    (".origin", wanted.origins),
    (".marker", wanted.origins),
    (".story", wanted.origins),
  ] {
    expect tab.count(css(selector)) == marks.size
  }

  for selector in [".pause", ".pause button", ".pauses li"] {
    expect tab.count(css(selector)) == rhythm.pauses.count(it => it.from < rhythm.length.ms)
  }
}
