import ./conduction { conduct }
import ./rhythm { Impulse, Rhythm, Track }

pub fn parse_points(points: Str) -> List<(Int, Int)> {
  points.split(' ').list().map(point => {
    (x, y) = point.cut(',')
    (x.to_int() else panic("bad x"), y?.to_int() else panic("bad y"))
  })
}

test "the line passes through the trace's height at every millisecond" (rhythm: Rhythm) {
  set_time_limit(120s)
  timeline = conduct(rhythm)

  // The line may leave out a point only where it runs level.
  var heights = List<Int>()
  for (time, height) in parse_points(outline(timeline)) {
    if time != heights.size { expect time > heights.size and heights.last() == height }
    while heights.size <= time { heights.push(height) }
  }

  expect heights.size == rhythm.length.ms + 1
  for time, microvolts in samples(waves(timeline), rhythm.length.ms) {
    expect (F64(heights[0] - heights[time]) - 0.4 * microvolts).abs() < 0.501
  }
}

fn points_off_the_paper(rhythm: Rhythm) -> Int {
  parse_points(outline(conduct(rhythm))).count(point => not (0 <= point.1 <= 1000))
}

test "flutter that's reset from below, during a deep T wave, stays on the paper" {
  var rhythm = Rhythm { impulses: [Impulse { tier: :ventricles, at: 90 }] }
  rhythm.tracks.atria = Track { delay: 40, recovery: 40, wait: 260 }
  rhythm.tracks.junction.delay = 140
  expect points_off_the_paper(rhythm) == 0
}

test "any rhythm's trace stays on the paper" (rhythm: Rhythm) {
  set_time_limit(120s)
  expect points_off_the_paper(rhythm) == 0
}
