// The answer sheet has to agree with a student who measures the waves themselves.
import ./cases { tachycardia, with_pathway }
import ./conduction { conduct }
import ./journeys { find_journeys }
import ./rhythm { Impulse, Rhythm }
import ./trace { Wave, waves }

fn readings(rhythm: Rhythm) -> List<Text> {
  timeline = conduct(rhythm)
  measure(timeline, find_journeys(timeline)).map(it => it.reading)
}

fn counted_rate(drawn: [Wave]) -> Text {
  if drawn.size < 2 { return "–" }
  span = drawn[drawn.size - 1].from - drawn[0].from
  "{(60_000.0 * F64(drawn.size - 1) / F64(span)).round().to_int_clamped()}/min"
}

fn range_of(times: [Int]) -> Text {
  if times.is_empty() { return "–" }
  sorted = times.sorted()
  (least, most) = (sorted[0], sorted[sorted.size - 1])
  if least < most { "{least}–{most} ms" } else { "{least} ms" }
}

test "every figure is the one that the trace's waves give" (rhythm: Rhythm) {
  drawn = waves(conduct(rhythm))
  atrial =
    drawn.filter(it => it.shape is :sinus_p | :ectopic_p | :inverted_p | :flutter | :fibrillation)
  beats = drawn.filter(it => it.shape is :narrow_qrs | :wide_qrs | :ventricular_qrs | :delta_qrs)
  var pr_intervals = List<Int>(), rr_intervals = List<Int>()
  for i, beat in beats {
    if i > 0 { rr_intervals.push(beat.from - beats[i - 1].from) }

    // PR runs only to an impulse's first QRS.
    if beats[..i].any(it => it.origin == beat.origin) { continue }
    for wave in atrial {
      if wave.origin == beat.origin and wave.shape is :sinus_p | :ectopic_p {
        pr_intervals.push(beat.from - wave.from)
      }
    }
  }

  expect readings(rhythm) == [
    counted_rate(atrial),
    counted_rate(beats),
    range_of(pr_intervals),
    range_of(beats.filter(it => it.to <= rhythm.length.ms).map(it => it.to - it.from)),
    range_of(rr_intervals),
  ]
}

test "a P wave from below counts toward the atrial rate, and has no PR interval" {
  var rhythm = Rhythm {}
  rhythm.tracks.atria.has_pacemaker = false
  expect readings(rhythm) == ["43/min", "43/min", "–", "80 ms", "1400 ms"]
}

test "a QRS that's cut off by the end of the strip has no width to measure" {
  for (at, widths) in [(7850, "80–150 ms"), (7860, "80 ms"), (7990, "80 ms")] {
    rhythm = Rhythm { length: :eight, impulses: [Impulse { tier: :ventricles, at }] }
    expect readings(rhythm)[3] == widths
  }
}

test "every lap counts in the rates, and none but the first has a PR interval" {
  expect readings(with_pathway(:both_ways)) == ["75/min", "75/min", "110 ms", "150 ms", "800 ms"]
  expect readings(with_pathway(:up_only))[2] == "160 ms"

  // Thirteen P waves span 800 to 5755, and twelve beats span 910 to 5645.
  expect readings(tachycardia()) == ["145/min", "139/min", "110–257 ms", "80–150 ms", "382–800 ms"]
}
