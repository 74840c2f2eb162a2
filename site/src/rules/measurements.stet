// The figures that a student would measure from the trace.
import ./journeys { Journey }
import ./rhythm { Tissue }
import ./timeline { Activation, Timeline }

pub data Measurement { key name: Text, reading: Text }

const nothing = "–"

pub fn measure(timeline: Timeline, journeys: [Journey]) -> List<Measurement> {
  beats = activations_of(timeline, :ventricles)

  // The end of the strip may cut off the last QRS, whose width then can't be measured.
  whole = beats.filter(it => it.crossed <= timeline.rhythm.length.ms)
  [
    Measurement { name: "Atrial rate", reading: rate(activations_of(timeline, :atria)) },
    Measurement { name: "Ventricular rate", reading: rate(beats) },
    Measurement { name: "PR interval", reading: spread(journeys.filter_map(Journey.pr_interval)) },
    Measurement { name: "QRS width", reading: spread(whole.map(it => it.crossed - it.start)) },
    Measurement { name: "R–R interval", reading: spread(gaps(beats)) },
  ]
}

pub fn per_minute(beats: Int, ms: Int) -> Int { (60_000 * beats + ms / 2) / ms }

fn activations_of(timeline: Timeline, tissue: Tissue) -> List<Activation> {
  timeline.activations.filter(it => it.tissue == tissue)
}

fn gaps(beats: [Activation]) -> List<Int> {
  List.filled_by(max(beats.size - 1, 0), i => beats[i + 1].start - beats[i].start)
}

// The average from the first beat to the last, so the quiet ends of the strip don't count.
fn rate(beats: [Activation]) -> Text {
  between = gaps(beats)
  if between.is_empty() { nothing } else { "{per_minute(between.size, between.sum())}/min" }
}

fn spread(times: [Int]) -> Text {
  least = times.min() else return nothing
  most = times.max() else return nothing
  if least == most { "{least} ms" } else { "{least}–{most} ms" }
}
