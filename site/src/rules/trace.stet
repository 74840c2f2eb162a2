// The trace that students see: a schematic lead II, made of one wave for each thing that the
// chambers do. A P wave or a QRS is as wide as its activation takes, and a T wave ends when the
// lower chambers have recovered. The junction and the pathway are too small to leave a mark.
import math { pi }
import ./journeys { kind_of }
import ./laws { settled_cycle }
import ./rhythm { Rhythm }
import ./timeline { Activation, Timeline, cycle }

pub const wide_qrs_ms = 120
const widest_t_wave = 220

pub type Shape =
  | sinus_p
  | ectopic_p
  | inverted_p
  | flutter
  | fibrillation
  | narrow_qrs
  | wide_qrs
  | ventricular_qrs
  | delta_qrs
  | upright_t
  | inverted_t
  | deep_t

// `origin` is the impulse that the wave leads back to, as in an Activation.
pub data Wave { shape: Shape, from: Int, to: Int, origin: Int }

spec fn is_qrs(shape: Shape) -> Bool {
  shape is :narrow_qrs | :wide_qrs | :ventricular_qrs | :delta_qrs
}

spec fn is_atrial(shape: Shape) -> Bool {
  shape is :sinus_p | :ectopic_p | :inverted_p | :flutter | :fibrillation
}

spec fn is_t_wave(shape: Shape) -> Bool { shape is :upright_t | :inverted_t | :deep_t }

// A QRS has a delta wave just if its impulse came from the pathway.
spec fn qrs_shape(beats: [Activation], beat: Activation) -> Shape {
  :conducted(parent) = beat.source else return :ventricular_qrs
  if beats[parent].tissue == :pathway { return :delta_qrs }
  if beat.crossed - beat.start >= 120 { :wide_qrs } else { :narrow_qrs }
}

// The shape of an atrial wave, and when it ends. A P wave lasts for the crossing, a flutter wave
// for its pacemaker's cycle or until the next activation, and a fibrillation wave until the tissue
// has recovered.
spec fn atrial_form(rhythm: Rhythm, beats: [Activation], beat: Activation) -> (Shape, Int) {
  ms = settled_cycle(:atria, rhythm.tracks.atria)
  due = beat.start + ms
  next = beats.first_where(it => it.tissue == :atria and beat.start < it.start < due)
  match beat.source {
    :conducted(_) => (:inverted_p, beat.crossed)
    :pacemaker => if ms > 260 { (:sinus_p, beat.crossed) } else { (:flutter, next?.start else due) }
    :placed(index) => match rhythm.impulses.get(index)?.focus {
      some(:sinus) => (:sinus_p, beat.crossed)
      some(:fibrillation) => (:fibrillation, beat.recovered)
      else => (:ectopic_p, beat.crossed)
    }
  }
}

// There's a QRS for each activation of the lower chambers among the first `count`, from the same
// origin and just as wide as its crossing. There are no others.
spec fn has_each_qrs(drawn: [Wave], beats: [Activation], count: Int) -> Bool {
  drawn.filter(it => is_qrs(it.shape)).map(it => (it.from, it.to, it.origin, it.shape))
    == beats[..count]
      .filter(it => it.tissue == :ventricles)
      .map(it => (it.start, it.crossed, it.origin, qrs_shape(beats, it)))
}

// Likewise there's a T wave for each, which ends when they have recovered.
spec fn has_each_t_wave(drawn: [Wave], beats: [Activation]) -> Bool {
  drawn.filter(it => is_t_wave(it.shape)).map(it => (it.to, it.origin))
    == beats.filter(it => it.tissue == :ventricles).map(it => (it.recovered, it.origin))
}

// And there's an atrial wave for each activation of the upper chambers, among the first `count`.
spec fn has_each_atrial_wave(drawn: [Wave], timeline: Timeline, count: Int) -> Bool {
  drawn.filter(it => is_atrial(it.shape)).map(it => (it.from, it.origin, (it.shape, it.to)))
    == timeline.activations[..count]
      .filter(it => it.tissue == :atria)
      .map(it => (it.start, it.origin, atrial_form(timeline.rhythm, timeline.activations, it)))
}

pub fn waves(timeline: Timeline) -> List<Wave> {
  claim never panics

  claim has_each_qrs(result, timeline.activations, timeline.activations.size)
  claim has_each_t_wave(result, timeline.activations)
  claim has_each_atrial_wave(result, timeline, timeline.activations.size)

  // The upper chambers are one piece of tissue, so each wave of theirs is over before the next.
  claim every wave in result {
    every it in timeline.activations {
      if is_atrial(wave.shape) and it.tissue == :atria { not (wave.from < it.start < wave.to) }
    }
  }

  // Flutter is only drawn for upper chambers that really beat that fast.
  claim every wave in result {
    if wave.shape == :flutter {
      any it in timeline.activations {
        it.tissue == :atria and it.start == wave.from and it.recovered - it.start <= 260
      }
    }
  }

  // No wave is too thin to draw.
  claim every wave in result { 0 <= wave.from < wave.to }

  var found = List<Wave>()
  for index, activation in timeline.activations {
    invariant has_each_qrs(found, timeline.activations, index)
    invariant has_each_t_wave(found, timeline.activations[..index])
    invariant has_each_atrial_wave(found, timeline, index)

    match activation.tissue {
      :atria => found.push(atrial_wave(timeline, activation))
      :junction | :pathway => {}
      :ventricles => {
        beat = qrs(timeline, activation)
        found.push(beat)
        found.push(t_wave(activation, beat.shape))
      }
    }
  }

  found
}

fn atrial_wave(timeline: Timeline, activation: Activation) -> Wave {
  Activation { start, crossed, recovered, source, origin, .. } = activation
  wave = Wave { shape: :inverted_p, from: start, to: crossed, origin }
  if source is :conducted(_) { return wave }

  // A wave of flutter or fibrillation outlasts its crossing, so that it can run into the next.
  match kind_of(timeline.rhythm, :atria, source) {
    :sinus => Wave { ..wave, shape: :sinus_p }
    :flutter => {
      due = start + cycle(:atria, timeline.rhythm.tracks.atria)
      next = timeline.activations.first_where(it => it.tissue == :atria and start < it.start < due)
      Wave { ..wave, shape: :flutter, to: next?.start else due }
    }
    :fibrillation => Wave { ..wave, shape: :fibrillation, to: recovered }
    else => Wave { ..wave, shape: :ectopic_p }
  }
}

fn qrs(timeline: Timeline, activation: Activation) -> Wave {
  Activation { start, crossed, source, origin, .. } = activation
  wave = Wave { shape: :ventricular_qrs, from: start, to: crossed, origin }
  came_from = timeline.came_from(source) else return wave
  if came_from == :pathway { return Wave { ..wave, shape: :delta_qrs } }
  Wave { ..wave, shape: if crossed - start < wide_qrs_ms { :narrow_qrs } else { :wide_qrs } }
}

fn t_wave(activation: Activation, after: Shape) -> Wave {
  // It never runs into its QRS, whose end a student has to find.
  claim result.from >= activation.crossed

  Activation { crossed, recovered, origin, .. } = activation
  from = max(crossed, recovered - widest_t_wave)
  match after {
    :narrow_qrs => Wave { shape: :upright_t, from, to: recovered, origin }
    :wide_qrs | :delta_qrs => Wave { shape: :inverted_t, from, to: recovered, origin }
    else => Wave { shape: :deep_t, from: crossed, to: recovered, origin }
  }
}

// Each corner is a percentage of the wave's width, and the microvolts there.
table corners(shape: Shape) -> List<(Int, Int)> {
  :sinus_p         => [(0, 0), (50, 170), (100, 0)]
  :ectopic_p       => [(0, 0), (35, 230), (75, -70), (100, 0)]
  :inverted_p      => [(0, 0), (50, -170), (100, 0)]
  :flutter         => [(0, 0), (55, -200), (78, 70), (100, 0)]
  :fibrillation    => [(0, 0), (20, 60), (45, -45), (65, 25), (85, -20), (100, 0)]
  :narrow_qrs      => [(0, 0), (15, -90), (45, 1100), (75, -260), (100, 0)]
  :wide_qrs        => [(0, 0), (25, 800), (45, 560), (65, 900), (90, -120), (100, 0)]
  :ventricular_qrs => [(0, 0), (40, 1300), (54, 1050), (64, 1120), (100, 0)]
  :delta_qrs       => [(0, 0), (20, 150), (42, 400), (60, 1150), (85, -160), (100, 0)]
  :upright_t       => [(0, 0), (60, 290), (100, 0)]
  :inverted_t      => [(0, 0), (60, -220), (100, 0)]
  :deep_t          => [(0, 0), (8, -220), (55, -540), (100, 0)]
}

fn Wave.microvolts_at(self, time: Int) -> F64 {
  percent = 100.0 * F64(time - @from) / F64(@to - @from)
  outline = corners(@shape)
  next = outline.find_where(corner => F64(corner.0) > percent) else return 0.0
  ((left, low), (right, high)) = (outline[next - 1], outline[next])
  part = (percent - F64(left)) / F64(right - left)
  eased = if @shape is :narrow_qrs | :wide_qrs | :delta_qrs {
    part
  } else {
    (1.0 - (part * pi).cos()) / 2.0
  }

  F64(low) + F64(high - low) * eased
}

// The microvolts at every millisecond from 0 to `length`. Waves that overlap are added up, which is
// how a P wave comes to hide in a T wave.
pub fn samples(waves: [Wave], length: Int) -> List<F64> {
  var microvolts = List.filled(length + 1, 0.0)
  for wave in waves {
    for time in wave.from..=min(wave.to, length) { microvolts[time] += wave.microvolts_at(time) }
  }

  microvolts
}
